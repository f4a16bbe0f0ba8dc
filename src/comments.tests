import ./findings
import ./samples

data Judged {
  verdicts: List<Text>,  // the line of each finding's call, and the reason if it's accepted
  faults: List<Text>,    // the line and the fault of each faulty comment
}

// Checks a function whose body starts on line 1.
fn judged(body: Str) -> Judged {
  package = samples.checked("func a() \{ {body}\n}")
  var comments = Comments(package.comments)
  found = findings.find_all(package.declarations)
  accepted = found.findings.map(finding => {
    "{finding.call.at.line} {comments.accept(finding) else "lost"}"
  })

  comments.excuse(found.excused_lines)
  Judged {
    verdicts: accepted,
    faults: comments.faulty().map(faulty => "{faulty.comment.at.line} {faulty.fault}"),
  }
}

fn verdicts(body: Str) -> List<Text> { judged(body).verdicts }

fn faults(body: Str) -> List<Text> { judged(body).faults }

test "a comment after code covers its own line, and one that's alone covers the next" {
  expect verdicts("f()\nf() //errtrack:accept why\nf()") == ["1 lost", "2 why", "3 lost"]
  expect verdicts("f()\n//errtrack:accept why\nf(); g()\nf()")
    == ["1 lost", "3 why", "3 why", "4 lost"]
  expect verdicts("\n//errtrack:accept why\n\nf()") == ["4 lost"]
  expect verdicts("\n//errtrack:accept why\n// More words.\nf()") == ["4 lost"]
}

test "any token counts as code before a comment, and another comment doesn't" {
  code = each("\{\n}", "use(\n)", "_ = `a\r\nb`", "\n;", "\nuse() /* a */", "/*\n*/ use()")
  expect verdicts("{code} //errtrack:accept why\nf()") == ["3 lost"]
  no_code = each("\n/* a */", "use() /* a\nb */", "use()\r\n\t")
  expect verdicts("{no_code} //errtrack:accept why\nf()") == ["3 why"]
}

test "a comment goes by the line where a call starts, and not where its error is lost" {
  expect verdicts("func(int) error \{ return nil }( //errtrack:accept why\n1)") == ["1 why"]
  expect verdicts("func(int) error \{ return nil }(\n1) //errtrack:accept why") == ["1 lost"]
  expect verdicts("err := f()\nerr = g() //errtrack:accept why") == ["1 lost", "2 why"]
}

test "a comment accepts a finding of any kind" {
  body =
    each("defer f()", "err := f(); err = nil; use(err)", "var err error; \{ err := f() }; use(err)")

  expect verdicts("{body} //errtrack:accept why") == ["1 why"]
}

test "a reason follows white space, and is trimmed" {
  comment = each(
    "//errtrack:accept a  b",
    "//   errtrack:accept \t a  b \t",
    "//errtrack:accept\ta  b\r",
    "//errtrack:accept\u{a0}a  b\u{3000}",
  )

  expect verdicts("f() {comment}") == ["1 a  b"]
}

test "text that only resembles an accepting comment accepts nothing" {
  text = each(
    "//errtrack:accept",
    "//errtrack:accept \t\r",
    "//errtrack:accept \u{200b} \u{2060}",
    "//errtrack:accepted why",
    "//errtrack:accept: why",
    "///errtrack:accept why",
    "//\terrtrack:accept why",
    "// See //errtrack:accept why",
    "/*errtrack:accept why*/",
    "/* //errtrack:accept why */",
    `; use("//errtrack:accept why")`,
    "; use(`\n//errtrack:accept why\n`)",
  )

  expect verdicts("f() {text}") == ["1 lost"]
}

test "of two comments on one line, the first that has a reason wins" {
  expect verdicts("\n//errtrack:accept above\nf() //errtrack:accept after") == ["3 above"]
  expect verdicts("\n//errtrack:accept\nf() //errtrack:accept after") == ["3 after"]
}

test "a //line comment doesn't move what a comment covers" {
  expect verdicts("\n//line other.go:2\nf() //errtrack:accept why\nf()") == ["3 why", "4 lost"]
}

// Faulty comments

test "a comment with no reason has just that fault, whatever it covers" {
  code = each("f()", "use(f())", "", "if false \{ f() }", "\n//errtrack:accept why\nf()")
  expect faults("{code} //errtrack:accept ") == ["{code.count("\n") + 1} no_reason"]
}

test "a comment with a reason is faulty if it covers no finding" {
  expect faults("{each("use(f())", "use()", "_ = 1", "")} //errtrack:accept why\nf()")
    == ["1 accepts_nothing"]
  expect faults("\n//errtrack:accept one\n//errtrack:accept two\nf()") == ["2 accepts_nothing"]
  expect faults("\n//errtrack:accept above\nf() //errtrack:accept after").is_empty()
}

// None of these loses an error on the line that the % ends.
const harmless_calls: List<Text> = [
  "use() %",
  "(use)() %",
  "use(f()) %",
  "if err := f(); err != nil \{ %\n}",
  "_ = !maybe() %",
  "for maybe() \{ %\n}",
  "for ; len(\"a\") > 0; use() \{ %\n}",
  "switch \{\ncase maybe(): %\n}",
  "go use() %",
  "defer use() %",
  "panic(0) %",
  "func() \{ %\n}()",
  "go func() \{ %\n}()",
  "defer func() \{ %\n}()",
  "func() \{\nuse() %\n}()",
  "func() \{ defer use(); panic(func() \{\nuse() %\n}) }()",
  "_ = func() \{ _ = func() \{\nmaybe() %\n} }",
  "var err error; defer func() \{\nuse(err) %\n}()",
  "for maybe() \{ defer func() \{ recover()\nuse() %\n}() }",
]

test "a comment on a call is excused just if the call can't be reached" {
  call = harmless_calls[each(0..harmless_calls.size)].replace("%", "//errtrack:accept why")
  (around, fault_count) = each(
    ("if false \{\n%\n}", 0),
    ("if true \{ return }\n%", 0),
    ("switch 1 \{ case 2:\n%\n}", 0),
    ("for \{}\n%", 0),
    ("func() \{ panic(0) }()\n%", 0),
    ("_ = false && func() bool \{\n%\nreturn true }()", 0),
    ("use(func() \{ return\n%\n})", 0),
    ("defer func() \{ return\n%\n}()", 0),
    ("if true \{\n%\n}", 1),
    ("if maybe() \{ return }\n%", 1),
    ("goto a; return; a: \{\n%\n}", 1),
    ("use(func() \{\n%\n})", 1),
    ("defer func() \{\n%\n}(); for \{}", 1),
  )

  expect faults(around.replace("%", call)).size == fault_count
}

test "one call that can't be reached excuses its line, and nothing else there does" {
  expect faults("if maybe() && false \{ f() } //errtrack:accept why").is_empty()
  expect faults("use(true ||\nf() != nil) //errtrack:accept why").is_empty()
  expect faults("if false \{ _ = int(1) } //errtrack:accept why") == ["1 accepts_nothing"]
  expect faults("if false \{ //errtrack:accept why\nf() }") == ["1 accepts_nothing"]
}
