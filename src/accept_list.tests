import ./samples

// Checks a function, and returns each finding's reason, or "lost" if the list doesn't accept it.
fn verdicts(text: Str, body: Str) -> List<Text> {
  var list = AcceptList(parse(text))
  samples.findings_in(`import "os"; func a() {` + body + "}")
    .map(finding => list.accept(finding) else "lost")
}

test "a line has a name, white space and a reason, which is trimmed" {
  line = each("a.B c  #d", " \ta.B \t c  #d \t", "a.B\tc  #d\r", "a.B\u{a0}c  #d\u{3000}")
  expect parse("{line}\n") == [Entry { line: 1, name: "a.B", reason: "c  #d" }]
}

test "blank lines, comments and a byte-order mark are skipped" {
  expect parse("\u{feff}#a.B c\r\n\r\n \t\n  #\na.B c")
    == [Entry { line: 5, name: "a.B", reason: "c" }]
  expect parse("").is_empty()
}

test "a line with no reason is refused" {
  expect parse(
    "a.A c\n\na.B{each("", " \t", "\r", "\u{a0}", "\t\u{feff}", " \u{200b}")}\na.C"
  ) fails NoReason { line: 3, name: "a.B" }
}

test "any text is read as names with reasons, or else refused" (text: Text) {
  entries = parse(text) catch _ { return }
  expect entries.all(entry => not entry.name.is_empty() and not entry.reason.is_blank())
}

test "a list accepts an error that's dropped on the spot" {
  body = each(
    "f()",
    "_ = f()",
    "var _ = (f())",
    "_ = error(f())",
    "defer f()",
    "go f()",
    "n, _ := pair(); use(n)",
    "_, ok := f(), true || maybe(); use(ok)",
    "_, ok := f(), maybe() && maybe(); use(ok)",
    "use(func() \{ for maybe() \{ defer func() \{ f() }() } })",
  )

  expect verdicts("sample.f why\nsample.pair why", body) == ["why"]
}

test "a list never accepts an error that was stored, or is mistaken for another" {
  body = each(
    "err := f()",
    "err := f(); _ = err",
    "err := f(); err = nil",
    "err := f(); err, _ = nil, err",
    "var err error; f(); if err != nil \{}",
    "var err error; _ = f(); if err != nil \{}",
  )

  expect verdicts("sample.f why", body) == ["lost"]
}

test "of a call's two errors, a list accepts just the one that's dropped" {
  body = "_, err := two() }; func two() (error, error) \{ panic(0) "
  expect verdicts("sample.two why", body) == ["why", "lost"]
}

test "a line covers only its whole name" {
  name = each("os", "os.", "Remove", "os.Rem", "os.remove", "os.Remove()", "os.Remove(int)", "*")
  expect verdicts("{name} why", `os.Remove("a")`) == ["lost"]
}

test "the first line that matches gives the reason, whichever is more exact" {
  expect verdicts("os.Remove(string) a\nos.Remove b\nos.Remove(string) c", `os.Remove("")`) == ["a"]
  expect verdicts("os.Remove a\nos.Remove(string) b\nos.Remove c", `os.Remove("")`) == ["a"]
}

test "a line is unused just if it covers no finding" {
  var list = AcceptList(parse(`
    os.Remove a
    os.Remove(string) b
    os.Remove c
    os.Remove(int) the type is wrong
    sample.f it's stored
    sample.g it's examined
    sample.g twice
    `))

  found = samples.findings_in(`import "os"; func a() { os.Remove(""); err := f(); use(g()) }`)
  for finding in found { _ = list.accept(finding) }
  expect list.unused().map(entry => entry.line) == [4, 5, 6, 7]
}
