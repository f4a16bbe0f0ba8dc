// What a deferred literal overwrites, if the graph can't show which way its tests go.
import /src/findings { deferring, ends, lost, stories }

// Deferred literals that test a flag or call recover

test "an unrelated flag or recover doesn't change what a deferred literal always overwrites" {
  unrelated = each(
    `if flag { use() }`,
    `for flag {}`,
    `switch { case !flag && maybe(): use(other) }`,
    `if flag { other = nil }`,
    `recover()`,
    `if r := recover(); r != nil { panic(r) }`,
    `if recover() != nil { select {} }`,
    `func() { if flag { use() } }()`,
    `defer func() { recover() }()`,
  )

  overwrite = each(
    "err = g()",
    "err = nil; g()",
    "err = g()\nerr = g(); use(err)",
    "if maybe() \{ err = g() } else \{\nerr = nil }",
    "defer func() \{ err = g() }()",
  )

  before = each("", `defer func() { err = nil }()`, `defer func() { use(err) }()`)
  plain = "{before}\ndefer func() \{ ABOVE\n{overwrite}; BELOW }()\nreturn f()"
  (above, below) = each((unrelated, ""), ("", unrelated))
  expect ends(deferring(plain.replace("ABOVE", above).replace("BELOW", below)))
    == ends(deferring(plain.replace("ABOVE", "").replace("BELOW", "")))
}

test "an exit under a flag hides no overwrite, and abandons the literal's own error" {
  exit = `if flag { os.Exit(1) }`
  expect ends(deferring("defer func() \{ {exit}\nerr = g()\n{exit} }()\nreturn f()"))
    == [(2, 3), (4, 2)]
}

test "a deferred literal with a result of its own can overwrite its function's" {
  expect ends(deferring("defer func() (e error) \{\nerr = nil; return }()\nreturn f()"))
    == [(1, 1), (3, 2)]
}

test "a defer with a flag or a recover only overwrites what it assigns unread on every path" {
  body = each(
    `if !flag { err = g() }`,
    `if flag { return }; err = g()`,
    `if recover() != nil { err = g() }`,
    `if r := recover(); r == nil { return }; err = g()`,
    `if recover() != nil { err = g(); return }; panic(1)`,
    `if flag { use(err) }; err = g()`,
    `if recover() != nil { use(err) }; err = g()`,
    `if flag { use() }; saved := err; err = g(); use(saved)`,
    `if flag { use() }; other, err = err, g(); use(other)`,
    `if flag { err = g() }; other = nil`,
    `recover(); defer func() { if flag { err = g() } }()`,
  )

  expect ends(deferring("defer func() \{ {body} }(); return f()")).is_empty()
  expect ends(deferring("defer func() \{ {body} }(); err = f(); panic(1)")).is_empty()
}

test "a deferred overwrite isn't reported at an assignment under a flag or a recovered panic" {
  (first, second, places) = each(
    (`if flag { err = nil }`, `err = nil`, [3]),
    (`if recover() != nil { err = nil }`, `err = nil`, [3]),
    (`if r := recover(); r != nil { err = nil; return }`, `err = nil`, [3]),
    (`var r = recover(); if nil == r { err = nil } else {`, `err = nil }`, [2]),
    // No flag decides these two, and one of the next two has to happen.
    (`if maybe() { err = nil }; recover()`, `err = nil`, [2, 3]),
    (`if flag { err = nil } else {`, `err = nil }; err = nil`, [2, 3]),
  )

  found = ends(deferring("defer func() \{\n{first}\n{second} }()\nreturn f()"))
  expect found.map(((_, loss)) => loss) == places[..]
}

test "an assignment under a flag or a recovered panic spares the deferred literal's own error" {
  (rest, is_lost) = each(
    (`if flag { err = nil }`, false),
    (`if !flag { return }; err = nil`, false),
    (`if recover() != nil { err = nil }`, false),
    (`if recover() != nil { use() }; err = nil`, true),
    (`if flag { use() }; err = nil`, true),
    (`if flag { err = nil } else { err = nil }`, true),
    (`if maybe() { err = nil }; recover()`, true),
  )

  body = each("err = f(); {rest}", "if flag \{ err = f(); {rest} }")
  expect ends(deferring("defer func() \{ {body} }(); return")).is_empty() != is_lost
  expect lost(deferring(`defer func() { err = f(); if flag { use(err) }; err = nil }(); return`))
    == ["overwritten 1"]
}

test "a defer with a flag or a recover spares the variables that it doesn't always overwrite" {
  stop = each(`if flag { os.Exit(1) }`, `if recover() != nil { for {} }`, `if flag { other = nil }`)
  literal = "defer func() \{ {stop}; err = nil }()"
  expect ends(deferring("defer use(&other); {literal}; other = f(); return")).is_empty()
  expect ends(deferring("defer func() \{ other = nil }()\n{literal}\nother = f(); return"))
    == [(3, 1)]
}

test "a defer with a flag has its own errors reported once, even where it can't be reached" {
  literal = "defer func() \{\nf()\nif flag \{ other = f()\nother = g() }; err = nil }()"
  expect ends(deferring(each("{literal}; return", "return; {literal}; return"))) == [(2, 2), (3, 4)]
}

test "a defer that calls recover can overwrite a closure's error in an outer variable" {
  expect ends(
    deferring("use(func() \{ defer func() \{ recover()\nerr = g() }()\nerr = f() }); return")
  ) == [(3, 2)]
}

test "a closure that's made by a defer with a flag can read an error that's stored afterward" {
  expect stories(`
    var err error; var verbose bool; done := make(chan bool)
    defer func() { err = f(); close(done) }()
    defer func() { if verbose == true { use() }; go func() { <-done; use(err) }() }()
    `)
    .is_empty()
}

test "a later error is passed on just if a deferred literal has let other code see its variable" {
  (code, is_seen) = each(
    (`go func() { use(other) }()`, true),
    (`use(func() { func() { use(other) }() })`, true),
    (`func() { use(func() { use(other) }) }()`, true),
    (`use(&other)`, true),
    (`defer func() { use(&other) }()`, true),
    (`defer func() { recover(); use(&other) }()`, true),
    (`use(other)`, false),
    (`func() { use(other) }()`, false),
    (`use(func() { other = nil })`, false),
  )

  unrelated = each("", "if flag \{}", "switch flag \{ case true: }", "recover()")
  literal = "defer func() \{ {unrelated}; {code}; {each("", "err = nil")} }()"
  expect ends(deferring("defer func() \{ other = f() }()\n{literal}; return")).is_empty() == is_seen
}

// Ways to test a flag

// Each is true just if FLAG is WANTED, and so isn't UNWANTED.
const comparisons: List<Text> = [
  "FLAG == WANTED",
  "FLAG != UNWANTED",
  "WANTED == FLAG",
  "UNWANTED != FLAG",
  "(FLAG) == (WANTED)",
  "!FLAG == UNWANTED",
  "!(FLAG == UNWANTED)",
  "FLAG == !UNWANTED",
  "FLAG == (1 < 2 == WANTED)",
  "FLAG == UNWANTED == false",
]

// Each runs THEN if FLAG is WANTED, and ELSE if it isn't.
const switches: List<Text> = [
  "switch FLAG \{ case WANTED: THEN default: ELSE }",
  "switch FLAG \{ case WANTED: THEN case UNWANTED: ELSE }",
  "switch FLAG \{ default: THEN case UNWANTED: ELSE }",
  "switch FLAG \{ case WANTED, WANTED: THEN case WANTED, UNWANTED: ELSE; default: g() }",
  "switch use(); !(FLAG) \{ case UNWANTED: THEN default: ELSE }",
  "switch FLAG == WANTED \{ case true: THEN case false: ELSE }",
  "switch WANTED \{ case FLAG: THEN default: ELSE }",
  "switch \{ case FLAG == WANTED: THEN default: ELSE }",
]

const flag_forms: List<Text> =
  comparisons.map(form => "if {form} \{ THEN } else \{ ELSE }") + switches

fn with_flag(form: Str, flag: Str, wanted: Bool) -> Text {
  form.replace("FLAG", flag).replace("UNWANTED", "{not wanted}").replace("WANTED", "{wanted}")
}

table Action      | code: Str {
  overwrite       | "err = g()"
  clear           | "err = nil"
  examine         | "use(err)"
  overwrite_other | "other = g()"
  examine_other   | "use(other)"
  drop            | "g()"
  leave           | "return"
  exit            | "os.Exit(1)"
}

type FlagForm = Size where it < flag_forms.size
type Flag = done | failed
type Piece = act(Action) | ask(Flag, Bool, FlagForm, List<Piece>, List<Piece>)

// Each action has a line of its own, which is the same however the flags are tested.
fn code_of(pieces: [Piece], is_plain: Bool) -> Text {
  var code = "\n"
  for piece in pieces {
    code.add(match piece {
      :act(action) => "{action.code}\n"
      :ask(flag, wanted, form, then, otherwise) => {
        plain = "if {if wanted { "" } else { "!" }}FLAG \{ THEN } else \{ ELSE }\n"
        with_flag(if is_plain { plain } else { "{flag_forms[form]}\n" }, flag.name, wanted)
          .replace("THEN", code_of(then, is_plain))
          .replace("ELSE", code_of(otherwise, is_plain))
      }
    })
  }

  code
}

fn ends_with_flags(literal: Str) -> List<(Size, Size)> {
  ends(deferring("var done, failed bool; defer func() \{ {literal} }()\nother = f()\nreturn f()"))
}

test "a deferred literal loses the same errors however it tests its flags" (pieces: List<Piece>) {
  expect ends_with_flags(code_of(pieces, is_plain: false))
    == ends_with_flags(code_of(pieces, is_plain: true))
}

test "under each way to test a flag, an error is overwritten just if both answers overwrite it" {
  (then, otherwise, expected) = each(
    ("err = nil", "", List<(Size, Size)>()),
    ("", "err = nil", []),
    ("err = nil", "err = nil", [(1, 2), (1, 3)]),
  )

  form = with_flag(flag_forms[each(0..flag_forms.size)], "flag", each(true, false))
  code = form.replace("THEN", "\n{then}\n").replace("ELSE", "{otherwise}\n")
  body = each("err = f(); defer func() \{ {code} }()", "defer func() \{ err = f(); {code} }()")
  expect ends(deferring("{body}; return")) == expected
}

test "a flag's comparison tests for the right value, when it's joined with another flag's" {
  (wanted, plain) = each((true, "done"), (false, "!done"))
  comparison = with_flag(comparisons[each(0..comparisons.size)], "done", wanted)
  literal = "err = f(); if TEST {each("||", "&&")} {each("failed", "!failed")} \{ err = nil }"
  expect ends_with_flags(literal.replace("TEST", comparison))
    == ends_with_flags(literal.replace("TEST", plain))
}

test "a flag may have any Boolean type, and a switch on it may have any cases" {
  code = each(
    `if named == false { err = nil }`,
    `if generic != true { err = nil }`,
    `switch named { case false: err = nil }`,
    `switch generic { case false: err = nil }`,
    `switch flag { case maybe(): err = nil }`,
    `switch flag { case maybe(), true: err = nil; case false: }`,
  )

  start = `type B bool; func a[T ~bool](flag bool, named B, generic T) (err error)`
  expect ends("{start} \{ defer func() \{ {code} }(); return f() }").is_empty()
}

test "a test of anything but an outer flag doesn't excuse a deferred literal's overwrite" {
  code = each(
    `if maybe() == false { err = nil }`,
    `own := maybe(); if own == false { err = nil }`,
    `switch own := maybe(); own { case false: err = nil }`,
    `if n == 0 { err = nil }`,
    `switch n { case 0: err = nil }`,
    `switch value { case 0: err = nil }`,
  )

  expect ends(deferring("var n int; var value any; defer func() \{ {code} }(); return f()"))
    == [(1, 1)]
}

test "a switch on a variable that has one of C's types isn't taken for a flag's" {
  tag = each("code", "!code")
  literal = "defer func() \{ switch {tag} \{ case C.A: err = nil } }()"
  expect ends("import \"C\"; func a(code C.T) (err error) \{ {literal}; return f() }") == [(1, 1)]
}

test "a path quotes a flag's test as it's written" {
  (code, step) = each(
    (`if done == true { use(e) }`, "`done == true` is false"),
    (`switch done { case true: use(e) }`, "no case of the switch matches"),
    (`switch done { case true: use(e); case false: }`, "`case false` is taken"),
  )

  expect stories("var done bool; defer func() \{ e := f(); {code} }()")
    == ["f returns an error; it is stored in e; {step}; the function ends without examining e"]
}
