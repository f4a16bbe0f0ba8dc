// What's found around deferred calls. Those that test a flag or call recover are in flags.tests.
import /src/findings { deferring, ends, lost, mix_ups, stories }

// Deferred calls

test "an error that a deferred call examines or returns isn't lost" {
  body = each(
    `defer func() { use(err) }(); err = f(); return nil`,
    `defer use(&err); err = f(); return nil`,
    `defer func(p *error) { use(*p) }(&err); err = f(); return nil`,
    `err = f(); defer use(err); return nil`,
    `defer func() { result = err }(); err = f(); return nil`,
    `defer func() { use(err) }(); defer func() { err = f() }(); return nil`,
    `defer func() { defer func() { use(err) }(); err = f() }(); return nil`,
    `defer func() { if result == nil { result = g() } }(); return f()`,
    `defer func() { if recover() != nil { result = g() } }(); return f()`,
    `done := false; defer func() { if !done { result = g() } }(); done = true; return f()`,
    `if maybe() { defer func() { use(err) }(); err = f() }; return nil`,
    `top: if maybe() { err = f(); goto end }; return nil; end: defer use(&err); goto top`,
  )

  expect lost("func a(err error) (result error) \{ {body} }").is_empty()
}

test "a deferred literal that's given a variable's address can examine what it stores there" {
  store = each(`err = f()`, `recover(); err = f()`, `func() { err = f() }()`, `e := f(); err = e`)
  later = each("", "err = nil")
  statement = "defer func(p *error) \{ {store}; use(*p); {later} }(&err)"
  body = each(statement, "if maybe() \{ {statement} }", "for maybe() \{ {statement} }")
  expect stories("var err error; {body}").is_empty()
}

test "a deferred call sees only the variable's last error" {
  defer = each(`func() { use(err) }()`, `use(&err)`, `func() { use(recover(), err) }()`)
  expect lost("func a(err error) \{ defer {defer}; err = f(); err = g() }") == ["overwritten 1"]
}

test "a return above a defer statement doesn't run it" {
  expect lost(`
    func a() {
      err := f()
      if maybe() { return }
      defer func() { use(err) }()
    }
    `)
    == ["abandoned 2 3"]
}

test "a deferred function can overwrite the error that's being returned" {
  expect lost(`
    func a() (err error) {
      defer func() {
        err = g()
      }()
      return f()
    }
    `)
    == ["overwritten 5 2 3"]
}

test "an error that a deferred function stores is lost unless the variable is a result" {
  expect lost(`
    func a() error {
      var err error
      defer func() { err = f() }()
      return err
    }
    `)
    == ["abandoned 3 5"]
}

test "a defer in a branch can overwrite the error that's being returned" {
  expect lost(`
    func a() (err error) {
      if maybe() {
        defer func() {
          err = g()
        }()
      }
      return f()
    }
    `)
    == ["overwritten 7 3 4"]
}

test "a defer in a branch runs only on the paths that passed it" {
  body = each(
    `if maybe() { defer func() { err = g() }(); return nil }; return f()`,
    `if maybe() { defer func() { err = g() }() } else { err = f() }; return`,
    `if maybe() { defer use(&err); defer func() { err = f() }(); for {} }; return`,
    `if maybe() { inner := f(); defer func() { use(inner) }() }; return nil`,
    `if maybe() { var e error; defer func() { err = e }(); defer func() { e = f() }() }; return`,
  )

  expect lost("func a() (err error) \{ {body} }").is_empty()
  expect lost(`
    func a() {
      err := f()
      if maybe() { defer func() { use(err) }() }
      if maybe() { return }
    }
    `)
    == ["abandoned 2 3 4", "abandoned 2 3 4 5"]
}

test "a test isn't stale if its variable is only set where a defer was passed" {
  expect mix_ups(
    `func a() { var e error; if maybe() { defer use(&e); e = f() }; g(); if e != nil {} }`
  ) == ["abandoned"]
}

test "a defer is like any other closure if it's a fifth in a branch or a loop, or shares a loop" {
  reads = `if maybe() { defer func() { use(other) }() };`
  writes = `if maybe() { defer func() { err = g() }() };`
  expect lost("func a(other error) (err error) \{ {reads.repeat(3)} {writes} return f() }").size
    == 1
  looped = "for maybe() \{ {reads} };"
  last = "for maybe() \{ defer func() \{ err = nil }() }; return f()"
  expect lost("func a(other error) (err error) \{ {looped.repeat(3)} {last} }").size == 1
  before = each(
    reads.repeat(4) + writes,
    reads.repeat(60),
    "for maybe() \{ {writes} {reads} };",
    "{looped.repeat(4)} for maybe() \{ {writes} };",
    looped.repeat(60),
  )

  expect lost("func a(other error) (err error) \{ {before} return f() }").is_empty()
}

test "a deferred function's own errors are reported once, even if the function never returns" {
  expect stories(`defer func() { f() }(); for {}`) == ["f returns an error; the result is ignored"]
  expect stories(`defer func() error { return f() }()`).size == 1
}

test "a deferred function can pass an error on, even if the function never returns" {
  expect stories(
    `var err error; show := func() { use(err) }; defer show(); defer func() { err = f() }(); for {}`
  ).is_empty()
}

test "the deferred code of a function that never returns is judged as if a panic ran it" {
  other = each(
    "use()",
    `go func() { use(err) }()`,
    `use(&err)`,
    `err = <-c`,
    `defer func() { use(err) }()`,
    `for maybe() { defer use(&err) }`,
  )

  deferred = each(`err = g()`, `g(); if err != nil {}`, `e := g(); e = nil; use(&e)`)
  postponed = "defer func() \{ {deferred} }()"
  body =
    each("{other}; {postponed}", "{postponed}; {other}", "{other}; if maybe() \{ {postponed} }")
  start = "import \"os\"; func a(c chan error) \{ var err error; {body};"
  endless = each(`for {}`, `select {}`, `os.Exit(1)`)
  expect mix_ups("{start} {endless} }") == mix_ups("{start} panic(1) }")
}

// Defers in loops

test "a defer in a loop overwrites its own error just if the loop can pass it again" {
  (start, end, can_repeat) = each(
    (`for maybe() {`, `}`, true),
    (`for { if maybe() { break };`, `}`, true),
    (`for range 3 { for range 3 { if maybe() {`, `; break } } }`, true),
    (`for range 3 { defer use();`, `; func() { defer use(&other) }() }`, true),
    (`for maybe() {`, `; break }`, false),
    (`for maybe() { if maybe() {`, `; return } }`, false),
    (`for maybe() { func() {`, `}(); use(err) }`, false),
  )

  noise = each("", "recover();", "if flag \{ use() };")
  body = "{start} defer func() \{ {noise} err = g() }() {end}; return"
  expect lost(deferring(body)).join(", ") == if can_repeat { "overwritten 1" } else { "" }
}

test "a return above a loop's defer runs it for the turns before" {
  expect ends(deferring("for \{ if maybe() \{ return f() }\ndefer func() \{ err = nil }() }"))
    == [(1, 2)]
}

test "a defer in a loop may run any number of times, or none" {
  shift = `defer func() { c, b, a = b, a, nil }()`
  expect ends(
    deferring(
      "var a, b, c error; defer func() \{ use(a, b, c) }()\nfor maybe() \{ {shift} }\na = f(); return"
    )
  ) == [(3, 2)]
  expect ends(deferring("for range 3 \{ defer use(&other) }\nother = f()\nreturn")) == [(2, 3)]
}

test "each turn's variable is a new one, which the other turns' defers don't see" {
  turn = each(
    `for maybe() { e := f(); defer func() { use(e); err = nil }() }`,
    `for maybe() { var e error; defer func() { use(e, err) }(); e = f() }`,
    `for maybe() { var e error; defer use(&e); defer func() { e = f(); err = nil }() }`,
    `for maybe() { var e error; go use(&e); defer func() { e = f(); err = nil }() }`,
    `for e := f(); e != nil; e = nil { p := &e; defer func() { e = g(); use(*p, err) }() }`,
    `for maybe() { defer func() { if e := g(); err == nil { err = e } else { use(e) } }() }`,
  )

  expect ends(deferring("{turn}; return")).is_empty()
}

test "a test in a loop's defer isn't stale if its turn may have set the variable" {
  body = `for maybe() { e := f(); defer func() { g(); if e != nil { use(err) } }() }; return`
  expect mix_ups(deferring(body)) == ["abandoned"]
}

test "a loop's defer takes nothing from the four that may be in branches" {
  loops = `for maybe() { defer func() { if maybe() { defer use(&other) } }() };`.repeat(4)
  expect ends(deferring("{loops} if maybe() \{ defer func() \{ err = nil }() }; return f()")).size
    == 1
}

test "a loop's defer has its own errors reported, even where it can't be reached" {
  body = `for maybe() { defer func() { f(); use(err) }() }; return`
  expect ends(deferring(each(body, "return; {body}"))) == [(1, 1)]
}
