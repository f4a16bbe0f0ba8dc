// Which lost errors are mistaken for others.
import /src/findings { lost, mix_ups, stories }

test "it's a mistake if an inner variable takes the error, and the outer one is checked" {
  sample = `
    func a() error {
      var err error
      if maybe() {
        n, err := pair()
        use(n)
      }
      return err
    }
    `

  expect lost(sample) == ["mistaken 4 6"]
  expect mix_ups(sample)
    == ["mistaken: line 7: this examines the err declared at 2:7, which never got the error"]
}

test "an error can be mistaken for a result, the package's variable, or one several scopes out" {
  sample = each(
    `func a() (err error) { { err := f() }; return }`,
    `func a() (err error) { defer func() { err := f() }(); return }`,
    `var err error; func a() { { err := f() }; use(err) }`,
    `func a(err error) { { var err error; { err := f() } }; use(err) }`,
  )

  expect lost(sample) == ["mistaken 1"]
}

test "it's a mistake if an outer variable takes the error, and an inner one is checked" {
  expect mix_ups(`
    func a() {
      err := f()
      if err := g(); err != nil { use() }
    }
    `)
    == [
      "mistaken: line 3: this examines the err declared at 3:6, "
        + "which hides the one that holds the error",
    ]
}

test "it's no mistake if a hidden variable gets a new value first, or is declared later" {
  expect mix_ups(`func a(err error) { { err := f() }; err = g(); use(err) }`) == ["abandoned"]
  expect mix_ups(`func a() { { err := f() }; var err error; use(err) }`) == ["abandoned"]
}

test "it's a mistake if the test that follows a call looks at an older error" {
  expect mix_ups(`
    func a() error {
      err := f()
      if err != nil { return err }
      n, err2 := pair()
      if err != nil { return err2 }
      use(n)
      return nil
    }
    `)
    == ["mistaken: line 5: this tests the err declared at 2:3, which is always nil here"]

  body = each(`f()`, `n, _ := pair()`, `other := f()`)
  expect lost("func a() \{ var err error; {body}; if err != nil \{ use() } }") == ["mistaken 1"]
}

test "a stale nil test is a mistake however it's written" {
  is_set = each(`err != nil`, `nil != err`, `(nil) != (err)`, `!(nil == err)`)
  expect mix_ups("func a() \{ err := f(); if {is_set} \{ return }; g(); if {is_set} \{} }")
    == ["mistaken: line 1: this tests the err declared at 1:28, which is always nil here"]
  expect mix_ups("func a() \{ err := f(); if !({is_set}) \{ return }; g(); if {is_set} \{} }")
    == ["abandoned"]
}

test "it's no mistake to test a variable that may have an error of its own" {
  body = each(
    `first := f(); second := g(); if first != nil { return }; use(second)`,
    `f(); if given != nil {}`,
    `var first error; for maybe() { if e := f(); first == nil { first = e } }; use(first)`,
    `var err error; func() { err = f() }(); g(); if err != nil {}`,
    `var err error; use(&err); g(); if err != nil {}`,
    `err := <-c; g(); if err != nil {}`,
    `var err error; g(); use(err)`,
    `err := f(); if err != nil { use(err) }; g(); if err != nil {}`,
    `err := f(); if err == nil { return }; g(); if err == given {}`,
  )

  expect mix_ups("func a(given error, c chan error) \{ {body} }").all(kind => kind == "abandoned")
}

test "a test isn't stale if a deferred call was given its variable's address" {
  expect mix_ups(`func a() { var e error; defer func() { g(); if e != nil {} }(); defer use(&e) }`)
    == ["abandoned"]
}

test "a test isn't stale if any code that can run before it may set its variable" {
  setter = each(
    `use(&e)`,
    `func(p *error) { *p = f() }(&e)`,
    `func() { e = f(); use(e) }()`,
    `func() { recover(); e = f() }()`,
    `func() { defer use(&e) }()`,
    `use(func() { e = f() })`,
    `use(func() { defer use(&e) })`,
  )

  call = each(setter, "go {setter}", "defer {setter}", "for maybe() \{ defer {setter} }")
  found = mix_ups("func a() \{ var e error; defer func() \{ g(); if e != nil \{} }(); {call} }")
  overwrites_itself = call.starts_with("for") and setter.contains("recover")
  expect found.join(", ") == if overwrites_itself { "abandoned, overwritten" } else { "abandoned" }
}

test "a deferred call can't set a variable before the function's own tests" {
  expect lost(`func a() (e error) { defer use(&e); g(); if e != nil {}; return }`) == ["mistaken 1"]
}

test "a closure's own variable is shown to hide the one outside it" {
  expect stories(`var err error; func() { err := f() }(); use(err)`) == [
    "f returns an error; it is stored in err, which hides the err declared at 1:32; "
      + "the function ends without examining err",
  ]
}
