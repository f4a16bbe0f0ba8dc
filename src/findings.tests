// What's found in a function's own statements. The other subjects are in tests/findings/, and use
// the helpers here.
import ./samples

fn path_of(finding: Finding) -> List<Remark> { [finding.call] + finding.steps + [finding.loss] }

// Returns each finding's kind and the lines that its path shows, as in "abandoned 2 3 5".
pub fn lost(sample: Str) -> List<Text> {
  samples.findings_in(sample).map(finding => {
    var lines = path_of(finding).map(remark => remark.at.line)
    lines.dedup()
    "{finding.kind} {lines.map(line => "{line}").join(" ")}"
  })
}

// Returns the line of each finding's call, and of its loss.
pub fn ends(sample: Str) -> List<(Size, Size)> {
  samples.findings_in(sample).map(finding => (finding.call.at.line, finding.loss.at.line))
}

// Checks a function whose body is one line, and returns the words of each finding's path.
pub fn stories(body: Str) -> List<Text> {
  samples.findings_in("func a() \{ {body} }")
    .map(finding => { path_of(finding).map(remark => remark.text).join("; ") })
}

// Returns every line of every finding's path.
pub fn told(sample: Str) -> List<Text> {
  samples.findings_in(sample)
    .flat_map(finding => path_of(finding).map(remark => "{finding.kind} {remark}"))
}

// Returns what each finding says about the other variable.
pub fn mix_ups(sample: Str) -> List<Text> {
  samples.findings_in(sample).map(finding => {
    mistake = finding.mistake else return "{finding.kind}"
    "{finding.kind}: line {mistake.at.line}: {mistake.text}"
  })
}

// Puts a body in a function that has a flag, an error and a named result for deferred code to use.
pub fn deferring(body: Str) -> Text {
  "import \"os\"; func a(flag bool, other error) (err error) \{ {body} }"
}

// Straight-line code

test "an error that's tested, returned or passed on isn't lost" {
  body = each(
    "err := f(); return err",
    "return f()",
    "err := f(); use(err); return nil",
    "use(f()); use(pair()); return nil",
    "failed := f() != nil; use(failed); return nil",
    "err := f(); use(err.Error()); return nil",
    "err := f(); _, ok := err.(any); use(ok); return nil",
    "err := f(); c <- err; return nil",
    "_, list[0] = pair(); return nil",
    "global = f(); global = g(); return nil",
    "var other any = f(); use(other); return nil",
    "err := f(); go use(err); return nil",
  )

  expect lost("var global error; func a(c chan error, list []error) error \{ {body} }").is_empty()
}

test "an error that's never stored is abandoned at the call" {
  expect stories("f()") == ["f returns an error; the result is ignored"]
  expect stories("_ = f()") == ["f returns an error; it is assigned to _"]
  expect stories("n, _ := pair(); use(n)") == ["pair returns an error; it is assigned to _"]
  expect stories("go f()") == ["f returns an error; the go statement throws the result away"]
  expect stories("defer f()") == ["f returns an error; the defer statement throws the result away"]
  expect stories("_ = error(f())") == ["f returns an error; it is assigned to _"]
}

test "an error is overwritten by the next assignment" {
  expect lost(`
    func a() error {
      err := f()
      n, err := pair()
      use(n)
      err = nil
      return err
    }
    `)
    == ["overwritten 2 3", "overwritten 3 5"]
}

test "wrapping an error passes it on, and the wrapped one is followed" {
  expect stories("var wrap func(error) error; err := f(); err = wrap(err)")
    == ["wrap returns an error; it is stored in err; the function ends without examining err"]
}

test "assigning a variable to _ doesn't examine it" {
  expect stories("err := f(); _ = err")
    == ["f returns an error; it is stored in err; the function ends without examining err"]
}

test "an error is followed into its copies" {
  expect stories("err := f(); saved := err; err = nil; use(saved)").is_empty()
  expect stories("a, b := f(), g(); a, b = b, a; a = a; use(a, b)").is_empty()
  expect stories("err := f(); saved := err; err = nil; use(err); saved = nil") == [
    "f returns an error; it is stored in err; it is stored in saved; err is assigned again; "
      + "saved is assigned again",
  ]
}

test "each error of a call that returns two is followed" {
  expect stories("var two func() (error, error); err, _ := two(); use(err)")
    == ["two (result 2) returns an error; it is assigned to _"]
  expect lost(`func a() (err error) { err, err = f(), g(); return }`) == ["overwritten 1"]
}

test "a bare return returns the named results, and any other replaces them" {
  expect lost(`func a() (err error) { err = f(); return }`).is_empty()
  expect lost(`func a() (n int, err error) { n, err = pair(); return 0, err }`).is_empty()
  expect lost(`func a() (n int, _ error) { return pair() }`).is_empty()
  expect lost(`func a() (err error) { err = f(); return nil }`) == ["abandoned 1"]
}

test "a parameter is a variable of the function" {
  expect lost(`func a(err error) { err = f() }`) == ["abandoned 1"]
}

test "an inner variable's assignment doesn't overwrite an outer one" {
  expect stories("err := f(); \{ err := g(); use(err) }; use(err)").is_empty()
}

test "an error is abandoned where its variable's scope ends" {
  expect stories("\{ err := f() }; err := g(); use(err)")
    == ["f returns an error; it is stored in err; the scope of err ends"]
}

test "a call that can't be reached loses nothing" {
  expect stories(each("return; f()", `return; defer func() { f() }()`)).is_empty()
}

// Branches

test "an error that every branch examines isn't lost" {
  body = each(
    "if err := f(); err != nil \{ return }",
    "err := f(); if maybe() \{ use(err) } else if maybe() \{ use(err) } else \{ use(err) }",
    "var err error; if maybe() \{ err = f() } else \{ err = g() }; use(err)",
    "err := f(); if err == nil \{ err = g() }; use(err)",
    "err := f(); saved := err; if maybe() \{ use(err) } else \{ use(saved) }",
    "err := f(); if err != nil && maybe() \{ return }",
    "err := f(); if !(maybe() && err == nil) \{ use(err) }",
  )

  expect stories(body).is_empty()
}

test "each place that loses an error gets its own path" {
  expect lost(`
    func a() error {
      err := f()
      if maybe() {
        return nil
      }
      if maybe() {
        err = g()
      }
      return err
    }
    `)
    == ["abandoned 2 3 4", "overwritten 2 3 6 7"]
}

test "a place is reported once, even if it can lose an error in two ways" {
  expect lost(`
    func a(saved error) (err error) {
      err = f()
      if maybe() { saved = err }
      return nil
    }
    `)
    == ["abandoned 2 3 4"]
}

test "&& and || can skip the test on their right" {
  ending = "the function ends without examining err"
  expect stories("err := f(); if maybe() && err != nil \{}")
    == ["f returns an error; it is stored in err; `maybe()` is false; {ending}"]
  expect stories("err := f(); if !maybe() || err != nil \{}")
    == ["f returns an error; it is stored in err; `maybe()` is false; {ending}"]
  expect stories("err := f(); use(maybe() || err != nil)")
    == ["f returns an error; it is stored in err; `maybe()` is true; {ending}"]
}

test "a constant condition goes only one way" {
  expect stories("const on = 1 < 2; err := f(); if on \{ use(err) } else \{ g() }").is_empty()
  expect stories("err := f(); if false && maybe() \{ use(err) }").size == 1
}

// Loops

test "an error that's examined in each turn, or after the last, isn't lost" {
  body = each(
    `for maybe() { if err := f(); err != nil { continue } }`,
    `var err error; for maybe() && err == nil { err = f() }; use(err)`,
    `for err := f(); err != nil; err = g() {}`,
    `var err error; for { if err = f(); maybe() { break }; use(err) }; use(err)`,
    `err := f(); for { use(err); if maybe() { break } }`,
  )

  expect stories(body).is_empty()
}

test "a loop's next turn overwrites the error of the one before" {
  expect stories(`var err error; for range 3 { err = f() }; use(err)`) == [
    "f returns an error; it is stored in err; the loop goes back to its start; "
      + "the range over `3` takes an item; err is assigned again",
  ]
}

test "a loop that examines an error may not run at all" {
  expect stories(`var items []int; err := f(); for range items { use(err) }`) == [
    "f returns an error; it is stored in err; the range over `items` has no more items; "
      + "the function ends without examining err",
  ]
}

test "an error is abandoned at an endless loop that never looks at it" {
  ending = "the code from here on runs forever, and never examines err"
  endless = each(`for { use() }`, `for true { for maybe() {} }`, `top: use(); goto top`)
  expect stories("err := f(); {endless}") == ["f returns an error; it is stored in err; {ending}"]
  expect stories(`err := f(); for { saved := err; use(saved) }`).is_empty()
}

test "a range assigns to its variables" {
  expect lost(`func a(all []error) { err := f(); for _, err = range all {}; use(err) }`)
    == ["overwritten 1"]
  expect lost(`func a(all []error) { err := f(); for _, err := range all { use(err) }; use(err) }`)
    .is_empty()
}

test "break and continue end the scopes that they leave, and no others" {
  expect lost(`
    func a() {
    outer:
      for maybe() {
        first := f()
        for maybe() {
          if maybe() { continue }
          if maybe() { break }
          if maybe() { continue outer }
          if maybe() { break outer }
        }
        use(first)
      }
    }
    `)
    == ["abandoned 4 5 6 7 8", "abandoned 4 5 6 7 8 9"]
}

test "continue runs the loop's last clause" {
  expect lost(`
    func a(err error) {
      for ; maybe(); err = nil {
        err = f()
        if maybe() { continue }
        use(err)
      }
    }
    `)
    == ["overwritten 3 4 6 2"]
}

// Switches

test "an error that a switch or a select examines on every path isn't lost" {
  body = each(
    `switch err := f(); err { case nil: }`,
    `switch f().(type) {}`,
    `err := f(); switch e := err.(type) { case nil: use(e) }`,
    `err := f(); switch { default: case err != nil: }`,
    `err := f(); switch true { case maybe() && err != nil: ; default: use(err) }`,
    `err := f(); switch n := 1; n { case 1: fallthrough; default: use(err) }`,
    `err := f(); switch { case maybe(): break }; use(err)`,
    `var c chan error; err := f(); select { case c <- err: ; case <-c: }`,
    `var c chan int; err := f(); select { case <-c: use(err); case c <- 1: use(err) }`,
  )

  expect stories(body).is_empty()
}

test "a switch with no default may take no case" {
  expect stories(`n, err := pair(); switch n { case 1, 2: use(err) }`) == [
    "pair returns an error; it is stored in err; no case of the switch matches; "
      + "the function ends without examining err",
  ]
}

test "a switch on a constant takes only the case that matches" {
  expect stories(`const os = "linux"; err := f(); switch os { case "linux": use(err) }`).is_empty()
  expect stories(`const os = "linux"; switch os { case "plan9": f() }`).is_empty()
}

test "a switch loses just what the same chain of ifs does" {
  (tag, values) = each(
    ("1", ["1", "1.0 + 1", "3", "n"]),
    ("n", ["1", "2", "3", "n"]),
    ("1", ["2", "unknown", "3", "n"]),
    ("unknown", ["1", "2", "3", "n"]),
    (`"a"`, [`"b"`, `s`, `"a"`, `err.Error()`]),
    ("false", ["true", "maybe()", "err == nil", "n > 0"]),
    ("1 < 2", ["false", "maybe()", "any(n)", "2 > 1"]),
  )

  first = each(0..4)
  (a, b, c) = (values[first], values[(first + 1) % 4], values[(first + 2) % 4])
  (one, other, last) = each(("use(err)", "g()", "return"), ("g()", "use(err)", "g(); use(err)"))
  start = "import \"C\"; const unknown int = C.N; func a(n int, s string) \{\nerr := f()\n"
  as_switch = "switch {tag} \{ case {a}, {b}:\n{one}\ncase {c}:\n{other}\ndefault:\n{last} }"
  as_ifs = "if ({tag}) == ({a}) || ({tag}) == ({b}) \{\n{one}\n"
    + "} else if ({tag}) == ({c}) \{\n{other}\n} else \{\n{last} }"
  expect ends("{start}{as_switch}\n}") == ends("{start}{as_ifs}\n}")
}

test "a case that's taken skips the tests below it" {
  expect stories(`n, err := pair(); switch { case n > 0: return; case err != nil: }`) == [
    "pair returns an error; it is stored in err; `n > 0` is true; `case n > 0` is taken; "
      + "the function returns without examining err",
  ]
}

test "a value that matches skips the rest of its case" {
  expect stories(`var x error; err := f(); switch x { case nil, err: }`) == [
    "f returns an error; it is stored in err; `case nil, …` is taken; "
      + "the function ends without examining err",
  ]

  clause = each(`case err, nil:`, `case nil, err: use(err)`, `case f(), err, g(): use(err)`)
  expect stories("var x error; err := f(); switch x \{ {clause} }").is_empty()
}

test "fallthrough runs the next clause, and continue passes a switch by" {
  expect lost(`
    func a(n int, err error) {
      for ; maybe(); err = nil {
        switch n {
        case 1:
          err = f()
          if maybe() { continue }
          fallthrough
        case 2:
          err = g()
        }
        use(err)
      }
    }
    `)
    == ["overwritten 5 6 12 2", "overwritten 5 6 7 8 9"]
}

test "a receive overwrites its variable, and a select with no cases never ends" {
  expect lost(`func a(c chan error) { err := f(); select { case err = <-c: }; use(err) }`)
    == ["overwritten 1"]
  expect stories(`err := f(); select {}; use(err)`) == [
    "f returns an error; it is stored in err; the select waits forever, and err is never examined",
  ]
}

test "a type switch's variable is a new one in each clause" {
  expect lost(`func a(e error) { switch e := e.(type) { default: e = f() }; use(e) }`)
    == ["mistaken 1"]
}

// Goto

test "a goto can reach a test, or skip one" {
  expect stories(`err := f(); if maybe() { goto done }; use(); done: use(err)`).is_empty()
  expect stories(`err := f(); if maybe() { goto done }; use(err); done:`) == [
    "f returns an error; it is stored in err; `maybe()` is true; goto done; "
      + "the function ends without examining err",
  ]
}

test "a goto that goes back overwrites the error of the try before" {
  expect lost(`
    func a() (err error) {
    again:
      err = f()
      if maybe() { goto again }
      return
    }
    `)
    == ["overwritten 3 4 3"]
}

test "a goto ends the scopes that it leaves" {
  expect stories(`{ err := f(); goto done; use(err) }; done:`)
    == ["f returns an error; it is stored in err; goto done; the scope of err ends"]
}

// Routine prints

test "only the unstored error of a print to the console or to memory is routine" {
  found = samples.findings_in(`
    import ("bytes"; "fmt"; "os")
    func a(file *os.File, b bytes.Buffer) {
      fmt.Println(); _, _ = fmt.Fprint(os.Stderr); fmt.Fprint(&b); b.WriteByte(0)
      fmt.Fprint(file); fmt.Fprint(os.Stdin); b.ReadByte(); _, err := fmt.Println()
    }
    `)

  expect found.size == 8 and found.all(finding => finding.is_routine == (finding.call.at.line == 3))
}
