// What's found around closures, pointers and literals that are called on the spot.
import /src/findings { ends, lost, mix_ups, stories }
import /src/samples

// Closures and pointers

test "a variable that a closure or a pointer can read passes its errors on" {
  body = each(
    `err := f(); go func() { use(err) }()`,
    `var err error; check := func() { use(err) }; err = f(); check(); err = g(); check()`,
    `var err error; run := func() { func() { use(err) }() }; err = f(); run()`,
    `var err error; p := &err; err = f(); use(*p); err = g(); use(*p)`,
    `var err error; p := &(err); other := f(); err = other; use(*p)`,
    `var err error; func() { err = f() }(); use(err)`,
    `for maybe() { err := f(); defer func() { use(err) }() }`,
  )

  expect stories(body).is_empty()
}

test "a method can take the address of an error that's a plain value" {
  expect lost(`
    type Code int
    func (Code) Error() string
    func (*Code) Show()
    func a(next func() Code) { var code Code; show := code.Show; code = next(); show() }
    `)
    .is_empty()
}

test "looking at an error that's a plain value doesn't pass on the next one" {
  expect lost(`
    type Errno int
    func (Errno) Error() string
    func (Errno) Temporary() bool
    func a(call func() Errno) {
      e := call()
      if !e.Temporary() { return }
      e = call()
    }
    `)
    == ["abandoned 7 8"]
}

test "a variable's later errors are passed on just if something can still see them" {
  (code, sees_later_errors) = each(
    ("use(s.code, s.inner.n, s.array[0], s.slice[:], (s).Error(), s.Error, s.inner.Get())", false),
    ("use(&s.next.code, &s.slice[0], s.next.Set, s.next.array[:], &s.next.array[0])", false),
    ("s.code = 1; s.array[0]++; defer s.Error()", false),
    ("use(p[0], p[0].n, p.Error(), &s.slice[len(p)])", false),
    ("use(&s.code, &p)", true),
    ("use(&(s.inner).n, &p[0].n)", true),
    ("use(&s.array[1], p[:])", true),
    ("use(s.array[:], p[1].Put)", true),
    ("s.Set(); use(&(p)[len(s.slice)])", true),
    ("use(s.inner.Put, (p)[1:])", true),
    ("s.Put(); defer p[0].Put()", true),
    ("use(&s.raw.items[0], &p)", true),
  )

  found = lost("""
    import "C"; type inner struct\{ n int }; func (inner) Get() int; func (*inner) Put()
    type Status struct\{ inner; code int; array [2]int; slice []int; next *Status; raw C.S }
    type Pair [2]inner
    func (Status) Error() string; func (*Status) Set(); func (Pair) Error() string
    func a(s Status, p Pair, status func() Status, pair func() Pair) \{
      {code}
      s = status(); p = pair() }
    """)

  expect found.size == if sees_later_errors { 0 } else { 2 }
}

test "an error can be lost before its variable is shared" {
  expect lost(`func a() { err := f(); err = g(); use(&err) }`) == ["overwritten 1"]
  expect lost(`func a() { for { err := f(); if maybe() { continue }; use(&err) } }`)
    == ["abandoned 1"]
}

test "a closure doesn't examine a variable that it only assigns, or one that it hides" {
  body = each(`err = nil`, `err := g(); use(err)`, `func(err error) { use(err) }(nil)`)
  expect stories("err := f(); use(func() \{ {body} })").size == 1
}

test "function literals and package-level variables are checked too" {
  found = samples.findings_in(`
    var failure = f()
    var n, _ = pair()
    var hook = func() { err := f(); err = g(); use(err) }
    func a() { use(func() { f() }) }
    `)

  expect found.map(finding => "{finding.call.at.line}: {finding.function}") == [
    "2: a var declaration",
    "3: a function literal in a var declaration",
    "4: a function literal in a",
  ]
}

// Closures that store errors in outer variables

test "a closure loses from an outer variable just what it would from its own result" {
  statements = [
    `err = f()`,
    `_, err = pair(); use(err)`,
    `err = nil`,
    `if maybe() { err = g() } else { return }`,
    `for range 3 { err = f() }`,
    `{ saved := err; err = g(); use(saved) }`,
    `{ err := f() }`,
    `func() { err = g() }()`,
    `defer func() { err = g() }()`,
    `if maybe() { os.Exit(1) }`,
  ]

  body = "{statements[each(0..10)]}\n{statements[each(0..10)]}\n{each("err = g();", "")} return"
  start = `import "os"; func a() { var err error; use(func()`
  expect ends("{start} \{ {body} }, err) }") == ends("{start} (err error) \{ {body} }) }")
}

test "an error that's in an outer variable when a closure ends is passed on" {
  ending = each("", "return", "panic(1)", "defer func() \{}()", "func() \{ panic(1) }()", "for \{}")
  expect stories("var err error; run := func() \{ err = f(); {ending} }; run(); run()").is_empty()
}

test "a closure's error is passed on if another literal or a pointer can read its variable" {
  (reader, can_read) = each(
    (`use(func() { use(err) })`, true),
    (`use(func() { func() { use(err) }() })`, true),
    (`defer func() { use(err) }()`, true),
    (`use(&err)`, true),
    (`defer use(&err)`, true),
    (`use(err)`, false),
    (`use(func() { err = nil })`, false),
    (`use(func(err error) { use(err, &err) })`, false),
  )

  closure = `use(func() { err = f(); err = g() })`
  body = each("{reader}; {closure}", "{closure}; {reader}")
  expect stories("var err error; {body}").is_empty() == can_read
}

// Whether f's error is reported, in a goroutine whose function may read err whenever it waits.
fn is_lost_by_goroutine(body: Str) -> Bool {
  sample = """
    import ("log"; "os"; "sync")
    var c chan error; var lock sync.Locker
    func pause() \{ handOver() }; func handOver() \{ c <- <-c }; func again() \{ again() }
    func send() error \{ pause(); return nil }
    func ping() error \{ return pong() }; func pong() error \{ use(ping()); return send() }
    func retry() error \{ lock.Lock(); return retry() }
    func unseen(); func give(any) error; func pure[T any](T) int \{ use(maybe()); return 1 }
    func a[C chan int](yield func() bool, step func() error, all func(func() bool), d C) \{
      var err error; go func() \{ {body} }(); use(err)
    }
    """

  samples.findings_in(sample).any(finding => finding.callee == "f")
}

test "a closure's error is passed on wherever the closure may wait" {
  wait = each(
    `yield()`,
    `use(step())`,
    `use(give(yield))`,
    `use(give(c))`,
    `use(<-c)`,
    `c <- nil`,
    `close(c)`,
    `select { case c <- nil: ; default: }`,
    `for range c {}`,
    `for range all {}`,
    `for range d {}`,
    `lock.Unlock()`,
    `pause()`,
    `again()`,
    `unseen()`,
    `log.Println(yield())`,
  )

  body = each(
    "err = f(); {wait}; err = g()",
    "for \{ err = f(); {wait} }",
    "err = f(); err = func() error \{ {wait}; return nil }()",
    "err = f(); func() \{ defer recover(); {wait}; panic(1) }(); err = g()",
    "func() \{ defer func() \{ recover(); {wait} }(); err = f() }(); err = g()",
    "defer func() \{ err = g() }(); defer func() \{ {wait} }(); err = f()",
  )

  expect not is_lost_by_goroutine(body)
}

test "a closure may wait in a loop's head, a deferred call, or the value that it stores next" {
  expect not is_lost_by_goroutine(
    each(
      `err = f(); err = <-c`,
      `err = f(); err = step()`,
      `err = f(); err = send()`,
      `use(pong()); err = f(); err = ping()`,
      `err = f(); select { case err = <-c: }`,
      `for range c { err = f() }`,
      `for range all { err = f(); break }; err = g()`,
      `defer func() { err = g() }(); defer pause(); err = f()`,
      `defer func() { err = g() }(); if maybe() { defer pause(); err = f() }`,
      `for maybe() { defer pause(); defer func() { err = f() }() }`,
    )
  )
}

test "an interface's method may wait, though a method that doesn't has the same full name" {
  sample = `
    type T struct{}
    func (T) Run() {}
    func a(err error) { LOCAL; var t T; go func() { err = f(); t.Run(); err = nil }() }
    `

  expect lost(sample.replace("LOCAL", "")) == ["overwritten 3"]
  expect lost(sample.replace("LOCAL", `type T interface{ Run() }`)).is_empty()
}

test "a closure's error is followed past the code that doesn't wait" {
  expect is_lost_by_goroutine(
    each(
      `err = f(); log.Println("next", len("a"), int64(1)); err = g()`,
      `err = f(); pure(1); pure[int](1); err = g()`,
      `err = f(); err = retry()`,
      `err = f(); for range 3 {}; err = os.Stdin.Close()`,
      `err = f(); use(give(1)); _ = func() { pause() }; err = g()`,
      `lock.Lock(); defer lock.Unlock(); err = f(); err = g(); pause()`,
      `err = f(); if maybe() { pause() }; err = g()`,
      `defer pause(); defer func() { err = g(); pause() }(); err = f()`,
    )
  )
}

test "leaving an outer variable for other code isn't mistaken for examining it" {
  expect mix_ups(`func a(c chan int) { var e error; use(func() { e = g(); { e := f() }; <-c }) }`)
    == ["abandoned"]
}

// Literals that are called on the spot

test "a literal that's called on the spot can overwrite an error" {
  expect stories(`err := f(); func() { err = g() }(); use(err)`)
    == ["f returns an error; it is stored in err; the function literal runs; err is assigned again"]

  call = each(
    `use(func(error) int { err = nil; return 1 }(g()))`,
    `if (func() bool { err = nil; return true })() {}`,
    `use(func() error { err = nil; return g() }())`,
    `func() { defer func() { err = nil }() }()`,
    `func() { func() { err = nil }() }()`,
  )

  expect lost("func a() error \{ err := f(); {call}; return err }") == ["overwritten 1"]
}

test "a literal that's called on the spot can examine an error, return it or leave it for later" {
  body = each(
    `err := f(); func() { use(err) }()`,
    `err := f(); func(e error) { err = nil }(err)`,
    `var err error; func() { err = f(); return }(); use(err)`,
    `use(func() (err error) { err = f(); return }())`,
    `err := f(); func() { defer use(&err); if maybe() { return } }()`,
    `var err error; defer use(&err); func() { err = f(); panic(1) }(); err = nil`,
    `err := f(); func() { defer func() { recover() }(); panic(1) }(); use(err)`,
    `err := f(); go func() { err = nil }(); use(err)`,
    `var e error; var ok bool; defer use(&e); defer func() { func() { if !ok { e = nil } }() }(); e = f()`,
  )

  expect stories(body).is_empty()
}

test "a literal that's called on the spot only examines what its variable holds at the time" {
  expect lost(`
    func a(err error) {
      func() { use(err) }()
      err = f()
    }
    `)
    == ["abandoned 3 4"]
}

test "a literal that's called on the spot has its own errors and its result reported once" {
  expect stories(`func() { f() }()`) == ["f returns an error; the result is ignored"]
  expect lost(`func a() { _ = func() error { return f() }() }`) == ["abandoned 1"]
}

test "a panic in a literal that's called on the spot stops its caller too" {
  expect stories(`_, _ = f(), func() int { panic(1) }()`) == [
    "f returns an error; the function literal runs; panic stops the function before it is examined",
  ]
}
