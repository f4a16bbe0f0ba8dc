// Where a path ends early: at a panic, an exit, or a package's own die or fatal.
import /src/findings { lost, stories, told }

// Calls that never return

test "a path ends at a call that never returns" {
  stop = each("panic(1)", "os.Exit(1)", "log.Fatal()", `l.Panicf("")`)
  expect lost("""
    import ("log"; "os")
    func a(l *log.Logger) error \{
      err := f()
      if maybe() \{
        {stop}
        g()
      }
      return err
    }
    """)
    == ["abandoned 3 4 5"]
}

test "a call that only has the name of one that never returns does return" {
  expect stories(`panic := use; err := f(); panic(); use(err)`).is_empty()
}

test "a panic passes its argument on" { expect stories(`err := f(); panic(err)`).is_empty() }

test "a panic runs the deferred calls, and an exit doesn't" {
  expect stories(`err := f(); defer func() { use(err) }(); panic(1)`).is_empty()
  expect lost(`func a(h func()) (err error) { if maybe() { defer h() }; err = f(); panic(1) }`)
    .is_empty()
  expect lost(`import "os"; func a() { err := f(); defer func() { use(err) }(); os.Exit(1) }`)
    == ["abandoned 1"]
}

// A package's own die or fatal

// Checks a function that calls a helper, where it has an error to examine and another to drop.
fn lost_around(call: Str, helpers: Str, imports: Str = `"log"; "os"`) -> List<Text> {
  lost("""
    import ({imports})
    func a() error \{
      err := f()
      if maybe() \{
        {call}
        g()
      }
      return err
    }
    {helpers}
    """)
}

const when_it_stops: List<Text> = ["abandoned 3 4 5"]
const when_it_returns: List<Text> = ["abandoned 6"]

test "a helper with any of the six names ends the path" {
  name = each("die", "fatal", "fatalf", "Die", "Fatal", "Fatalf")
  expect lost_around("{name}()", "func {name}() \{ os.Exit(1) }") == when_it_stops
}

test "a helper ends the path however its call is written, and even if it has no body" {
  helper = each(`func die[T any](T) { os.Exit(1) }`, `func die[T any](T) error { for {} }`)
  expect lost_around(each("die(1)", "die[int](1)", "((die[int])(1))"), helper) == when_it_stops
  expect lost_around("die()", "func die()") == when_it_stops
}

test "a helper that has a result ends the path from inside an expression" {
  call = each(
    "return die()",
    "_ = die()",
    "err = die()",
    "use(die(), g())",
    "if die() != nil \{ g() }",
    "defer use(die())",
  )

  ending = each("os.Exit(1); return nil", "panic(1)")
  expect lost_around(call, "func die() error \{ {ending} }") == when_it_stops
}

test "a helper in an expression abandons an error that was yet to be stored, and && can skip it" {
  helper = `func die() bool { for {} }`
  expect told("{helper}\nfunc a() (error, bool) \{ return f(), die() }")
      .last()
      ?.contains("die stops the function before it is examined")
    == true
  expect lost_around("_ = maybe() && die()", helper) == when_it_stops + when_it_returns
}

test "a fatalf that only makes an error is a call like any other" {
  helper = `func fatalf() error { return f() }`
  expect lost_around("fatalf()", helper) == ["abandoned 5", "abandoned 6"]
}

test "a closure's error in an outer variable is passed on if the helper may wait" {
  closure = `func a() { var err error; use(func() { err = f(); die() }); use(err) }`
  expect lost("{closure}; func die() \{ for \{} }") == ["abandoned 1"]
  expect lost("{closure}; var c chan int; func die() \{ for \{ c <- 1 } }").is_empty()
}

test "a function that exits doesn't end the path unless it has a helper's name" {
  name = each("quit", "exit", "dief", "fatalln", "DIE", "FatalF", "nonfatal", "died")
  expect lost_around("{name}()", "func {name}() \{ os.Exit(1) }") == when_it_returns
}

test "no path ends at a method, a variable, a type, or a deferred, launched or hidden helper" {
  call = each(
    "T\{}.die()",
    "T.die(T\{})",
    "fatalf()",
    "_ = fatal(1)",
    "defer die()",
    "go die()",
    "use(die)",
    "die := use; die()",
  )

  helpers = `
    func die() { os.Exit(1) }
    type T struct{}
    func (T) die() { os.Exit(1) }
    var fatalf = log.Fatal
    type fatal int
    `

  expect lost_around(call, helpers) == when_it_returns
}

test "a helper ends the path if no path through its code returns" {
  body = each(
    `log.Println(); log.Fatal()`,
    `os.Exit(1); return`,
    `if maybe() { os.Exit(1) } else if maybe() { os.Exit(2) } else { log.Fatal() }`,
    `for maybe() { if maybe() { continue }; break }; os.Exit(1)`,
    `switch { case maybe(): fallthrough; default: os.Exit(1) }`,
    `switch any(1).(type) { default: os.Exit(1); case int: os.Exit(2) }`,
    `var c chan int; select { case <-c: os.Exit(1) }`,
    `for { os.Exit(1) }`,
    `select {}`,
    `goto end; end: os.Exit(1)`,
    `use(func() { return }); os.Exit(1)`,
    `func() { os.Exit(1) }()`,
    `defer os.Exit(1); if maybe() { return }`,
    `if maybe() { panic(1) }; os.Exit(1)`,
    `if maybe() { die() }; os.Exit(1)`,
    `panic(1)`,
    `defer use(); defer log.Println(); defer print(); defer func() {}(); panic(1)`,
    `defer func() { recover() }(); os.Exit(1)`,
    `quit()`,
    `T[int]{}.stop()`,
    `osExit(1)`,
    `var l interface{ Fatalf() }; l.Fatalf()`,
  )

  others = `
    func quit() int { return leave() }
    func leave() int { os.Exit(1); return 0 }
    type T[A any] struct{}
    func (T[A]) stop() { quit() }
    var osExit = os.Exit
    `

  expect lost_around("die()", "func die() \{ {body} }\n{others}") == when_it_stops
}

test "a helper that can return causes no finding, and hides none" {
  body = each(
    "",
    `log.Println()`,
    `if maybe() { os.Exit(1) }`,
    `if maybe() { return }; os.Exit(1)`,
    `if maybe() { os.Exit(1) } else { log.Println() }`,
    `for maybe() { os.Exit(1) }`,
    `for range 3 { if maybe() { return } }; os.Exit(1)`,
    `for { if maybe() { break }; os.Exit(1) }`,
    `out: for { for { break out } }`,
    `switch { case maybe(): os.Exit(1) }`,
    `switch { default: if maybe() { break }; os.Exit(1) }`,
    `switch { case maybe(): fallthrough; case maybe(): ; default: os.Exit(1) }`,
    `var c chan int; select { case <-c: os.Exit(1); default: }`,
    `if maybe() { goto end }; os.Exit(1); end:`,
    `go os.Exit(1)`,
    `use(func() { os.Exit(1) })`,
    `if maybe() { defer os.Exit(1) }`,
    `if maybe() { die() }`,
    `defer func() { recover() }(); panic(1)`,
    `defer rescue(); if maybe() { panic(1) }; os.Exit(1)`,
    `var h func(); defer h(); panic(1)`,
    `var c interface{ Close() }; defer c.Close(); panic(1)`,
    `exit()`,
    `var onExit func(); onExit()`,
    `var l interface{ Error() }; l.Error()`,
  )

  others = `func exit() { if maybe() { os.Exit(1) } }; func rescue() { recover() }`
  expect lost_around("die()", "func die() \{ {body} }\n{others}") == when_it_returns
}

test "a helper that only converts a value returns, whatever the type is and whatever it's named" {
  name = each("status", "exit", "Fatal", "dief", "osExit", "ExitFunc")
  (declaration, conversion) = each(
    ("type NAME int", "NAME(1)"),
    ("type NAME = error", "(NAME)(nil)"),
    ("type NAME func()", "NAME(nil)"),
    ("type NAME interface\{ Error() string }", "NAME(nil)"),
    ("type NAME[T any] int", "NAME[int](1)"),
    ("type NAME[K, V any] int", "NAME[int, int](1)"),
    ("type NAME C.int", "NAME(1)"),
    ("func convert[NAME ~int]() any \{ return NAME(1) }", "convert[int]()"),
  )

  helper = each(
    "func die() any \{ return {conversion} }",
    "func die() any \{ if maybe() \{ os.Exit(1) }; return ({conversion}) }",
    "func die() \{ func() any \{ return {conversion} }() }",
    "func die() \{ defer wrap() }; func wrap() any \{ return {conversion} }",
  )

  imports = if declaration.contains("C.") { `"os"; "C"` } else { `"os"` }
  expect lost_around("die()", "{helper}; {declaration}".replace("NAME", name), imports)
    == when_it_returns
}

test "a fatal that only exits if it's given an error leaves the code after it checked" {
  expect lost(`
    import "log"
    func fatal(err error) { if err != nil { log.Fatal(err) } }
    func a() error {
      err := f()
      fatal(nil)
      g()
      return err
    }
    `)
    == ["abandoned 6"]
}

test "deferred code examines an error just if the helper can only panic" {
  (body, expected) = each(
    (`panic(1)`, List<Text>()),
    (`func() int { return throw() }()`, []),
    (`if maybe() { panic(1) }; new(log.Logger).Panicf("")`, []),
    (`if maybe() { panic(1) }; log.Fatal()`, ["abandoned 4 6"]),
    (`defer log.Fatal(); panic(1)`, ["abandoned 4 6"]),
  )

  expect lost("""
    import "log"
    func throw() int \{ panic(1) }
    func a() \{
      err := f()
      defer func() \{ use(err) }()
      die()
      g()
    }
    func die() \{ {body} }
    """)
    == expected
}

test "helpers that call each other in a cycle both end the path" {
  helpers = `
    func fatal() { clean(); os.Exit(1) }
    func clean() { if maybe() { die() } }
    func die() { fatal() }
    `

  expect lost_around(each("die()", "fatal()"), helpers) == when_it_stops
}

test "a helper loses just what the log.Fatal or log.Panic in it does" {
  body = each(
    `err := f(); STOP(); use(err)`,
    `err, other := f(), g(); STOP(err); use(other)`,
    `STOP(f()); g()`,
    `err := f(); defer func() { use(err) }(); STOP()`,
    `err := f(); defer func() { STOP(); use(err) }()`,
    `err := f(); func() { STOP() }(); use(err)`,
    `var err error; use(func() { err = f(); STOP() }); use(err)`,
    `err := f(); func() { defer func() { recover() }(); STOP() }(); use(err)`,
    `err := f(); for maybe() { STOP(); err = g() }; use(err)`,
  )

  stop = each("log.Fatal", "log.Panic")
  start = "import \"log\"; func die(v ...any) \{ {stop}(v...) }; func a() \{ "
  expect told("{start}{body.replace("STOP", "die".pad_end(stop.size))} }")
    == told("{start}{body.replace("STOP", stop)} }").map(line => line.replace(stop, "die"))
}
