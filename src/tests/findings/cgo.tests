// What's found in a package that uses cgo.
import /src/findings { lost }
import /src/samples

test "a condition on a constant from C can go either way" {
  condition = each("size == 8", "size != 8", "8 < size+1", "!(size >= 8)", "size == 8 && true")
  expect lost("""
    import "C"; const size int = C.SIZE
    func a() \{
      if {condition} \{ f() } else \{
        g()
      }
    }
    """)
    == ["abandoned 3", "abandoned 4"]
}

test "a map's value is checked, even if its key comes from C" {
  expect lost(`import "C"; func a() { err := f(); use(map[C.int]error{C.A: err}) }`).is_empty()
  expect lost(`import "C"; var hooks = map[C.int]func(){C.A: func() { f() }}`) == ["abandoned 1"]
}

test "a variable that a call into C declares for errno is an error like any other" {
  expect lost(`
    import "C"
    func a() error {
      _, err := C.close(1)
      if err != nil { return err }
      err = f()
      return nil
    }
    `)
    == ["abandoned 5 6"]
}

test "how errno's variable was declared makes no difference to what's found later" {
  declaration = each(
    `_, err := C.close(1)`,
    `n, err := (C.close(1)); use(n)`,
    `var n, err = C.close(1); use(n)`,
    `var err error; n, err := C.close(1); use(n)`,
    `error := 1; _, err := C.close(C.int(error))`,
    `var C struct{ close func() (int, error) }; _, err := C.close(); use(err)`,
  )

  later = each(
    `err = f(); err = g(); use(err)`,
    `saved := err; saved = f()`,
    `{ err := f() }; use(err)`,
    `err = f(); keep(&err)`,
    `use(err)`,
  )

  expect lost("import \"C\"; func keep(*error); func a() \{ {declaration}\n{later} }")
    == lost("func keep(*error); func a(err error) \{\n{later} }")
}

test "Go code is followed wherever it stands beside C's names" {
  form = each(
    `use(map[C.int]any{C.A: HERE}, map[C.int]any{1: 2})`,
    `use(map[C.int]any{1: HERE})`,
    `use(map[int]any{1: 2, fromC: HERE, C.B: C.A})`,
    `use(map[string]any{C.GoString(nil): HERE})`,
    `use(map[int]any{C.key(HERE): 1})`,
    `use(map[int]any{C.A: map[int]any{C.B: HERE}})`,
    `use(map[int]Box{C.A: {value: HERE}, C.B: {1}})`,
    `use(map[int][]*Box{C.A: {{HERE}, 3: {value: 1}}})`,
    `use(map[int]map[any]int{C.A: {HERE: 1}})`,
    `use(map[Box]C.int{{value: HERE}: C.A})`,
    `use([]*map[int]any{{C.A: HERE}})`,
    `use(M{C.A: HERE})`,
    `use([]any{C.A: HERE}, [...]C.int{1: C.A}[1])`,
    `use([C.N]any{HERE})`,
    `use(&C.S{n: C.int(count(HERE))})`,
    `use([]C.S{{n: C.int(count(HERE))}})`,
    `use(p.n + C.int(count(HERE)))`,
    `use(p.items[count(HERE):])`,
    `use(append(p.items[:], C.int(count(HERE))))`,
    `use(make([]C.int, p.n, count(HERE)))`,
    `use(first(p.n, HERE))`,
    `use(any(HERE).(*C.S))`,
    `C.show(HERE)`,
    `defer C.show(HERE)`,
    `p.items[count(HERE)]++`,
    `n, other := p.n, HERE; use(n, other)`,
    `n, other := C.abs(HERE); use(n, other)`,
    `switch p.n { case C.int(count(HERE)): }`,
    `switch v := any(p.n).(type) { case C.int: use(v, HERE); default: use(err) }`,
    `for range p.items[count(HERE):] {}`,
    `use(map[Code]any{1: HERE})`,
    `use(Code(count(HERE)) + 1, Code(1).with(1, 2))`,
    `use(code.with(1, HERE))`,
    `use(code[count(HERE)])`,
    `use(code[1:count(HERE)])`,
    `use(Code{n: C.int(count(HERE))})`,
    `use(code.n.items[count(HERE)])`,
    `use([]any{1}[code:count(HERE)])`,
    `use(min(code, 1, Code(count(HERE))))`,
    `code, p = 1, first(p, HERE)`,
    `switch code { case Code(count(HERE)), 1: }`,
    `for range code { use(func() {}) }; use(HERE)`,
  )

  start = `
    import "C"; const fromC = C.A; type Box struct{ value any }
    func count(any) int; func first[T any](one T, _ any) T { return one }
    type Code C.int; func (Code) with(Code, any) int
    func a[M ~map[int]any](p *C.S, code Code) { err := f()
    `

  expect lost("{start}\n{form.replace("HERE", "err")} }").is_empty()
  expect lost("{start}\n{form.replace("HERE", "func() \{ g() }")}; use(err) }") == ["abandoned 5"]
}

test "a conversion loses the same errors whether its operand comes from C or from Go" {
  code = each(
    `w := (*W)(unsafe.Pointer(p)); w.Close()`,
    `var w = (*W)(unsafe.Add(unsafe.Pointer(p), n)); defer w.Close()`,
    `(*W)(unsafe.Pointer(p)).Close()`,
    `w := *(*W)(unsafe.Pointer(p)); err := w.Close(); err = w.next.Close(); use(err)`,
    `for _, w := range (*[9]*W)(unsafe.Pointer(p))[:n] { w.Close() }`,
    `w := (*W)(unsafe.Pointer(p)); (*W)(unsafe.Pointer(w.next)).Close()`,
    `w := (*W)(unsafe.Pointer(p)); err := error(w.Close()); err = nil`,
    `(*(*func() error)(unsafe.Pointer(p)))()`,
    `(*Box[W])(unsafe.Pointer(p)).item.Close()`,
    `h := Handle(n); h.Close()`,
    `var h = (Handle(n + 1)); h.Close()`,
    `Handle(n).Close()`,
    `err := f(); Handle(n + N(count(err))).Close()`,
    `use(func() { Handle(n + N(count(func() { f() }))).Close() })`,
    `global.Close()`,
  )

  rest = """
    type W struct\{ next *W }; func (*W) Close() error; type Box[T any] struct\{ item T }
    type Handle int; func (Handle) Close() error; func count(any) int
    var raw *N; var global = (*W)(unsafe.Pointer(raw))
    func a(p *N, n N) \{ {code} }
    """

  in_go = samples.findings_in("import \"unsafe\"; type N = int\n{rest}")
  from_c = samples.findings_in("import (\"C\"; \"unsafe\"); type N = C.int\n{rest}")
  expect from_c == in_go and not in_go.is_empty()
}

test "a conversion of a constant from C is still a constant" {
  code = each(
    `const first = Level(C.A); use(first)`,
    `var all [Level(C.N)]int; use(all)`,
    `use([]string{Level(C.A): "a"})`,
    `var size float64 = 1 << Level(C.N); use(size)`,
    `const size = unsafe.Sizeof(*(*Level)(unsafe.Pointer(C.p))); use(size)`,
  )

  expect lost("import (\"C\"; \"unsafe\"); type Level uint; func a() \{ {code}; f() }")
    == ["abandoned 1"]
}
