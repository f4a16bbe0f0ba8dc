// How the command checks and counts the packages that use cgo.
import server/scenarios { CommandResult, run_command }
import /src/main { expect_result, with_files }

const one_in_part = "1 package uses cgo and was checked in part"

test "the summary ends by counting the checked packages that import C" with scenarios {
  random = `import "C"; func Random() int { return int(C.rand()) }`
  files = [
    ("m/a.go", "package m; {random}"[..]),
    ("m/b/b.go", "package b; {random}"[..]),
    ("m/c/c.go", `package c; import "example.com/m/b"; func Roll() int { return b.Random() % 6 }`),
  ]

  expect_result(files, CommandResult {
    stderr: "errtrack: 0 findings in 3 files; 2 packages use cgo and were checked in part\n",
  })
}

test "a package counts as checked in part once, and only if its cgo was checked" with scenarios {
  cgo = `package p; import "C"`
  files = [
    ("m/twice/a.go", cgo),
    ("m/twice/b.go", cgo),
    ("m/left_out/a.go", `package p; import _ "x.org/c"`),
    ("m/left_out/a_plan9.go", cgo),
    ("m/vendor/x.org/c/c.go", cgo),
    ("m/broken/a.go", `package p; import "C"; var _ = missing`),
  ]

  expect_result(files, CommandResult {
    exit_code: 2,
    stderr: "broken/a.go:1:32: undefined: missing\nerrtrack: 0 findings in 3 files; "
      + "build constraints left out 1 file; 1 package couldn't be checked; {one_in_part}\n",
  })
}

test "a package that uses cgo is checked without C's types" with scenarios {
  expect_result(
    [("m/a.go", `package m; import "C"; func p() *C.int; func A() { *p() = 1; _ = uint64(*p()) }`)],
    CommandResult { stderr: "errtrack: 0 findings in 1 file; {one_in_part}\n" },
  )
}

test "a type that's defined as one of C's doesn't stop the check" with scenarios {
  expect_result(
    [("m/a.go", `package m; import "C"; type Code C.int; func A() Code { return 0 }`)],
    CommandResult { stderr: "errtrack: 0 findings in 1 file; {one_in_part}\n" },
  )
}

test "a value from C has the Go type that it's converted to" with scenarios {
  source = `
    package m

    // #include <stdlib.h>
    import "C"
    import "unsafe"

    type W struct{}

    func (*W) Close() error { return nil }

    func Release() {
      p := C.malloc(1)
      w := (*W)(unsafe.Pointer(p))
      w.Close()
    }
    `

  expected = `
    a.go:14:3: abandoned: the error from w.Close is lost at line 14, in Release
        14:3  w.Close returns an error
        14:3  the result is ignored
    `

  expect_result([("m/a.go", source)], CommandResult {
    exit_code: 1,
    stdout: "{expected}\n\n",
    stderr: "errtrack: 1 finding in 1 file; {one_in_part}\n",
  })
}

test "an external test sees the Go type that its package converted a value from C to"
    with scenarios {
  files = [
    ("m/a.go", `package m; import "C"; type W int; func (W) Close() error; var Main = W(C.main)`),
    ("m/x_test.go", `package m_test; import "example.com/m"; func T() { m.Main.Close() }`),
  ]

  with_files(files, () => {
    expect run_command("--tests m").stderr == "errtrack: 1 finding in 2 files; {one_in_part}\n"
  })
}

// A binding to a C library, and two packages that don't use cgo, though they get its types.
fn with_binding(folder: Str, code: Str, scene: fn()) {
  binding = `
    package c
    import "C"
    type Code C.int
    type Again Code
    type Point C.struct_point
    type Key [C.N]byte
    func Get() (Code, Again, *Point, Key, C.int)
    `

  through = `package b; import "example.com/m/c"; var Get = c.Get`
  imports = if folder == "c" { "" } else { `import . "example.com/m/b"` }
  user = "package {folder}; {imports}\n"
    + "func A(f func() error, use func(...any)) \{ code, again, point, key, n := Get(); {code}; f() }"
  with_files([("m/c/c.go", binding), ("m/b/b.go", through), ("m/{folder}/user.go", user)], scene)
}

test "what C's types allow is checked, in their package and in those that use it" with scenarios {
  code = each(
    `code = 1; again = 2; use(code + 1, -again, !(code < 3), code & 4 != 0, 1 << code)`,
    `use(int(code), uint64(*&n), float64(again), make([]int, code), "abc"[code])`,
    `code++; code += 2; code <<= 1; use(code < code, min(code, 1))`,
    `switch code { case 1, 2: }; for range code {}`,
    `point.X = 1; use(point.X, (*point).Y)`,
    `use(key[0], key[:], len(key), key == key); for range key {}`,
    `use(map[int]error{int(code): f()})`,
  )

  with_binding(each("c", "a"), code, () => {
    expect run_command("m").stderr == "errtrack: 1 finding in 3 files; {one_in_part}\n"
  })
}

test "C's types don't excuse another type error" with scenarios {
  code = each(
    `use(missing)`,
    `var s string = 1`,
    `var s int = "Code c.Code"`,
    `type Codes int; var s Codes = "a"`,
    `var s struct{ Code int }; s.Code = "a"`,
    `code := 1`,
    `type Loop Loop`,
  )

  with_binding(each("c", "a"), code, () => {
    result = run_command("m")
    expect result.exit_code == 2 and result.stderr.contains("user.go:2:")
  })
}
