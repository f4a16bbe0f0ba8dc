// Which packages and files the command checks, and what they can import.
import server/scenarios { CommandResult, run_command }
import /src/main { expect_result, tabbed, with_files }

test "a module's packages import each other, the standard library and vendored code"
    with scenarios {
  expect_result(
    [
      ("m/a.go", `package m; import "example.com/m/b"; func A() error { return b.Open().Close() }`),
      ("m/b/b.go", `package b; import ("os"; "x.org/c"); func Open() *os.File { return c.File }`),
      ("m/vendor/x.org/c/c.go", `package c; import "os"; var File *os.File`),
    ],
    CommandResult { stderr: "errtrack: 0 findings in 2 files\n" },
  )
}

test "a package that's named vendor is checked, and the packages below it aren't" with scenarios {
  source = `package vendor; func A(f func() error) { f() }`
  with_files([("m/shop/vendor/a.go", source), ("m/shop/vendor/b/b.go", source)], () => {
    result = run_command("m")
    expect result.stderr == "errtrack: 1 finding in 1 file\n"
    expect result.stdout.starts_with("shop/vendor/a.go:1:42: abandoned")
  })
}

test "a folder that go.mod ignores isn't checked" with scenarios {
  files = [
    ("n/go.mod", "module example.com/n\nignore node_modules\n"),
    ("n/a.go", "package n"),
    ("n/web/node_modules/x/a.go", `package x; import _ "x.org/gone"`),
  ]

  with_files(files, () => {
    expect run_command("n") == CommandResult { stderr: "errtrack: 0 findings in 1 file\n" }
  })
}

test "a module inside this one is imported from vendor/, if it's there" with scenarios {
  files = [
    ("m/a.go", `package m; import "example.com/m/api"; func A() { api.Send() }`),
    ("m/api/go.mod", "module example.com/m/api"),
    ("m/api/api.go", "package api; func Send()"),
  ]

  vendored = ("m/vendor/example.com/m/api/api.go", "package api; func Send() error")
  with_files(files, () => { expect run_command("m").exit_code == 0 })
  with_files([files[0], files[1], files[2], vendored], () => {
    expect run_command("m").stdout.contains("the error from api.Send is lost")
  })
}

test "files whose build constraints aren't met are left out, and counted" with scenarios {
  expect_result(
    [
      ("m/a.go", "package m"),
      ("m/a_plan9.go", "package m; var x = undefined"),
      ("m/gen/gen.go", "//go:build ignore\n\npackage main; var x = undefined"),
    ],
    CommandResult {
      stderr: "errtrack: 0 findings in 1 file; build constraints left out 2 files\n",
    },
  )
}

test "--tags brings in the files that need those tags" with scenarios {
  source = "//go:build fast && big\n\npackage m; func A(f func() error) \{ f() }"
  with_files([("m/a.go", source)], () => {
    expect run_command("m --tags fast").exit_code == 0
    expect run_command("m --tags fast,big").exit_code == 1
  })
}

test "vendored code and test data aren't checked, even with --all and --tags" with scenarios {
  source = tabbed(`
    package m

    import (
      "fmt"

      "example.org/lib"
    )

    func Greet() error {
      fmt.Println("hello")
      return lib.Send()
    }
    `)

  extra = tabbed(`
    //go:build extra

    package m

    import "example.org/lib"

    func Extra() {
      go lib.Send()
    }
    `)

  files: List<(Str, Str)> = [
    ("m/a.go", source),
    ("m/extra.go", extra),
    ("m/vendor/modules.txt", "# example.org/lib v1.0.0\n## explicit; go 1.23\nexample.org/lib\n"),
    (
      "m/vendor/example.org/lib/lib.go",
      `package lib; import "os"; func Send() error { os.Remove("x"); return nil }`,
    ),
    ("m/testdata/t.go", `package t; import "os"; func T() { os.Remove("x") }`),
  ]

  expected = `
    a.go:10:2: abandoned: the error from fmt.Println is lost at line 10, in Greet
        10:2  fmt.Println returns an error
        10:2  the result is ignored

    extra.go:8:5: abandoned: the error from lib.Send is lost at line 8, in Extra
        8:5  lib.Send returns an error
        8:5  the go statement throws the result away
    `

  with_files(files, () => {
    expect run_command("m") == CommandResult {
      stderr: "errtrack: 0 findings in 1 file; --all shows 1 more; "
        + "build constraints left out 1 file\n",
    }

    expect run_command("--all --tags other,extra m") == CommandResult {
      exit_code: 1,
      stdout: "{expected}\n\n",
      stderr: "errtrack: 2 findings in 2 files\n",
    }
  })
}

// Go's own tests

test "--tests checks a package's own tests and its external ones" with scenarios {
  files = [
    ("m/a/a.go", `package a; type T struct{}; func (T) run() error`),
    ("m/a/a_test.go", `package a; func (t T) Run() error { t.run(); return nil }`),
    ("m/a/x_test.go", `package a_test; import "example.com/m/b"; func X() { b.New().Run() }`),
    ("m/b/b.go", `package b; import "example.com/m/a"; func New() a.T`),
    ("m/b.go", `package m; import "example.com/m/b"; var _ = b.New()`),
    ("m/c/c_test.go", `package c_test; import "example.com/m/b"; var _ = b.New()`),
  ]

  with_files(files, () => {
    expect run_command("m") == CommandResult { stderr: "errtrack: 0 findings in 3 files\n" }
    result = run_command("m --tests")
    expect result.stderr == "errtrack: 2 findings in 6 files\n"
    expect result.stdout.contains("a/a_test.go:1:37") and result.stdout.contains("a/x_test.go:1:54")
  })
}

test "an external test sees its package's own tests, even through another package" with scenarios {
  external = tabbed(`
    package store_test

    import (
      "testing"

      "example.com/m/fake"
      "example.com/m/store"
    )

    func TestFlush(t *testing.T) {
      var s *store.Store = fake.New()
      s.Flush()
    }
    `)

  files: List<(Str, Str)> = [
    ("m/store/store.go", `package store; type Store struct{}; func (s *Store) flush() error`),
    ("m/store/export_test.go", `package store; func (s *Store) Flush() error { return s.flush() }`),
    ("m/fake/fake.go", `package fake; import "example.com/m/store"; func New() *store.Store`),
    ("m/store/store_test.go", external),
  ]

  expected = `
    store/store_test.go:12:2: abandoned: the error from s.Flush is lost at line 12, in TestFlush
        12:2  s.Flush returns an error
        12:2  the result is ignored
    `

  with_files(files, () => {
    expect run_command("--tests m") == CommandResult {
      exit_code: 1,
      stdout: "{expected}\n\n",
      stderr: "errtrack: 1 finding in 4 files\n",
    }
  })
}

test "a package that only an external test imports may need its package's own tests"
    with scenarios {
  files = [
    ("m/a_test.go", "package m; func Flush() error"),
    ("m/testdata/b/b.go", `package b; import "example.com/m"; var Flush = m.Flush`),
    ("m/testdata/c/c.go", `package c; import "example.com/m/testdata/b"; var Flush = b.Flush`),
    ("m/x_test.go", `package m_test; import "example.com/m/testdata/c"; func T() { c.Flush() }`),
  ]

  with_files(files, () => {
    expect run_command("--tests m").stderr == "errtrack: 1 finding in 2 files\n"
  })
}

test "an external test knows which of its package's functions wait" with scenarios {
  package = `
    package a
    var c chan int
    func Pure() {}
    func Pause() { <-c }
    func Fail() error { return nil }
    func Send() error { Pause(); return nil }
    `

  (call, count) = each(
    ("a.Pure()", "1 finding"),
    ("a.Pause()", "0 findings"),
    ("err = a.Send(); println(err)", "0 findings"),
  )

  external = """
    package a_test; import "example.com/m/a"
    func T() (err error) \{ go func() \{ err = a.Fail(); {call}; err = nil }(); return }
    """

  other_test = each("package a", "package a_test")
  files: List<(Str, Str)> = [
    ("m/a/a.go", package),
    ("m/a/x_test.go", external),
    ("m/a/y_test.go", other_test),
  ]
  with_files(files, () => {
    expect run_command("--tests m").stderr == "errtrack: {count} in 3 files\n"
  })
}
