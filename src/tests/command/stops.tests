// What the command prints where a path ends early, as at a package's own die or fatal.
import server/scenarios { CommandResult, run_command }
import /src/main { expect_result, tabbed, with_files }

test "a panic runs the deferred test of an error, but an exit or an || can skip a test"
    with scenarios {
  source = tabbed(`
    package m

    import "os"

    func Panics() {
      err := os.Chdir("x")
      defer func() { println(err) }()
      panic("stop")
    }

    func Exits() {
      err := os.Chdir("x")
      defer func() { println(err) }()
      os.Exit(1)
    }

    func Either() bool {
      a := os.Chdir("x")
      b := os.Chdir("y")
      return a != nil || b != nil
    }
    `)

  expected = """
    a.go:12:9: abandoned: the error from os.Chdir is lost at line 14, in Exits
        12:9  os.Chdir returns an error
        12:2  it is stored in err
        14:2  os.Exit stops the function before err is examined

    a.go:19:7: abandoned: the error from os.Chdir is lost at line 20, in Either
        19:7  os.Chdir returns an error
        19:2  it is stored in b
        20:9  `a != nil` is true
        20:2  the function returns without examining b
    """

  expect_result([("m/a.go", source)], CommandResult {
    exit_code: 1,
    stdout: "{expected}\n\n",
    stderr: "errtrack: 2 findings in 1 file\n",
  })
}

const die_source = `
  package m

  import (
    "fmt"
    "os"
  )

  func die(message string) {
    fmt.Fprintln(os.Stderr, message)
    os.Exit(1)
  }
  `

test "a package's own die abandons an error, from another of its files" with scenarios {
  source = tabbed(`
    package m

    import "os"

    func Load(name string) error {
      data, err := os.ReadFile(name)
      if len(data) == 0 {
        die("the file is empty")
      }
      return err
    }
    `)

  expected = """
    a.go:6:15: abandoned: the error from os.ReadFile is lost at line 8, in Load
        6:15  os.ReadFile returns an error
        6:8   it is stored in err
        7:5   `len(data) == 0` is true
        8:3   die stops the function before err is examined
    """

  expect_result([("m/a.go", source), ("m/die.go", die_source)], CommandResult {
    exit_code: 1,
    stdout: "{expected}\n\n",
    stderr: "errtrack: 1 finding in 2 files; --all shows 1 more\n",
  })
}

test "an error that's given to fatalf is examined, and the code after it has no findings"
    with scenarios {
  source = tabbed(`
    package m

    import (
      "log"
      "os"
    )

    func fatalf(format string, args ...any) {
      log.Fatalf("tool: "+format, args...)
    }

    func Enter(name string) error {
      err := os.Chdir(name)
      if name == "" {
        fatalf("no folder: %v", err)
        os.Remove("lock")
      }
      return err
    }
    `)

  expect_result([("m/a.go", source)], CommandResult { stderr: "errtrack: 0 findings in 1 file\n" })
}

test "a helper's name may start with a capital" with scenarios {
  source = tabbed(`
    package m

    import (
      "log"
      "os"
    )

    func Fatal(reason any) {
      log.Print(reason)
      os.Exit(2)
    }

    func Enter(name string, ready bool) {
      err := os.Chdir(name)
      if !ready {
        Fatal("not ready")
      } else if err != nil {
        Fatal(err)
      }
    }
    `)

  expected = """
    a.go:14:9: abandoned: the error from os.Chdir is lost at line 16, in Enter
        14:9  os.Chdir returns an error
        14:2  it is stored in err
        15:6  `ready` is false
        16:3  Fatal stops the function before err is examined
    """

  expect_result([("m/a.go", source)], CommandResult {
    exit_code: 1,
    stdout: "{expected}\n\n",
    stderr: "errtrack: 1 finding in 1 file\n",
  })
}

test "deferred code doesn't run after a helper" with scenarios {
  source = tabbed(`
    package m

    import (
      "fmt"
      "log"
      "os"
    )

    func fatal(code int) {
      die(fmt.Sprint("code ", code))
    }

    func Enter(name string, code int) {
      var err error
      defer func() { log.Print(err) }()
      err = os.Chdir(name)
      if code > 0 {
        fatal(code)
      }
    }
    `)

  expected = """
    a.go:16:8: abandoned: the error from os.Chdir is lost at line 18, in Enter
        16:8  os.Chdir returns an error
        16:2  it is stored in err
        17:5  `code > 0` is true
        18:3  fatal stops the function before err is examined
    """

  expect_result([("m/a.go", source), ("m/die.go", die_source)], CommandResult {
    exit_code: 1,
    stdout: "{expected}\n\n",
    stderr: "errtrack: 1 finding in 2 files; --all shows 1 more\n",
  })
}

test "methods, other names, other packages' helpers, defer and go don't end a path" with scenarios {
  source = tabbed(`
    package m

    import (
      "os"

      "example.com/m/base"
    )

    type tool struct{}

    func (tool) fatal() { os.Exit(1) }

    func quit() { os.Exit(1) }

    func Enter(t tool, name string, mode int) error {
      err := os.Chdir(name)
      switch mode {
      case 1:
        t.fatal()
      case 2:
        quit()
      case 3:
        base.Fatal("no")
      case 4:
        defer die("later")
      case 5:
        go die("elsewhere")
      }
      return err
    }
    `)

  base = `package base; import "log"; func Fatal(message string) { log.Fatal(message) }`
  expect_result(
    [("m/a.go", source), ("m/die.go", die_source), ("m/base/base.go", base)],
    CommandResult { stderr: "errtrack: 0 findings in 3 files; --all shows 1 more\n" },
  )
}

test "a helper's findings are accepted like any others, and a comment after it is excused"
    with scenarios {
  source = tabbed(`
    package m

    import "os"

    func Load(name string) error {
      data, err := os.ReadFile(name) //errtrack:accept unreadable is as good as empty
      if len(data) == 0 {
        die("the file is empty")
        os.Remove(name) //errtrack:accept it may be gone
      }
      return err
    }
    `)

  expected = """
    a.go:6:15: abandoned: the error from os.ReadFile is lost at line 8, in Load
        6:15  os.ReadFile returns an error
        6:8   it is stored in err
        7:5   `len(data) == 0` is true
        8:3   die stops the function before err is examined
        accepted: unreadable is as good as empty
    """

  result = CommandResult {
    stdout: "{expected}\n\n",
    stderr: "errtrack: 0 findings in 2 files; 1 accepted; --all shows 1 more\n",
  }

  with_files([("m/a.go", source), ("m/die.go", die_source)], () => {
    expect run_command("--accepted m") == result
  })
}

test "a helper is only its own package's, despite a dot import or an external test" with scenarios {
  user = `import . "example.com/m/a"; func B(f func() error) error { e := f(); Die(); return e }`
  external = "package a_test; {user}"
  importer = "package b; {user}; func fatal()"
  files: List<(Str, Str)> = [
    ("m/a/a.go", `package a; import "os"; func Die() { os.Exit(1) }`),
    ("m/a/in_test.go", `package a; func A(f func() error) error { e := f(); Die(); return e }`),
    ("m/a/x_test.go", external),
    ("m/b/b.go", importer),
  ]

  with_files(files, () => {
    result = run_command("--tests m")
    expect result.stdout.starts_with("a/in_test.go:1:48: abandoned")
    expect result.stderr == "errtrack: 1 finding in 4 files\n"
  })
}

// A module whose die calls a package of its own, which calls a vendored one.
fn with_die_calling(name: Str, vendored: Str, scene: fn()) {
  source = """
    package m; import "example.com/m/base"
    func A(f func() error) error \{ e := f(); die(); return e }
    func die() \{ base.{name}() }
    """

  base = "package base; import \"x.org/c\"; func {name}() \{ new(c.T).{name}() }"
  last = "package c; import \"os\"; type T struct\{}; func (*T) {name}() \{ {vendored} }"
  with_files([("m/a.go", source), ("m/base/a.go", base), ("m/vendor/x.org/c/c.go", last)], scene)
}

test "a helper's calls are followed into other packages, whatever their names" with scenarios {
  (body, count) =
    each(("os.Exit(1)", "1 finding"), ("if os.Stdin == nil \{ os.Exit(1) }", "0 findings"))

  with_die_calling(each("Fatal", "Report"), body, () => {
    expect run_command("m").stderr == "errtrack: {count} in 2 files\n"
  })
}

test "a call into a dependency whose code is broken goes by its name" with scenarios {
  (name, count) = each(("Fatal", "1 finding"), ("Report", "0 findings"))
  with_die_calling(name, "missing()", () => {
    expect run_command("m").stderr == "errtrack: {count} in 2 files\n"
  })
}

test "whichever read of a helper's code fails, the module isn't called clean" with scenarios {
  with_die_calling("Report", "os.Exit(1)", () => {
    found = run_command("m")
    var refusals = 0
    loop {
      scenarios.main_host().edit_disk(disk => { disk.failing_calls = [refusals] })
      result = run_command("m")
      if result == found { break }
      expect result.exit_code == 2
      refusals += 1
    }

    expect not scenarios.main_host().edit_disk(disk => disk.failing_calls.is_empty())
  })
}

test "a die that returns an error of a type named exit is an ordinary call" with scenarios {
  source = tabbed(`
    package m

    import (
      "fmt"
      "os"
    )

    type exit int

    func (e exit) Error() string { return fmt.Sprint("exit ", int(e)) }

    func die(message string) error {
      fmt.Println(message)
      return exit(1)
    }

    func Load() {
      data, err := os.ReadFile("config")
      if len(data) == 0 {
        fmt.Println(die("no data"))
        os.Remove("cache")
      }
      fmt.Println(err)
    }
    `)

  expected = `
    a.go:21:3: abandoned: the error from os.Remove is lost at line 21, in Load
        21:3  os.Remove returns an error
        21:3  the result is ignored
    `

  expect_result([("m/a.go", source)], CommandResult {
    exit_code: 1,
    stdout: "{expected}\n\n",
    stderr: "errtrack: 1 finding in 1 file; --all shows 3 more\n",
  })
}

test "a fatalf that returns an error of a type named fatal is an ordinary call" with scenarios {
  source = tabbed(`
    package m

    import (
      "fmt"
      "os"
    )

    type fatal string

    func (e fatal) Error() string { return string(e) }

    func fatalf(format string, args ...any) error {
      return fatal(fmt.Sprintf(format, args...))
    }

    func Start(args []string) {
      if len(args) < 2 {
        fatalf("only %d arguments", len(args))
        os.Remove("cache")
      }
    }
    `)

  expected = `
    a.go:18:3: abandoned: the error from fatalf is lost at line 18, in Start
        18:3  fatalf returns an error
        18:3  the result is ignored

    a.go:19:3: abandoned: the error from os.Remove is lost at line 19, in Start
        19:3  os.Remove returns an error
        19:3  the result is ignored
    `

  expect_result([("m/a.go", source)], CommandResult {
    exit_code: 1,
    stdout: "{expected}\n\n",
    stderr: "errtrack: 2 findings in 1 file\n",
  })
}

test "a helper that gives up through a variable named exit ends the path" with scenarios {
  source = tabbed(`
    package m

    import "os"

    var exit = os.Exit

    func die(message string) {
      println(message)
      exit(1)
    }

    func Enter(ready bool) error {
      err := os.Chdir("work")
      if !ready {
        die("not ready")
        os.Remove("lock")
      }
      return err
    }
    `)

  expected = """
    a.go:13:9: abandoned: the error from os.Chdir is lost at line 15, in Enter
        13:9  os.Chdir returns an error
        13:2  it is stored in err
        14:6  `ready` is false
        15:3  die stops the function before err is examined
    """

  expect_result([("m/a.go", source)], CommandResult {
    exit_code: 1,
    stdout: "{expected}\n\n",
    stderr: "errtrack: 1 finding in 1 file\n",
  })
}
