// How the command accepts findings.
import server/scenarios { CommandResult, run_command }
import /src/main { expect_result, tabbed, with_files }

// Comments

test "a module whose findings are all accepted by comments is clean" with scenarios {
  source = tabbed(`
    package m

    import (
      "fmt"
      "os"
    )

    func Clean(name string, quiet bool) error {
      os.Remove(name) //errtrack:accept it may be gone already
      // errtrack:accept the lock is only a hint
      os.Remove(name + ".lock")
      fmt.Println("cleaned") //errtrack:accept only a greeting
      err := os.Chdir("..")  //errtrack:accept quiet runs don't care
      if quiet {
        return nil
      }
      if name == "" {
        err = os.ErrInvalid
      }
      return err
    }
    `)

  with_files([("m/a.go", source)], () => {
    expect run_command(each("m", "--all m"))
      == CommandResult { stderr: "errtrack: 0 findings in 1 file; 5 accepted\n" }
  })
}

test "a comment doesn't cover the same line of another file" with scenarios {
  files = [
    ("m/a.go", `package m; func A(f func() error) { f() } //errtrack:accept why`),
    ("m/b.go", `package m; import "fmt"; func B(f func() error) { f(); fmt.Println() }`),
  ]

  with_files(files, () => {
    result = run_command("m")
    expect result.exit_code == 1 and result.stdout.starts_with("b.go:1:51: abandoned")
    expect result.stderr == "errtrack: 1 finding in 2 files; 1 accepted; --all shows 1 more\n"
  })
}

test "--accepted prints each accepted finding in its place, and ends it with its reason"
    with scenarios {
  source = `
    package m

    import "fmt"

    func A(f func() error) {
      var err error
      fmt.Println() //errtrack:accept a greeting
      f()
      f() //errtrack:accept it's meant
      if err != nil { fmt.Println() }
    }
    `

  expected = `
    a.go:7:3: abandoned: the error from fmt.Println is lost at line 7, in A
        7:3  fmt.Println returns an error
        7:3  the result is ignored
        accepted: a greeting

    a.go:8:3: abandoned: the error from f is lost at line 8, in A
        8:3  f returns an error
        8:3  the result is ignored

    a.go:9:3: mistaken: the error from f is lost at line 9, in A
        9:3  f returns an error
        9:3  the result is ignored
        note: 10:6: this tests the err declared at 6:7, which is always nil here
        accepted: it's meant
    `

  with_files([("m/a.go", source)], () => {
    plain = run_command("m")
    expect plain.stderr == "errtrack: 1 finding in 1 file; 2 accepted; --all shows 1 more\n"
    expect run_command("--accepted m") == CommandResult { ..plain, stdout: "{expected}\n\n" }
  })
}

test "a reason keeps its tabs, and can't send other control characters to the terminal"
    with scenarios {
  source = "package m; func A(f func() error) \{ f() } //errtrack:accept a\tb\u{1b}"
  with_files([("m/a.go", source)], () => {
    result = run_command("--accepted m")
    expect result.exit_code == 0 and result.stdout.ends_with("\n    accepted: a\tb\u{fffd}\n\n")
  })
}

test "a faulty comment alone makes the exit code 1" with scenarios {
  source = tabbed(`
    package m

    import "os"

    func Clean(name string) {
      //errtrack:accept it may be gone already
      if err := os.Remove(name); err != nil {
        panic(err)
      }
    }
    `)

  unchecked = "package m\n\n//errtrack:accept\nvar fixture = 1\n"
  expect_result([("m/a.go", source), ("m/a_test.go", unchecked)], CommandResult {
    exit_code: 1,
    stdout: "a.go:6:2: faulty comment: it accepts nothing\n",
    stderr: "errtrack: 0 findings in 1 file; 1 faulty comment\n",
  })
}

test "faulty comments follow all the findings, sorted by file and line" with scenarios {
  files = [
    ("m/z\u{1b}.go", "package m //errtrack:accept"),
    ("m/b.go", "package m\n{"\n".repeat(7)}//errtrack:accept why\n//errtrack:accept"[..]),
    ("m/a/a_test.go", "package a_test //errtrack:accept why"),
    ("m/a/b.go", `package a; import "fmt"; func A(f func() error) { f(); fmt.Println() }`),
  ]

  expected = """
    a/b.go:1:51: abandoned: the error from f is lost at line 1, in A
        1:51  f returns an error
        1:51  the result is ignored

    a/a_test.go:1:16: faulty comment: it accepts nothing
    b.go:9:1: faulty comment: it accepts nothing
    b.go:10:1: faulty comment: it gives no reason
    z\u{fffd}.go:1:11: faulty comment: it gives no reason
    """

  with_files(files, () => {
    expect run_command("--tests m") == CommandResult {
      exit_code: 1,
      stdout: "{expected}\n",
      stderr: "errtrack: 1 finding in 4 files; 4 faulty comments; --all shows 1 more\n",
    }
  })
}

test "a comment is only faulty in a file that was checked, and the exit code stays 2"
    with scenarios {
  files = [
    ("m/a.go", `package m; import _ "x.org/c" //errtrack:accept`),
    ("m/a_plan9.go", "package m //errtrack:accept"),
    ("m/vendor/x.org/c/c.go", "package c //errtrack:accept"),
    ("m/broken/a.go", "package p; var _ = missing //errtrack:accept why"),
    ("m/broken/b.go", "package p //errtrack:accept"),
  ]

  expect_result(files, CommandResult {
    exit_code: 2,
    stdout: "a.go:1:31: faulty comment: it gives no reason\n",
    stderr: "broken/a.go:1:20: undefined: missing\nerrtrack: 0 findings in 1 file; "
      + "1 faulty comment; build constraints left out 1 file; 1 package couldn't be checked\n",
  })
}

test "a comment that another platform needs isn't faulty" with scenarios {
  source = tabbed(`
    package m

    import (
      "os"
      "runtime"
    )

    func Clean(name string) error {
      //errtrack:accept
      os.Remove(name)
      os.Remove(name + ".a") //errtrack:accept it may be gone already
      os.Remove(name + ".b")
      os.Remove("//errtrack:accept a string") /* errtrack:accept a block */
      if runtime.GOOS == "plan9" {
        os.Remove(name + ".9") //errtrack:accept only made there
      }
      return os.Chdir("..") //errtrack:accept this was once ignored
    }
    `)

  expected = `
    a.go:10:2: abandoned: the error from os.Remove is lost at line 10, in Clean
        10:2  os.Remove returns an error
        10:2  the result is ignored

    a.go:12:2: abandoned: the error from os.Remove is lost at line 12, in Clean
        12:2  os.Remove returns an error
        12:2  the result is ignored

    a.go:13:2: abandoned: the error from os.Remove is lost at line 13, in Clean
        13:2  os.Remove returns an error
        13:2  the result is ignored

    a.go:9:2: faulty comment: it gives no reason
    a.go:17:24: faulty comment: it accepts nothing
    `

  expect_result([("m/a.go", source)], CommandResult {
    exit_code: 1,
    stdout: "{expected}\n",
    stderr: "errtrack: 3 findings in 1 file; 1 accepted; 2 faulty comments\n",
  })
}

test "the comments under a false constant are excused, even in a literal" with scenarios {
  source = tabbed(`
    package m

    import "os"

    const legacy = false

    func Clean() error {
      if legacy {
        os.Remove("old") //errtrack:accept it may be gone
        func() {
          os.Remove("older") //errtrack:accept so may this
        }()
      }
      return os.Remove("new") //errtrack:accept it may be gone
    }
    `)

  expect_result([("m/a.go", source)], CommandResult {
    exit_code: 1,
    stdout: "a.go:14:26: faulty comment: it accepts nothing\n",
    stderr: "errtrack: 0 findings in 1 file; 1 faulty comment\n",
  })
}

// Lists

// Runs errtrack on m, with a list in the working folder.
fn expect_with_list(list: Str, files: [(Str, Str)], expected: CommandResult, options: Str = "") {
  with_files(files, () => {
    scenarios.write_file("accept.txt", list)
    expect run_command("{options} --accept accept.txt m") == expected
  })
}

test "a list accepts the drops of just the functions and methods that it names" with scenarios {
  list = `
    # Drops that we mean.
    os.Remove                  leftovers are harmless
    io.ReadCloser.Close        nothing was written

    os.File.Close              we only read files
    fmt.Fprintf(bufio.Writer)  Flush reports it
    example.com/m/store.Put    it's only a cache
    `

  source = tabbed(`
    package m

    import (
      "bufio"
      "fmt"
      "io"
      system "os"

      "example.com/m/store"
    )

    type Log struct{ *system.File }

    type Source = io.ReadCloser

    func Copy(r Source, w io.WriteCloser, b *bufio.Writer, f *system.File, log Log) {
      defer r.Close()
      defer w.Close()
      defer f.Close()
      defer log.Close()
      fmt.Fprintf(b, "a")
      fmt.Fprintf(f, "b")
      _ = system.Remove("x")
      go store.Put(1)
      var os struct{ Remove func(string) error }
      os.Remove("y")
    }
    `)

  expected = `
    a.go:18:8: abandoned: the error from w.Close is lost at line 18, in Copy
        18:8  w.Close returns an error
        18:8  the defer statement throws the result away

    a.go:20:8: abandoned: the error from log.Close is lost at line 20, in Copy
        20:8  log.Close returns an error
        20:8  the defer statement throws the result away

    a.go:22:2: abandoned: the error from fmt.Fprintf is lost at line 22, in Copy
        22:2  fmt.Fprintf returns an error
        22:2  the result is ignored

    a.go:26:2: abandoned: the error from os.Remove is lost at line 26, in Copy
        26:2  os.Remove returns an error
        26:2  the result is ignored
    `

  store = `package store; func Put[T any](value T) error { return nil }`
  expect_with_list(list, [("m/a.go", source), ("m/store/store.go", store)], CommandResult {
    exit_code: 1,
    stdout: "{expected}\n\n",
    stderr: "errtrack: 4 findings in 2 files; 5 accepted\n",
  })
}

test "a list leaves a stored error and a mistaken one as they were" with scenarios {
  source = tabbed(`
    package m

    import "os"

    func Stored() error {
      err := os.Remove("a")
      err = os.Remove("b")
      return err
    }

    func Mistaken() error {
      err := os.Chdir("..")
      if err != nil {
        return err
      }
      os.Remove("c")
      if err != nil {
        return err
      }
      os.Remove("d")
      return nil
    }
    `)

  expected = `
    a.go:6:9: overwritten: the error from os.Remove is lost at line 7, in Stored
        6:9  os.Remove returns an error
        6:2  it is stored in err
        7:2  err is assigned again

    a.go:16:2: mistaken: the error from os.Remove is lost at line 16, in Mistaken
        16:2  os.Remove returns an error
        16:2  the result is ignored
        note: 17:5: this tests the err declared at 12:2, which is always nil here
    `

  expect_with_list("os.Remove leftovers are harmless\n", [("m/a.go", source)], CommandResult {
    exit_code: 1,
    stdout: "{expected}\n\n",
    stderr: "errtrack: 2 findings in 1 file; 1 accepted\n",
  })
}

const two_removals = `
  package m

  import "os"

  func Clean() {
    os.Remove("a") //errtrack:accept it may be gone already
    os.Remove("b")
  }
  `

test "nothing is checked if a list's line has no reason" with scenarios {
  expect_with_list("# Drops that we mean.\nos.Remove\n", [("m/a.go", two_removals)], CommandResult {
    exit_code: 2,
    stderr: "errtrack: accept.txt:2: os.Remove has no reason\n",
  })
}

test "nothing is checked if the list can't be read" with scenarios {
  with_files([("m/a.go", two_removals), ("m/accept.txt", "os.Remove why")], () => {
    scenarios.write_file("latin1.txt", concat(["os.Remove d", [0xe9]]))
    file = each("accept.txt", "m", "latin1.txt")
    result = run_command("--accept {file} m")
    expect result.exit_code == 2 and result.stdout == "" and result.stderr.lines().size == 1
    expect result.stderr.contains(file) and not result.stderr.contains("finding")
  })
}

test "a comment's reason wins, and a line that covers nothing is only mentioned" with scenarios {
  list = "os.Remove   leftovers are harmless  \nos.Remove said twice\nos.Chmod modes are a hint\n"
  printed = `
    a.go:6:2: abandoned: the error from os.Remove is lost at line 6, in Clean
        6:2  os.Remove returns an error
        6:2  the result is ignored
        accepted: it may be gone already

    a.go:7:2: abandoned: the error from os.Remove is lost at line 7, in Clean
        7:2  os.Remove returns an error
        7:2  the result is ignored
        accepted: leftovers are harmless
    `

  expected = CommandResult {
    stdout: "{printed}\n\n",
    stderr: "accept.txt:3: os.Chmod accepts nothing\nerrtrack: 0 findings in 1 file; 2 accepted\n",
  }

  expect_with_list(list, [("m/a.go", tabbed(two_removals))], expected, "--accepted")
}

test "a line is in use if its only finding has a comment, needs --all or is in another package"
    with scenarios {
  files = [
    ("m/a.go", `package m; import "os"; func A() { os.Remove("") } //errtrack:accept why`),
    ("m/b/b.go", `package b; import "fmt"; func B() { fmt.Println() }`),
  ]

  expected = CommandResult { stderr: "errtrack: 0 findings in 2 files; 2 accepted\n" }
  expect_with_list("os.Remove why\nfmt.Println why", files, expected, each("", "--all"))
}

test "if a package couldn't be checked, nothing makes it clean and no line is called unused"
    with scenarios {
  files = [
    ("m/a.go", `package m; import "os"; func Clean() { os.Remove("a") }`),
    (
      "m/b/b.go",
      "package b\n\nfunc Broken() \{\n\tmissing() //errtrack:accept it's never there\n}",
    ),
  ]

  list = "os.Remove leftovers are harmless\n{each("", "os.Chmod modes are a hint\n")}"
  expect_with_list(list, files, CommandResult {
    exit_code: 2,
    stderr: "b/b.go:4:2: undefined: missing\n"
      + "errtrack: 0 findings in 1 file; 1 accepted; 1 package couldn't be checked\n",
  })
}
