// These tests run the real main, with the real Go type checker, on a simulated machine. The other
// subjects are in tests/command/, and use the helpers here.
import server/scenarios { CommandResult, run_command }
import ./samples

// Runs a scene on a machine that has these files, a standard library and the module m's go.mod.
pub fn with_files(files: [(Str, Str)], scene: fn()) {
  var all: List<(Str, [u8])> = [("m/go.mod", "module example.com/m\n".bytes)]
  for (name, text) in samples.standard_library { all.push((name, text.bytes)) }
  for (name, text) in files { all.push((name, text.bytes)) }
  scenarios.run(main, autostart: false, settings: ["GOROOT=goroot"], files: all, scene)
}

pub fn expect_result(files: [(Str, Str)], expected: CommandResult) {
  with_files(files, () => { expect run_command("m") == expected })
}

pub fn expect_refusal(files: [(Str, Str)], problem: Str) {
  with_files(files, () => {
    result = run_command("m")
    expect result.exit_code == 2 and result.stdout == ""
    expect result.stderr.contains(problem)
  })
}

// The samples are indented with spaces, which this turns into Go's tabs.
pub fn tabbed(source: Str) -> Text {
  source.replace("\n      ", "\n\t\t\t").replace("\n    ", "\n\t\t").replace("\n  ", "\n\t")
}

test "each finding is printed with its path" with scenarios {
  source = `
    package store

    import "os"

    type Store struct{ lock, data string }

    func (s *Store) Clear() error {
      err := os.Remove(s.data)
      err = os.Remove(s.lock)
      os.Remove("cache")
      return err
    }
    `

  expected = `
    store/a.go:8:10: overwritten: the error from os.Remove is lost at line 9, in Store.Clear
        8:10  os.Remove returns an error
        8:3   it is stored in err
        9:3   err is assigned again

    store/a.go:10:3: abandoned: the error from os.Remove is lost at line 10, in Store.Clear
        10:3  os.Remove returns an error
        10:3  the result is ignored
    `

  expect_result([("m/store/a.go", source)], CommandResult {
    exit_code: 1,
    stdout: "{expected}\n\n",
    stderr: "errtrack: 2 findings in 1 file\n",
  })
}

test "a mistaken error's finding says which variable was examined" with scenarios {
  source = `
    package m

    func Load(read func() (string, error), fresh bool) (text string, err error) {
      if fresh {
        data, err := read()
        text = data
      }
      return text, err
    }
    `

  expected = `
    a.go:5:18: mistaken: the error from read is lost at line 7, in Load
        5:18  read returns an error
        5:11  it is stored in err, which hides the err declared at 3:66
        7:3   the scope of err ends
        note: 8:16: this examines the err declared at 3:66, which never got the error
    `

  with_files([("m/a.go", source)], () => { expect run_command("m").stdout == "{expected}\n\n" })
}

test "README.md's example is reported as it shows" with scenarios {
  source = tabbed(`
    package m

    import "os"

    func Load(path string) (data []byte, err error) {
      if path != "" {
        contents, err := os.ReadFile(path)
        if len(contents) == 0 {
          return nil, err
        }
        data = contents
      }
      return data, err
    }
    `)

  expected = """
    config.go:7:20: mistaken: the error from os.ReadFile is lost at line 12, in Load
        7:20  os.ReadFile returns an error
        7:13  it is stored in err, which hides the err declared at 5:38
        8:6   `len(contents) == 0` is false
        12:2  the scope of err ends
        note: 13:15: this examines the err declared at 5:38, which never got the error
    """

  expect_result([("m/config.go", source)], CommandResult {
    exit_code: 1,
    stdout: "{expected}\n\n",
    stderr: "errtrack: 1 finding in 1 file\n",
  })
}

test "a path shows a loop's next turn, a goto, and a switch that takes no case" with scenarios {
  source = tabbed(`
    package m

    import "os"

    func Each(names []string) (err error) {
      for _, name := range names {
        err = os.Remove(name)
      }
      return err
    }

    func Retry(again func() bool) error {
      var err error
    top:
      err = os.Chdir("x")
      if again() {
        goto top
      }
      return err
    }

    func Pick(mode int) error {
      err := os.Chdir("x")
      switch mode {
      case 1, 2:
        return err
      }
      return nil
    }
    `)

  expected = """
    a.go:7:9: overwritten: the error from os.Remove is lost at line 7, in Each
        7:9  os.Remove returns an error
        7:3  it is stored in err
        8:2  the loop goes back to its start
        6:2  the range over `names` takes an item
        7:3  err is assigned again

    a.go:15:8: overwritten: the error from os.Chdir is lost at line 15, in Retry
        15:8  os.Chdir returns an error
        15:2  it is stored in err
        16:5  `again()` is true
        17:3  goto top
        15:2  err is assigned again

    a.go:23:9: abandoned: the error from os.Chdir is lost at line 28, in Pick
        23:9  os.Chdir returns an error
        23:2  it is stored in err
        24:2  no case of the switch matches
        28:2  the function returns without examining err
    """

  expect_result([("m/a.go", source)], CommandResult {
    exit_code: 1,
    stdout: "{expected}\n\n",
    stderr: "errtrack: 3 findings in 1 file\n",
  })
}

test "routine prints are counted, and --all shows them" with scenarios {
  with_files([("m/a.go", `package m; import "fmt"; func A() { fmt.Println() }`)], () => {
    expect run_command("m")
      == CommandResult { stderr: "errtrack: 0 findings in 1 file; --all shows 1 more\n" }
    all = run_command("--all m")
    expect all.exit_code == 1 and all.stdout.contains("the error from fmt.Println is lost")
  })
}

test "a file's name can't send control characters to the terminal" with scenarios {
  with_files([("m/a\u{1b}.go", `package m; func A(f func() error) { f() }`)], () => {
    expect run_command("m").stdout.starts_with("a\u{fffd}.go:1:37: abandoned")
  })
}
