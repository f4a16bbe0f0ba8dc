// What the command prints for closures and deferred functions.
import server/scenarios { CommandResult }
import /src/main { expect_result, tabbed }

// Closures

test "a closure that overwrites its own error in an outer variable is reported" with scenarios {
  source = `
    package m

    import "sync"

    func Open(once *sync.Once) error {
      var err error
      once.Do(func() {
        err = f()
        err = g()
      })
      return err
    }

    func f() error { return nil }
    func g() error { return nil }
    `

  expected = `
    a.go:8:11: overwritten: the error from f is lost at line 9, in a function literal in Open
        8:11  f returns an error
        8:5   it is stored in err
        9:5   err is assigned again
    `

  expect_result([("m/a.go", source)], CommandResult {
    exit_code: 1,
    stdout: "{expected}\n\n",
    stderr: "errtrack: 1 finding in 1 file\n",
  })
}

test "a closure's error that's examined between its two stores isn't reported" with scenarios {
  source = `
    package m

    import ("log"; "sync")

    func Checked(once *sync.Once) error {
      var err error
      once.Do(func() {
        if err = f(); err != nil { return }
        err = g()
      })
      return err
    }

    func Logged(once *sync.Once) error {
      var err error
      report := func() { log.Println(err) }
      once.Do(func() { err = f(); report(); err = g() })
      return err
    }

    func Yielded() {
      var err error
      steps := func(yield func() bool) {
        err = f()
        if !yield() { return }
        err = g()
        yield()
      }
      for range steps { log.Println(err) }
    }

    func f() error { return nil }
    func g() error { return nil }
    `

  expect_result([("m/a.go", source)], CommandResult { stderr: "errtrack: 0 findings in 1 file\n" })
}

// Deferred functions

// Checks a Save whose deferred literal has three lines before it overwrites the result.
fn expect_deferred_overwrite(lines: Str, step: Str) {
  source = """
    package m

    import ("log"; "os")

    func Save(file *os.File, verbose bool) (err error) \{
      defer func() \{
        {lines}
        err = file.Close()
      }()
      return f()
    }

    func f() error \{ return nil }
    """

  expected = """
    a.go:12:10: overwritten: the error from f is lost at line 10, in Save
        12:10  f returns an error
        12:3   it is stored in err
        12:3   the function starts to return
        6:3    the deferred function runs
        {step}
        10:5   err is assigned again
    """

  expect_result([("m/a.go", source)], CommandResult {
    exit_code: 1,
    stdout: "{expected}\n\n",
    stderr: "errtrack: 1 finding in 1 file\n",
  })
}

test "a deferred function that tests a flag can still overwrite the result" with scenarios {
  expect_deferred_overwrite(
    "if verbose \{\nlog.Println(\"closing\")\n}",
    "7:8    `verbose` is false",
  )
}

test "a deferred function that calls recover can still overwrite the result" with scenarios {
  expect_deferred_overwrite(
    "if r := recover(); r != nil \{\nlog.Println(r)\n}",
    "7:24   `r != nil` is false",
  )
}

test "a defer in a loop overwrites the result, and its own errors" with scenarios {
  source = `
    package m

    import "os"

    func SaveAll(files []*os.File) (err error) {
      for _, file := range files {
        defer func() {
          err = file.Close()
        }()
      }
      return f()
    }

    func f() error { return nil }
    `

  expected = `
    a.go:8:13: overwritten: the error from file.Close is lost at line 8, in SaveAll
        8:13  file.Close returns an error
        8:7   it is stored in err
        7:5   the deferred function runs
        8:7   err is assigned again

    a.go:11:10: overwritten: the error from f is lost at line 8, in SaveAll
        11:10  f returns an error
        11:3   it is stored in err
        11:3   the function starts to return
        7:5    the deferred function runs
        8:7    err is assigned again
    `

  expect_result([("m/a.go", source)], CommandResult {
    exit_code: 1,
    stdout: "{expected}\n\n",
    stderr: "errtrack: 2 findings in 1 file\n",
  })
}

test "deferred functions that keep the result, or only replace it on failure, aren't reported"
    with scenarios {
  source = `
    package m

    import ("errors"; "fmt"; "os")

    func Flagged(file *os.File) (err error) {
      done := false
      defer func() { if !done { err = file.Close() } }()
      done = true
      return f()
    }

    func Recovered() (err error) {
      defer func() { if r := recover(); r != nil { err = fmt.Errorf("panic: %v", r) } }()
      return f()
    }

    func Joined(files []*os.File) (err error) {
      for _, file := range files {
        defer func() { err = errors.Join(err, file.Close()) }()
      }
      return f()
    }

    func f() error { return nil }
    `

  expect_result([("m/a.go", source)], CommandResult { stderr: "errtrack: 0 findings in 1 file\n" })
}

test "a deferred function that compares its flag, or switches on it, keeps the result"
    with scenarios {
  source = tabbed(`
    package m

    import (
      "errors"
      "os"
    )

    func Equal() (err error) {
      done := false
      defer func() {
        if done == false {
          err = errors.New("interrupted")
        }
      }()
      err = os.Chdir("missing")
      done = true
      return err
    }

    func Unequal() (err error) {
      done := false
      defer func() {
        if done != true {
          err = errors.New("interrupted")
        }
      }()
      err = os.Chdir("missing")
      done = true
      return err
    }

    func Turned() (err error) {
      done := false
      defer func() {
        if false == done {
          err = errors.New("interrupted")
        }
      }()
      err = os.Chdir("missing")
      done = true
      return err
    }

    func Switch() (err error) {
      done := false
      defer func() {
        switch done {
        case false:
          err = errors.New("interrupted")
        }
      }()
      err = os.Chdir("missing")
      done = true
      return err
    }
    `)

  expect_result([("m/a.go", source)], CommandResult { stderr: "errtrack: 0 findings in 1 file\n" })
}

test "an error that's dropped under a deferred function's flag is reported" with scenarios {
  source = tabbed(`
    package m

    import (
      "errors"
      "os"
    )

    func Enter() (err error) {
      done := false
      defer func() {
        if done == false {
          os.Remove("lock")
          err = errors.New("interrupted")
        }
      }()
      err = os.Chdir("missing")
      done = true
      return err
    }
    `)

  expected = `
    a.go:12:4: abandoned: the error from os.Remove is lost at line 12, in a function literal in Enter
        12:4  os.Remove returns an error
        12:4  the result is ignored
    `

  expect_result([("m/a.go", source)], CommandResult {
    exit_code: 1,
    stdout: "{expected}\n\n",
    stderr: "errtrack: 1 finding in 1 file\n",
  })
}

test "a path shows the case that a flag takes, and a deferred pointer saves no earlier error"
    with scenarios {
  source = tabbed(`
    package m

    import "os"

    func Both(quiet bool) (err error) {
      defer func() {
        switch quiet {
        case true:
          println("quiet")
        case false:
          println("loud")
        }
        err = nil
      }()
      return os.Chdir("x")
    }

    func One(quiet bool) (err error) {
      defer func() {
        switch quiet {
        case true:
          err = nil
        case false:
        }
      }()
      return os.Chdir("x")
    }

    func note(err *error) { println(*err) }

    func Pointer() {
      var err error
      defer note(&err)
      err = os.Chdir("x")
      err = os.Chdir("y")
    }
    `)

  expected = """
    a.go:15:9: overwritten: the error from os.Chdir is lost at line 13, in Both
        15:9  os.Chdir returns an error
        15:2  it is stored in err
        15:2  the function starts to return
        6:2   the deferred function runs
        10:3  `case false` is taken
        13:3  err is assigned again

    a.go:34:8: overwritten: the error from os.Chdir is lost at line 35, in Pointer
        34:8  os.Chdir returns an error
        34:2  it is stored in err
        35:2  err is assigned again
    """

  expect_result([("m/a.go", source)], CommandResult {
    exit_code: 1,
    stdout: "{expected}\n\n",
    stderr: "errtrack: 2 findings in 1 file\n",
  })
}
