# Notes

## Rules that must always hold
README.md's known limits say where errtrack falls short of the first and the fourth.

1. An error that's examined on every path is never reported.
2. Variables with the same spelling in different scopes are never confused.
3. Each finding gives a connected path from the call to the place where its error is lost.
4. Every place where a path loses an error is reported, or else counted as accepted or for `--all`.
5. Code that couldn't be read or type-checked is never called clean, whatever is accepted.
6. Accepting hides only what it names. Every other finding is printed exactly as it would have been,
   and the printed, accepted and `--all` counts add up to the same total.
7. Nothing is read outside the module, the standard library and the accept list.

## Other rules

### Errors, and what examines them
- An error is any result whose type implements `error`, even one from `errors.New`. The result of
  `errors.AsType` isn't, nor is a value from a channel, a map or a range, or the errno of a call into C.
- Any use of an error examines it, even a test that does nothing about it. `_ = err` doesn't, and a
  copy to another error variable of the same function is followed instead.
- An error is passed on when it's stored in anything else: a field, an element, a variable of another
  type, or a variable of the package. So is one that a `select` offers to send.
- `_ = f()` and `defer f.Close()` lose their errors.
- An error is abandoned at a loop that never ends and never touches it.
- `&&` and `||` can skip their right side, so `a != nil || b != nil` loses b when a isn't nil. In
  the same way, `case a, b:` skips b when a matches.
- Code that can't be reached, as under a constant that's false, has no findings, except in a
  closure, or in a deferred literal that's in a loop or is only followed in part. That includes the
  other platforms' cases in a `switch runtime.GOOS`. Deferred code is checked even if its function
  never returns.

### Findings
- A call gets one finding for each place that can lose its error. Its path shows each choice, jump and
  store on the way, and leaves out the statements between them.
- A finding is "mistaken" if the path reads a variable that hides the error's, if the error's scope
  ends and the variable that it hid is read afterward, or if the call is followed by a comparison of
  nil with another variable that can only be nil. That's one that hasn't been assigned to since it
  was declared or found to be nil.
- The prints that need `--all` are fmt's Print functions, and writes to os.Stdout, os.Stderr, a
  bytes.Buffer, a strings.Builder or a hash.Hash. Once stored, their errors are like any other.
- A `//line` comment changes the place that's given for a syntax or type error, and no other place.

### Closures and pointers
- Once a closure that reads a variable has been made, or its address taken, every error in that
  variable counts as passed on. Slicing an array takes its address, and so does a method with a
  pointer receiver.
- A closure may run at any time, so it's checked by itself. It's never taken to overwrite an error
  that other code stored, or that it left on an earlier run.
- An error that a closure stores in an outer variable is followed along the closure's own paths, and
  is passed on as soon as other code could read it. That's at once if another literal reads the
  variable, or its address is taken. Otherwise it's where the closure ends or may wait. A panic ends
  it, but `os.Exit` and `log.Fatal` abandon the error.
- A closure may wait at any channel operation or call, even a call of a helper (see below). Apart from
  built-ins, a call is only taken not to wait if it names a function or a method, gives it no function
  or channel, and that function:
  - returns an error, as g does in `err = f(); err = g()`, and uses no channel in this package's code,
  - is in bytes, errors, fmt, log, slog, os, path, filepath, strconv or strings, or
  - is in the same package, isn't recursive, and has nothing in it that may wait.
- A literal that's called on the spot, as in `func() { … }()`, isn't treated as a closure. Its code is
  part of the path, unless it has both a `defer` and a panic.

### Deferred calls
- A deferred call runs at the end of each path that passed its `defer`, and sees only a variable's
  last error. If it's a literal, its code is part of the path, so it can overwrite the error that's
  being returned.
- A `defer` in a loop runs once for each turn that passed it, which may be none, so it can overwrite
  its own error from another turn. To a variable that the loop declares, it's like any other closure.
- A deferred call doesn't keep a pointer that it's given, so an error that other deferred code stores
  in err after `defer keep(&err)` has run is reported. What that call itself stores is passed on.
- If a deferred literal calls `recover`, tests an outer flag or has a named error result, it only
  overwrites a variable that every path through it assigns before reading. A path that panics, exits
  or never ends doesn't count. To its other variables it's a closure that runs there.
- An outer flag is a variable of a function around the literal, and not a field or the package's. It's
  tested by being a condition, by `==` or `!=` with a constant that's true or false, or by a switch on
  it if it's Boolean. So `!done`, `done == false`, `true != done` and `switch done` all test the flag
  `done`, and `done == other` tests none.
- An assignment that follows `recover() != nil` doesn't overwrite an error from before that test.
  Nor does a deferred one under a flag, unless the flag's other answer overwrites it too. An error
  from before the literal is then only reported there if no assignment is free of flags.

### Calls that never return
- An error is abandoned by a panic, `os.Exit`, `log.Fatal`, `t.Fatal` and their like. A named result
  counts as returned by a panic if its function has a `defer`, which may recover.
- The module's own functions are taken to return, apart from helpers. So is a call by `defer` or `go`,
  as in `defer os.Exit(1)`.
- A helper is a declared function named `die`, `fatal` or `fatalf`, with or without a first capital,
  that no path through its code returns from. A method isn't one. Nor is a variable, as in
  `var fatalf = log.Fatalf`, since it can be given another value. A function that can return, such as
  a `fatal(err)` that does nothing for nil, is an ordinary call.
- Its own package's calls of a helper are treated as `log.Fatal`'s are, even inside an expression. The
  path ends there, deferred code doesn't run, and an error is abandoned unless it's given to the
  helper, with a last line such as `die stops the function before err is examined`. Package x_test is
  another package than x, and a dot import changes nothing.
- A helper that can only panic, as `t.Fatal` does in effect, is treated as `log.Panic` is, so deferred
  code runs after it. One that can both exit and panic is taken to exit. One that may recover from its
  own panic can return, and a deferred function value or interface method may always recover.
- In a helper's code every condition can go either way, even a constant one. Any label can be reached,
  a `break` can leave each loop or switch around it, and a recursive call returns. A call that's a
  statement, or is returned or deferred, is followed into any package but the standard library's.
- Where such a call has no code to follow, as with a function value, an interface's method or a
  dependency that doesn't compile, its name decides. It exits if that's `die`, `exit` or `fatal`, in
  any case, with or without `os` before and `f`, `ln`, `fn` or `func` after. A conversion isn't a
  call, so a type's name decides nothing.

### Packages, files and links
- The packages checked are those of `./...`, which leaves out what go.mod's `ignore` lines name.
  Links to folders, `replace` lines and go.work are ignored.
- A module inside this one isn't checked. It's imported from vendor/, or else from its own folder if
  its import path is this module's followed by that folder.
- A package with a type error isn't checked, and the others still are. Unused variables, labels and
  imports are overlooked.
- A link to a file anywhere in the module's folder is read, and its findings have the link's own path.
  An absolute link has to start with the module's real path, or the one that errtrack was given.
- A link that leads outside the module, directly or through other links, is refused, even if it's
  go.mod or it comes back, as `../../m/a/main.go` does from m/b. So is a link to a folder if its name
  ends in .go. The standard library's links have to stay in $GOROOT/src.

### cgo
- A type error that involves one of C's types, or a type that's defined as one, is overlooked in a
  package that uses cgo or depends on one that does.
- A conversion gives a value from C its Go type, except to a plain one such as int, or in a variable
  that's imported from another package.
- The summary counts the checked packages that import "C" themselves, and not their importers. They
  count as checked, so they don't stop a list's unused lines being named.

### Comments that accept
- Only spaces may come between `//` and `errtrack:accept`, and only white space or the line's end
  after it. Any other comment, such as `//errtrack:accepted`, means nothing.
- A comment is alone if its line has no code, even after a block comment. If two cover one line, both
  are in use, and the upper one's reason is shown.
- Any call that can't be reached excuses a comment, even one that returns no error on this platform,
  or is in a closure that's never made. A conversion isn't a call.
- In a comment or a list, a reason that has only white space and zero-width characters is no reason.

### Lists that accept
- A list is UTF-8. A byte-order mark, and white space at the start of a line, are ignored. Only the
  first line that has no reason is reported. If `--accept` is given twice, only the last list is read.
- A list's line doesn't cover a finding that it can't accept, so a stored error doesn't keep it in use.
- `(*os.File).Close(f)` is named as `f.Close()` is, and its first argument is the one after f.
- A type in a list is a declared or a predeclared one, such as `bufio.Writer` or `string`. `[]byte`
  and a type parameter have no name. Nor has a function's own type, if its package declares that name.
  `byte` and `os.FileInfo` are aliases, so a line has to say `uint8` or `io/fs.FileInfo`.
