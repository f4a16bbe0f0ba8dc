# errtrack
Follows each error that a Go module's calls return, until it's tested, returned or passed on, and
shows the paths on which it's lost. A finding is one of three kinds:

- **overwritten:** its variable is assigned again first.
- **abandoned:** it's ignored, or its scope or its function ends first.
- **mistaken:** another error is examined in its place, as when an inner `err` hides an outer one.

## Running it
Build it with `stet release -o out/errtrack`, which needs a C compiler and Go 1.23 or later, no older
than the code that you'll check. Keep the files in out/ together. Given a module with this config.go:

```go
package config

import "os"

func Load(path string) (data []byte, err error) {
	if path != "" {
		contents, err := os.ReadFile(path)
		if len(contents) == 0 {
			return nil, err
		}
		data = contents
	}
	return data, err
}
```

`out/errtrack FOLDER` prints:

```
config.go:7:20: mistaken: the error from os.ReadFile is lost at line 12, in Load
    7:20  os.ReadFile returns an error
    7:13  it is stored in err, which hides the err declared at 5:38
    8:6   `len(contents) == 0` is false
    12:2  the scope of err ends
    note: 13:15: this examines the err declared at 5:38, which never got the error

errtrack: 1 finding in 1 file
```

It exits with 0 if it finds nothing that isn't accepted, 1 if it has other findings or faulty
comments, and 2 if anything couldn't be read or type-checked, or the findings couldn't be printed. The
last line, and any type errors, go to standard error, and a failure to write there doesn't change
the exit code. If a package imports "C", that line ends with
`; 1 package uses cgo and was checked in part`, since a value from C has no known type until it's
converted to one of Go's. That doesn't change the exit code.

| Option | What it does |
|-|-|
| `--all` | Also shows the ignored errors of prints to the console or to memory, such as `fmt.Println`'s |
| `--accept FILE` | Accepts the drops of the calls that FILE lists. Its path starts from the working folder |
| `--accepted` | Also shows the accepted findings, each with a last line of `accepted: REASON` |
| `--tests` | Also checks the _test.go files |
| `--tags a,b` | Sets build tags. To check another platform's files, set GOOS and GOARCH |

cgo is off if CGO_ENABLED is 0, and on if it's 1. Otherwise it's on, unless GOOS or GOARCH names
another platform than this machine's. errtrack doesn't look for a C compiler. With cgo off, it checks
and imports the files that the go command would, and those that import "C" count as left out by
build constraints.

FOLDER is the one that has go.mod, and is the working folder if you leave it out. The module's
dependencies have to be in its vendor/. The standard library is read from $GOROOT, or else from
/usr/local/go. errtrack writes no files, runs no other programs and doesn't use the network.

## Guarding a build
1. Run `errtrack`, and mend the findings that are bugs.
2. List the calls whose errors your team drops on purpose, each with its reason, in accept.txt:
   ```
   # Drops that we mean.
   os.Remove                  leftovers are harmless
   io.ReadCloser.Close        nothing was written
   fmt.Fprintf(bufio.Writer)  Flush reports it
   example.com/m/store.Put    it's only a cache
   ```
3. Put a comment on each other finding that you mean:
   ```go
   defer file.Close() //errtrack:accept it was only read

   //errtrack:accept quiet runs don't care
   err := os.Chdir("..")
   ```
4. Have the build run `errtrack --accept accept.txt`. It now exits with 0, until an error is lost
   that nobody accepted. Add `--accepted` to review what's hidden.

Accepted findings aren't printed, and the summary counts them, as in `0 findings in 9 files;
12 accepted`. That includes accepted prints that would need `--all`.

**A comment** accepts the findings, of any kind, whose calls start on the line that it covers. After
code that's its own line, and alone it's the next. A comment is faulty if it gives no reason, or if
it covers no finding and no call that can't be reached, such as one for another platform. Faulty
comments in the checked files are printed after the findings, and make the exit code 1.

That's a limit if you build on several platforms: a comment is faulty wherever its call is reached
and loses nothing. With `err := f()` above `if runtime.GOOS == "plan9" { return nil }`, Plan 9 needs
a comment that's faulty everywhere else, so no one text passes on both. Move the call into the
platform's own branch or file, or have only one platform's check guard the build.

**A list** only accepts an error that's dropped on the spot: ignored, assigned straight to `_`, or
thrown away by `defer` or `go`. It never accepts one that was stored, or a "mistaken" finding. Its
names match what's really called, however it's spelled:
- A function's name has its import path.
- A method's has the static type of the value that it's called on, pointer or not. So
  `io.ReadCloser.Close` doesn't cover an `io.WriteCloser`, nor `os.File.Close` a struct that embeds
  a file.
- A type in parentheses covers only the calls whose first argument has it, pointer or not.
- Write the type that an alias stands for, and leave out type arguments. Function values and the
  methods of unnamed types have no name, so they need a comment.

If the list can't be read, or a line has no reason, errtrack checks nothing and exits with 2. A line
that covers no finding is named on standard error, if every package was checked. That doesn't change
the exit code, so modules can share a list. A comment's reason wins, and then the first line's.

## A package's own die or fatal
A call of the package's own function `die`, `fatal` or `fatalf`, with or without a first capital, is
treated as a call of `log.Fatal`. The path ends there, and deferred code doesn't run. An error that's
given to the helper is examined, and any other is abandoned, with a last line such as
`die stops the function before err is examined`. Code that only follows the call has no findings.
Methods, variables, calls from another package, and calls by `defer` or `go` don't count.

The name alone could give false findings, so errtrack also reads the helper's code and what that calls:
- **One that can return is an ordinary call,** such as a `fatal(err)` that does nothing for nil.
- One that can only panic, as `t.Fatal` does in effect, ends the path but runs the deferred code.
- A call that has no code to read, such as one of `var exit = os.Exit`, is judged by its name.

## Closures
An error that a closure stores in an outer variable is followed along the closure's own paths, and
is **passed on as soon as other code could read it.** That's at once if another function literal
reads the variable, or its address is taken. Otherwise it's where the closure ends or may wait,
which is at any channel operation or call.

Apart from built-ins, a call is only taken not to wait if it names a function or a method, gives it
no function or channel, and that function:
- returns an error, as g does in `err = f(); err = g()`, and uses no channel in this package's code,
- is in bytes, errors, fmt, log, slog, os, path, filepath, strconv or strings, or
- is in the same package, isn't recursive, and has nothing in it that may wait.

## Deferred functions
A deferred function runs at the end of each path that passed its `defer`, so it can overwrite the
error that's being returned. In a loop, it can overwrite its own from another turn. One that calls
`recover` or tests an outer flag only overwrites the variables that it assigns on every path, before
it examines them. `!done`, `done == false`, `true != done` and `switch done` all test the flag `done`.

Of the defers that use error variables, these are checked as closures are, and so are never taken
to overwrite an error that they didn't store:
- those in a loop that has more than one, with nested loops counted as one loop
- those that come after a function's first four in loops, or its first four in other branches
- those in a function that has a `goto`

## How it works
Stet finds and reads the files (src/go_module.stet). Go, in a sandbox, parses and type-checks them
(src/typecheck), and cuts each function down to its error variables, calls and control statements
(src/syntax.go, src/tree.stet). Stet then drafts the function's graph (src/builder.stet, with
src/overwrites.stet for deferred code that tests flags), links in the deferred calls that each path
has pending (src/draft.stet), searches the graph for each call's error (src/flow.stet), and puts the
paths into words (src/findings.stet). Last, it sets aside the accepted findings (src/comments.stet,
src/accept_list.stet).

It checks the thousand files of Go's own commands in about 10 seconds. The search keeps track of
which variables hold an error, and 200 that may or may not get a copy take under half a second. Its
time and memory still double with each branch that copies one unexamined error into one variable or
else another. With 16 of those, it takes about a second, and with 20 it needs 4 GB.

Tests in package x_test take about as long as those in x. If x has both kinds, or depends on cgo, the
packages through which x_test imports x are checked again for it.

It misses losses around a closure that may run at any time, a variable whose address is taken, a
`defer` that's past the limits above, and a value that comes from C. NOTES.md says just which, and
what counts as examined or lost.

## What's proved
errtrack turns each Go function into a graph of its paths, and the proofs start from there. That the
graph matches your code is only tested. Nor is it proved that errtrack finishes, or never panics.

The four parts below are proved one by one. Some of what joins them is only tested: that each finding
goes on to be accepted or printed, and is judged by its own package's comments and by your list.

**The search,** on any graph:
- It finds no path for an error that's examined on every path of the graph.
- Each path that it finds starts at the call, follows the graph's edges, never examines the error,
  and ends at the node that destroys the error's last copy.
- It finds a path to every node where the error can be lost in that way.

**The graphs and the findings,** for any function:
- Each edge of a graph leads to one of its nodes.
- A node that reads or assigns to one variable never examines or destroys the error in another.
- Once variables have been told apart, their names make no difference to which calls are reported,
  or where their errors are lost. Telling them apart is only tested.
- Each finding follows a path of the graph that loses an error, from the call to the loss. Its steps
  are in order, and leave out no choice or jump.
- Wherever a path of the graph loses a call's error, there's a finding for that call and that place.
- A finding's path is laid out as a line for the call, for each step and for the loss, each starting
  with its place. That the printed report has all of those lines is only tested.

**Accepting,** for any comments, list entries and findings that were read:
- A finding is accepted if a comment with a reason covers its file and its call's line. So is one
  that's marked as dropped, isn't mistaken, and has a name that's in the list. No other is.
- Any other finding is printed unchanged, or else counted for `--all` if it needs that. That adding a
  comment to your code doesn't change what's found is only tested.
- Each finding is counted once: as printed, as accepted, or for `--all`. The summary line that shows
  those counts is only tested.
- The reason that a list gives is that of its first line that covers the finding.

**The exit code:**
- Each package that was listed is handed to the checker, unless a failure stops the run. The code is
  2 after such a failure, or if the checker reports a problem in any package, whatever is accepted.
  A list that can't be loaded is such a failure.
- Otherwise, a finished check gives 1 if it printed a faulty comment or a finding that isn't
  accepted, and 0 if it didn't.

## What's checked as it runs
A graph has no dead end: a path only stops at a return, a function's end, a call that never returns
or an empty `select`. If the builder left one, or gave an edge no target, errtrack would panic.

## What's only tested
- **That the graph matches the Go code.** That includes telling apart variables of the same
  spelling, where each scope ends, and which deferred calls run. There are examples of each
  construct. test/against_go.py also has Go run 2,000 random functions with every sequence of up to
  16 choices. The lines where each call's error was really lost have to be exactly those reported,
  and some run has to match each finding's path and kind. In 300 more, which have closures,
  pointers or recovers that errtrack only approximates, no error may be reported that every run
  examined. Those functions have no constants, no flags, no goroutines, no cgo, no endless loops and
  no errors that are plain values. Tables of cases test those, and where a closure may wait. Random
  deferred functions have to lose the same errors however they test their flags.
- Which calls are of a helper, and whether its code can return, exit or panic. There are tables of
  cases, and the random functions call one helper of each kind. That a package with no helper is
  reported as before rests on the older tests.
- That the search ends. Its paths are the shortest until it has visited 10,000 states for one error.
- Each finding's kind and words, the first line of its report, and which findings need `--all`. A
  mistaken nil test has only examples.
- Reading comments and lists, each call's names, and which errors are dropped on the spot. So are
  which comments are faulty, which lines are named as unused, and what `--accepted` prints.
  test/against_go.py puts comments on half of its lines. The other findings have to stay the same to
  the letter, and a comment on a call with no finding has to be faulty just if Go ran that call.
- Finding the module's files, the options, and which type errors are overlooked. So that unchecked
  code is never called clean is proved only from the list of packages and the checker's answers on.
  Tests deny each kind of file, move it along random links in and out of the module, and fail each
  call of the disk in turn. test/against_go_list.py compares the packages that are checked and
  imported with `go list`'s, on 120 random modules. On 48 more it compares the files, with cgo on and
  off and for several platforms.
- What an external test sees, and how often each package is read for it, on random modules.
  test/external_tests.py times 400 packages with each kind of test.
