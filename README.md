# errtrack
A Go function reports a failure by returning an error, which is easy to forget. errtrack is a command
that finds the forgotten ones in a Go module. It follows each error from its call until it's tested,
returned or passed on, and prints the paths on which it's lost instead. Each finding is of one
of three kinds:

- An error is **overwritten** if its variable is assigned again first.
- An error is **abandoned** if it's ignored, or if its scope or its function ends first.
- An error is **mistaken** if another is examined in its place, as when an inner `err` hides an
  outer one.

It follows errors through branches, loops, closures and deferred functions. It knows that a path ends
at a panic, at `os.Exit` or `log.Fatal`, and at a package's own `die` or `fatal`. NOTES.md has the exact
rules. errtrack writes no files, runs no other programs and doesn't use the network.

## Checking a module
To build errtrack you need Stet, a C compiler and Go 1.23 or later. That Go can't be older than the
code that you'll check. Run these commands in this folder, and keep the files in out/ together:

```sh
stet release -o out/errtrack
export PATH="$PWD/out:$PATH"
export GOROOT="$(go env GOROOT)"
```

The next commands make a small module that has a bug, and check it:

```sh
cd "$(mktemp -d)"

cat > go.mod <<'END'
module example.com/config

go 1.23
END

cat > config.go <<'END'
package config

import "os"

func Load(path string) (data []byte, err error) {
	if path != "" {
		contents, err := os.ReadFile(path)
		if len(contents) == 0 {
			return nil, err
		}
		data = contents
	}
	return data, err
}
END

errtrack
```

errtrack prints one finding. Each step of its path starts with a line and a column.

```
config.go:7:20: mistaken: the error from os.ReadFile is lost at line 12, in Load
    7:20  os.ReadFile returns an error
    7:13  it is stored in err, which hides the err declared at 5:38
    8:6   `len(contents) == 0` is false
    12:2  the scope of err ends
    note: 13:15: this examines the err declared at 5:38, which never got the error

errtrack: 1 finding in 1 file
```

To check your own module, run `errtrack` in the folder that has its go.mod, or run `errtrack FOLDER`.
The module's dependencies have to be in its vendor/ folder, where `go mod vendor` puts them. The
standard library is read from $GOROOT, or else from /usr/local/go.

The findings go to standard output, and the summary and any type errors go to standard error.

- The exit code is 0 if errtrack found nothing, or only findings that you've accepted.
- It's 1 if there are other findings, or faulty comments.
- It's 2 if anything couldn't be read or type-checked, or if standard output couldn't be written. A
  failure to write the summary doesn't change the exit code.

| Option | What it does |
|-|-|
| `--all` | It also shows the ignored errors of prints to the console or to memory, such as `fmt.Println`'s. |
| `--accept FILE` | It accepts the drops of the calls that FILE lists. That path starts from the working folder. |
| `--accepted` | It also shows the accepted findings, each with a last line of `accepted: REASON`. |
| `--tests` | It also checks the _test.go files. |
| `--tags a,b` | It sets build tags. To check another platform's files, set GOOS and GOARCH. |

cgo is off if CGO_ENABLED is 0, and on if it's 1. Otherwise it's on, unless GOOS or GOARCH names
another platform than this machine's. errtrack doesn't look for a C compiler. With cgo off, it checks
and imports the files that the go command would, and those that import "C" count as left out by
build constraints. If a checked package imports "C", the summary ends with `; 1 package uses cgo and
was checked in part`. That doesn't change the exit code.

## Guarding a build
You can accept the errors that you drop on purpose, so that a build only fails for the others.

1. Run `errtrack`, and mend the findings that are bugs.
2. List the calls whose errors your team drops on purpose, each with its reason, in accept.txt:
   ```
   # Drops that we mean.
   os.Remove                  leftovers are harmless
   io.ReadCloser.Close        nothing was written
   fmt.Fprintf(bufio.Writer)  Flush reports it
   example.com/m/store.Put    it's only a cache
   ```
3. Put a comment on each other finding that you mean:
   ```go
   defer file.Close() //errtrack:accept it was only read

   //errtrack:accept quiet runs don't care
   err := os.Chdir("..")
   ```
4. Have the build run `errtrack --accept accept.txt`. It now exits with 0, until an error is lost
   that nobody accepted. Add `--accepted` to review what's hidden.

Accepted findings aren't printed, and the summary counts them, as in `0 findings in 9 files;
12 accepted`. That includes accepted prints that would need `--all`.

**A comment** accepts the findings, of any kind, whose calls start on the line that it covers. A
comment that follows code covers its own line, and one that stands alone covers the next line. A
comment is faulty if it gives no reason. It's also faulty if it accepts nothing, unless it covers a
call that can't be reached, such as one for another platform. Faulty comments in the checked files
are printed after the findings, and make the exit code 1.

**A list** only accepts an error that's dropped on the spot: ignored, assigned straight to `_`, or
thrown away by `defer` or `go`. It never accepts one that was stored, or a "mistaken" finding. Its
names match what's really called, however it's spelled:
- A function's name has its import path.
- A method's has the static type of the value that it's called on, pointer or not. So
  `io.ReadCloser.Close` doesn't cover an `io.WriteCloser`, nor `os.File.Close` a struct that embeds
  a file.
- A type in parentheses covers only the calls whose first argument has it, pointer or not.
- Write the type that an alias stands for, and leave out type arguments. Function values and the
  methods of unnamed types have no name, so they need a comment.

If the list can't be read, or a line has no reason, errtrack checks nothing and exits with 2. A line
that covers no finding is named on standard error, if every package was checked. That doesn't change
the exit code, so modules can share a list. If a finding is accepted in several ways, it gets a
comment's reason, or else that of the list's first line that covers it.

## Known limits
**errtrack refuses some modules that Go accepts,** with exit code 2:
- With `--tests`, it refuses a package whose own name ends in `_test`.
- It refuses a package that has a `package documentation` file beside its own.
- It refuses a go.mod that isn't UTF-8.
- It refuses an import of an inner module that's only reached by a `replace` line and isn't vendored.

**It can crash or be slow on rare code:**
- It can crash on a function literal that may panic, if that's called inside an assignment in a
  loop's defer. The packages after that one aren't checked.
- The thousand files of Go's own commands take about 10 seconds, and an error that may or may not be
  copied into each of 200 variables takes under half a second. But time and memory double with each
  branch that copies one unexamined error into one variable or else another. With 16 of those it
  takes about a second, and with 20 it needs 4 GB.
- Tests in package x_test take about as long as those in x. But if x has both kinds, or depends on
  cgo, the packages through which x_test imports x are checked again for it.

**It misses some lost errors.** Where it can't tell, it takes an error to be passed on.
- It misses an error that's only examined under a deferred function's flag or `recover`.
- It misses an error that's abandoned by a `die` that ends in `C.exit`, or by a `fatal(err)` that
  only exits sometimes.
- It misses losses around a closure that may run at any time, or a variable whose address is taken.
- Of the defers that use error variables, it checks some as it does closures, so it never takes them
  to overwrite an error that they didn't store. Those are the ones in a function that has a `goto`,
  the ones in a loop that has more than one (nested loops count as one loop), and the ones that come
  after a function's first four in loops, or its first four in other branches.
- It misses losses around a value from C, which has no known type until it's converted to one of
  Go's. It may also miss a branch under a constant that's worked out from C's, such as
  `const is64 = size == 8`.

**It can report an error that you wouldn't call lost:**
- It only works out constant conditions, so two `if ok` in a row count as four paths, though only
  two can run. Even `for range 3` may take no turn, and a switch with `case true` and `case false`
  may take neither, unless it's on a flag of an outer function.
- A closure's `err = f(); err = g()` is reported even if g lets the function around it read err in
  between, as by a lock or in another package.
- If a `die` or `fatal` makes a call that has no code to read, such as one of `var exit = os.Exit`,
  that call is judged by its name. If the name misleads, a finding can be false, or be missed.
- A write to an alias of bytes.Buffer is printed without `--all`.

**A guard on a build needs some care:**
- GOFLAGS is ignored, so give your build tags to `--tags`.
- A misspelled GOOS isn't refused, and checking no files gives exit code 0. The summary says how many
  files were checked, and how many were left out.
- A comment is faulty wherever its call is reached and loses nothing, even if another platform needs
  it. With `err := f()` above `if runtime.GOOS == "plan9" { return nil }`, Plan 9 needs a comment
  that's faulty everywhere else. Move the call into the platform's own branch or file, or have only
  one platform's check guard the build.

## What's proved
errtrack turns each Go function into a graph of its paths, and the proofs start from there. That the
graph matches your code is only tested. Nor is it proved that errtrack finishes, or never panics.

The four parts below are proved one by one. Some of what joins them is only tested: that each finding
goes on to be accepted or printed, and is judged by its own package's comments and by your list.

**The search** does this on any graph:
- It finds no path for an error that's examined on every path of the graph.
- Each path that it finds starts at the call, follows the graph's edges, never examines the error,
  and ends at the node that destroys the error's last copy.
- It finds a path to every node where the error can be lost in that way.

**The graphs and the findings** keep these rules for any function:
- Each edge of a graph leads to one of its nodes.
- A node that reads or assigns to one variable never examines or destroys the error in another.
- Once variables have been told apart, their names make no difference to which calls are reported,
  or where their errors are lost. Telling them apart is only tested.
- Each finding follows a path of the graph that loses an error, from the call to the loss. Its steps
  are in order, and leave out no choice or jump.
- Wherever a path of the graph loses a call's error, there's a finding for that call and that place.
- A finding's path is laid out as a line for the call, for each step and for the loss, each starting
  with its place. That the printed report has all of those lines is only tested.

**Accepting** keeps these rules for any comments, list entries and findings that were read:
- A finding is accepted if a comment with a reason covers its file and its call's line. So is one
  that's marked as dropped, isn't mistaken, and has a name that's in the list. No other is.
- Any other finding is printed unchanged, or else counted for `--all` if it needs that. That adding a
  comment to your code doesn't change what's found is only tested.
- Each finding is counted once: as printed, as accepted, or for `--all`. The summary line that shows
  those counts is only tested.
- The reason that a list gives is that of its first line that covers the finding.

**The exit code** says what happened:
- Each package that was listed is handed to the checker, unless a failure stops the run. The code is
  2 after such a failure, or if the checker reports a problem in any package, whatever is accepted.
  A list that can't be loaded is such a failure.
- Otherwise, a finished check gives 1 if it printed a faulty comment or a finding that isn't
  accepted, and 0 if it didn't.

## What's checked as it runs
A graph has no dead end: a path only stops at a return, a function's end, a call that never returns
or an empty `select`. If the builder left one, or gave an edge no target, errtrack would panic.

## What's only tested
- **It's only tested that the graph matches the Go code.** That includes telling apart variables of
  the same spelling, where each scope ends, and which deferred calls run. There are examples of each
  construct. test/against_go.py also has Go run 2,000 random functions with every sequence of up to
  16 choices. The lines where each call's error was really lost have to be exactly those reported,
  and some run has to match each finding's path and kind. In 300 more, which have closures,
  pointers or recovers that errtrack only approximates, no error may be reported that every run
  examined. Those functions have no constants, no flags, no goroutines, no cgo, no endless loops and
  no errors that are plain values. Tables of cases test those, and where a closure may wait. Random
  deferred functions have to lose the same errors however they test their flags.
- Tables of cases test which calls are of a package's own `die` or `fatal`, and whether its code can
  return, exit or panic. The random functions also call one of each kind.
- Tests check that the search ends, and that its paths are the shortest. They may not be once it has
  visited 10,000 states for one error.
- Tests check each finding's kind and words, the first line of its report, and which findings need
  `--all`. A mistaken nil test has only examples.
- Tests check how comments and lists are read, each call's names, and which errors are dropped on the
  spot. They also check which comments are faulty, which lines are named as unused, and what
  `--accepted` prints. test/against_go.py puts comments on half of its lines. The other findings have
  to stay the same to the letter, and a comment on a call with no finding has to be faulty just if Go
  ran that call.
- Tests check the options, how the module's files are found, and which type errors are overlooked. So
  the proof that unchecked code is never called clean starts from the list of packages and the type
  checker's answers. Tests deny each kind of file, move it along random links in and out of the
  module, and fail each call of the disk in turn. test/against_go_list.py compares the packages that
  are checked and imported with `go list`'s, on 120 random modules. On 48 more it compares the files,
  with cgo on and off and for several platforms.
- Random modules test what an external test sees, and how often each package is read for it.
  test/external_tests.py times 400 packages with each kind of test.

## Working on errtrack
errtrack is written in Stet, and calls Go's own parser and type checker in a sandbox. In src/,
main.stet is the command, and check.stet takes each package through these steps:

1. go_module.stet finds and reads its files, and typecheck/ parses and type-checks them.
2. syntax.go cuts each function down to the form that tree.stet describes. It asks calls/ what each
   call does, and commentscan/ for the comments.
3. builder.stet drafts the function's graph, with builder_defers.stet and overwrites.stet for its
   defers. draft.stet links in the deferred calls that each path has pending, which gives the
   graph that graph.stet describes.
4. flow.stet searches the graph for each call's error. findings.stet puts the paths into words, and
   mistakes.stet says which errors were mistaken for others.
5. comments.stet and accept_list.stet set aside the accepted findings, and excuses.stet excuses the
   comments on calls that can't be reached.
6. totals.stet counts what was found, and report.stet lays it out.

A module's tests are beside it, and src/tests/ has more by subject, for the findings and for the whole
command. The scripts in test/ run the built program. Before you commit, run `stet prove --thorough`
and then `stet test --thorough --scripts`.
