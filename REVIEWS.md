# Reviews

## 2027-01-07, of d5db4aa, with Go 1.26
Four bugs. Each was seen in the built program, on a module that the go command accepts.

### 1. A `die` that returns an error is taken to exit, if the error's type is named `exit` or `fatal`
```go
package main

import (
	"fmt"
	"os"
)

type exit int

func (e exit) Error() string { return fmt.Sprint("exit ", int(e)) }

func die(message string) error {
	fmt.Println(message)
	return exit(1)
}

func main() {
	data, err := os.ReadFile("config")
	if len(data) == 0 {
		fmt.Println(die("no data"))
		os.Remove("cache")
	}
	fmt.Println(err)
}
```
- **Right:** one finding, for `os.Remove` at line 21. This `die` always returns, and `go run` prints
  err. README.md says that a helper which can return is an ordinary call. NOTES.md lets a name decide
  only for a call with no code to follow, and `exit(1)` is a conversion.
- **Got:** `the error from os.ReadFile is lost at line 20`, ending in `die stops the function before
  err is examined`, and nothing for `os.Remove`. That breaks rules 1 and 4 of NOTES.md.
- With a body of `if len(os.Args) < 2 { die("no data"); os.Remove("cache") }`, main drops two errors,
  and errtrack says `0 findings` and exits with 0.
- The same happens with `type fatal string` and a `fatalf` that returns `fatal(fmt.Sprintf(…))`. The
  answer is right if the type is renamed `status`, and was right before the ticket, at 9292c33.

### 2. A link to a file in another of the module's own folders stops the whole check
Put `package main; import "os"; func main() { os.Remove("x") }` in a/main.go and z/main.go, and run
`ln -s ../a/main.go b/main.go`.
- **Right:** three findings, and exit code 1. `go list ./...` has a, b and z, and NOTES.md only refuses
  a link to a file *outside* the module.
- **Got:** a's finding, then advice to edit package.stet, then `errtrack: "./b/main.go": access is
  denied`, and exit code 2. Package z is never checked.
- Such a link in an imported package of vendor/ does the same. A link to a file in its own folder, or
  below it, works.

### 3. The files of a build without cgo can't be checked, even on a platform that has no cgo
c.go imports "C" and declares `X`. n.go has `//go:build !cgo`, and
`func X() int { os.Chdir("x"); return 1 }`. Run `GOOS=js GOARCH=wasm errtrack`.
- **Right:** a finding for `os.Chdir`. README.md says to set GOOS and GOARCH to check another
  platform's files, and `go list` gives n.go as this platform's only file.
- **Got:** `0 findings in 1 file; build constraints left out 1 file; 1 package uses cgo and was checked
  in part`, and exit code 0. It checked c.go. `CGO_ENABLED=0` gives the same.
- If n.go is named n_js.go and has no constraint, `go build` passes for that platform, but errtrack
  says `X redeclared in this block` and exits with 2.

### 4. A file of `package documentation` keeps its package from being checked
doc.go has just `package documentation`, beside an m.go of `package m` that drops an error.
- **Right:** m.go's finding. The go command passes over such a file, and `go build ./...` passes. It's
  an old convention, and rare now.
- **Got:** `m.go:1:1: package m; expected package documentation`, no finding, and exit code 2.

### Gaps for the owner to decide
Each was tried. The first five follow from what README.md or NOTES.md says.
- **Judging by name can hide findings,** though NOTES.md only warns of false ones. With an interface's
  method in `func fatal(f Failure) bool { return f.Fatal() }`, the code
  `if fatal(f) { return }; os.Remove("x")` gets no finding, and exit code 0.
- **A `fatalf` that calls `t.Fatalf` through the package's own interface** is taken to exit. So an error
  that a deferred function logs is reported, though a real `*testing.T` would run that function.
- **Some losses are missed without a word:** at `var fatalf = log.Fatalf`, at a `fatal(err)` that only
  exits for an error, in a variable that a goroutine reads, and where a closure stores an error in an
  outer variable that nothing examines afterward.
- **Code behind a link to a folder is never checked,** even if the module imports it, and the summary
  doesn't mention it.
- **Twenty branches that each copy an error to one variable or another** take 4.3 GB and 7 seconds.
- **Checking nothing counts as clean.** If all the code is in inner modules or behind links, the answer
  is `0 findings in 0 files`, with exit code 0, so a guard on a build passes.
- **A build setting that's misspelled isn't refused.** `GOOS=Linux`, `--tags 'a b'` and
  `--tags a --tags b` leave out files that were meant. Only the summary's count of those shows it.

### What else was tried, and held
- 30,000 random functions with flags, constants, recovers, gotos, channels, iterators and endless
  loops. Nothing panicked, and a `die` or a panicking `fatal` gave just the report of `log.Fatal` or
  `log.Panic`.
- 12,000 more that have comments and no helper, and Go's standard library with `--tests`. The report
  was the same as before the ticket.
- Go's src/cmd with `--tests`, in 12 seconds. I read the paths of the 69 overwritten and mistaken
  findings there and in the standard library, and saw none that looked false.
- 30 odd functions by hand, and 100 that use cgo. The one miss was a method call on `G[C.int]{}`, which
  comes under the limit for C's types.
- Eleven platforms, names that aren't UTF-8, broken links, a file cut short, a module inside another,
  and lists that come from a pipe, through a link or with CRLF.
- An 80 MB source file, a literal of 3 million bytes, 3,000 variables, 2,000 loops in an endless one,
  and eight defers that may be skipped. None took over 6 seconds.

## 2027-01-07, a second review, of 0555284, with Go 1.26
Seven more bugs, each seen in the built program on a module that the go command accepts. The code
hasn't changed since the review above, so its bugs are still open too.

### 1. A deferred function that tests its flag by `==`, `!=` or `switch` gets a false finding
```go
func enter() (err error) {
	done := false
	defer func() {
		if done == false {
			err = errors.New("interrupted")
		}
	}()
	err = os.Chdir("missing")
	done = true
	return err
}
```
- **Right:** no finding. The caller always gets Chdir's error, and README.md says that a deferred
  function which "tests an outer flag only overwrites the variables that it assigns on every path".
- **Got:** `overwritten: the error from os.Chdir is lost`, by a path with `` `done == false` is true ``,
  and exit code 1.
- `done != true` and `switch done { case false: … }` do the same. `!done` gives no finding.

### 2. `--tests` takes minutes on a large module whose tests are external
Make 800 packages with their names in a random order, each importing 5 of the 50 that were made just
before it. Give each 100 functions of eight lines, and one test file of `package NAME_test` that
imports just that package and testing. That's 730,000 lines, with no findings.
- **Right:** seconds. It takes 12 without `--tests`, and 8 to 13 with it if the same tests are in
  `package NAME`. `go vet ./...` checks the external tests in 48.
- **Got:** 164 to 280 seconds in three runs, and 2.3 GB in place of 0.6. The release build is no faster.
- The time grows with the square: 200 packages take 11 seconds, and 400 take 45. If the 5 are drawn
  from all the earlier packages, so that chains of imports are short, 800 take 61 seconds against 12.

### 3. `--tests` refuses a package whose own name ends in `_test`
helper.go has `package e2e_test; func helper() error { return nil }`. login_test.go is of the same
package, and has `func TestLogin(t *testing.T) { helper() }`.
- **Right:** a finding for `helper`, and exit code 1. `go test` and `go vet` pass, and `go list` gives
  login_test.go as the package's own test, and not an external one.
- **Got:** `login_test.go:3:32: undefined: helper`, `1 package couldn't be checked`, and exit code 2.

### 4. A panic, at a literal that's called in the middle of an assignment in a loop's defer
```go
func CloseAll(files []*os.File) (err error) {
	for _, file := range files {
		defer func() {
			closeErr := file.Close()
			var name string
			err, name = closeErr, func() string {
				if file == nil {
					panic("no file")
				}
				return file.Name()
			}()
			println(name)
		}()
	}
	return
}
```
- **Right:** findings for `file.Close`, whose error another turn overwrites, and exit code 1.
- **Got:** `Panic at src/findings.stet:136 "a node that loses an error has a description"`, and exit
  code 101. The packages after this one are never checked. Such code is rare.

### 5. An error is reported though a closure that a deferred function has made reads it
```go
func work(verbose bool) {
	var err error
	done := make(chan bool)
	defer func() { err = os.Remove("missing"); close(done) }()
	defer func() {
		if verbose { println("ending") }
		go func() { <-done; fmt.Println(err) }()
	}()
}
```
- **Right:** no finding. Go prints the error whatever verbose is, and NOTES.md says that once a closure
  which reads a variable has been made, every error in that variable counts as passed on.
- **Got:** `abandoned: the error from os.Remove`, ending in `the function ends without examining err`.
  That breaks rule 1. Without the line that tests verbose there's no finding. With a test of
  `recover()` in its place there's the same false one.

### 6. A write to a bytes.Buffer doesn't need `--all` if the type is spelled by an alias
`type Buf = bytes.Buffer; func F(b *Buf) { b.WriteString("x") }`, or the same with `fmt.Fprint(b, 1)`.
- **Right:** `0 findings in 1 file; --all shows 1 more`, and exit code 0, as with `b *bytes.Buffer`.
  It's the same type, and NOTES.md says that writes to it need `--all`.
- **Got:** a printed finding, and exit code 1.

### 7. A go.mod with a Latin-1 comment is refused
Write it by `printf '// caf\xe9\nmodule m\n' > go.mod`, beside a file that drops an error.
- **Right:** that finding. `go build ./...` passes.
- **Got:** `errtrack: "./go.mod": it isn't UTF-8 text`, and exit code 2.

### More gaps for the owner to decide
Each was tried.
- **An error that's only examined under a deferred function's flag or recover is missed.** After
  `err := f()`, `defer func() { if verbose { log.Print(err) } }()` gives no finding, though a quiet run
  loses it. With `o.verbose` it's reported. NOTES.md allows this.
- **A module inside this one can't be imported from its own folder** unless its path is the outer one's
  plus that folder. `replace example.com/lib => ./lib` gives exit code 2. NOTES.md says both that
  `replace` lines are ignored, and that an inner module is imported "from its own folder".
- **`GOFLAGS=-tags=…` and `GOEXPERIMENT` are ignored,** though GOOS and GOARCH are heeded. So a build
  that sets them has files that aren't checked, and only the count of files left out shows it.
- **A `die` that ends in `C.exit(1)` is an ordinary call,** so what it abandons is missed. NOTES.md says
  that the name decides where there's no code to follow, and also that cgo is only checked in part.
- **Two sentences aren't quite so.** A type error's place follows a `//line` comment, which NOTES.md
  says is ignored. And the exit code is still 0 or 1 if the summary can't be written to standard error,
  though README.md gives 2 for anything that couldn't be printed.

### What else was tried, and held
- 2,356 programs from Go's test/ folder, and 776 modules made from the testdata of Go's sources, cgo's
  and the type checker's included. None panicked or hung, and none that builds was refused.
- A separate checker, written on go/cfg, judged 13,600 calls in the standard library and src/cmd. It
  differed on 188. I looked through over half, with all 29 that only errtrack reports, and saw no
  mistake of errtrack's. They came from `&&` and `||`, constant conditions, `t.Skip` and build tags.
- About 40 functions by hand, with recovers, nested defers, type parameters, iterators and gotos.
- The folder and GOROOT through links, go.mod with CRLF, 15 sets of tags, and a full or closed output.
- A switch of 20,000 cases, a state machine of 5,000 labels, 300 defers, a chain of 3,000 methods, and
  50,000 variables in one declaration took under 2 seconds each. 20,000 `else if`s took 16.
