# Reviews

## 2027-01-07, of d5db4aa, with Go 1.26
Four bugs. Each was seen in the built program, on a module that the go command accepts.

### 1. A `die` that returns an error is taken to exit, if the error's type is named `exit` or `fatal`
```go
package main

import (
	"fmt"
	"os"
)

type exit int

func (e exit) Error() string { return fmt.Sprint("exit ", int(e)) }

func die(message string) error {
	fmt.Println(message)
	return exit(1)
}

func main() {
	data, err := os.ReadFile("config")
	if len(data) == 0 {
		fmt.Println(die("no data"))
		os.Remove("cache")
	}
	fmt.Println(err)
}
```
- **Right:** one finding, for `os.Remove` at line 21. This `die` always returns, and `go run` prints
  err. README.md says that a helper which can return is an ordinary call. NOTES.md lets a name decide
  only for a call with no code to follow, and `exit(1)` is a conversion.
- **Got:** `the error from os.ReadFile is lost at line 20`, ending in `die stops the function before
  err is examined`, and nothing for `os.Remove`. That breaks rules 1 and 4 of NOTES.md.
- With a body of `if len(os.Args) < 2 { die("no data"); os.Remove("cache") }`, main drops two errors,
  and errtrack says `0 findings` and exits with 0.
- The same happens with `type fatal string` and a `fatalf` that returns `fatal(fmt.Sprintf(…))`. The
  answer is right if the type is renamed `status`, and was right before the ticket, at 9292c33.

### 2. A link to a file in another of the module's own folders stops the whole check
Put `package main; import "os"; func main() { os.Remove("x") }` in a/main.go and z/main.go, and run
`ln -s ../a/main.go b/main.go`.
- **Right:** three findings, and exit code 1. `go list ./...` has a, b and z, and NOTES.md only refuses
  a link to a file *outside* the module.
- **Got:** a's finding, then advice to edit package.stet, then `errtrack: "./b/main.go": access is
  denied`, and exit code 2. Package z is never checked.
- Such a link in an imported package of vendor/ does the same. A link to a file in its own folder, or
  below it, works.

### 3. The files of a build without cgo can't be checked, even on a platform that has no cgo
c.go imports "C" and declares `X`. n.go has `//go:build !cgo`, and
`func X() int { os.Chdir("x"); return 1 }`. Run `GOOS=js GOARCH=wasm errtrack`.
- **Right:** a finding for `os.Chdir`. README.md says to set GOOS and GOARCH to check another
  platform's files, and `go list` gives n.go as this platform's only file.
- **Got:** `0 findings in 1 file; build constraints left out 1 file; 1 package uses cgo and was checked
  in part`, and exit code 0. It checked c.go. `CGO_ENABLED=0` gives the same.
- If n.go is named n_js.go and has no constraint, `go build` passes for that platform, but errtrack
  says `X redeclared in this block` and exits with 2.

### 4. A file of `package documentation` keeps its package from being checked
doc.go has just `package documentation`, beside an m.go of `package m` that drops an error.
- **Right:** m.go's finding. The go command passes over such a file, and `go build ./...` passes. It's
  an old convention, and rare now.
- **Got:** `m.go:1:1: package m; expected package documentation`, no finding, and exit code 2.

### Gaps for the owner to decide
Each was tried. The first five follow from what README.md or NOTES.md says.
- **Judging by name can hide findings,** though NOTES.md only warns of false ones. With an interface's
  method in `func fatal(f Failure) bool { return f.Fatal() }`, the code
  `if fatal(f) { return }; os.Remove("x")` gets no finding, and exit code 0.
- **A `fatalf` that calls `t.Fatalf` through the package's own interface** is taken to exit. So an error
  that a deferred function logs is reported, though a real `*testing.T` would run that function.
- **Some losses are missed without a word:** at `var fatalf = log.Fatalf`, at a `fatal(err)` that only
  exits for an error, in a variable that a goroutine reads, and where a closure stores an error in an
  outer variable that nothing examines afterward.
- **Code behind a link to a folder is never checked,** even if the module imports it, and the summary
  doesn't mention it.
- **Twenty branches that each copy an error to one variable or another** take 4.3 GB and 7 seconds.
- **Checking nothing counts as clean.** If all the code is in inner modules or behind links, the answer
  is `0 findings in 0 files`, with exit code 0, so a guard on a build passes.
- **A build setting that's misspelled isn't refused.** `GOOS=Linux`, `--tags 'a b'` and
  `--tags a --tags b` leave out files that were meant. Only the summary's count of those shows it.

### What else was tried, and held
- 30,000 random functions with flags, constants, recovers, gotos, channels, iterators and endless
  loops. Nothing panicked, and a `die` or a panicking `fatal` gave just the report of `log.Fatal` or
  `log.Panic`.
- 12,000 more that have comments and no helper, and Go's standard library with `--tests`. The report
  was the same as before the ticket.
- Go's src/cmd with `--tests`, in 12 seconds. I read the paths of the 69 overwritten and mistaken
  findings there and in the standard library, and saw none that looked false.
- 30 odd functions by hand, and 100 that use cgo. The one miss was a method call on `G[C.int]{}`, which
  comes under the limit for C's types.
- Eleven platforms, names that aren't UTF-8, broken links, a file cut short, a module inside another,
  and lists that come from a pipe, through a link or with CRLF.
- An 80 MB source file, a literal of 3 million bytes, 3,000 variables, 2,000 loops in an endless one,
  and eight defers that may be skipped. None took over 6 seconds.
