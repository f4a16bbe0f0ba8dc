# errtrack
Follows each error that a Go module's calls return, until it's tested, returned or passed on, and
shows the paths on which it's lost. A finding is one of three kinds:

- **overwritten:** its variable is assigned again first.
- **abandoned:** it's ignored, or its scope or its function ends first.
- **mistaken:** another error is examined in its place, as when an inner `err` hides an outer one.

## Running it
Build it with `stet release -o out/errtrack`, which needs a C compiler and Go 1.23 or later, no older
than the code that you'll check. Keep the files in out/ together. Given a module with this config.go:

```go
package config

import "os"

func Load(path string) (data []byte, err error) {
	if path != "" {
		contents, err := os.ReadFile(path)
		if len(contents) == 0 {
			return nil, err
		}
		data = contents
	}
	return data, err
}
```

`out/errtrack FOLDER` prints:

```
config.go:7:20: mistaken: the error from os.ReadFile is lost at line 12, in Load
    7:20  os.ReadFile returns an error
    7:13  it is stored in err, which hides the err declared at 5:38
    8:6   `len(contents) == 0` is false
    12:2  the scope of err ends
    note: 13:15: this examines the err declared at 5:38, which never got the error

errtrack: 1 finding in 1 file
```

It exits with 0 if it finds nothing, 1 if it has findings, and 2 if anything couldn't be read,
type-checked or printed. The last line, and any type errors, go to standard error.

| Option | What it does |
|-|-|
| `--all` | Also shows the ignored errors of prints to the console or to memory, such as `fmt.Println`'s |
| `--tests` | Also checks the _test.go files |
| `--tags a,b` | Sets build tags. To check another platform's files, set GOOS and GOARCH |

FOLDER is the one that has go.mod, and is the working folder if you leave it out. The module's
dependencies have to be in its vendor/. The standard library is read from $GOROOT, or else from
/usr/local/go. errtrack writes no files, runs no other programs and doesn't use the network.

## How it works
Stet finds and reads the files (src/go_module.stet). Go, in a sandbox, parses and type-checks them
(src/typecheck), and cuts each function down to its error variables, calls and control statements
(src/syntax.go, src/tree.stet). Stet then builds the function's graph (src/builder.stet), searches it
for each call's error (src/flow.stet), and puts the paths into words (src/findings.stet).

It checks the thousand files of Go's own commands in 5 to 10 seconds. The search keeps track of which
variables hold an error, so its time doubles with each variable that one unexamined error may or may
not have been copied into. With 18 such copies, it takes about a second.

## What's proved
For any graph and any call in it, if the search returns:

- It finds no path for an error that's examined on every path of the graph.
- Each path that it finds starts at the call, follows the graph's edges, never examines the error,
  and ends at the node that destroys the error's last copy.
- It finds a path to every node where the error can be lost in that way.

## What's only tested
- **That the graph matches the Go code,** which includes keeping variables of the same spelling
  apart. There are examples of each construct. test/against_go.py also has Go run 2,000 random
  functions with every sequence of up to 16 choices, and checks that the calls whose errors were
  really lost are exactly those reported, and that each printed path was really taken.
- That the search ends, and that its paths are the shortest.
- Each finding's kind and words, finding the module's files, the options and the exit codes, and so
  that code which couldn't be checked is never called clean.

NOTES.md has the finer points of what counts as examined or lost.
