#!/bin/sh
# Runs the built program, $PROGRAM, on large inputs. It starts in an empty folder.
set -eu
GOROOT=$(go env GOROOT)
export GOROOT

# Checks the module in the folder $1, which has to have findings, and a summary that matches $2.
# Any more arguments are options.
expect_findings() {
  folder=$1 summary=$2
  shift 2
  code=0
  timeout 100 "$PROGRAM" "$@" "$folder" > out 2> err || code=$?
  if [ "$code" != 1 ] || ! grep -qE "$summary" err; then
    echo "$folder: exit code $code: $(head -5 err)"
    exit 1
  fi
}

# Makes the module $1, in a folder of that name. Its top package is one file, from standard input.
write_module() {
  mkdir -p "$1"
  echo "module $1" > "$1/go.mod"
  cat > "$1/$1.go"
}

# Go's own commands are a real module, with vendored packages and about a thousand files.
expect_findings "$GOROOT/src/cmd" '^errtrack: [0-9,]+ findings in [0-9,]{3,} files'

# Each of these functions is very long or very deep, and loses one error.
{
  echo 'package long; func f() error; func maybe() bool; func use(error)'
  echo 'func statements() (err error) {'
  yes 'if err = f(); err != nil { return }' | head -20000
  echo 'err = f(); return nil }'
  echo 'func conditions() { err := f(); if'
  yes 'maybe() ||' | head -20000
  echo 'err != nil {} }'
  echo 'func branches() { err := f(); if maybe() {'
  yes 'use(err) } else if maybe() {' | head -2000
  echo 'use(err) } }'
} | write_module long
expect_findings long '^errtrack: 3 findings in 1 file$'

# An error may or may not be copied into each of 200 variables, and any of them can lose it.
{
  echo 'package copies; func f() error; func maybe() bool'
  for otherwise in '' 'else { for maybe() {}; for maybe() {} }'; do
    echo 'func _() { err := f()'
    for n in $(seq 200); do echo "var copy$n error; if maybe() { copy$n = err } $otherwise"; done
    echo 'err = nil'
    for n in $(seq 200); do echo "copy$n = nil"; done
    echo '}'
  done
} | write_module copies
expect_findings copies '^errtrack: 402 findings in 1 file$'

# A generated table has 60,000 function literals in one declaration, and the last loses an error.
{
  echo 'package table; func f() error; var handlers = []func() error{'
  yes 'func() error { if err := f(); err != nil { return err }; return nil },' | head -60000
  echo 'func() error { f(); return nil } }'
} | write_module table
expect_findings table '^errtrack: 1 finding in 1 file$'

# One function has as many, and they add to every list that's kept for the whole declaration.
{
  echo 'package suite; func f() error; func use(any); func all() { var err error'
  yes 'use(func() { e := f(); defer use(&e); use(&err); if err = f(); err != nil {} })' | head -60000
  echo 'f() }'
} | write_module suite
expect_findings suite '^errtrack: 1 finding in 1 file$'

# A function has all the defers in loops and branches that are followed, and each overwrites. In
# another, a deferred literal tests a flag 20,000 times, and a closure waits as often.
{
  echo 'package defers; func f() error; func maybe() bool; func skippable() (err error) {'
  yes 'for maybe() { defer func() { err = nil }() }' | head -4
  yes 'if maybe() { defer func() { err = nil }() }' | head -4
  yes 'if e := f(); e != nil { panic(e) }' | head -100
  echo 'return f() }'
  echo 'func long(flag bool, c chan int) (err error) { defer func() {'
  yes 'if flag { maybe() }' | head -20000
  echo 'err = nil }(); go func() {'
  yes 'err = f(); <-c' | head -20000
  echo 'err = f(); err = nil }(); return f() }'
} | write_module defers
expect_findings defers '^errtrack: 10 findings in 1 file$'

# A helper gives up through a chain of 20,000 functions in another package, each of which calls the
# next twice. It abandons an error in each of 20,000 functions.
mkdir -p helpers/base
{
  echo 'package base; import "os"; func F0() { os.Exit(1) }; var ok bool'
  seq 20000 | awk '{ printf "func F%d() { if ok { F%d() }; F%d() }\n", $1, $1 - 1, $1 - 1 }'
} > helpers/base/base.go
{
  echo 'package helpers; import "helpers/base"; func f() error; func die() { base.F20000() }'
  yes 'func _(ok bool) error { err := f(); if !ok { die(); f() }; return err }' | head -20000
} | write_module helpers
expect_findings helpers '^errtrack: 20,000 findings in 2 files$'

# A list of 100,000 lines and 40,000 comments accept all but one finding. Another 20,000 comments
# cover calls that can't be reached, and 20,000 are faulty.
seq -f 'accepts.f%.0f why' 100000 > list
{
  echo 'package accepts; func f() error; func use(func())'
  seq -f 'func f%.0f() error' 20000
  echo 'func all() {'
  seq -f 'f%.0f()' 20000
  yes 'f() //errtrack:accept why' | head -20000
  yes 'use(func() { f() }) //errtrack:accept why' | head -20000
  yes 'use(nil) //errtrack:accept why' | head -20000
  echo 'f(); return'
  yes 'f() //errtrack:accept why' | head -20000
  echo '}'
} | write_module accepts
expect_findings accepts '^errtrack: 1 finding in 1 file; 60,000 accepted; 20,000 faulty comments$' \
  --accept list --accepted
[ "$(grep -c 'accepts nothing$' err)" = 80000 ] || { echo 'accepts: wrong unused lines'; exit 1; }
