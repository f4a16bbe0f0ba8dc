#!/bin/sh
# Runs the built program, $PROGRAM, with Go's real standard library. It starts in an empty folder.
set -eu
GOROOT=$(go env GOROOT)
export GOROOT

# Runs a command, saves what it prints in the files out and err, and checks its exit code.
expect_exit() {
  expected_code=$1
  shift
  code=0
  "$@" > out 2> err || code=$?
  if [ "$code" != "$expected_code" ]; then
    echo "$*: expected exit code $expected_code, but got $code: $(cat out err)"
    exit 1
  fi
}

expect_text() {
  grep -qF -- "$2" "$1" || { echo "expected '$2' in $1, but got: $(cat "$1")"; exit 1; }
}

echo 'module example.com/fetch' > go.mod
cat > fetch.go <<'GO'
package fetch

import "net/http"

func Status(url string) (int, error) {
	response, err := http.Get(url)
	if err != nil {
		return 0, err
	}
	return response.StatusCode, response.Body.Close()
}
GO
expect_exit 0 "$PROGRAM"
expect_text err '0 findings in 1 file'

cat > clean.go <<'GO'
package fetch

import "os"

func Clean() { os.RemoveAll("cache") }
GO
expect_exit 1 "$PROGRAM"
expect_text out 'clean.go:5:16: abandoned: the error from os.RemoveAll'

# A list's path starts from the working folder, and not from the module's.
mkdir team
echo 'os.RemoveAll it is only a cache' > team/accept.txt
expect_exit 0 env -C team "$PROGRAM" --accept accept.txt ..
expect_text err '0 findings in 2 files; 1 accepted'

mv clean.go clean_plan9.go
expect_exit 0 "$PROGRAM"
expect_exit 1 env GOOS=plan9 GOARCH=amd64 "$PROGRAM"

# Without cgo, n.go is built in place of c.go.
mkdir twins
echo 'module twins' > twins/go.mod
echo 'package twins; import "C"; func X() int { return int(C.rand()) }' > twins/c.go
plain='package twins; import "os"; func X() int { os.Chdir("x"); return 1 }'
printf '//go:build !cgo\n\n%s\n' "$plain" > twins/n.go
expect_exit 0 env CGO_ENABLED=1 "$PROGRAM" twins
expect_text err '1 package uses cgo'
expect_plain_twin() {
  expect_exit 1 env -u CGO_ENABLED "$@" "$PROGRAM" twins
  expect_text out 'the error from os.Chdir'
  [ "$(cat err)" = 'errtrack: 1 finding in 1 file; build constraints left out 1 file' ] ||
    { echo "$*: $(cat err)"; exit 1; }
}
expect_plain_twin CGO_ENABLED=0
expect_plain_twin GOOS=js GOARCH=wasm
rm twins/n.go
echo "$plain" > twins/n_js.go
expect_plain_twin GOOS=js GOARCH=wasm

# Only the imports of a file that's left out are read, but those have to be sound.
yes 'func (' | head -20 >> twins/c.go
expect_plain_twin GOOS=js GOARCH=wasm
echo 'package twins; import ("C"; os)' > twins/c.go
expect_exit 2 env GOOS=js GOARCH=wasm "$PROGRAM" twins

# A link may lead to any of the module's files, but not to one beside the module.
mkdir -p links/a links/b links/z
echo 'module links' > links/go.mod
echo 'package main; import "os"; func main() { os.Remove("x") }' | tee links/a/main.go > beside
ln -s ../a/main.go links/b/main.go
ln -s "$PWD/links/b/main.go" links/z/main.go
expect_exit 1 "$PROGRAM" links
expect_text err '3 findings in 3 files'
ln -sf ../../beside links/a/main.go
expect_exit 2 "$PROGRAM" links
expect_text err 'access is denied'

expect_exit 2 env GOROOT=nowhere "$PROGRAM"
expect_text err 'could not import net/http'

expect_exit 2 "$PROGRAM" missing
expect_text err 'no such file or folder'

expect_exit 0 "$PROGRAM" --help
expect_text out usage
