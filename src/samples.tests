// What the tests need to check Go code on a simulated machine.
import ./findings { Finding }
import ./go_module { Package, SourceFile }
import ./syntax { CheckedPackage, Checker }
import ./tree { Declaration }

// Stands in for Go's standard library. test/run.sh uses the real one.
pub const standard_library: List<(Text, Text)> = [
  (
    "goroot/src/os/os.go",
    `
      package os
      type File struct{}
      func Open(name string) (*File, error)
      func (f *File) Close() error
      func Remove(name string) error
      func ReadFile(name string) ([]byte, error)
      func Chdir(name string) error
      var ErrInvalid error
      func Exit(code int)
      var Stdin, Stdout, Stderr *File
      `,
  ),
  (
    "goroot/src/fmt/fmt.go",
    `
      package fmt
      func Println(...any) (int, error)
      func Fprint(any, ...any) (int, error)
      func Sprint(...any) string
      func Sprintf(string, ...any) string
      func Fprintln(any, ...any) (int, error)
      func Fprintf(any, string, ...any) (int, error)
      func Errorf(string, ...any) error
      `,
  ),
  (
    "goroot/src/bytes/bytes.go",
    `package bytes; type Buffer struct{}; func (*Buffer) WriteByte(byte) error; func (*Buffer) ReadByte() (byte, error)`,
  ),
  (
    "goroot/src/errors/errors.go",
    `
      package errors
      func AsType[E error](error) (e E, ok bool) { return }
      func Join(...error) error
      func New(string) error
      `,
  ),
  (
    "goroot/src/log/log.go",
    `
      package log
      type Logger struct{}
      func Fatal(v ...any)
      func Fatalf(format string, v ...any)
      func Panic(v ...any)
      func Print(v ...any)
      func Println(v ...any)
      func (l *Logger) Panicf(format string, v ...any)
      `,
  ),
  ("goroot/src/bufio/bufio.go", `package bufio; type Writer struct{}`),
  (
    "goroot/src/io/io.go",
    `
      package io
      type Closer interface{ Close() error }
      type ReadCloser interface{ Closer; Read([]byte) (int, error) }
      type WriteCloser interface{ Closer; Write([]byte) (int, error) }
      `,
  ),
  ("goroot/src/testing/testing.go", `package testing; type T struct{}`),
  ("goroot/src/runtime/runtime.go", `package runtime; const GOOS = "linux"`),
  (
    "goroot/src/sync/sync.go",
    `
      package sync
      type Once struct{}
      func (o *Once) Do(f func())
      type Locker interface{ Lock(); Unlock() }
      `,
  ),
]

// Any sample may call these.
const helpers = `
  package sample
  func f() error
  func g() error
  func pair() (int, error)
  func maybe() bool { return false }
  func use(...any) {}
  `

fn source_file(name: Str, text: Str) -> SourceFile {
  SourceFile { name, contents: copy text.bytes }
}

fn find_package(import_path: Str, sample: Str) -> Package? {
  if import_path == "sample" {
    files = [
      source_file("sample.go", "package sample; {sample}"),
      source_file("helpers.go", helpers),
    ]
    return Package { folder: "", is_standard: false, files: copy files[..] }
  }

  (_, text) = try standard_library.first_where(((name, _)) => name.contains("/{import_path}/"))
  Package { folder: import_path, is_standard: true, files: [source_file("a.go", text)] }
}

// Type-checks a Go file that lacks only its package clause.
pub fn checked(sample: Str) -> CheckedPackage {
  var checker = Checker.new([])
  package = checker.check("sample", import_path => find_package(import_path, sample))
  if package.problems.first() is some(problem) { panic("the sample doesn't compile: {problem}") }
  package
}

pub fn declarations(sample: Str) -> List<Declaration> { checked(sample).declarations }

pub fn findings_in(sample: Str) -> List<Finding> {
  findings.find_all(declarations(sample)).findings
}
