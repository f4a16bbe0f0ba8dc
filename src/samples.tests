// What the tests need to check Go code on a simulated machine.

// Stands in for Go's standard library. test/run.sh uses the real one.
pub const standard_library: List<(Text, Text)> = [
  (
    "goroot/src/os/os.go",
    `
      package os
      type File struct{}
      func Open(name string) (*File, error)
      func (f *File) Close() error
      func Remove(name string) error
      `,
  ),
]
