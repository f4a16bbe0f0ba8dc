import system { FakeDisk }

fn sample_disk() -> FakeDisk {
  var disk = FakeDisk.new()
  disk.files["shop/go.mod"] = copy "module example.com/shop\n".bytes
  for name in [
    "shop/main.go", "shop/main_test.go", "shop/_draft.go", "shop/notes.txt", "shop/cart/cart.go",
    "shop/cart/testdata/a.go", "shop/internal/tax/tax.go", "shop/.git/a.go", "shop/tools/go.mod",
    "shop/tools/lint/a.go", "shop/vendor/other.org/money/money.go", "std/os/file.go", "secret/a.go",
    "shop/e2e/only_test.go",
  ] {
    disk.files[name] = copy "package p".bytes
  }

  disk
}

with Fs, Disk, FileInfo, FileControl = sample_disk()

test "the module's path is read in each of its spellings" {
  go_mod = each(
    "module a.com/b",
    "// module c\r\ngo 1.22\r\n\tmodule \"a.com/b\" // why\r\n",
    "module (\n  a.com/b\n)\n",
    "module(\n\n  `a.com/b`\n)\n",
  )

  expect module_path(go_mod) == "a.com/b"
}

expect module_path("go 1.22\n") is none
expect module_path("module (\n)\n") is none

test "hidden folders, tests, their data, vendored code and other modules aren't the module's packages" {
  expect Module.open("shop", "std").packages()
    == ["example.com/shop", "example.com/shop/cart", "example.com/shop/internal/tax"]
}

test "a package has only the Go files that a build would read" {
  expect Module.open("shop", "std").find("example.com/shop")?.files
    == [SourceFile { name: "main.go", contents: copy "package p".bytes }]
}

test "an import is found in the module, the standard library or vendor/" {
  module = Module.open("shop", "std")
  expect module.find("example.com/shop/cart")?.folder == "cart"
  expect module.find("os")?.folder == "$GOROOT/src/os"
  expect module.find("other.org/money")?.folder == "vendor/other.org/money"
}

test "an import can't name a folder elsewhere" {
  import_path = each("nowhere", "example.com/shop/../secret", "../secret", "/secret", "")
  expect Module.open("shop", "std").find(import_path) is none
}

// Counts by a failure that's set further off than the search can get.
fn disk_calls_to_find(module: Module, import_path: Str) -> Int {
  Fs.failing_calls = [1_000_000]
  expect module.find(import_path) is not none
  1_000_000 - Fs.failing_calls[0]
}

test "finding a package takes no more calls of the disk when it has more neighbors" {
  import_path =
    each("example.com/shop/cart", "example.com/shop/internal/tax", "other.org/money", "os")
  module = Module.open("shop", "std")
  alone = disk_calls_to_find(module, import_path)
  folder = each("shop", "shop/internal", "shop/vendor", "shop/vendor/other.org", "std")
  for n in 0..20 { Fs.files["{folder}/p{n}/a.go"] = [] }
  expect alone > 0 and disk_calls_to_find(module, import_path) == alone
}
