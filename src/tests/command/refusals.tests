// What the command refuses, so that code which wasn't checked is never called clean.
import file_details
import io
import system
import server/scenarios { CommandResult, run_command }
import /src/main { expect_refusal, expect_result, with_files }

// Code that doesn't compile

test "an unused variable or import doesn't stop the check" with scenarios {
  expect_result([("m/a.go", `package m; import "os"; func A() { unused := 1 }`)], CommandResult {
    stderr: "errtrack: 0 findings in 1 file\n",
  })
}

test "a package with a type error isn't checked, and the others are" with scenarios {
  expect_result(
    [("m/a/a.go", `package a; func A() { missing() }`), ("m/b/b.go", "package b")],
    CommandResult {
      exit_code: 2,
      stderr: "a/a.go:1:23: undefined: missing\n"
        + "errtrack: 0 findings in 1 file; 1 package couldn't be checked\n",
    },
  )
}

test "no error that's overlooked hides a type error" with scenarios {
  overlooked = each(
    "",
    `func A() { unused := 1 }`,
    `func A() { unused: for {} }`,
    `import "C"`,
    `import "C"; func p() *C.int; func A() { *p() = 1; _ = uint64(*p()) }`,
  )

  mistake = each(
    `func B() { var s int = "invalid type"; _ = s }`,
    "func B() int \{ return `an invalid operand` }",
    `func B() int { return "invalid " + "type" }`,
    `func B() int { return "\" invalid type" }`,
    `func B() int { return string('"') + "invalid type" }`,
    "const long = \"invalid type {"x".repeat(100)}\"; func B() int \{ return long }",
    `func B(f func(invalid typeID)) int { return f }; type typeID int`,
    `func B[T any]() { B[*T]() }`,
  )

  expect_refusal([("m/a.go", "package m; {overlooked}\n{mistake}")], "a.go:2:")
}

test "a syntax error is refused" with scenarios {
  expect_refusal([("m/a.go", "package m\nfunc A( \{")], "a.go:2:9: expected")
}

test "a label that's declared twice is refused" with scenarios {
  expect_refusal([("m/a.go", `package m; func A() { goto a; a: { a: } }`)], "label a already")
}

test "a broken build constraint is refused" with scenarios {
  expect_refusal([("m/a.go", "//go:build &&\n\npackage m")], "a.go: parsing //go:build line")
}

test "a dependency that isn't in the module is refused" with scenarios {
  expect_refusal([("m/a.go", `package m; import _ "x.org/gone"`)], "could not import x.org/gone")
}

test "a dependency whose types are broken is refused" with scenarios {
  expect_refusal(
    [
      ("m/a.go", `package m; import "x.org/c"; func A() { c.F() }`),
      ("m/vendor/x.org/c/c.go", "package c; func F() eror"),
    ],
    "vendor/x.org/c/c.go:1:21: undefined: eror",
  )
}

test "an import cycle is refused" with scenarios {
  expect_refusal(
    [
      ("m/a/a.go", `package a; import _ "example.com/m/b"`),
      ("m/b/b.go", `package b; import _ "example.com/m/a"`),
    ],
    "import cycle",
  )
}

// Files that can't be read

test "a folder that isn't a module is refused" with scenarios {
  with_files([("bad/go.mod", "go 1.22")], () => {
    expect run_command("nowhere") == CommandResult {
      exit_code: 2,
      stderr: "errtrack: \"nowhere/go.mod\": no such file or folder\n",
    }

    expect run_command("bad")
      == CommandResult { exit_code: 2, stderr: "errtrack: go.mod doesn't give the module's path\n" }
  })
}

test "Go files with no go.mod are refused" with scenarios {
  with_files([("loose/a.go", `package m; import "os"; func A() { os.Remove("x") }`)], () => {
    expect run_command("loose") == CommandResult {
      exit_code: 2,
      stderr: "errtrack: \"loose/go.mod\": no such file or folder\n",
    }
  })
}

// A module with no findings, whose check has to read one file of each kind.
const clean_module: List<(Str, Str)> = [
  ("m/a.go", `package m; import ("os"; "x.org/c"); var _, _ = os.Stdin, c.X`),
  ("m/b/c/c.go", "package c"),
  ("m/b/c/d.go", "package c"),
  ("m/vendor/x.org/c/c.go", "package c; var X int"),
]

test "a file or a folder that can't be read is refused" with scenarios {
  denied = each(
    "m/go.mod",
    "m/a.go",
    "m/b",
    "m/b/c",
    "m/b/c/d.go",
    "m/vendor/x.org/c",
    "m/vendor/x.org/c/c.go",
    "goroot/src/os",
    "goroot/src/os/os.go",
  )

  with_files(clean_module, () => {
    expect run_command("m") == CommandResult { stderr: "errtrack: 0 findings in 3 files\n" }
    scenarios.main_host().edit_disk(disk => disk.denied.push(denied))
    result = run_command("m")
    expect result.exit_code == 2 and result.stderr.ends_with("access is denied\n")
  })
}

test "whichever call of the disk fails, the module isn't called clean" with scenarios {
  // The error is only found if every file has been read, since d.go's call needs c.go's types.
  files = [
    ("m/a.go", "package m"),
    ("m/b/c.go", `package b; import "x.org/c"; var f = c.F`),
    ("m/b/d.go", `package b; func D() { f() }`),
    ("m/vendor/x.org/c/c.go", "package c; func F() error"),
  ]

  with_files(files, () => {
    found = run_command("m")
    expect found.stderr == "errtrack: 1 finding in 3 files\n"
    var refusals = 0
    loop {
      scenarios.main_host().edit_disk(disk => { disk.failing_calls = [refusals] })
      result = run_command("m")
      if result == found { break }
      expect result.exit_code == 2
      refusals += 1
    }

    // The loop ended because the run had no more calls, and not because it got over a failure.
    expect not scenarios.main_host().edit_disk(disk => disk.failing_calls.is_empty())
    expect refusals > files.size
  })
}

// Links

const removal = `package main; import "os"; func main() { os.Remove("x") }`

test "a link to another package's file is checked under its own package's path" with scenarios {
  with_files([("m/a/main.go", removal), ("m/b/.keep", ""), ("m/z/main.go", removal)], () => {
    file_details.make_symlink("../a/main.go", "m/b/main.go")
    result = run_command("m")
    expect result.exit_code == 1 and result.stderr == "errtrack: 3 findings in 3 files\n"
    expect ["a", "b", "z"].all(name => result.stdout.contains("{name}/main.go:1:42: abandoned"))
  })
}

test "a vendored file may be a link to another of the module's" with scenarios {
  files = [
    ("m/a.go", `package m; import "x.org/c"; func A() { c.F() }`),
    ("m/c/c.go", "package c; func F() error"),
    ("m/vendor/x.org/c/.keep", ""),
  ]

  with_files(files, () => {
    file_details.make_symlink("../../../c/c.go", "m/vendor/x.org/c/c.go")
    expect run_command("m").stderr == "errtrack: 1 finding in 2 files\n"
  })
}

test "a go.mod that's a link to a file outside the module is refused" with scenarios {
  with_files([("n/a.go", "package n")], () => {
    file_details.make_symlink("../m/go.mod", "n/go.mod")
    expect run_command("n")
      == CommandResult { exit_code: 2, stderr: "errtrack: \"n/go.mod\": access is denied\n" }
  })
}

// Each kind of file that's read, and the folder that a link in its place has to stay in.
table Linked | file: Str               | top: Str {
  go_mod     | "m/go.mod"              | "m/"
  top_file   | "m/a.go"                | "m/"
  deep_file  | "m/b/c/d.go"            | "m/"
  vendored   | "m/vendor/x.org/c/c.go" | "m/"
  standard   | "goroot/src/os/os.go"   | "goroot/src/"
}

table Stop | folder: Str {
  top      | "m/"
  package  | "m/b/c/"
  hidden   | "m/.shared/"
  vendor   | "m/vendor/"
  library  | "goroot/src/fmt/"
  goroot   | "goroot/"
  neighbor | "m2/"
  working  | ""
}

// Returns the shortest relative path from the folder of one file to another file.
fn way_from(file: Str, to: Str) -> Text {
  (first, some(rest)) = file.cut('/') else return to
  if to.strip_prefix("{first}/") is some(below) { return way_from(rest, below) }
  "../".repeat(file.count("/")) + to
}

// Moves a file along, and leaves a link behind at each place that it has been. A stop says whether
// the link to it is absolute.
fn move_by_links(file: Str, stops: [(Stop, Bool)]) {
  var at: Text = file
  for index, (stop, is_absolute) in stops {
    next = "{stop.folder}moved{index}"
    io.make_folders(system.any_path("./{stop.folder}"))
    io.rename(system.any_path(at), system.any_path(next))
    target = if is_absolute { "{io.real_path(".")}/{next}" } else { way_from(at, next) }
    file_details.make_symlink(system.any_path(target), system.any_path(at))
    at = next
  }
}

test "a linked file is read just if its links stay in the module, or in the standard library" (
  first: (Stop, Bool),
  more: [(Stop, Bool)],
) with scenarios {
  linked = each(Linked.all)
  stops = [first] + more.first_items(3)
  with_files(clean_module + [("m/b/c/e.go", "package c; func E(f func() error) \{ f() }")], () => {
    unlinked = run_command("m")
    move_by_links(linked.file, stops)
    result = run_command("m")
    if stops.all(((stop, _)) => stop.folder.starts_with(linked.top)) {
      expect result == unlinked
    } else {
      expect result.exit_code == 2 and result.stdout == ""
      expect result.stderr == "errtrack: \"{linked.file}\": access is denied\n"
    }
  })
}
