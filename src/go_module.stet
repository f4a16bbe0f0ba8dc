// Finds a Go module's packages on disk, and the packages that they import.
import file_details
import io

pub data SourceFile { name: Text, contents: List<u8> }

pub data Package {
  folder: Text,  // This is how messages name the folder. It's empty for the module's top.
  is_standard: Bool,
  files: List<SourceFile>,
}

pub type Module {
  pub readonly path: Text,
  ignored: List<Text>,  // the patterns on go.mod's `ignore` lines
  root: Path,
  standard_library: Path,
  with_tests: Bool,
}

pub data NoModulePath {}

// Returns what follows `keyword` on go.mod's lines, and each line of a block that it opens.
fn arguments_of(keyword: Str, go_mod: Str) -> List<Text> {
  var arguments = List<Text>(), block: Text? = none
  for line in go_mod.lines() {
    code = line.cut_text("//").0.trim()
    if code == ")" {
      block = none
    } else if block is some(opener) {
      if opener == keyword and not code.is_empty() { arguments.push(code.trim_chars(quotes)) }
    } else if code.strip_suffix("(") is some(opener) {
      block = opener.trim()
    } else if code.words().first() == keyword and code != keyword {
      arguments.push(code.trim_prefix(keyword).trim().trim_chars(quotes))
    }
  }

  arguments
}

const quotes = ascii_set("\"`")

fn module_path(go_mod: Str) -> Text? { copy arguments_of("module", go_mod).first() }

// The path of a file in `top`. It follows links to anywhere in there, and is denied any other.
fn file_in(top: Path, relative: Str) -> Path {
  top.inside(relative) else panic("its folder was checked, and its name is a listed or a fixed one")
}

pub fn Module.open(
  take root: Path,
  take standard_library: Path,
  with_tests: Bool = false,
) -> Module {
  go_mod = io.read_text(file_in(root, "go.mod"))
  path = module_path(go_mod) else fail NoModulePath {}
  Module { path, ignored: arguments_of("ignore", go_mod), root, standard_library, with_tests }
}

// The go command passes over files and folders with these names.
fn is_hidden(name: Str) -> Bool { name.starts_with(".") or name.starts_with("_") }

fn is_source(entry: io.Entry, with_tests: Bool) -> Bool {
  if entry.stat.kind == :folder or is_hidden(entry.name) { return false }
  entry.name.ends_with(".go") and (with_tests or not entry.name.ends_with("_test.go"))
}

fn has_go_mod(folder: Path) -> Bool {
  file_details.metadata("{folder}/go.mod", follow: false) is some(found) and found.kind != :folder
}

// The pattern ./a/b means that folder of the module's top, and a/b means one at any depth.
fn Module.ignores(self, relative: Str) -> Bool {
  @ignored.any(pattern => {
    names = pattern.trim_prefix("./").trim_chars("/")
    if pattern.starts_with("./") { relative == "/{names}" } else { relative.ends_with("/{names}") }
  })
}

// `relative` is the folder's path from the module's top, with a slash before each name.
fn Module.add_packages(self, folder: Path, relative: Str, edit found: List<Text>) {
  if not relative.is_empty() and has_go_mod(folder) { return }
  entries = io.list(folder)
  if entries.any(entry => is_source(entry, @with_tests)) { found.push("{@path}{relative}") }

  // A folder named vendor can be a package, though what's below it is other people's code.
  if relative.ends_with("/vendor") { return }
  for entry in entries {
    if entry.stat.kind != :folder or is_hidden(entry.name) or entry.name == "testdata" { continue }
    below = "{relative}/{entry.name}"
    if not @ignores(below) { @add_packages("{folder}/{entry.name}", below, edit found) }
  }
}

// Returns the import paths of the packages that `./...` means at the module's top.
pub fn Module.packages(self) -> List<Text> {
  var found = List<Text>()
  @add_packages(@root, "", edit found)
  found
}

fn list_if_there(folder: Path) -> List<io.Entry> {
  io.list(folder) catch io.Error { reason: :missing | :not_folder, .. } { [] }
}

// Reads a folder below `top`, or else top itself. Returns none if there's no such folder, or it has
// no Go files.
fn read_sources(top: Path, folder: Str?, with_tests: Bool = false) -> List<SourceFile>? {
  path = if folder is some(below) { try top.inside(below) } else { top }
  var files = List<SourceFile>()
  for entry in list_if_there(path) {
    if not is_source(entry, with_tests) { continue }
    relative = if folder is some(below) { "{below}/{entry.name}" } else { entry.name }
    files.push(SourceFile { name: entry.name, contents: io.read(file_in(top, relative)) })
  }

  if files.is_empty() { none } else { files }
}

fn Module.is_in_inner_module(self, folder: Str) -> Bool {
  if @root.inside(folder) is some(path) and has_go_mod(path) { return true }
  (parent, name) = folder.cut_last('/')
  name is not none and @is_in_inner_module(parent)
}

fn Module.find_vendored(self, import_path: Str) -> Package? {
  folder = "vendor/{import_path}"
  Package { folder, is_standard: false, files: try read_sources(@root, folder) }
}

// Looks for a package in the module, then in the standard library, and then in vendor/.
pub fn Module.find(self, import_path: Str) -> Package? {
  if import_path == @path and read_sources(@root, none, @with_tests) is some(files) {
    return Package { folder: "", is_standard: false, files }
  }

  if import_path.strip_prefix("{@path}/") is some(folder) {
    // An inner module is a dependency, and the version that's built may not be the one here.
    if @is_in_inner_module(folder) and @find_vendored(import_path) is some(package) {
      return package
    }

    if read_sources(@root, folder, @with_tests) is some(files) {
      return Package { folder, is_standard: false, files }
    }
  }

  if read_sources(@standard_library, import_path) is some(files) {
    return Package { folder: "$GOROOT/src/{import_path}", is_standard: true, files }
  }

  @find_vendored(import_path)
}
