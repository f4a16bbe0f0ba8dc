import ./go_module { SourceFile }
import ./samples

// Returns the name of each call that returns errors, and where they are among its results.
fn calls(sample: Str) -> List<Text> {
  samples.declarations(sample)
    .flat_map(declaration => declaration.code.expressions)
    .filter_map(part => {
      if part is :call(call) { "{call.name} {call.error_results}" } else { none }
    })
}

test "calls that return errors are found by their types" {
  sample = `
    import "os"
    type Failure struct{}
    func (*Failure) Error() string
    type Alias = error
    func a(file *os.File, custom func() *Failure, two func() (Alias, int, error)) {
      pair(); maybe(); file.Close(); custom(); two()
    }
    func b[E error](generic func() E) { use(generic(), new(Failure), error(nil)) }
    `

  expect calls(sample) == ["pair [1]", "file.Close [0]", "custom [0]", "two [0, 2]", "generic [0]"]
}

test "a type that's only named error isn't an error" {
  expect calls(`type error int; func h() error; func a() { h() }`).is_empty()
}

test "errors.AsType is a test, and not a call that fails" {
  expect calls(`import "errors"; func a() { errors.AsType[error](f()) }`) == ["f [0]"]
}

test "each declaration of a name is a variable of its own" {
  sample = `
    func a() {
      err := f()
      n, err := pair()
      { err := g(); use(err) }
      use(n, err)
    }
    `

  declaration = samples.declarations(sample)[0]
  expect declaration.variables.map(variable => variable.declared_at?.line else 0) == [2, 4]
  uses = declaration.code.expressions.filter_map(part => {
    if part is :variable(mention) { (mention.at.line, mention.variable) } else { none }
  })

  expect uses == [(4, 1), (5, 0)]
}

// Returns the names by which a list can cover the last call in `code` that returns an error.
fn list_names(code: Str) -> Text {
  preamble = `
    import ("io"; "os"; system "os"; . "fmt")
    type Log struct{ *os.File; Flush func() error }
    type Source = io.ReadCloser
    type Handle = *os.File
    type Stream io.ReadCloser
    type Box[T any] struct{}
    func (Box[T]) Put(any) error
    func put[K, V any](K, V) error { return nil }
    func two() (*Log, int)
    var hook func() error
    var hooks []func() error
    func a[C io.Closer](file *os.File, log Log, r Source, h Handle, s Stream, box *Box[int], c C)
    `

  names = samples.declarations("{preamble} \{ {code} }")
    .flat_map(declaration => declaration.code.expressions)
    .filter_map(part => if part is :call(call) { call.list_names.join(" ") } else { none })
  names.last() else panic("the sample has a call")
}

test "a function is named by its import path, however it's spelled" {
  (code, name) = each(
    ("f()", "sample.f"),
    ("Println()", "fmt.Println"),
    (`(system.Remove)("a")`, "os.Remove os.Remove(string)"),
    ("put(1, 2)", "sample.put sample.put(int)"),
    ("put[int](1, 2)", "sample.put sample.put(int)"),
    ("put[any, int](1, 2)", "sample.put sample.put(int)"),
  )

  expect list_names(code) == name
}

test "a method is named by the static type of its value" {
  (code, name) = each(
    ("file.Close()", "os.File.Close"),
    ("(*file).Close()", "os.File.Close"),
    ("(h.Close)()", "os.File.Close"),
    ("log.File.Close()", "os.File.Close"),
    ("(*os.File).Close(file)", "os.File.Close"),
    ("log.Close()", "sample.Log.Close"),
    ("r.Close()", "io.ReadCloser.Close"),
    ("s.Close()", "sample.Stream.Close"),
    ("io.Closer(file).Close()", "io.Closer.Close"),
    ("box.Put(nil)", "sample.Box.Put"),
    ("type local struct\{ Log }; local\{}.Close()", "sample.local.Close"),
  )

  expect list_names(code) == name
}

test "function values and the methods of unnamed types have no name" {
  code = each(
    "hook()",
    "hooks[0]()",
    "log.Flush()",
    "f := f; f()",
    "shut := file.Close; shut()",
    "func() error \{ return nil }()",
    "struct\{ *os.File }\{}.Close()",
    "interface\{ Close() error }(file).Close()",
    "c.Close()",
    "type Log struct\{ io.Closer }; Log\{}.Close()",
  )

  expect list_names(code) == ""
}

test "a call is also named with the static type of its first argument" {
  (arguments, type_name) = each(
    ("file, 1", "os.File"),
    ("h", "os.File"),
    ("log", "sample.Log"),
    ("&r", "io.ReadCloser"),
    ("box", "sample.Box"),
    ("two()", "sample.Log"),
    ("f()", "error"),
    ("byte(1)", "uint8"),
  )

  expect list_names("Fprint({arguments})") == "fmt.Fprint fmt.Fprint({type_name})"
  expect list_names("Fprint({each("nil", "any(file)", "&file", "hooks", "c")})") == "fmt.Fprint"
  expect list_names("Box[int].Put(*box, file)") == "sample.Box.Put sample.Box.Put(os.File)"
}

// External tests

const package_count = 6

type PackageId = Size where it < package_count

// A module of packages p0 to p5, each of which has an external test.
data Layout {
  imports: List<(PackageId, PackageId)>,  // The higher of each pair imports the lower.
  test_imports: List<(PackageId, PackageId)>,
  with_own_tests: List<PackageId>,
  checked_first: List<PackageId>,
}

fn all_packages() -> List<PackageId> { List.filled_by(package_count, id => PackageId(id)) }

fn Layout.imported_by(self, id: PackageId) -> List<PackageId> {
  all_packages().filter(other => {
    other < id and (@imports.has((id, other)) or @imports.has((other, id)))
  })
}

fn Layout.imported_by_test(self, id: PackageId) -> List<PackageId> {
  all_packages().filter(other => other == id or @test_imports.has((id, other)))
}

fn Layout.reaches(self, from: PackageId, to: PackageId) -> Bool {
  from == to or @imported_by(from).any(next => @reaches(next, to))
}

fn file_start(name: Str, imports: [PackageId]) -> Text {
  "package {name}\n{imports.map(id => "import \"p{id}\"\n").join("")}"
}

// A package's Vn has pn's type T, and comes through its imports. The code only compiles if each way
// to a type gives the same one, and if just pn's external test sees the method of pn's own test.
fn Layout.source(self, id: PackageId) -> Package {
  imports = @imported_by(id)
  var code = file_start("p{id}", imports)
  code.add("type T struct\{}; var V{id} T; type other struct\{ Own int }\n")
  for below in all_packages() {
    through = imports.filter(next => @reaches(next, below))
    first = through.first() else continue
    code.add("var V{below} = p{first}.V{below}\n")
    for next in through { code.add("func _() \{ V{below} = p{next}.V{below} }\n") }
  }

  for next in imports {
    code.add("func _() \{ _ = struct\{ p{next}.T; other }\{}.Own }\n")
  }

  var external = file_start("p{id}_test", @imported_by_test(id))
  for next in @imported_by_test(id) {
    for below in all_packages().filter(both => @reaches(id, both) and @reaches(next, both)) {
      external.add("var _ = p{id}.V{below} == p{next}.V{below}\n")
    }
  }

  var files: List<(Text, Text)> = [("a.go", code), ("x_test.go", external)]
  if @with_own_tests.has(id) {
    files.push(("own_test.go", "package p{id}; func (T) Own()"))
    files.push(("y_test.go", file_start("p{id}_test", [id]) + "var _ = p{id}.T.Own"))
  }

  sources = files.map(((name, text)) => SourceFile { name, contents: copy text.bytes })
  Package { folder: "p{id}", is_standard: false, files: sources }
}

// How many packages' own tests `id` has to be built against, since it lies between such a package
// and its external test.
fn Layout.variants_of(self, id: PackageId) -> Size {
  all_packages().count(tested => {
    @with_own_tests.has(tested)
      and tested != id
      and @reaches(id, tested)
      and @imported_by_test(tested).any(next => @reaches(next, id))
  })
}

test "external tests get the right types, and have no more read again than they need to" (
  layout: Layout,
) {
  var checker = Checker.new([]), reads = [0; package_count]
  for id in Set.of(layout.checked_first + all_packages()) {
    package = checker.check("p{id}", import_path => {
      wanted = PackageId(try import_path.trim_prefix("p").to_int())
      reads[wanted] += 1
      layout.source(wanted)
    })

    expect package.problems == []
  }

  // It's read once to be checked, and once to be imported.
  for id in all_packages() { expect reads[id] <= 2 + layout.variants_of(id) }
}
