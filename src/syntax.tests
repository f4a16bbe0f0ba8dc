import ./samples

// Returns the name of each call that returns errors, and where they are among its results.
fn calls(sample: Str) -> List<Text> {
  samples.declarations(sample)
    .flat_map(declaration => declaration.code.expressions)
    .filter_map(part => {
      if part is :call(call) { "{call.name} {call.error_results}" } else { none }
    })
}

test "calls that return errors are found by their types" {
  sample = `
    import "os"
    type Failure struct{}
    func (*Failure) Error() string
    type Alias = error
    func a(file *os.File, custom func() *Failure, two func() (Alias, int, error)) {
      pair(); maybe(); file.Close(); custom(); two()
    }
    func b[E error](generic func() E) { use(generic(), new(Failure), error(nil)) }
    `

  expect calls(sample) == ["pair [1]", "file.Close [0]", "custom [0]", "two [0, 2]", "generic [0]"]
}

test "a type that's only named error isn't an error" {
  expect calls(`type error int; func h() error; func a() { h() }`).is_empty()
}

test "errors.AsType is a test, and not a call that fails" {
  expect calls(`import "errors"; func a() { errors.AsType[error](f()) }`) == ["f [0]"]
}

test "each declaration of a name is a variable of its own" {
  sample = `
    func a() {
      err := f()
      n, err := pair()
      { err := g(); use(err) }
      use(n, err)
    }
    `

  declaration = samples.declarations(sample)[0]
  expect declaration.variables.map(variable => variable.declared_at?.line else 0) == [2, 4]
  uses = declaration.code.expressions.filter_map(part => {
    if part is :variable(mention) { (mention.at.line, mention.variable) } else { none }
  })

  expect uses == [(4, 1), (5, 0)]
}
