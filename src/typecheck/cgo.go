package typecheck

// go/types doesn't know the types of C's names, so it finds fault with some of the Go code around
// them, and skips some more. What's learned from one check lets the next one get further.

import (
	"go/ast"
	"go/build"
	"go/parser"
	"go/token"
	"go/types"
	"os"
	"regexp"
	"runtime"
	"slices"
	"strconv"
)

// isCgoOn follows the go command, except that it doesn't look for a C compiler.
func isCgoOn() bool {
	if setting := os.Getenv("CGO_ENABLED"); setting == "0" || setting == "1" {
		return setting == "1"
	}
	return build.Default.GOOS == runtime.GOOS && build.Default.GOARCH == runtime.GOARCH
}

// needsCgo reads no further than the imports, since the rest of a file that's left out may be broken.
func (file File) needsCgo() bool {
	start, err := parser.ParseFile(token.NewFileSet(), file.Name, file.Contents, parser.ImportsOnly)
	return err == nil && slices.ContainsFunc(start.Imports, func(spec *ast.ImportSpec) bool {
		importPath, _ := strconv.Unquote(spec.Path.Value)
		return importPath == "C"
	})
}

// UsesCgo says whether one of the package's own files imports "C".
func (pkg *Package) UsesCgo() bool {
	return slices.ContainsFunc(pkg.Files, func(file *ast.File) bool {
		return slices.ContainsFunc(file.Imports, func(spec *ast.ImportSpec) bool {
			return spec.Path.Value == `"C"`
		})
	})
}

var (
	unknownType = regexp.MustCompile(`\binvalid (type|operand)\b`)
	misuse      = regexp.MustCompile(`^(cannot|invalid (operation|argument|case))\b| undefined \(type `)
	dottedName  = regexp.MustCompile(`[\pL\pN_.]+`)
)

// involvesC says whether a type error is about a value whose type is one of C's.
func (pkg *Package) involvesC(words string) bool {
	isCType := func(name string) bool {
		return pkg.cTypes[name] || pkg.cTypes[pkg.Types.Name()+"."+name]
	}
	return unknownType.MatchString(words) ||
		misuse.MatchString(words) && slices.ContainsFunc(dottedName.FindAllString(words, -1), isCType)
}

// workAroundC returns whether the package has to be checked again.
func (pkg *Package) workAroundC(info *types.Info) bool {
	known := len(pkg.cTypes)
	pkg.noteCTypes(pkg.Types.Scope())
	return len(pkg.cTypes) > known || info != nil && len(pkg.Problems) == 0 && pkg.rewrite(info)
}

func (pkg *Package) noteCTypes(scope *types.Scope) {
	for _, name := range scope.Names() {
		defined, ok := scope.Lookup(name).(*types.TypeName)
		if ok && defined.Pkg() == pkg.Types && defined.Type().Underlying() == types.Typ[types.Invalid] {
			pkg.cTypes[pkg.Types.Name()+"."+name] = true
		}
	}
	for i := range scope.NumChildren() {
		pkg.noteCTypes(scope.Child(i))
	}
}

// rewrite changes the code that go/types gave up on, and returns whether there was any.
func (pkg *Package) rewrite(info *types.Info) (rewrote bool) {
	for _, file := range pkg.Files {
		for node := range ast.Preorder(file) {
			switch node := node.(type) {
			case *ast.CompositeLit:
				rewrote = exposeValues(node, info) || rewrote
			case *ast.SliceExpr:
				rewrote = exposeBounds(node, info) || rewrote
			case *ast.CallExpr:
				// One that may be constant is only rewritten below, where it doesn't have to be.
				if !mayBeConstant(info.TypeOf(node.Fun)) {
					rewrote = pkg.supplyOperands(info, node) || rewrote
				}
			case *ast.SelectorExpr:
				rewrote = pkg.supplyOperands(info, node.X) || rewrote
			case *ast.GenDecl:
				for _, spec := range node.Specs {
					if node.Tok == token.VAR {
						rewrote = pkg.supplyOperands(info, spec.(*ast.ValueSpec).Values...) || rewrote
					}
				}
			case *ast.AssignStmt:
				rewrote = pkg.supplyOperands(info, node.Rhs...) || rewrote
				rewrote = len(node.Lhs) == 2 && supplyErrno(&node.Rhs, info) || rewrote
			case *ast.ValueSpec:
				rewrote = len(node.Names) == 2 && supplyErrno(&node.Values, info) || rewrote
			}
		}
	}
	return rewrote
}

// Every package has a variable of type error by this name, which no Go code can spell.
const errnoName = "errno of C"

func declareErrno(pkg *types.Package) {
	pkg.Scope().Insert(types.NewVar(token.NoPos, pkg, errnoName, types.Universe.Lookup("error").Type()))
}

// supplyErrno gives err its type in `n, err := C.f()`, by adding a second value on the right.
func supplyErrno(values *[]ast.Expr, info *types.Info) (rewrote bool) {
	if len(*values) != 1 {
		return false
	}
	call, ok := ast.Unparen((*values)[0]).(*ast.CallExpr)
	if !ok || !isNameFromC(call.Fun, info) {
		return false
	}
	*values = append(*values, &ast.Ident{NamePos: call.Pos(), Name: errnoName})
	return true
}

func isNameFromC(expr ast.Expr, info *types.Info) bool {
	selector, ok := ast.Unparen(expr).(*ast.SelectorExpr)
	if !ok {
		return false
	}
	qualifier, _ := selector.X.(*ast.Ident)
	imported, ok := info.Uses[qualifier].(*types.PkgName)
	return ok && imported.Imported().Path() == "C"
}

// unknownCall returns `?(arguments)`, to stand in for whole. go/types checks each of the arguments,
// and doesn't complain of the result.
func unknownCall(whole ast.Node, arguments ...ast.Expr) *ast.CallExpr {
	unknown := &ast.BadExpr{From: whole.Pos(), To: whole.End()}
	return &ast.CallExpr{Fun: unknown, Args: arguments, Rparen: whole.End() - 1}
}

func mayBeConstant(kind types.Type) bool {
	if kind == nil {
		return true
	}
	_, isBasic := kind.Underlying().(*types.Basic)
	return isBasic
}

// supplyOperands gives a conversion its type, which go/types doesn't if its operand has none. `T(x)`
// becomes `T([]T{?(x)}[0])`. A type such as int is left alone, since no error can come of it.
func (pkg *Package) supplyOperands(info *types.Info, exprs ...ast.Expr) (rewrote bool) {
	for _, expr := range exprs {
		call, ok := ast.Unparen(expr).(*ast.CallExpr)
		if !ok || len(call.Args) != 1 || info.Types[call].Type != nil || pkg.operands[call] != nil {
			continue
		}
		target := info.Types[call.Fun]
		if _, isPlain := types.Unalias(target.Type).(*types.Basic); isPlain || !target.IsType() {
			continue
		}
		operand := call.Args[0]
		list := &ast.CompositeLit{
			Type: &ast.ArrayType{Lbrack: operand.Pos(), Elt: call.Fun},
			Elts: []ast.Expr{unknownCall(operand, operand)},
		}
		first := &ast.BasicLit{ValuePos: operand.Pos(), Kind: token.INT, Value: "0"}
		call.Args[0] = &ast.IndexExpr{X: list, Index: first, Rbrack: operand.End() - 1}
		pkg.operands[call], rewrote = operand, true
	}
	return rewrote
}

// restoreOperands puts the conversions back as they were written, for the report to quote.
func (pkg *Package) restoreOperands() {
	for call, operand := range pkg.operands {
		call.Args[0] = operand
	}
}

// exposeBounds deals with `x[i:j]`, whose bounds are skipped if x's type is defined as one of C's.
func exposeBounds(slice *ast.SliceExpr, info *types.Info) (rewrote bool) {
	if info.Types[slice].Type != nil || info.Types[slice.X].Type == nil {
		return false
	}
	slice.X = unknownCall(slice.X, slice.X)
	return true
}

// exposeValues deals with a map's values, which go/types skips where it doesn't know the key's
// type. `k: v` becomes `?(k, v): ?`.
func exposeValues(literal *ast.CompositeLit, info *types.Info) (rewrote bool) {
	kind, isMap := shape(info.TypeOf(literal)).(*types.Map)
	if !isMap {
		return false
	}
	for _, element := range literal.Elts {
		pair, ok := element.(*ast.KeyValueExpr)
		if !ok {
			continue
		}
		if _, isDone := pair.Value.(*ast.BadExpr); isDone || info.Types[pair.Value].Type != nil {
			continue
		}
		call := unknownCall(pair, parts(pair, kind)...)
		pair.Key, pair.Value, rewrote = call, call.Fun, true
	}
	return rewrote
}

// parts returns the expressions in one element of a literal of type container. An inner literal
// that leaves out its type can't stand alone, so it's taken apart too.
func parts(element ast.Expr, container types.Type) (found []ast.Expr) {
	add := func(expr ast.Expr, kind types.Type) {
		literal, ok := expr.(*ast.CompositeLit)
		if !ok || literal.Type != nil {
			found = append(found, expr)
			return
		}
		for _, inner := range literal.Elts {
			found = append(found, parts(inner, shape(kind))...)
		}
	}

	if pair, ok := element.(*ast.KeyValueExpr); ok {
		if kind, isMap := container.(*types.Map); isMap {
			add(pair.Key, kind.Key())
		}
		element = pair.Value
	}
	var elementType types.Type
	if collection, ok := container.(interface{ Elem() types.Type }); ok {
		elementType = collection.Elem()
	}
	add(element, elementType)
	return found
}

// shape returns the struct, array, slice or map that a literal of this type builds.
func shape(kind types.Type) types.Type {
	if kind == nil {
		return nil
	}
	if pointer, ok := kind.Underlying().(*types.Pointer); ok {
		kind = pointer.Elem()
	}
	switch constraint := kind.Underlying().(type) {
	case *types.Interface:
		if constraint.NumEmbeddeds() > 0 {
			return shape(constraint.EmbeddedType(0))
		}
	case *types.Union:
		return shape(constraint.Term(0).Type())
	}
	return kind.Underlying()
}
