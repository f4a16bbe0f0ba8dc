// Package calls answers questions about the calls in type-checked Go code: what one calls, which of
// its results are errors, how a list names it, whether it may wait, and whether it returns.
package calls

import (
	"go/ast"
	"go/types"
	"regexp"
)

// Callee returns what a call names, if anything. A conversion calls nothing.
func Callee(call *ast.CallExpr, info *types.Info) types.Object {
	function := ast.Unparen(call.Fun)
	switch generic := function.(type) {
	case *ast.IndexExpr:
		function = generic.X
	case *ast.IndexListExpr:
		function = generic.X
	}
	name, _ := function.(*ast.Ident)
	if selector, ok := function.(*ast.SelectorExpr); ok {
		name = selector.Sel
	}
	if _, isType := info.Uses[name].(*types.TypeName); isType {
		return nil
	}
	return info.Uses[name]
}

// FullName returns a name such as "recover", "os.Exit" or "(*log.Logger).Fatal". It returns "" for
// a function value.
func FullName(callee types.Object) string {
	switch callee := callee.(type) {
	case *types.Builtin:
		return callee.Name()
	case *types.Func:
		return callee.Origin().FullName()
	}
	return ""
}

var errorInterface = types.Universe.Lookup("error").Type().Underlying().(*types.Interface)

// IsError avoids types.Implements, which accepts the unknown types of cgo's names.
func IsError(candidate types.Type) bool {
	if candidate == nil {
		return false
	}
	missing, _ := types.MissingMethod(candidate, errorInterface, true)
	return missing == nil
}

// ErrorResults returns the positions of the errors among a call's results.
func ErrorResults(result types.Type) (positions []int) {
	tuple, isTuple := result.(*types.Tuple)
	if !isTuple && IsError(result) {
		return []int{0}
	}
	for i := range tuple.Len() {
		if IsError(tuple.At(i).Type()) {
			positions = append(positions, i)
		}
	}
	return positions
}

// IsGlobal says whether an object is declared at the top of its package.
func IsGlobal(object types.Object) bool { return object.Parent() == object.Pkg().Scope() }

var (
	memoryWriters  = regexp.MustCompile(`^(\*?(bytes\.Buffer|strings\.Builder)|hash\.Hash(32|64)?)$`)
	writingMethods = regexp.MustCompile(`^Write(Byte|Rune|String)?$`)
)

// IsRoutine says whether a call prints to the console or to memory.
func IsRoutine(call *ast.CallExpr, info *types.Info) bool {
	switch FullName(Callee(call, info)) {
	case "fmt.Print", "fmt.Printf", "fmt.Println":
		return true
	case "fmt.Fprint", "fmt.Fprintf", "fmt.Fprintln", "io.WriteString":
		return len(call.Args) > 0 && isConsoleOrMemory(call.Args[0], info)
	}
	method, ok := ast.Unparen(call.Fun).(*ast.SelectorExpr)
	return ok && writingMethods.MatchString(method.Sel.Name) && isConsoleOrMemory(method.X, info)
}

func isConsoleOrMemory(writer ast.Expr, info *types.Info) bool {
	if selector, ok := ast.Unparen(writer).(*ast.SelectorExpr); ok {
		if v, ok := info.Uses[selector.Sel].(*types.Var); ok && IsGlobal(v) && v.Pkg().Path() == "os" {
			return v.Name() == "Stdout" || v.Name() == "Stderr"
		}
	}
	return memoryWriters.MatchString(types.TypeString(info.TypeOf(writer), nil))
}
