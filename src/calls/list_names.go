package calls

// The names by which a list of accepted drops can cover a call.

import (
	"go/ast"
	"go/types"
)

// ListNames returns a call's name, and then that name with its first argument's type, if it has them.
func ListNames(call *ast.CallExpr, info *types.Info) []string {
	callee, ok := Callee(call, info).(*types.Func)
	if !ok {
		return nil
	}
	var owner string
	arguments := argumentTypes(call, info)
	if method, ok := ast.Unparen(call.Fun).(*ast.SelectorExpr); ok && callee.Signature().Recv() != nil {
		owner = typeName(info.TypeOf(method.X))
		if info.Types[method.X].IsType() && len(arguments) > 0 {
			arguments = arguments[1:] // It's of the form T.Method(receiver).
		}
	} else {
		owner = callee.Pkg().Path()
	}
	if owner == "" {
		return nil
	}

	name := owner + "." + callee.Name()
	if len(arguments) == 0 || typeName(arguments[0]) == "" {
		return []string{name}
	}
	return []string{name, name + "(" + typeName(arguments[0]) + ")"}
}

func argumentTypes(call *ast.CallExpr, info *types.Info) (kinds []types.Type) {
	for _, argument := range call.Args {
		results, isTuple := info.TypeOf(argument).(*types.Tuple)
		if !isTuple {
			kinds = append(kinds, info.TypeOf(argument))
		}
		for i := range results.Len() {
			kinds = append(kinds, results.At(i).Type())
		}
	}
	return kinds
}

// typeName looks through one pointer, and returns "" for a type that a list can't name.
func typeName(kind types.Type) string {
	if pointer, ok := types.Unalias(kind).(*types.Pointer); ok {
		kind = pointer.Elem()
	}
	switch kind := types.Unalias(kind).(type) {
	case *types.Basic:
		if kind.Kind() != types.Invalid && kind.Kind() != types.UntypedNil {
			return types.Typ[kind.Kind()].String() // This turns byte into uint8.
		}
	case *types.Named:
		declared := kind.Obj()
		if declared.Pkg() == nil {
			return declared.Name()
		}
		// A function's own type mustn't pass for the package's type of that name.
		if IsGlobal(declared) || declared.Pkg().Scope().Lookup(declared.Name()) == nil {
			return declared.Pkg().Path() + "." + declared.Name()
		}
	}
	return ""
}
