package calls

import (
	"go/ast"
	"go/token"
	"go/types"
)

// A PackageCode has each of a package's functions and methods that has a body. It goes by their full
// names, since a caller may have imported another parse of the same files.
type PackageCode map[string]functionCode

// A functionCode is a function's body, with its package's types.
type functionCode struct {
	body    *ast.BlockStmt
	info    *types.Info
	namePos token.Pos // A literal has none.
}

// CodeIn indexes the files of a package that has been checked, and those of its external tests.
func CodeIn(files []*ast.File, info *types.Info) PackageCode {
	functions := PackageCode{}
	for _, file := range files {
		for _, declaration := range file.Decls {
			if f, ok := declaration.(*ast.FuncDecl); ok && f.Body != nil {
				functions[FullName(info.Defs[f.Name])] = functionCode{f.Body, info, f.Name.Pos()}
			}
		}
	}
	return functions
}
