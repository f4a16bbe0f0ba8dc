// The Go side of syntax.stet. stet adds its types and a main function to this package.
package main

import (
	"go/types"
	"strings"

	"errtrack/src/typecheck"
)

type Checker struct{ checker *typecheck.Checker }

func NewChecker() *Checker { return &Checker{typecheck.New()} }

func (c *Checker) Check(importPath string, find func(string) (*Package, error)) CheckedPackage {
	pkg := c.checker.Check(importPath, finder(find), &types.Info{})
	result := CheckedPackage{FilesLeftOut: pkg.LeftOut}
	for _, problem := range pkg.Problems {
		result.Problems = append(result.Problems, oneLine(problem))
	}
	if len(pkg.Problems) == 0 {
		result.FilesChecked = len(pkg.Files)
	}
	return result
}

func finder(find func(string) (*Package, error)) typecheck.Finder {
	return func(importPath string) (*typecheck.Source, error) {
		found, err := find(importPath)
		if err != nil || found == nil {
			return nil, err
		}
		source := &typecheck.Source{Folder: found.Folder, IsStandard: found.IsStandard}
		for _, file := range found.Files {
			source.Files = append(source.Files, typecheck.File(file))
		}
		return source, nil
	}
}

func oneLine(text string) string {
	return strings.Join(strings.Fields(strings.ToValidUTF8(text, "\uFFFD")), " ")
}
