// Package typecheck parses and type-checks Go packages from source. It opens no files and runs no
// programs, so its caller supplies every package, even the standard library's.
package typecheck

import (
	"bytes"
	"errors"
	"fmt"
	"go/ast"
	"go/build"
	"go/parser"
	"go/scanner"
	"go/token"
	"go/types"
	"io"
	"maps"
	"path"
	"reflect"
	"regexp"
	"slices"
	"strings"
)

type File struct {
	Name     string
	Contents []byte
}

// Source is the Go files in one folder.
type Source struct {
	Folder     string
	IsStandard bool
	Files      []File
}

// A Finder returns the source for an import path, or nil if there is none.
type Finder func(importPath string) (*Source, error)

// Package is a checked package. Its syntax and types are only complete if it has no problems.
type Package struct {
	Files    []*ast.File
	Contents map[*ast.File][]byte // It isn't kept for a package that's only imported.
	Types    *types.Package
	LeftOut  int // the number of files whose build constraints aren't met
	Problems []string

	isStandard bool
	seesC      bool            // It uses cgo, or depends on a package that does.
	cTypes     map[string]bool // the types that it can see which are defined as C's, as in "db.Code"

	operands map[*ast.CallExpr]ast.Expr // what each rewritten conversion had
}

type Checker struct {
	Positions *token.FileSet
	tags      []string
	imported  map[string]*Package // A package is nil here while its imports are being checked.
}

// New returns a checker for a build that has these tags.
func New(tags []string) *Checker {
	return &Checker{Positions: token.NewFileSet(), tags: tags, imported: map[string]*Package{}}
}

// Check checks a package and any tests that find returns with it, and records their types in info.
func (c *Checker) Check(importPath string, find Finder, info *types.Info) *Package {
	pkg := c.parse(importPath, find, true)
	external := &Package{}
	pkg.Files = slices.DeleteFunc(pkg.Files, func(file *ast.File) bool {
		name := c.Positions.File(file.Pos()).Name()
		isExternal := isTest(name) && strings.HasSuffix(file.Name.Name, "_test")
		if isExternal {
			external.Files = append(external.Files, file)
		}
		return isExternal
	})
	c.checkTypes(importPath, pkg, find, info)
	if len(external.Files) == 0 || len(pkg.Problems) > 0 {
		return pkg
	}

	// Package x_test sees x with the additions of x's own tests, and so does all that it imports.
	c.forget(importPath)
	c.imported[importPath] = pkg
	c.checkTypes(importPath+"_test", external, find, info)
	c.forget(importPath)
	pkg.Files, pkg.Problems = append(pkg.Files, external.Files...), external.Problems
	return pkg
}

// CheckBodies checks a package afresh, with the function bodies that an import skips, and returns
// its files. It returns none for a package that's standard, or has a problem.
func (c *Checker) CheckBodies(importPath string, find Finder, info *types.Info) []*ast.File {
	pkg := c.parse(importPath, find, false)
	if pkg.isStandard {
		return nil
	}
	c.checkTypes(importPath, pkg, find, info)
	if len(pkg.Problems) > 0 {
		return nil
	}
	return pkg.Files
}

func isTest(name string) bool { return strings.HasSuffix(name, "_test.go") }

// forget drops what's known of a package, and of each one that depends on it.
func (c *Checker) forget(importPath string) {
	if _, isKnown := c.imported[importPath]; !isKnown {
		return
	}
	delete(c.imported, importPath)
	isForgotten := func(imported *types.Package) bool { return imported.Path() == importPath }
	for other, pkg := range c.imported {
		if pkg.Types != nil && slices.ContainsFunc(pkg.Types.Imports(), isForgotten) {
			c.forget(other)
		}
	}
}

// checkTypes skips function bodies if there's no info to fill in.
func (c *Checker) checkTypes(importPath string, pkg *Package, find Finder, info *types.Info) {
	if len(pkg.Problems) > 0 || len(pkg.Files) == 0 {
		return
	}
	pkg.seesC, pkg.cTypes = pkg.UsesCgo(), map[string]bool{}
	pkg.operands = map[*ast.CallExpr]ast.Expr{}
	defer pkg.restoreOperands()
	c.checkOnce(importPath, pkg, find, info)
	for pkg.seesC && pkg.workAroundC(info) {
		pkg.Problems = nil
		c.checkOnce(importPath, pkg, find, info)
	}
}

func (c *Checker) checkOnce(importPath string, pkg *Package, find Finder, info *types.Info) {
	var checker *types.Checker
	config := types.Config{
		IgnoreFuncBodies: info == nil,
		FakeImportC:      true,
		Importer:         importer{c, find, pkg},
		Sizes:            types.SizesFor("gc", build.Default.GOARCH),
		Error: func(err error) {
			problem, ok := err.(types.Error)
			if !ok || !pkg.canIgnore(problem) || len(pkg.Problems) == 0 && !forgetError(checker) {
				pkg.Problems = append(pkg.Problems, err.Error())
			}
		},
	}
	pkg.Types = types.NewPackage(importPath, "")
	declareErrno(pkg.Types)
	checker = types.NewChecker(&config, c.Positions, pkg.Types, info)
	_ = checker.Files(pkg.Files) // Error has seen them all.
}

// forgetError has a checker go on as if it had found no error yet. After its first, go/types skips
// a check and drops each error whose message has "invalid type" in it, even in a quoted string, so
// an error that we ignore could hide one that matters. It has no option for this. If a later Go
// lacks the field, this returns false, and nothing may be ignored.
func forgetError(checker *types.Checker) bool {
	field := reflect.ValueOf(checker).Elem().FieldByName("firstErr")
	if !field.IsValid() {
		return false
	}
	reflect.NewAt(field.Type(), field.Addr().UnsafePointer()).Elem().SetZero()
	return true
}

// A long string is cut short in a message, and then has no closing quote.
var quotation = regexp.MustCompile("`[^`]*`?" + `|'\\?.'|"(\\.|[^"\\])*"?`)

// canIgnore accepts the error for an unused variable, label or import, which leaves types complete.
// It also accepts one that only arises because the types of cgo's names aren't known.
func (pkg *Package) canIgnore(problem types.Error) bool {
	words := quotation.ReplaceAllString(problem.Msg, `""`) // What it quotes could say anything.
	return problem.Soft && strings.HasSuffix(strings.Split(words, ":")[0], "not used") ||
		pkg.seesC && pkg.involvesC(words)
}

func (c *Checker) parse(importPath string, find Finder, withTests bool) *Package {
	source, err := find(importPath)
	if err != nil {
		return &Package{Problems: []string{err.Error()}}
	}
	if source == nil {
		return &Package{Problems: []string{"it isn't in the module, in vendor/ or in $GOROOT/src"}}
	}

	pkg := &Package{Contents: map[*ast.File][]byte{}, isStandard: source.IsStandard}
	context := build.Default
	context.BuildTags = c.tags
	// The standard library has plain Go versions of what it does with cgo.
	context.CgoEnabled = isCgoOn() && !source.IsStandard
	for _, file := range source.Files {
		if isTest(file.Name) && !withTests {
			continue
		}
		context.OpenFile = func(string) (io.ReadCloser, error) {
			return io.NopCloser(bytes.NewReader(file.Contents)), nil
		}
		name := path.Join(source.Folder, file.Name)
		isBuilt, err := context.MatchFile(source.Folder, file.Name)
		if err != nil {
			pkg.Problems = append(pkg.Problems, fmt.Sprintf("%s: %v", name, err))
			continue
		}
		if !isBuilt || !isCgoOn() && file.needsCgo() {
			pkg.LeftOut++
			continue
		}

		tree, err := parser.ParseFile(c.Positions, name, file.Contents, parser.SkipObjectResolution)
		if err != nil {
			for _, problem := range err.(scanner.ErrorList) {
				pkg.Problems = append(pkg.Problems, problem.Error())
			}
			continue
		}
		pkg.Files, pkg.Contents[tree] = append(pkg.Files, tree), file.Contents
	}
	return pkg
}

type importer struct {
	checker *Checker
	find    Finder
	from    *Package
}

func (i importer) Import(importPath string) (*types.Package, error) {
	if importPath == "unsafe" {
		return types.Unsafe, nil
	}
	if i.from.isStandard && strings.HasPrefix(importPath, "golang.org/") {
		importPath = "vendor/" + importPath // The standard library has its own copies.
	}

	pkg, isKnown := i.checker.imported[importPath]
	if !isKnown {
		i.checker.imported[importPath] = nil
		pkg = i.checker.parse(importPath, i.find, false)
		pkg.Contents = nil
		i.checker.checkTypes(importPath, pkg, i.find, nil)
		i.checker.imported[importPath] = pkg
	}
	switch {
	case pkg == nil:
		return nil, errors.New("import cycle")
	case len(pkg.Problems) > 0:
		return nil, errors.New(pkg.Problems[0])
	case len(pkg.Files) == 0:
		return nil, errors.New("build constraints leave out all its files")
	}
	i.from.seesC = i.from.seesC || pkg.seesC
	maps.Copy(i.from.cTypes, pkg.cTypes)
	return pkg.Types, nil
}
