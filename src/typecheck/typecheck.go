// Package typecheck parses and type-checks Go packages from source. It opens no files and runs no
// programs, so its caller supplies every package, even the standard library's.
package typecheck

import (
	"bytes"
	"errors"
	"fmt"
	"go/ast"
	"go/build"
	"go/parser"
	"go/scanner"
	"go/token"
	"go/types"
	"io"
	"maps"
	"path"
	"reflect"
	"regexp"
	"slices"
	"strings"
)

type File struct {
	Name     string
	Contents []byte
}

// Source is the Go files in one folder.
type Source struct {
	Folder     string
	IsStandard bool
	Files      []File
}

// A Finder returns the source for an import path, or nil if there is none.
type Finder func(importPath string) (*Source, error)

// Package is a checked package. Its syntax and types are only complete if it has no problems.
type Package struct {
	Files    []*ast.File
	Contents map[*ast.File][]byte // It isn't kept for a package that's only imported.
	Types    *types.Package
	LeftOut  int // the number of files whose build constraints aren't met
	Problems []string

	isStandard bool
	seesC      bool            // It uses cgo, or depends on a package that does.
	cTypes     map[string]bool // the types that it can see which are defined as C's, as in "db.Code"

	operands map[*ast.CallExpr]ast.Expr // what each rewritten conversion had
}

type Checker struct {
	Positions *token.FileSet
	tags      []string
	imported  map[string]*Package // A package is nil here while its imports are being checked.

	// These are only set in a checker that seeingTests made.
	base      *Checker
	seesTests map[string]bool // what dependsOnTested has found so far
}

// New returns a checker for a build that has these tags.
func New(tags []string) *Checker {
	return &Checker{Positions: token.NewFileSet(), tags: tags, imported: map[string]*Package{}}
}

// Check checks a package and any tests that find returns with it, and records their types in info.
func (c *Checker) Check(importPath string, find Finder, info *types.Info) *Package {
	pkg := c.parse(importPath, find, true)
	external := &Package{}
	pkg.Files = slices.DeleteFunc(pkg.Files, func(file *ast.File) bool {
		isExternal := c.isTestFile(file) && strings.HasSuffix(file.Name.Name, "_test")
		if isExternal {
			external.Files = append(external.Files, file)
		}
		return isExternal
	})
	c.checkTypes(importPath, pkg, find, info)
	if len(external.Files) == 0 || len(pkg.Problems) > 0 {
		return pkg
	}

	// Package x_test sees x with the additions of x's own tests, and so does all that it imports.
	c.seeingTests(importPath, pkg).checkTypes(importPath+"_test", external, find, info)
	pkg.Files, pkg.Problems = append(pkg.Files, external.Files...), external.Problems
	return pkg
}

// CheckBodies checks a package afresh, with the function bodies that an import skips, and returns
// its files. It returns none for a package that's standard, or has a problem.
func (c *Checker) CheckBodies(importPath string, find Finder, info *types.Info) []*ast.File {
	pkg := c.parse(importPath, find, false)
	if pkg.isStandard {
		return nil
	}
	c.checkTypes(importPath, pkg, find, info)
	if len(pkg.Problems) > 0 {
		return nil
	}
	return pkg.Files
}

func isTest(name string) bool { return strings.HasSuffix(name, "_test.go") }

func (c *Checker) isTestFile(file *ast.File) bool { return isTest(c.Positions.File(file.Pos()).Name()) }

// seeingTests returns a checker in which an import of pkg has the additions of its own tests. It
// shares each of c's packages that doesn't depend on pkg, and leaves them all as they are.
func (c *Checker) seeingTests(importPath string, pkg *Package) *Checker {
	// A plain import will do if there are none, unless pkg has learned more of what comes from C.
	if !slices.ContainsFunc(pkg.Files, c.isTestFile) && !pkg.seesC {
		return c
	}
	return &Checker{
		Positions: c.Positions,
		tags:      c.tags,
		imported:  map[string]*Package{importPath: pkg},
		base:      c,
		seesTests: map[string]bool{importPath: true},
	}
}

// dependsOnTested says whether a package that base has loaded leads to the one that's being tested.
func (c *Checker) dependsOnTested(importPath string) bool {
	if _, isKnown := c.seesTests[importPath]; !isKnown {
		c.seesTests[importPath] = false // The imports may have a cycle.
		if pkg := c.base.imported[importPath]; pkg != nil && pkg.Types != nil {
			leadsThere := func(next *types.Package) bool { return c.dependsOnTested(next.Path()) }
			c.seesTests[importPath] = slices.ContainsFunc(pkg.Types.Imports(), leadsThere)
		}
	}
	return c.seesTests[importPath]
}

// load returns a package to import, or nil if its own imports have led back to it.
func (c *Checker) load(importPath string, find Finder) *Package {
	if pkg, isKnown := c.imported[importPath]; isKnown {
		return pkg
	}
	if c.base != nil {
		if pkg := c.base.load(importPath, find); !c.dependsOnTested(importPath) {
			return pkg
		}
	}
	c.imported[importPath] = nil
	pkg := c.parse(importPath, find, false)
	pkg.Contents = nil
	c.checkTypes(importPath, pkg, find, nil)
	c.imported[importPath] = pkg
	return pkg
}

// checkTypes skips function bodies if there's no info to fill in.
func (c *Checker) checkTypes(importPath string, pkg *Package, find Finder, info *types.Info) {
	if len(pkg.Problems) > 0 || len(pkg.Files) == 0 {
		return
	}
	pkg.seesC, pkg.cTypes = pkg.UsesCgo(), map[string]bool{}
	pkg.operands = map[*ast.CallExpr]ast.Expr{}
	defer pkg.restoreOperands()
	c.checkOnce(importPath, pkg, find, info)
	for pkg.seesC && pkg.workAroundC(info) {
		pkg.Problems = nil
		c.checkOnce(importPath, pkg, find, info)
	}
}

func (c *Checker) checkOnce(importPath string, pkg *Package, find Finder, info *types.Info) {
	var checker *types.Checker
	config := types.Config{
		IgnoreFuncBodies: info == nil,
		FakeImportC:      true,
		Importer:         importer{c, find, pkg},
		Sizes:            types.SizesFor("gc", build.Default.GOARCH),
		Error: func(err error) {
			problem, ok := err.(types.Error)
			if !ok || !pkg.canIgnore(problem) || len(pkg.Problems) == 0 && !forgetError(checker) {
				pkg.Problems = append(pkg.Problems, err.Error())
			}
		},
	}
	pkg.Types = types.NewPackage(importPath, "")
	declareErrno(pkg.Types)
	checker = types.NewChecker(&config, c.Positions, pkg.Types, info)
	_ = checker.Files(pkg.Files) // Error has seen them all.
}

// forgetError has a checker go on as if it had found no error yet. After its first, go/types skips
// a check and drops each error whose message has "invalid type" in it, even in a quoted string, so
// an error that we ignore could hide one that matters. It has no option for this. If a later Go
// lacks the field, this returns false, and nothing may be ignored.
func forgetError(checker *types.Checker) bool {
	field := reflect.ValueOf(checker).Elem().FieldByName("firstErr")
	if !field.IsValid() {
		return false
	}
	reflect.NewAt(field.Type(), field.Addr().UnsafePointer()).Elem().SetZero()
	return true
}

// A long string is cut short in a message, and then has no closing quote.
var quotation = regexp.MustCompile("`[^`]*`?" + `|'\\?.'|"(\\.|[^"\\])*"?`)

// canIgnore accepts the error for an unused variable, label or import, which leaves types complete.
// It also accepts one that only arises because the types of cgo's names aren't known.
func (pkg *Package) canIgnore(problem types.Error) bool {
	words := quotation.ReplaceAllString(problem.Msg, `""`) // What it quotes could say anything.
	return problem.Soft && strings.HasSuffix(strings.Split(words, ":")[0], "not used") ||
		pkg.seesC && pkg.involvesC(words)
}

func (c *Checker) parse(importPath string, find Finder, withTests bool) *Package {
	source, err := find(importPath)
	if err != nil {
		return &Package{Problems: []string{err.Error()}}
	}
	if source == nil {
		return &Package{Problems: []string{"it isn't in the module, in vendor/ or in $GOROOT/src"}}
	}

	pkg := &Package{Contents: map[*ast.File][]byte{}, isStandard: source.IsStandard}
	context := build.Default
	context.BuildTags = c.tags
	// The standard library has plain Go versions of what it does with cgo.
	context.CgoEnabled = isCgoOn() && !source.IsStandard
	for _, file := range source.Files {
		if isTest(file.Name) && !withTests {
			continue
		}
		context.OpenFile = func(string) (io.ReadCloser, error) {
			return io.NopCloser(bytes.NewReader(file.Contents)), nil
		}
		name := path.Join(source.Folder, file.Name)
		isBuilt, err := context.MatchFile(source.Folder, file.Name)
		if err != nil {
			pkg.Problems = append(pkg.Problems, fmt.Sprintf("%s: %v", name, err))
			continue
		}
		if !isBuilt || !isCgoOn() && file.needsCgo() {
			pkg.LeftOut++
			continue
		}

		tree, err := parser.ParseFile(c.Positions, name, file.Contents, parser.SkipObjectResolution)
		if err != nil {
			for _, problem := range err.(scanner.ErrorList) {
				pkg.Problems = append(pkg.Problems, problem.Error())
			}
			continue
		}
		pkg.Files, pkg.Contents[tree] = append(pkg.Files, tree), file.Contents
	}
	return pkg
}

type importer struct {
	checker *Checker
	find    Finder
	from    *Package
}

func (i importer) Import(importPath string) (*types.Package, error) {
	if importPath == "unsafe" {
		return types.Unsafe, nil
	}
	if i.from.isStandard && strings.HasPrefix(importPath, "golang.org/") {
		importPath = "vendor/" + importPath // The standard library has its own copies.
	}

	pkg := i.checker.load(importPath, i.find)
	switch {
	case pkg == nil:
		return nil, errors.New("import cycle")
	case len(pkg.Problems) > 0:
		return nil, errors.New(pkg.Problems[0])
	case len(pkg.Files) == 0:
		return nil, errors.New("build constraints leave out all its files")
	}
	i.from.seesC = i.from.seesC || pkg.seesC
	maps.Copy(i.from.cTypes, pkg.cTypes)
	return pkg.Types, nil
}
