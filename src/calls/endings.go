package calls

// The calls that never return: the standard ones, and those of a package's own die or fatal.

import (
	"go/ast"
	"go/token"
	"go/types"
	"regexp"
)

// These match the full names of the standard ones.
var (
	exits   = regexp.MustCompile(`^((os|syscall)\.Exit|(log|\(\*log\.Logger\))\.Fatal(f|ln)?)$`)
	unwinds = regexp.MustCompile(`^(panic|runtime\.Goexit|(log|\(\*log\.Logger\))\.Panic(f|ln)?|` +
		`\(\*?testing\.(common|TB)\)\.(Fatalf?|FailNow|Skipf?|SkipNow))$`)
)

var (
	helperNames = regexp.MustCompile(`^([Dd]ie|[Ff]atalf?)$`)

	// A helper's call is taken to exit if it has one of these names, and no code to follow.
	exitNames = regexp.MustCompile(`(?i)^(os)?(die|exit|fatal)(f|ln|fn|func)?$`)
)

// outcomes is the set of ways in which a statement or a call may end.
type outcomes uint8

const (
	goesOn outcomes = 1 << iota // to the next statement
	mayBreak
	mayReturn
	mayExit
	mayPanic   // or end in another way that runs the deferred calls
	mayRecover // It has deferred a call that could.
)

func standardStop(callee types.Object) (outcomes, bool) {
	name := FullName(callee)
	if unwinds.MatchString(name) {
		return mayPanic, true
	}
	return mayExit, exits.MatchString(name)
}

// Helpers has the ways in which each of one package's helpers may end.
type Helpers map[types.Object]outcomes

// Stops says whether a call of callee never returns, and if so, whether deferred code runs after it.
func (h Helpers) Stops(callee types.Object) (runsDeferred, stops bool) {
	ending, stops := standardStop(callee)
	if !stops {
		ending, stops = h[callee]
	}
	return ending == mayPanic, stops
}

// FindHelpers returns the helpers that never return, by the name of their package, since files may
// hold both x and x_test. One that can return is left out, or the code after its calls would be lost.
func FindHelpers(
	files []*ast.File, info *types.Info, own PackageCode, imported func(importPath string) PackageCode,
) map[string]Helpers {
	helpers := map[string]Helpers{}
	for _, file := range files {
		if helpers[file.Name.Name] == nil {
			helpers[file.Name.Name] = Helpers{}
		}
		for _, declaration := range file.Decls {
			f, ok := declaration.(*ast.FuncDecl)
			if !ok || f.Recv != nil || !helperNames.MatchString(f.Name.Name) {
				continue
			}
			// Each search starts afresh, since a cycle of calls is cut where it's entered.
			helper := info.Defs[f.Name]
			search := endings{helper, own, imported, map[*ast.BlockStmt]outcomes{}}
			if found := search.ofCallee(helper); found&goesOn == 0 {
				helpers[file.Name.Name][helper] = found
			}
		}
	}
	return helpers
}

// An endings works out how a helper's code may end. Where it's unsure, that code goes on.
type endings struct {
	helper   types.Object
	own      PackageCode
	imported func(importPath string) PackageCode
	known    map[*ast.BlockStmt]outcomes
}

func (e *endings) codeOf(callee types.Object) (functionCode, bool) {
	code, ok := e.own[FullName(callee)]
	if f, _ := callee.(*types.Func); !ok && f != nil && f.Pkg() != nil && f.Pkg() != e.helper.Pkg() {
		code, ok = e.imported(f.Pkg().Path())[FullName(callee)]
	}
	return code, ok
}

func (e *endings) ofCallee(callee types.Object) outcomes {
	if found, ok := standardStop(callee); ok {
		return found
	} else if code, ok := e.codeOf(callee); ok {
		return e.ofFunction(code)
	} else if callee != nil && exitNames.MatchString(callee.Name()) {
		return mayExit
	}
	return goesOn
}

func (e *endings) ofFunction(code functionCode) outcomes {
	if _, isKnown := e.known[code.body]; !isKnown {
		e.known[code.body] = goesOn // A function that calls itself is taken to return there.
		found := e.ofList(code.body.List, code.info)
		if found&mayReturn != 0 || found&mayPanic != 0 && found&mayRecover != 0 {
			found |= goesOn
		}
		e.known[code.body] = found & (goesOn | mayExit | mayPanic)
	}
	return e.known[code.body]
}

func (e *endings) ofExpression(expr ast.Expr, info *types.Info) outcomes {
	call, ok := ast.Unparen(expr).(*ast.CallExpr)
	if !ok {
		return goesOn
	} else if literal, ok := ast.Unparen(call.Fun).(*ast.FuncLit); ok {
		return e.ofFunction(functionCode{body: literal.Body, info: info})
	}
	return e.ofCallee(Callee(call, info))
}

// canRecover takes a function value or an interface's method to be able to.
func (e *endings) canRecover(deferred *ast.CallExpr, info *types.Info) bool {
	callee := Callee(deferred, info)
	code, hasCode := e.codeOf(callee)
	if literal, ok := ast.Unparen(deferred.Fun).(*ast.FuncLit); ok {
		code = functionCode{body: literal.Body, info: info}
	} else if function, ok := callee.(*types.Func); ok && !hasCode {
		receiver := function.Signature().Recv()
		return receiver != nil && types.IsInterface(receiver.Type())
	} else if !hasCode {
		return !info.Types[deferred.Fun].IsBuiltin()
	}
	for node := range ast.Preorder(code.body) {
		if call, ok := node.(*ast.CallExpr); ok && FullName(Callee(call, code.info)) == "recover" {
			return true
		}
	}
	return false
}

func (e *endings) ofList(statements []ast.Stmt, info *types.Info) outcomes {
	found := goesOn
	for _, statement := range statements {
		// A goto may lead to any label.
		if _, isLabeled := statement.(*ast.LabeledStmt); isLabeled || found&goesOn != 0 {
			found = found&^goesOn | e.ofStatement(statement, info)
		}
	}
	return found
}

func (e *endings) ofStatement(statement ast.Stmt, info *types.Info) outcomes {
	switch s := statement.(type) {
	case *ast.ExprStmt:
		return e.ofExpression(s.X, info)
	case *ast.ReturnStmt:
		found := goesOn
		if len(s.Results) == 1 {
			found = e.ofExpression(s.Results[0], info)
		}
		if found&goesOn != 0 {
			return found&^goesOn | mayReturn
		}
		return found
	case *ast.DeferStmt:
		if e.ofExpression(s.Call, info) == mayExit {
			return mayExit // However the rest ends, the function doesn't return.
		} else if e.canRecover(s.Call, info) {
			return goesOn | mayRecover
		}
	case *ast.BranchStmt:
		if s.Tok == token.BREAK {
			return mayBreak
		}
		return 0 // The place that any other jump leads to is counted anyway.
	case *ast.BlockStmt:
		return e.ofList(s.List, info)
	case *ast.LabeledStmt:
		return e.ofStatement(s.Stmt, info)
	case *ast.IfStmt:
		return e.ofStatement(s.Body, info) | e.ofStatement(s.Else, info)
	case *ast.ForStmt:
		return breakable(e.ofStatement(s.Body, info)&^goesOn, s.Cond != nil)
	case *ast.RangeStmt:
		return breakable(e.ofStatement(s.Body, info), true)
	case *ast.SwitchStmt:
		return e.ofCases(s.Body, info)
	case *ast.TypeSwitchStmt:
		return e.ofCases(s.Body, info)
	case *ast.SelectStmt:
		var found outcomes
		for _, clause := range s.Body.List {
			found |= e.ofList(clause.(*ast.CommClause).Body, info)
		}
		return breakable(found, false)
	}
	return goesOn
}

func (e *endings) ofCases(cases *ast.BlockStmt, info *types.Info) outcomes {
	found, hasDefault := outcomes(0), false
	for _, statement := range cases.List {
		clause := statement.(*ast.CaseClause)
		found, hasDefault = found|e.ofList(clause.Body, info), hasDefault || clause.List == nil
	}
	return breakable(found, !hasDefault)
}

// breakable gives a loop's or a switch's outcomes from its body's. A break is taken to be able to
// leave each of those that are around it.
func breakable(body outcomes, mayBeSkipped bool) outcomes {
	if mayBeSkipped || body&mayBreak != 0 {
		return body | goesOn
	}
	return body
}
