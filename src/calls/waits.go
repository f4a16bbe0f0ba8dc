package calls

import (
	"go/ast"
	"go/token"
	"go/types"
	"regexp"
	"slices"
)

// A Waits knows where a package's code may wait, and so let another function's code run.
type Waits struct {
	positions *token.FileSet
	info      *types.Info
	own       PackageCode
	known     map[*ast.BlockStmt]bool // whether a body may wait
	channels  map[*ast.BlockStmt]bool // whether it uses a channel
}

func NewWaits(positions *token.FileSet, info *types.Info, own PackageCode) *Waits {
	return &Waits{
		positions: positions,
		info:      info,
		own:       own,
		known:     map[*ast.BlockStmt]bool{},
		channels:  map[*ast.BlockStmt]bool{},
	}
}

// bodyOf returns nil unless function is one of the package's own. Another can share a full name with
// one of those, as the method of an interface that's declared inside a function can.
func (w *Waits) bodyOf(function *types.Func) *ast.BlockStmt {
	code, ok := w.own[FullName(function)]
	if !ok || w.positions.PositionFor(code.namePos, false) != w.positions.PositionFor(function.Pos(), false) {
		return nil
	}
	return code.body
}

// At says whether a node may wait, and leaves out what the node's own parts do.
func (w *Waits) At(node ast.Node) bool {
	switch node := node.(type) {
	case *ast.SendStmt, *ast.SelectStmt:
		return true
	case *ast.UnaryExpr:
		return node.Op == token.ARROW
	case *ast.RangeStmt:
		_, isGeneric := types.Unalias(w.info.TypeOf(node.X)).(*types.TypeParam)
		return isGeneric || w.mayBeFunctionOrChannel(node.X)
	case *ast.CallExpr:
		return w.atCall(node)
	}
	return false
}

// These packages' functions are taken not to wait.
var plainPackages = regexp.MustCompile(
	`^(bytes|errors|fmt|log(/slog)?|os|path(/filepath)?|strconv|strings)$`)

func (w *Waits) atCall(call *ast.CallExpr) bool {
	if literal, ok := ast.Unparen(call.Fun).(*ast.FuncLit); ok {
		return w.inside(literal.Body)
	}
	switch callee := Callee(call, w.info).(type) {
	case *types.Builtin:
		return callee.Name() == "close"
	case *types.Func:
		if slices.ContainsFunc(call.Args, w.mayBeFunctionOrChannel) {
			return true
		}
		// The only method that has no package is error's.
		if callee.Pkg() == nil || plainPackages.MatchString(callee.Pkg().Path()) {
			return false
		}
		body := w.bodyOf(callee)
		if len(ErrorResults(w.info.TypeOf(call))) > 0 {
			return body != nil && w.usesChannel(body)
		}
		return body == nil || w.inside(body)
	}
	return !w.info.Types[call.Fun].IsType()
}

func (w *Waits) inside(body *ast.BlockStmt) bool {
	if _, isKnown := w.known[body]; !isKnown {
		w.known[body] = true // A function that calls itself is taken to wait.
		for node := range ast.Preorder(body) {
			if w.At(node) {
				return true
			}
		}
		w.known[body] = false
	}
	return w.known[body]
}

// usesChannel also looks in each function of the package that body calls, however indirectly.
func (w *Waits) usesChannel(body *ast.BlockStmt) bool {
	seen, pending := map[*ast.BlockStmt]bool{nil: true, body: true}, []*ast.BlockStmt{body}
	for done := 0; done < len(pending); done++ {
		if uses, isKnown := w.channels[pending[done]]; uses {
			w.channels[body] = true
			return true
		} else if isKnown {
			continue
		}
		for node := range ast.Preorder(pending[done]) {
			expr, _ := node.(ast.Expr)
			if kind := w.info.Types[expr].Type; kind != nil {
				if _, isChannel := kind.Underlying().(*types.Chan); isChannel {
					w.channels[body] = true
					return true
				}
			}
			name, _ := node.(*ast.Ident)
			if function, ok := w.info.Uses[name].(*types.Func); ok {
				if next := w.bodyOf(function); !seen[next] {
					seen[next], pending = true, append(pending, next)
				}
			}
		}
	}
	for _, searched := range pending {
		w.channels[searched] = false
	}
	return false
}

func (w *Waits) mayBeFunctionOrChannel(expr ast.Expr) bool {
	kind := w.info.TypeOf(expr)
	if kind == nil {
		return true
	}
	switch kind.Underlying().(type) {
	case *types.Signature, *types.Chan:
		return true
	}
	return false
}
