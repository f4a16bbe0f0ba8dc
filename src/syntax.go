// The Go side of syntax.stet. stet adds its types and a main function to this package.
//
// It builds this one file as the package, so no other Go file can name the types of tree.stet. That's
// why the translator is here, after the port. What needs none of them is in the packages it imports.
package main

import (
	"fmt"
	"go/ast"
	"go/constant"
	"go/token"
	"go/types"
	"slices"
	"strings"

	"errtrack/src/calls"
	"errtrack/src/commentscan"
	"errtrack/src/typecheck"
)

// The port

type Checker struct {
	checker  *typecheck.Checker
	followed map[string]calls.PackageCode // each package that a helper's calls have led to, by its path
}

func NewChecker(tags []string) *Checker {
	return &Checker{typecheck.New(tags), map[string]calls.PackageCode{}}
}

func newInfo() *types.Info {
	return &types.Info{
		Types:     map[ast.Expr]types.TypeAndValue{},
		Defs:      map[*ast.Ident]types.Object{},
		Uses:      map[*ast.Ident]types.Object{},
		Implicits: map[ast.Node]types.Object{},
	}
}

func (c *Checker) Check(importPath string, find func(string) (*Package, error)) CheckedPackage {
	info := newInfo()
	pkg := c.checker.Check(importPath, finder(find), info)
	result := CheckedPackage{FilesLeftOut: pkg.LeftOut}
	for _, problem := range pkg.Problems {
		result.Problems = append(result.Problems, oneLine(problem))
	}
	if len(pkg.Problems) > 0 {
		return result
	}

	result.FilesChecked, result.IsCheckedInPart = len(pkg.Files), pkg.UsesCgo()
	positions, own := c.checker.Positions, calls.CodeIn(pkg.Files, info)
	waits := calls.NewWaits(positions, info, own)
	helpers := calls.FindHelpers(pkg.Files, info, own, func(imported string) calls.PackageCode {
		return c.importedCode(imported, finder(find))
	})
	for _, file := range pkg.Files {
		comments := commentscan.Find(positions.File(file.Pos()).Name(), pkg.Contents[file])
		for _, comment := range comments {
			result.Comments = append(result.Comments, translateComment(comment))
		}
		facts := fileFacts{
			positions: positions,
			info:      info,
			waits:     waits,
			helpers:   helpers[file.Name.Name],
			excusable: commentscan.ExcusableCalls(positions, file, info, comments),
		}
		for _, declaration := range file.Decls {
			if translated := translate(declaration, facts); len(translated.Code.Functions) > 0 {
				result.Declarations = append(result.Declarations, translated)
			}
		}
	}
	return result
}

func (c *Checker) importedCode(importPath string, find typecheck.Finder) calls.PackageCode {
	if _, isKnown := c.followed[importPath]; !isKnown {
		info := newInfo()
		c.followed[importPath] = calls.CodeIn(c.checker.CheckBodies(importPath, find, info), info)
	}
	return c.followed[importPath]
}

func finder(find func(string) (*Package, error)) typecheck.Finder {
	return func(importPath string) (*typecheck.Source, error) {
		found, err := find(importPath)
		if err != nil || found == nil {
			return nil, err
		}
		source := &typecheck.Source{Folder: found.Folder, IsStandard: found.IsStandard}
		for _, file := range found.Files {
			source.Files = append(source.Files, typecheck.File(file))
		}
		return source, nil
	}
}

func oneLine(text string) string {
	return strings.Join(strings.Fields(strings.ToValidUTF8(text, "\uFFFD")), " ")
}

// The translator

func translateComment(comment commentscan.Comment) Comment {
	return Comment{
		At:     Position{Line: comment.At.Line, Column: comment.At.Column},
		Covers: Line{File: comment.At.Filename, Number: comment.Covers},
		Reason: comment.Reason,
	}
}

// fileFacts has what's known of a file before its declarations are translated.
type fileFacts struct {
	positions *token.FileSet
	info      *types.Info
	waits     *calls.Waits
	helpers   calls.Helpers    // those of the file's own package
	excusable map[ast.Expr]Int // from commentscan.ExcusableCalls
}

// translate turns one top-level declaration into the form that tree.stet describes.
func translate(declaration ast.Decl, facts fileFacts) Declaration {
	t := translator{
		fileFacts: facts,
		ids:       map[*types.Var]Int{},
		addressed: map[*ast.Ident]bool{},
		readers:   map[Int]Position{},
		recovered: map[types.Object]bool{},
	}
	t.declaration(declaration)
	t.findUnwatched()
	return t.out
}

type translator struct {
	fileFacts
	ids       map[*types.Var]Int
	addressed map[*ast.Ident]bool   // the mentions that take a variable's address
	readers   map[Int]Position      // the literal that captures a variable to read it, or anyCode
	recovered map[types.Object]bool // whether a variable was last given recover's result
	name      string                // of the declaration
	open      []*openFunction       // the functions around the code in hand, outermost first
	out       Declaration
}

type openFunction struct {
	Function
	start       token.Pos
	signature   *types.Signature
	errorDefers Int // how many of its defers so far use error variables
}

// add appends an item to a list, and returns its position there.
func add[T any](list *[]T, item T) Int {
	*list = append(*list, item)
	return len(*list) - 1
}

// at ignores //line directives, so a position is always in the file that was read.
func (t *translator) at(pos token.Pos) Position {
	position := t.positions.PositionFor(pos, false)
	return Position{Line: position.Line, Column: position.Column}
}

// quote returns an expression's source, shortened to fit in a line of the report.
func quote(expr ast.Expr) string {
	const maxLength = 60
	text := []rune(oneLine(types.ExprString(expr)))
	if len(text) > maxLength {
		return string(text[:maxLength/2]) + "…" + string(text[len(text)-maxLength/2:])
	}
	return string(text)
}

// Declarations and variables

func (t *translator) declaration(declaration ast.Decl) {
	t.out.File = t.positions.File(declaration.Pos()).Name()
	switch d := declaration.(type) {
	case *ast.FuncDecl:
		t.name = d.Name.Name
		if d.Recv != nil && len(d.Recv.List) > 0 {
			t.name = strings.TrimPrefix(quote(d.Recv.List[0].Type), "*") + "." + t.name
		}
		if d.Body != nil {
			t.function(t.name, d.Pos(), t.info.Defs[d.Name].Type(), d.Body)
		}
	case *ast.GenDecl:
		if d.Tok == token.VAR {
			t.name = "a var declaration"
			body := &ast.BlockStmt{List: []ast.Stmt{&ast.DeclStmt{Decl: d}}, Rbrace: d.End() - 1}
			t.function(t.name, d.Pos(), &types.Signature{}, body)
		}
	}
}

func (t *translator) function(name string, start token.Pos, kind types.Type, body *ast.BlockStmt) Int {
	f := &openFunction{start: start, signature: kind.(*types.Signature)}
	f.Name, f.At = name, t.at(start)
	f.Parameters, f.Results = t.variables(f.signature.Params()), t.variables(f.signature.Results())
	if id, ok := t.variable(f.signature.Recv()); ok {
		f.Parameters = append(f.Parameters, id)
	}
	t.open = append(t.open, f)
	f.Body = t.block(body)
	t.open = t.open[:len(t.open)-1]
	return add(&t.out.Code.Functions, f.Function)
}

func (t *translator) literal(expr *ast.FuncLit) Int {
	id := t.function("a function literal in "+t.name, expr.Pos(), t.info.TypeOf(expr), expr.Body)
	if line, ok := t.excusableCall(expr); ok {
		add(&t.out.Code.Functions[id].ExcusableCalls, line)
	}
	return id
}

// excusableCall returns the line of a call of callee, if a comment covers it, and tells each function
// around it. excuses.stet says what for.
func (t *translator) excusableCall(callee ast.Expr) (Int, bool) {
	line, ok := t.excusable[ast.Unparen(callee)]
	if ok {
		for _, f := range t.open {
			add(&f.ExcusableCalls, line)
		}
	}
	return line, ok
}

func (t *translator) innermost() *openFunction { return t.open[len(t.open)-1] }

// variable returns an object's id, if it's a named variable that can hold an error. Ids go by the
// type checker's objects and never by names, which keeps variables of the same spelling apart.
func (t *translator) variable(object types.Object) (Int, bool) {
	v, _ := object.(*types.Var)
	if v == nil || v.IsField() || v.Name() == "" || v.Name() == "_" || !calls.IsError(v.Type()) {
		return 0, false
	}
	if _, isKnown := t.ids[v]; !isKnown {
		variable := Variable{Name: v.Name()}
		if !calls.IsGlobal(v) {
			at := t.at(v.Pos())
			variable.DeclaredAt = &at
			variable.Hides = t.hiddenBy(v)
		}
		t.ids[v] = add(&t.out.Variables, variable)
	}
	return t.ids[v], true
}

func (t *translator) hiddenBy(v *types.Var) *Int {
	if v.Parent() == nil {
		return nil
	}
	_, outer := v.Parent().Parent().LookupParent(v.Name(), v.Pos())
	if id, ok := t.variable(outer); ok {
		return &id
	}
	return nil
}

func (f *openFunction) captures(object types.Object) bool {
	v, ok := object.(*types.Var)
	return ok && !calls.IsGlobal(v) && v.Pos() < f.start
}

// mention resolves a use of a variable, and tells each function literal that captures it.
func (t *translator) mention(expr ast.Expr, isRead bool) (Mention, bool) {
	name, _ := ast.Unparen(expr).(*ast.Ident)
	object := t.info.Uses[name]
	id, ok := t.variable(object)
	if !ok {
		return Mention{}, false
	}
	for _, f := range t.open {
		capture := Capture{Variable: id, IsRead: isRead}
		if f.captures(object) && !slices.Contains(f.Captures, capture) {
			f.Captures = append(f.Captures, capture)
		}
	}
	if t.addressed[name] {
		t.addReader(id, anyCode)
	} else if isRead && t.innermost().captures(object) {
		t.addReader(id, t.innermost().At)
	}
	return Mention{Variable: id, At: t.at(name.Pos())}, true
}

// anyCode is the reader of a variable whose address is taken, or that several literals read.
var anyCode = Position{}

func (t *translator) addReader(variable Int, reader Position) {
	if other, isRead := t.readers[variable]; isRead && other != reader {
		reader = anyCode
	}
	t.readers[variable] = reader
}

// findUnwatched has to wait until the declaration's last mention has been seen.
func (t *translator) findUnwatched() {
	for i := range t.out.Code.Functions {
		f := &t.out.Code.Functions[i]
		for _, capture := range f.Captures {
			reader, isRead := t.readers[capture.Variable]
			if !capture.IsRead && (!isRead || reader == f.At) {
				f.Unwatched = append(f.Unwatched, capture.Variable)
			}
		}
	}
}

func (t *translator) variables(tuple *types.Tuple) (ids []Int) {
	for i := range tuple.Len() {
		if id, ok := t.variable(tuple.At(i)); ok {
			ids = append(ids, id)
		}
	}
	return ids
}

// Expressions

func (t *translator) value(expr ast.Expr) Int {
	if id, ok := t.essential(expr); ok {
		return id
	}
	return t.uses(expr)
}

func (t *translator) values(exprs []ast.Expr) (ids []Int) {
	for _, expr := range exprs {
		ids = append(ids, t.value(expr))
	}
	return ids
}

// uses returns an expression that uses each of exprs, and has no error as its own value.
func (t *translator) uses(exprs ...ast.Expr) Int {
	return add[Expression](&t.out.Code.Expressions, ExpressionOther{t.operands(exprs...)})
}

// wait is like uses, for an expression that goes on to wait.
func (t *translator) wait(exprs ...ast.Expr) Int {
	return add[Expression](&t.out.Code.Expressions, ExpressionWait{t.operands(exprs...)})
}

// mayWait only answers for a literal's code, since no other function has outer variables.
func (t *translator) mayWait(node ast.Node) bool { return len(t.open) > 1 && t.waits.At(node) }

// operands returns the outermost essential expressions in exprs, from left to right.
func (t *translator) operands(exprs ...ast.Expr) (ids []Int) {
	for _, expr := range exprs {
		ast.Inspect(expr, func(node ast.Node) bool {
			part, ok := node.(ast.Expr)
			if !ok {
				return true
			}
			if line, ok := t.excusableCall(part); ok {
				ids = append(ids, add[Expression](&t.out.Code.Expressions, ExpressionExcusableCall{line}))
			}
			id, isEssential := t.essential(part)
			if isEssential {
				ids = append(ids, id)
			}
			return !isEssential
		})
	}
	return ids
}

// essential translates an expression that has a case of its own in the tree.
func (t *translator) essential(expr ast.Expr) (Int, bool) {
	switch expr := ast.Unparen(expr).(type) {
	case *ast.Ident:
		if mention, ok := t.mention(expr, true); ok && t.addressed[expr] {
			return add[Expression](&t.out.Code.Expressions, ExpressionAddress{mention}), true
		} else if ok {
			return add[Expression](&t.out.Code.Expressions, ExpressionVariable{mention}), true
		}
	case *ast.UnaryExpr:
		if expr.Op == token.AND {
			t.takeAddress(expr.X)
		} else if t.mayWait(expr) {
			return t.wait(expr.X), true
		}
	case *ast.SliceExpr:
		t.takeAddressInside(expr.X)
	case *ast.SelectorExpr:
		if method, ok := t.info.Uses[expr.Sel].(*types.Func); ok && hasPointerReceiver(method) {
			t.takeAddressInside(expr.X)
		}
	case *ast.CallExpr:
		if literal, ok := ast.Unparen(expr.Fun).(*ast.FuncLit); ok {
			return t.invoke(expr, literal), true
		}
		operands := append([]ast.Expr{expr.Fun}, expr.Args...)
		if stop, ok := t.stop(expr, operands); ok {
			return add[Expression](&t.out.Code.Expressions, ExpressionStop{stop}), true
		} else if !t.mayWait(expr) {
			return t.call(expr, operands)
		} else if t.canFail(expr) {
			return t.failingCall(expr, []Int{t.wait(operands...)}), true
		}
		return t.wait(operands...), true
	case *ast.BinaryExpr:
		if expr.Op == token.LAND || expr.Op == token.LOR {
			return add[Expression](&t.out.Code.Expressions, ExpressionLogic{t.condition(expr)}), true
		}
	case *ast.FuncLit:
		return add[Expression](&t.out.Code.Expressions, ExpressionClosure{t.literal(expr)}), true
	}
	return 0, false
}

// takeAddress marks the variable that a place is part of, if any, before it's translated.
func (t *translator) takeAddress(place ast.Expr) {
	switch place := ast.Unparen(place).(type) {
	case *ast.Ident:
		t.addressed[place] = true
	case *ast.SelectorExpr:
		t.takeAddressInside(place.X)
	case *ast.IndexExpr:
		t.takeAddressInside(place.X)
	}
}

// takeAddressInside does nothing if value only refers to its contents.
func (t *translator) takeAddressInside(value ast.Expr) {
	if kind := t.info.TypeOf(value); kind != nil {
		switch kind.Underlying().(type) {
		case *types.Pointer, *types.Slice, *types.Map:
			return
		}
		if kind.Underlying() == types.Typ[types.String] {
			return
		}
	}
	t.takeAddress(value)
}

func hasPointerReceiver(function *types.Func) bool {
	if receiver := function.Signature().Recv(); receiver != nil {
		_, isPointer := receiver.Type().Underlying().(*types.Pointer)
		return isPointer
	}
	return false
}

func (t *translator) calleeName(call *ast.CallExpr) string {
	return calls.FullName(calls.Callee(call, t.info))
}

func (t *translator) call(expr *ast.CallExpr, operands []ast.Expr) (Int, bool) {
	if t.calleeName(expr) == "recover" {
		t.innermost().RecoversOrTestsFlag = true
	}
	callee := t.info.Types[expr.Fun]
	if callee.IsType() && calls.IsError(callee.Type) && len(expr.Args) == 1 {
		return t.value(expr.Args[0]), true // A conversion gives the same error another type.
	}
	// What errors.AsType returns isn't a failure of its own, but the answer to a test.
	if callee.IsType() || callee.IsBuiltin() || t.calleeName(expr) == "errors.AsType" {
		return 0, false
	}

	if !t.canFail(expr) {
		return 0, false
	}
	return t.failingCall(expr, t.operands(operands...)), true
}

func (t *translator) canFail(call *ast.CallExpr) bool {
	return len(calls.ErrorResults(t.info.TypeOf(call))) > 0
}

func (t *translator) failingCall(expr *ast.CallExpr, operands []Int) Int {
	return add[Expression](&t.out.Code.Expressions, ExpressionCall{Call{
		Name:         quote(expr.Fun),
		ListNames:    calls.ListNames(expr, t.info),
		At:           t.at(expr.Pos()),
		Operands:     operands,
		ErrorResults: calls.ErrorResults(t.info.TypeOf(expr)),
		IsRoutine:    calls.IsRoutine(expr, t.info),
	}})
}

// invoke translates the call of a literal that runs on the spot.
func (t *translator) invoke(call *ast.CallExpr, literal *ast.FuncLit) Int {
	operands := t.operands(call.Args...)
	id := t.literal(literal)
	caller, callee := t.innermost(), t.out.Code.Functions[id]
	caller.HasPanic = caller.HasPanic || callee.HasPanic
	caller.RecoversOrTestsFlag = caller.RecoversOrTestsFlag || callee.RecoversOrTestsFlag
	operands = append(operands, add[Expression](&t.out.Code.Expressions, ExpressionInvoked{id}))
	if t.canFail(call) {
		return t.failingCall(call, operands)
	}
	return add[Expression](&t.out.Code.Expressions, ExpressionOther{operands})
}

// stop translates a call that never returns.
func (t *translator) stop(call *ast.CallExpr, operands []ast.Expr) (Stop, bool) {
	runsDeferred, stops := t.helpers.Stops(calls.Callee(call, t.info))
	if !stops {
		return Stop{}, false
	}
	stop := Stop{At: t.at(call.Pos()), Name: quote(call.Fun), RunsDeferred: runsDeferred}
	t.innermost().HasPanic = t.innermost().HasPanic || stop.RunsDeferred
	if t.mayWait(call) {
		stop.Operands = t.wait(operands...)
	} else {
		stop.Operands = t.uses(operands...)
	}
	return stop, true
}

// laterCall translates the call in a go or a defer statement.
func (t *translator) laterCall(call *ast.CallExpr, operands []ast.Expr) Int {
	if id, isEssential := t.call(call, operands); isEssential {
		return id
	}
	return t.uses(operands...)
}

// Conditions

// constant returns nil unless an expression's value is known. That of a constant from C isn't, and
// go/types takes any comparison with one to be false.
func (t *translator) constant(expr ast.Expr) constant.Value {
	if t.info.Types[expr].Value == nil {
		return nil
	}
	for node := range ast.Preorder(expr) {
		part, _ := node.(ast.Expr)
		if value := t.info.Types[part].Value; value != nil && value.Kind() == constant.Unknown {
			return nil
		}
	}
	return t.info.Types[expr].Value
}

func (t *translator) condition(expr ast.Expr) Int {
	expr = ast.Unparen(expr)
	unary, _ := expr.(*ast.UnaryExpr)
	binary, _ := expr.(*ast.BinaryExpr)
	var condition Condition
	switch value, isKnown := t.truth(expr); {
	case isKnown:
		condition = ConditionConstant{value}
	case unary != nil && unary.Op == token.NOT:
		condition = ConditionNegation{t.condition(unary.X)}
	case binary != nil && binary.Op == token.LAND:
		condition = ConditionBoth{t.condition(binary.X), t.condition(binary.Y)}
	case binary != nil && binary.Op == token.LOR:
		condition = ConditionEither{t.condition(binary.X), t.condition(binary.Y)}
	default:
		test := Test{
			At:       t.at(expr.Pos()),
			Question: QuestionIsTrue{quote(expr)},
			Operand:  t.uses(expr),
			Subject:  SubjectOther{},
		}
		if isSetWhen, ok := t.flagTest(expr); ok {
			t.innermost().RecoversOrTestsFlag, test.Subject = true, SubjectFlag{isSetWhen}
		} else if tested := t.comparedWithNil(binary); t.isRecovered(tested) {
			test.Subject = SubjectPanic{binary.Op == token.NEQ}
		} else if mention, ok := t.mention(tested, true); ok {
			test.NilCheck = &NilCheck{Variable: mention.Variable, IsNilWhen: binary.Op == token.EQL}
		}
		condition = ConditionLeaf{test}
	}
	return add(&t.out.Code.Conditions, condition)
}

// truth returns an expression's value, if it's a Boolean constant.
func (t *translator) truth(expr ast.Expr) (value, ok bool) {
	if known := t.constant(expr); known != nil && known.Kind() == constant.Bool {
		return constant.BoolVal(known), true
	}
	return false, false
}

// flagTest says whether a Boolean expression only asks if an enclosing function's flag is set, and
// which of its values means that it is.
func (t *translator) flagTest(expr ast.Expr) (isSetWhen, ok bool) {
	switch expr := ast.Unparen(expr).(type) {
	case *ast.Ident:
		return true, t.innermost().captures(t.info.Uses[expr])
	case *ast.UnaryExpr:
		isSetWhen, ok = t.flagTest(expr.X)
		return !isSetWhen, ok && expr.Op == token.NOT
	case *ast.BinaryExpr:
		tested, other := expr.X, expr.Y
		if _, isTurned := t.truth(tested); isTurned {
			tested, other = other, tested
		}
		if value, isKnown := t.truth(other); isKnown && (expr.Op == token.EQL || expr.Op == token.NEQ) {
			isSetWhen, ok = t.flagTest(tested)
			return (isSetWhen == value) == (expr.Op == token.EQL), ok
		}
	}
	return false, false
}

// comparedWithNil returns the other side of a comparison with nil, if it is one.
func (t *translator) comparedWithNil(comparison *ast.BinaryExpr) ast.Expr {
	switch {
	case comparison != nil && t.info.Types[comparison.X].IsNil():
		return comparison.Y
	case comparison != nil && t.info.Types[comparison.Y].IsNil():
		return comparison.X
	}
	return nil
}

func (t *translator) isRecovered(value ast.Expr) bool {
	switch value := ast.Unparen(value).(type) {
	case *ast.Ident:
		return t.recovered[t.info.Uses[value]]
	case *ast.CallExpr:
		return t.calleeName(value) == "recover"
	}
	return false
}

func (t *translator) noteRecovered(target ast.Expr, values []ast.Expr) {
	name, _ := target.(*ast.Ident)
	if object := t.info.ObjectOf(name); object != nil && len(values) == 1 {
		t.recovered[object] = t.isRecovered(values[0])
	}
}

// Statements

func (t *translator) block(block *ast.BlockStmt) Block {
	return Block{Statements: t.statements(block.List...), End: t.at(block.Rbrace)}
}

func (t *translator) statements(list ...ast.Stmt) (ids []Int) {
	for _, statement := range list {
		for _, translated := range t.statement(statement, nil) {
			ids = append(ids, add(&t.out.Code.Statements, translated))
		}
	}
	return ids
}

func (t *translator) statement(statement ast.Stmt, label *string) []Statement {
	switch s := statement.(type) {
	case nil, *ast.EmptyStmt:
		return nil
	case *ast.ExprStmt:
		return []Statement{StatementEvaluate{t.value(s.X)}}
	case *ast.SendStmt:
		return []Statement{StatementEvaluate{t.wait(s.Chan, s.Value)}}
	case *ast.IncDecStmt:
		return []Statement{StatementEvaluate{t.uses(s.X)}}
	case *ast.GoStmt:
		operands := append([]ast.Expr{s.Call.Fun}, s.Call.Args...)
		return []Statement{StatementLaunch{t.laterCall(s.Call, operands)}}
	case *ast.DeferStmt:
		return []Statement{StatementPostpone{t.postpone(s)}}
	case *ast.AssignStmt:
		if s.Tok != token.ASSIGN && s.Tok != token.DEFINE {
			return []Statement{StatementEvaluate{t.uses(s.Lhs[0], s.Rhs[0])}}
		}
		t.noteRecovered(s.Lhs[0], s.Rhs)
		return []Statement{StatementAssign{Assignment{t.targets(s.Lhs...), t.values(s.Rhs)}}}
	case *ast.DeclStmt:
		return t.variableSpecs(s.Decl.(*ast.GenDecl))
	case *ast.BlockStmt:
		return []Statement{StatementBlock{t.block(s)}}
	case *ast.IfStmt:
		return t.scoped(s, t.statements(s.Init), StatementBranch{If{
			Condition: t.condition(s.Cond),
			Then:      t.block(s.Body),
			Otherwise: t.statements(s.Else),
		}})
	case *ast.ForStmt:
		return t.forLoop(s, label)
	case *ast.RangeStmt:
		return t.rangeLoop(s, label)
	case *ast.SwitchStmt:
		return t.valueSwitch(s, label)
	case *ast.TypeSwitchStmt:
		return t.typeSwitch(s, label)
	case *ast.SelectStmt:
		return t.selectSwitch(s, label)
	case *ast.LabeledStmt:
		if s.Label.Name == "_" {
			return t.statement(s.Stmt, nil)
		}
		marker := StatementLabel{Label{Name: s.Label.Name, At: t.at(s.Pos())}}
		return append([]Statement{marker}, t.statement(s.Stmt, &s.Label.Name)...)
	case *ast.BranchStmt:
		return t.jump(s)
	case *ast.ReturnStmt:
		return []Statement{StatementLeave{t.leave(s)}}
	}
	panic(fmt.Sprintf("unknown statement %T", statement))
}

// scoped wraps a statement and its setup in the implicit block that Go puts around them.
func (t *translator) scoped(whole ast.Stmt, setup []Int, statement Statement) []Statement {
	statements := append(setup, add(&t.out.Code.Statements, statement))
	return []Statement{StatementBlock{Block{Statements: statements, End: t.at(whole.End() - 1)}}}
}

func (t *translator) evaluate(exprs ...ast.Expr) Int {
	return add[Statement](&t.out.Code.Statements, StatementEvaluate{t.uses(exprs...)})
}

// beginWith has a block start by assigning to targets. Their values don't come from a call.
func (t *translator) beginWith(block *Block, targets []Target) {
	assignment := Assignment{Targets: targets, Values: []Int{t.uses()}}
	id := add[Statement](&t.out.Code.Statements, StatementAssign{assignment})
	block.Statements = slices.Insert(block.Statements, 0, id)
}

// loop leaves out the condition.
func (t *translator) loop(whole ast.Stmt, body *ast.BlockStmt, label *string) Loop {
	before := t.innermost().errorDefers
	loop := Loop{Label: label, At: t.at(whole.Pos()), Body: t.block(body)}
	loop.ErrorDefers = t.innermost().errorDefers - before
	return loop
}

func (t *translator) forLoop(s *ast.ForStmt, label *string) []Statement {
	setup := t.statements(s.Init)
	loop := t.loop(s, s.Body, label)
	loop.Post = t.statements(s.Post)
	if s.Cond == nil {
		loop.Condition = add[Condition](&t.out.Code.Conditions, ConditionConstant{true})
	} else {
		loop.Condition = t.condition(s.Cond)
	}
	return t.scoped(s, setup, StatementRepeat{loop})
}

func (t *translator) rangeLoop(s *ast.RangeStmt, label *string) []Statement {
	setup := t.evaluate(s.X)
	var targets []Target
	for _, variable := range []ast.Expr{s.Key, s.Value} {
		if variable != nil {
			targets = append(targets, t.targets(variable)...)
		}
	}
	loop := t.loop(s, s.Body, label)
	t.beginWith(&loop.Body, targets)
	hasItem := Test{
		At:       t.at(s.Pos()),
		Question: QuestionHasItem{quote(s.X)},
		Operand:  t.uses(),
		Subject:  SubjectOther{},
	}
	var after []Statement
	if t.mayWait(s) {
		// An iterator's code runs before each turn, and after a break too.
		hasItem.Operand, after = t.wait(), []Statement{StatementEvaluate{t.wait()}}
	}
	loop.Condition = add[Condition](&t.out.Code.Conditions, ConditionLeaf{hasItem})
	return append(t.scoped(s, []Int{setup}, StatementRepeat{loop}), after...)
}

// clause translates a case that may be chosen once exprs are evaluated, or else a default.
func (t *translator) clause(whole ast.Stmt, exprs []ast.Expr, body []ast.Stmt) Clause {
	clause := Clause{
		At:    t.at(whole.Pos()),
		Title: "default",
		Guard: GuardOtherwise{},
		Body:  Block{Statements: t.statements(body...), End: t.at(whole.End() - 1)},
	}
	if len(exprs) > 0 {
		clause.Title, clause.Guard = "case "+quote(exprs[0]), GuardMayMatch{[]Int{t.uses()}}
	}
	if len(exprs) > 1 {
		clause.Title += ", …"
	}
	return clause
}

func (t *translator) valueSwitch(s *ast.SwitchStmt, label *string) []Statement {
	setup := t.statements(s.Init)
	tagVaries := s.Tag != nil && t.varies(s.Tag)
	if tagVaries {
		setup = append(setup, t.evaluate(s.Tag))
	}
	flag, isOnFlag := t.flagSwitch(s)
	if isOnFlag {
		t.innermost().RecoversOrTestsFlag = true
	}
	matchesTag := func(value ast.Expr) Int { return t.matches(value, s.Tag) }
	matchesFlag := func(value ast.Expr) Int { return t.matchesFlag(value, flag) }
	choice := Switch{Label: label, At: t.at(s.Pos())}
	for _, statement := range s.Body.List {
		c := statement.(*ast.CaseClause)
		clause := t.clause(c, c.List, c.Body)
		switch {
		case len(c.List) == 0: // It's the default.
		case !tagVaries:
			clause.Guard = GuardHolds{t.anyOf(c.List, matchesTag)}
		case isOnFlag && t.isConstantCase(c):
			clause.Guard = GuardHolds{t.anyOf(c.List, matchesFlag)}
		default:
			clause.Guard = GuardMayMatch{t.values(c.List)}
		}
		choice.Clauses = append(choice.Clauses, clause)
	}
	return t.scoped(s, setup, StatementChoose{choice})
}

func (t *translator) varies(expr ast.Expr) bool { return t.constant(expr) == nil }

func (t *translator) isConstantCase(c *ast.CaseClause) bool {
	return len(c.List) > 0 && !slices.ContainsFunc(c.List, t.varies)
}

// A flagSwitch is a switch whose tag tests an outer flag.
type flagSwitch struct {
	at        Position // of the tag
	isSetWhen bool     // as flagTest gives it for the tag
	first     ast.Expr // the first value of its first constant case, if it has one
}

func (t *translator) flagSwitch(s *ast.SwitchStmt) (flagSwitch, bool) {
	isSetWhen, ok := t.flagTest(s.Tag)
	if !ok || !isBoolean(t.info.TypeOf(s.Tag)) {
		return flagSwitch{}, false
	}
	flag := flagSwitch{at: t.at(s.Tag.Pos()), isSetWhen: isSetWhen}
	for _, statement := range s.Body.List {
		if c := statement.(*ast.CaseClause); t.isConstantCase(c) {
			flag.first = c.List[0]
			break
		}
	}
	return flag, true
}

// matchesFlag returns the condition for one value of a constant case. Only the switch's first is a
// test, since the tag has the other value on any path that gets past it.
func (t *translator) matchesFlag(value ast.Expr, flag flagSwitch) Int {
	firstTruth, _ := t.truth(flag.first)
	if value != flag.first {
		truth, _ := t.truth(value)
		return add[Condition](&t.out.Code.Conditions, ConditionConstant{truth != firstTruth})
	}
	return add[Condition](&t.out.Code.Conditions, ConditionLeaf{Test{
		At:       flag.at,
		Question: QuestionMatchesCase{},
		Operand:  t.uses(),
		Subject:  SubjectFlag{firstTruth == flag.isSetWhen},
	}})
}

// isBoolean includes a type parameter that only allows such types, and leaves out interfaces.
func isBoolean(kind types.Type) bool {
	return kind != nil && types.AssignableTo(types.Typ[types.UntypedBool], kind) &&
		!types.AssignableTo(types.Typ[types.UntypedNil], kind)
}

// anyOf returns the condition that one of a case's values matches.
func (t *translator) anyOf(values []ast.Expr, matches func(ast.Expr) Int) Int {
	condition := matches(values[0])
	for _, next := range values[1:] {
		either := ConditionEither{condition, matches(next)}
		condition = add[Condition](&t.out.Code.Conditions, either)
	}
	return condition
}

// matches returns the condition for one of a case's values, if the tag is constant or left out.
func (t *translator) matches(value, tag ast.Expr) Int {
	if tag == nil || t.constant(tag) == constant.MakeBool(true) {
		return t.condition(value)
	}
	if known := t.constant(value); known != nil {
		isEqual := constant.Compare(known, token.EQL, t.constant(tag))
		return add[Condition](&t.out.Code.Conditions, ConditionConstant{isEqual})
	}
	inParentheses := &ast.ParenExpr{Lparen: value.Pos(), X: value}
	return t.condition(&ast.BinaryExpr{X: inParentheses, Op: token.EQL, Y: tag})
}

func (t *translator) typeSwitch(s *ast.TypeSwitchStmt, label *string) []Statement {
	setup := append(t.statements(s.Init), t.evaluate(rightSide(s.Assign)))
	choice := Switch{Label: label, At: t.at(s.Pos())}
	for _, statement := range s.Body.List {
		c := statement.(*ast.CaseClause)
		clause := t.clause(c, c.List, c.Body)
		if id, ok := t.variable(t.info.Implicits[c]); ok {
			t.beginWith(&clause.Body, []Target{{Place: PlaceNewVariable{id}, At: clause.At}})
		}
		choice.Clauses = append(choice.Clauses, clause)
	}
	return t.scoped(s, setup, StatementChoose{choice})
}

// selectSwitch evaluates every case's channel and value before it chooses one, as Go does.
func (t *translator) selectSwitch(s *ast.SelectStmt, label *string) []Statement {
	var setup []Int
	choice := Switch{Label: label, At: t.at(s.Pos()), IsSelect: true}
	for _, statement := range s.Body.List {
		c := statement.(*ast.CommClause)
		var exprs []ast.Expr
		if send, ok := c.Comm.(*ast.SendStmt); ok {
			exprs = []ast.Expr{&ast.BinaryExpr{X: send.Chan, Op: token.ARROW, Y: send.Value}}
		} else if c.Comm != nil {
			exprs = []ast.Expr{rightSide(c.Comm)}
		}
		setup = append(setup, t.evaluate(exprs...))
		clause := t.clause(c, exprs, c.Body)
		if receive, ok := c.Comm.(*ast.AssignStmt); ok {
			t.beginWith(&clause.Body, t.targets(receive.Lhs...))
		}
		choice.Clauses = append(choice.Clauses, clause)
	}
	setup = append(setup, add[Statement](&t.out.Code.Statements, StatementEvaluate{t.wait()}))
	return t.scoped(s, setup, StatementChoose{choice})
}

// rightSide returns x, from either of the statements `v := x` and `x`.
func rightSide(statement ast.Stmt) ast.Expr {
	if assignment, ok := statement.(*ast.AssignStmt); ok {
		return assignment.Rhs[0]
	}
	return statement.(*ast.ExprStmt).X
}

func (t *translator) jump(s *ast.BranchStmt) []Statement {
	var label *string
	if s.Label != nil {
		label = &s.Label.Name
	}
	jump := Jump{At: t.at(s.Pos())}
	switch s.Tok {
	case token.BREAK:
		jump.Destination = DestinationBreakOut{label}
	case token.CONTINUE:
		jump.Destination = DestinationNextTurn{label}
	case token.FALLTHROUGH:
		jump.Destination = DestinationNextClause{}
	case token.GOTO:
		jump.Destination = DestinationGoto{*label}
		t.innermost().HasGoto = true
	}
	return []Statement{StatementJump{jump}}
}

func (t *translator) postpone(s *ast.DeferStmt) Defer {
	t.innermost().HasDefer = true
	statement := Defer{At: t.at(s.Pos()), MayWait: t.mayWait(s.Call)}
	var operands []ast.Expr
	if literal, ok := ast.Unparen(s.Call.Fun).(*ast.FuncLit); ok {
		id := t.literal(literal)
		statement.Literal = &id
		t.innermost().HasPanic = t.innermost().HasPanic || t.out.Code.Functions[id].HasPanic
	} else {
		operands = append(operands, s.Call.Fun)
	}
	for _, argument := range s.Call.Args {
		if unary, ok := ast.Unparen(argument).(*ast.UnaryExpr); ok && unary.Op == token.AND {
			if mention, ok := t.mention(unary.X, true); ok {
				t.mention(unary.X, false) // The call may assign to it too.
				t.addReader(mention.Variable, anyCode)
				statement.Pointers = append(statement.Pointers, mention)
				continue
			}
		}
		operands = append(operands, argument)
	}
	literal := statement.Literal
	if len(statement.Pointers) > 0 || literal != nil && len(t.out.Code.Functions[*literal].Captures) > 0 {
		t.innermost().errorDefers++
	}
	statement.Call = t.laterCall(s.Call, operands)
	return statement
}

func (t *translator) variableSpecs(declaration *ast.GenDecl) (statements []Statement) {
	if declaration.Tok != token.VAR {
		return nil
	}
	for _, spec := range declaration.Specs {
		spec := spec.(*ast.ValueSpec)
		t.noteRecovered(spec.Names[0], spec.Values)
		assignment := Assignment{Values: t.values(spec.Values)}
		for _, name := range spec.Names {
			assignment.Targets = append(assignment.Targets, t.targets(name)...)
		}
		statements = append(statements, StatementAssign{assignment})
	}
	return statements
}

func (t *translator) targets(exprs ...ast.Expr) (targets []Target) {
	for _, expr := range exprs {
		targets = append(targets, Target{Place: t.place(expr), At: t.at(expr.Pos())})
	}
	return targets
}

func (t *translator) place(expr ast.Expr) Place {
	if name, ok := ast.Unparen(expr).(*ast.Ident); ok {
		if name.Name == "_" {
			return PlaceBlank{}
		}
		if id, ok := t.variable(t.info.Defs[name]); ok && !calls.IsGlobal(t.info.Defs[name]) {
			return PlaceNewVariable{id}
		}
		if mention, ok := t.mention(name, false); ok {
			return PlaceVariable{mention.Variable}
		}
	}
	return PlaceElsewhere{t.uses(expr)}
}

func (t *translator) leave(s *ast.ReturnStmt) Return {
	leave := Return{At: t.at(s.Pos()), Results: Assignment{Values: t.values(s.Results)}}
	if len(s.Results) == 0 {
		return leave
	}
	results := t.innermost().signature.Results()
	for i := range results.Len() {
		target := Target{At: leave.At}
		if id, ok := t.variable(results.At(i)); ok {
			target.Place = PlaceVariable{id}
		} else {
			target.Place = PlaceElsewhere{t.uses()}
		}
		leave.Results.Targets = append(leave.Results.Targets, target)
	}
	return leave
}
