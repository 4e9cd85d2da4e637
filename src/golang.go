// The Go side of golang.stet. Its types and a main function are generated.
package main

import (
	"cmp"
	"fmt"
	"go/ast"
	"go/token"
	"go/types"
	"maps"
	"regexp"
	"slices"

	"usagepicker/src/gocheck"
	"usagepicker/src/gotypes"
)

type Checker struct{ *gocheck.Checker }

func NewChecker() *Checker { return &Checker{gocheck.NewChecker()} }

func Imports(files []SourceFile) []string { return gocheck.Imports(convertAll(files, toFile)) }

func (c *Checker) Declare(source Source) Problems {
	return Problems(c.CheckDeclarations(toSource(source)))
}

func (c *Checker) Analyze(source Source, library string) Analysis {
	checked, problems := c.CheckAll(toSource(source))
	analysis := Analysis{Problems: Problems(problems)}
	called := gotypes.NewLibrary(c.Package(library))
	for _, file := range checked.Files {
		in := &callerFile{c.Checker, checked.Info, checked.Package, called, called.SeenFrom(source.Path), file.Positions, file.Text}
		analysis.Functions = append(analysis.Functions, in.outlines(file.Syntax)...)
	}
	return analysis
}

func (c *Checker) Format(source, caller string, ownTypes []string) (string, error) {
	return c.FormatExample(source, caller, ownTypes)
}

func toSource(source Source) gocheck.Source {
	return gocheck.Source{Path: source.Path, Files: convertAll(source.Files, toFile), Imports: source.Imports, IsStandard: source.IsStandard}
}

func toFile(file SourceFile) gocheck.SourceFile { return gocheck.SourceFile(file) }

func convertAll[From, To any](items []From, convert func(From) To) []To {
	converted := make([]To, len(items))
	for at, item := range items {
		converted[at] = convert(item)
	}
	return converted
}

// Outlining functions

// A callerFile is a checked file that may call the library.
type callerFile struct {
	checker   *gocheck.Checker
	info      *types.Info
	own       *types.Package
	library   *gotypes.Library
	visible   *gotypes.Library // What the caller can write of it.
	positions *token.File
	text      []byte
}

func (f *callerFile) outlines(file *ast.File) (functions []Function) {
	add := func(signature *types.Signature, body ...ast.Stmt) {
		if f.callsLibrary(&ast.BlockStmt{List: body}) {
			o := &outliner{callerFile: f, signature: signature, symbols: map[any]int{}, roots: map[*types.Var]int{}}
			o.inferred = gotypes.InferredTypes(f.info, &ast.BlockStmt{List: body})
			o.conditions = gotypes.UnknownConditions(f.info, &ast.BlockStmt{List: body}, signature.Results())
			o.File = f.positions.Name()
			o.addBlock(o.body(signature), nil, nodesOf(body))
			functions = append(functions, o.Function)
		}
	}
	for _, declaration := range file.Decls {
		switch d := declaration.(type) {
		case *ast.FuncDecl:
			if function, ok := f.info.Defs[d.Name].(*types.Func); ok && d.Body != nil {
				add(function.Signature(), d.Body.List...)
			}
		case *ast.GenDecl:
			for _, spec := range d.Specs {
				add(new(types.Signature), &ast.DeclStmt{Decl: &ast.GenDecl{Tok: d.Tok, Specs: []ast.Spec{spec}}})
			}
		}
	}
	return functions
}

func (f *callerFile) callsLibrary(code ast.Node) bool {
	for node := range ast.Preorder(code) {
		if call, ok := node.(*ast.CallExpr); ok && f.library.IsCalledBy(f.info, call) {
			return true
		}
	}
	return false
}

// nodesOf lists what counts as a statement in an outline: there are no labels, no declarations of
// constants or types, and one statement for each line of a `var` group.
func nodesOf(statements []ast.Stmt) (nodes []ast.Node) {
	for _, statement := range statements {
		switch s := statement.(type) {
		case *ast.EmptyStmt:
		case *ast.LabeledStmt:
			nodes = append(nodes, nodesOf([]ast.Stmt{s.Stmt})...)
		case *ast.DeclStmt:
			if group := s.Decl.(*ast.GenDecl); group.Tok == token.VAR {
				for _, spec := range group.Specs {
					nodes = append(nodes, spec)
				}
			}
		default:
			nodes = append(nodes, s)
		}
	}
	return nodes
}

// An outliner builds the outline of one function.
type outliner struct {
	*callerFile
	Function
	signature         *types.Signature
	inferred          map[types.Object]types.Type
	conditions        map[ast.Expr]bool  // Those that the type checker couldn't see.
	symbols           map[any]int        // Positions in Symbols.
	roots             map[*types.Var]int // The numbers that places start with.
	starts            []token.Pos        // Where each statement starts.
	results           *types.Tuple       // Those of the function or literal that's being visited.
	breaks, continues int                // The statements that `break` and `continue` would leave.
}

func (o *outliner) addBlock(kind BlockKind, owner *int, nodes []ast.Node) int {
	block := len(o.Blocks)
	o.Blocks = append(o.Blocks, Block{Kind: kind, Owner: owner})
	for _, node := range nodes {
		o.Blocks[block].Statements = append(o.Blocks[block].Statements, len(o.Statements))
		o.addStatement(block, node)
	}
	return block
}

func (o *outliner) addStatement(block int, node ast.Node) {
	w := &writer{
		outliner: o, node: node, index: len(o.Statements), copied: node.Pos(),
		roles: map[ast.Expr]Role{}, wanted: map[ast.Expr]*types.Var{}, targets: map[ast.Expr][]ast.Expr{}, named: map[ast.Expr]int{},
	}
	o.Statements = append(o.Statements, Statement{Kind: o.kindOf(node), Block: block, End: o.positions.Offset(node.End())})
	o.starts = append(o.starts, node.Pos())

	breaks, continues := o.breaks, o.continues
	switch n := node.(type) {
	case *ast.DeferStmt:
		w.delayed = n.Call
	case *ast.GoStmt:
		w.delayed = n.Call
	case *ast.ForStmt, *ast.RangeStmt:
		o.breaks, o.continues = w.index, w.index
	case *ast.SwitchStmt, *ast.TypeSwitchStmt, *ast.SelectStmt:
		o.breaks = w.index
	case *ast.ValueSpec:
		w.code("var ")
	}
	w.visit(node)
	w.copyTo(node.End())
	if _, isElement := node.(ast.Expr); isElement {
		w.code(",")
	}
	o.breaks, o.continues = breaks, continues

	statement := &o.Statements[w.index]
	statement.Pieces, statement.Operations, statement.Assignments = w.pieces, w.operations, w.assignments
}

func (o *outliner) place(place gotypes.Place) *[]int {
	if place.Root == nil {
		return nil
	}
	if _, found := o.roots[place.Root]; !found {
		o.roots[place.Root] = len(o.roots)
	}
	numbers := append([]int{o.roots[place.Root]}, place.Fields...)
	return &numbers
}

func (o *outliner) kindOf(node ast.Node) StatementKind {
	switch n := node.(type) {
	case *ast.DeferStmt:
		return StatementKindDeferred{}
	case *ast.GoStmt:
		return StatementKindSpawned{}
	case *ast.IfStmt, *ast.SwitchStmt, *ast.TypeSwitchStmt, *ast.SelectStmt:
		return StatementKindBranch{}
	case *ast.ForStmt, *ast.RangeStmt:
		return StatementKindLooping{}
	case *ast.ReturnStmt:
		return StatementKindReturning{}
	case *ast.BranchStmt:
		switch {
		case n.Label == nil && n.Tok == token.BREAK:
			return StatementKindJump{o.breaks}
		case n.Label == nil && n.Tok == token.CONTINUE:
			return StatementKindJump{o.continues}
		case n.Tok != token.GOTO && o.info.Uses[n.Label] != nil:
			labeled, _ := slices.BinarySearch(o.starts, o.info.Uses[n.Label].Pos())
			return StatementKindFarJump{&labeled}
		}
		return StatementKindFarJump{}
	case *ast.ExprStmt:
		if call, ok := n.X.(*ast.CallExpr); ok && gotypes.Stops(call) {
			return StatementKindStopping{}
		}
	}
	return StatementKindSimple{}
}

// A writer cuts the text of one statement into pieces.
type writer struct {
	*outliner
	node        ast.Node
	index       int
	copied      token.Pos // The text before this has been dealt with.
	pieces      []Piece
	operations  []Operation
	assignments []Assignment
	roles       map[ast.Expr]Role       // For the names ahead that aren't just read.
	wanted      map[ast.Expr]*types.Var // For arguments whose own type is unknown, their parameters.
	targets     map[ast.Expr][]ast.Expr // For the values ahead that are assigned or dropped.
	named       map[ast.Expr]int        // The symbols of the names and stand-ins so far.
	delayed     *ast.CallExpr           // The call, if this is a defer or a go statement.
	success     ast.Node                // The latest branch that's taken when an error is nil.
	isTesting   bool                    // The node that's being visited is in a condition.
}

// A literal with more elements than this is made a block, so that an example can leave some out.
const shortLiteral = 4

func (w *writer) visit(node ast.Node) {
	start := len(w.pieces)
	w.noteRoles(node)
	maps.Insert(w.targets, gotypes.Targets(node))
	w.success = cmp.Or(gotypes.SuccessBranch(w.info, node), w.success)
	expression, isExpression := node.(ast.Expr)
	if !w.isTesting && (gotypes.IsCondition(w.info, node) || w.conditions[expression]) {
		w.isTesting = true
		defer func() { w.isTesting = false }()
	}
	if isExpression && (w.guess(expression) || w.standIn(expression)) {
		return
	}
	switch n := node.(type) {
	case *ast.Ident:
		w.name(n)
	case *ast.SelectorExpr:
		w.selector(n)
	case *ast.BranchStmt: // A label isn't a symbol.
	case *ast.ReturnStmt:
		w.returning(n)
	case *ast.BasicLit:
		w.replace(n.Pos(), n.End(), PieceCode{gotypes.Printable(n)})
	case *ast.BlockStmt:
		w.block(BlockKindCode{}, n.Lbrace+1, n.Rbrace, nodesOf(n.List))
	case *ast.CaseClause:
		w.clause(n, n.Colon, n.Body)
	case *ast.CommClause:
		w.clause(n, n.Colon, n.Body)
	case *ast.SwitchStmt:
		w.clauses(n, n.Body)
	case *ast.TypeSwitchStmt:
		w.clauses(n, n.Body)
	case *ast.SelectStmt:
		w.clauses(n, n.Body)
	case *ast.FuncLit:
		w.visit(n.Type)
		signature, _ := w.info.TypeOf(n).(*types.Signature)
		outer := w.results
		w.block(w.body(cmp.Or(signature, new(types.Signature))), n.Body.Lbrace+1, n.Body.Rbrace, nodesOf(n.Body.List))
		w.results = outer
	case *ast.CompositeLit:
		w.literal(n)
	case *ast.CallExpr:
		w.Statements[w.index].HasCall = true
		maps.Insert(w.wanted, gotypes.UnknownArguments(w.info, n, w.library))
		w.visitParts(n, n.End())
	case *ast.AssignStmt, *ast.RangeStmt:
		w.visitParts(n, n.End())
		markUpdates(w.pieces[start:])
	default:
		w.visitParts(n, n.End())
	}
	w.noteOperation(node, start)
	w.noteAssignments(node)
}

// visitParts visits the children of a node that start before end.
func (w *writer) visitParts(node ast.Node, end token.Pos) {
	ast.Inspect(node, func(child ast.Node) bool {
		if child != node && child != nil && child.Pos() < end {
			w.visit(child)
		}
		return child == node
	})
}

func (w *writer) clauses(statement ast.Stmt, body *ast.BlockStmt) {
	w.visitParts(statement, body.Lbrace)
	w.block(BlockKindClauses{}, body.Lbrace+1, body.Rbrace, nodesOf(body.List))
}

func (w *writer) clause(clause ast.Stmt, colon token.Pos, body []ast.Stmt) {
	w.visitParts(clause, colon)
	if variable := w.info.Implicits[clause]; variable != nil {
		w.pieces = append(w.pieces, PieceName{w.symbolOf(variable), RoleImplied})
	}
	w.block(BlockKindCode{}, colon+1, clause.End(), nodesOf(body))
}

func (w *writer) literal(literal *ast.CompositeLit) {
	w.visitParts(literal, literal.Lbrace)
	if len(literal.Elts) <= shortLiteral || !gotypes.CanOmitElements(w.info, literal, w.library) {
		for at, element := range literal.Elts {
			// Only the caller's very package may set its private fields without their keys.
			if field := gotypes.UnkeyedField(w.info, literal, at); field != nil && field.Pkg() == w.own {
				w.replace(element.Pos(), element.Pos(), PieceCode{field.Name() + ": "})
			}
			w.visit(element)
		}
		return
	}
	var elements []ast.Node
	for _, element := range literal.Elts {
		elements = append(elements, element)
	}
	w.block(BlockKindElements{}, literal.Lbrace+1, literal.Rbrace, elements)
}

func (w *writer) block(kind BlockKind, from, to token.Pos, nodes []ast.Node) {
	block := w.addBlock(kind, &w.index, nodes)
	w.Blocks[block].IsSuccess = w.success != nil && w.success.Pos() <= from && to <= w.success.End()
	w.replace(from, to, PieceBlock{block})
}

// noteOperation records a node that uses another package. Its pieces began at start.
func (w *writer) noteOperation(node ast.Node, start int) {
	note := func(at token.Pos, operation Operation) {
		// A //line comment could name a line that isn't in this file, so those are ignored.
		operation.Line = w.positions.PositionFor(at, false).Line
		operation.Offset, operation.Start, operation.End = w.positions.Offset(at), start, len(w.pieces)
		w.operations = append(w.operations, operation)
	}
	switch n := node.(type) {
	case *ast.CallExpr:
		if callee := w.library.Callee(w.info, n); callee != nil && callee.Pkg() != w.own {
			operation := Operation{
				Name:        w.library.CalleeName(w.info, n),
				Kind:        OperationKindCall,
				IsLibrary:   w.library.IsCalledBy(w.info, n),
				IsStandard:  w.checker.IsStandard(callee.Pkg()),
				IsTested:    w.isTesting,
				Waits:       n == w.delayed,
				MakesObject: gotypes.MakesObject(callee),
			}
			if gotypes.CanFail(callee) {
				operation.Error = w.errorFate(n, callee.Signature().Results())
			}
			if operation.IsLibrary {
				operation.Receiver = w.place(w.library.ObjectOf(w.info, n))
			}
			note(n.Lparen, operation)
		}
	case *ast.CompositeLit:
		if name := w.library.NameOf(w.info.TypeOf(n)); name != nil {
			note(n.Lbrace, Operation{Name: name.Name(), Kind: OperationKindLiteral, IsLibrary: true})
		}
	case *ast.AssignStmt:
		for _, target := range n.Lhs {
			selector, _ := target.(*ast.SelectorExpr)
			if field := w.info.Selections[selector]; field != nil && w.library.HasField(field.Obj()) {
				note(n.TokPos, Operation{Name: selector.Sel.Name, Kind: OperationKindSetField, IsLibrary: true})
			}
		}
	}
}

// errorFate says what the statement does with the error of a call that has these results.
func (w *writer) errorFate(call *ast.CallExpr, results *types.Tuple) ErrorFate {
	targets, isWhole := w.targets[call]
	if !isWhole {
		return ErrorFateUsed{}
	}
	if len(targets) != results.Len() || gotypes.IsBlank(targets[len(targets)-1]) {
		return ErrorFateDropped{}
	}
	var variables []int
	for at, target := range targets {
		if symbol, ok := w.named[ast.Unparen(target)]; ok && gotypes.IsError(results.At(at).Type()) {
			variables = append(variables, symbol)
		}
	}
	if len(variables) == 0 {
		return ErrorFateUsed{}
	}
	return ErrorFateAssigned{variables}
}

func (w *writer) noteAssignments(node ast.Node) {
	for place, done := range gotypes.Assigned(w.info, node) {
		if loop, ok := w.node.(*ast.ForStmt); ok && node == loop.Post {
			done = loop.End()
		}
		w.assignments = append(w.assignments, Assignment{*w.place(place), w.positions.Offset(done)})
	}
}

// replace puts pieces in the place of a stretch of the text.
func (w *writer) replace(from, to token.Pos, pieces ...Piece) {
	w.copyTo(from)
	w.pieces = append(w.pieces, pieces...)
	w.copied = to
}

// These can't match inside a string, since visit replaces every literal.
var (
	comments   = regexp.MustCompile(`//.*|/\*(?s:.*?)\*/`)
	blankLines = regexp.MustCompile(`\s*\n\s*`)
)

func (w *writer) copyTo(end token.Pos) {
	if end <= w.copied {
		return
	}
	text := string(w.text[w.positions.Offset(w.copied):w.positions.Offset(end)])
	w.code(blankLines.ReplaceAllString(comments.ReplaceAllString(text, " "), "\n"))
	w.copied = end
}

func (w *writer) code(text string) { w.pieces = append(w.pieces, PieceCode{text}) }

// Names

// noteRoles records which of a node's parts it writes to, or compares with nil.
func (w *writer) noteRoles(node ast.Node) {
	write := func(target ast.Expr, role Role) {
		for part := range gotypes.Containers(target) {
			w.roles[part] = RoleChange
		}
		w.roles[ast.Unparen(target)] = role
	}
	if compared := gotypes.ComparedWithNil(w.info, node); compared != nil {
		w.roles[compared] = RoleNilTested
	}
	switch n := node.(type) {
	case *ast.AssignStmt:
		for at, target := range n.Lhs {
			switch {
			case n.Tok == token.DEFINE && gotypes.CouldDeclare(w.info, n, at):
				write(target, RoleDeclare)
			case n.Tok == token.DEFINE || n.Tok == token.ASSIGN:
				write(target, RoleAssign)
			default:
				write(target, RoleChange)
			}
		}
	case *ast.RangeStmt:
		if n.Tok == token.ASSIGN {
			write(n.Key, RoleAssign)
			write(n.Value, RoleAssign)
		}
	case *ast.IncDecStmt:
		write(n.X, RoleChange)
	case *ast.UnaryExpr:
		if n.Op == token.AND {
			write(n.X, RoleChange)
		}
	case *ast.ExprStmt:
		// A method whose results are dropped must be called for what it does.
		if receiver := gotypes.Receiver(w.info, n.X); receiver != nil {
			write(receiver, RoleChange)
		}
	case *ast.CallExpr:
		if receiver := gotypes.Receiver(w.info, n); receiver != nil && gotypes.GivesNoValue(w.info, n) {
			write(receiver, RoleChange)
		}
		if buffer := gotypes.FilledBuffer(w.info, n); buffer != nil {
			write(buffer, RoleChange)
		}
	case *ast.Field:
		for _, name := range n.Names {
			write(name, RoleParameter)
		}
	}
}

// markUpdates changes the role of each of an assignment's targets that it also reads.
func markUpdates(assignment []Piece) {
	isRead := map[int]bool{}
	for at, piece := range slices.Backward(assignment) {
		if name, ok := piece.(PieceName); ok && name.Role != RoleAssign {
			isRead[name.Symbol] = true
		} else if ok && isRead[name.Symbol] {
			assignment[at] = PieceName{name.Symbol, RoleUpdate}
		}
	}

	// An example doesn't read what's hidden, so there it's the hidden name that's marked.
	isAssigned := map[int]bool{}
	for at, piece := range assignment {
		if name, ok := piece.(PieceName); ok && name.Role == RoleAssign {
			isAssigned[name.Symbol] = true
		} else if hidden, ok := piece.(PieceHidden); ok && isAssigned[hidden.Symbol] {
			assignment[at] = PieceHidden{hidden.Symbol, RoleUpdate}
		}
	}
}

// reading returns the role of a name that's only read.
func (w *writer) reading() Role {
	if w.isTesting {
		return RoleTested
	}
	return RoleRead
}

// standIn puts a variable in the place of an expression that means nothing outside the caller, and
// reports whether it did.
func (w *writer) standIn(expression ast.Expr) bool {
	replace := func(end token.Pos, place gotypes.Place, name string, t types.Type, role Role) bool {
		key := [2]string{types.ExprString(expression), types.TypeString(t, nil)}
		if place.Root != nil { // A field is the same one, however many embedded ones are written.
			key[0] = fmt.Sprint(*w.place(place))
		}
		symbol := w.symbol(key, func() Symbol { return w.variable(gotypes.VariableName(name), SymbolKindStandIn{}, t) })
		w.replace(expression.Pos(), end, PieceName{symbol, cmp.Or(role, w.reading())})
		if end == expression.End() {
			w.named[expression] = symbol
		}
		return true
	}

	if name, ok := gotypes.WithoutTypeArguments(expression).(*ast.Ident); ok {
		if function, ok := w.info.Uses[name].(*types.Func); ok && function.Pkg() == w.own {
			return replace(expression.End(), gotypes.Place{}, name.Name, cmp.Or(w.info.Instances[name].Type, function.Type()), RoleRead)
		}
	}
	selector, _ := expression.(*ast.SelectorExpr)
	selection := w.info.Selections[selector]
	if selection == nil || !w.comesFromOutside(selector.X) {
		return false
	}
	if selection.Obj().Pkg() == w.own {
		return replace(selector.End(), gotypes.PlaceOf(w.info, selector), selector.Sel.Name, cmp.Or(w.info.TypeOf(selector), selection.Type()), w.roles[selector])
	}
	if field, path := gotypes.EmbeddedField(selection, w.own); field != nil {
		return replace(selector.X.End(), gotypes.PlaceOf(w.info, selector.X).Within(path), field.Name(), field.Type(), w.roles[selector.X])
	}
	return false
}

// guess puts a variable of the parameter's type in the place of an argument whose own type is
// unknown, and reports whether it did.
func (w *writer) guess(argument ast.Expr) bool {
	variable, _ := argument.(*ast.Ident)
	parameter := w.wanted[argument]
	if parameter == nil || w.inferred[w.info.Uses[variable]] != nil || w.callsLibrary(argument) {
		return false
	}
	var key any = argument // Two calls or literals are two values, even if they're written alike.
	if root := gotypes.RootName(argument); root != nil {
		key = [3]any{w.info.Uses[root], types.ExprString(argument), types.TypeString(parameter.Type(), nil)}
	}
	symbol := w.symbol(key, func() Symbol {
		return w.guessed(gotypes.VariableName(gotypes.ArgumentName(argument, parameter)), SymbolKindStandIn{}, parameter.Type())
	})
	w.replace(argument.Pos(), argument.End(), append(w.hiddenIn(argument), PieceName{symbol, RoleRead})...)
	return true
}

// hiddenIn returns a hidden piece for each name and stand-in that an argument would have had.
func (w *writer) hiddenIn(argument ast.Expr) (hidden []Piece) {
	scratch := *w
	scratch.pieces, scratch.wanted = nil, nil
	ast.Inspect(argument, func(node ast.Node) bool {
		expression, _ := node.(ast.Expr)
		if gotypes.RootName(expression) == nil {
			return true
		}
		scratch.visit(expression)
		return false
	})
	for _, piece := range scratch.pieces {
		if name, ok := piece.(PieceName); ok {
			hidden = append(hidden, PieceHidden{name.Symbol, w.reading()})
		}
	}
	return hidden
}

// comesFromOutside reports whether an expression is a receiver, a parameter or a global, or a field
// of one. The fields of a local variable are left alone, since an example may show it being made.
func (w *writer) comesFromOutside(expression ast.Expr) bool {
	variable, ok := w.info.Uses[gotypes.RootName(expression)].(*types.Var)
	return ok && (variable.Parent() == w.own.Scope() ||
		variable == w.signature.Recv() ||
		slices.Contains(slices.Collect(w.signature.Params().Variables()), variable))
}

func (w *writer) name(name *ast.Ident) {
	object, role := w.info.Uses[name], w.reading()
	if object == nil {
		defined, isDefinition := w.info.Defs[name]
		if name.Name == "_" || isDefinition && defined == nil {
			return // The second is a type switch's variable, which each case declares.
		}
		object, role = defined, RoleDeclare
	}
	switch {
	case gotypes.IsMember(object):
	case object != nil && object.Pkg() != nil && object.Pkg() != w.own: // It came by a dot import.
		w.replace(name.Pos(), name.End(), w.reference(object)...)
	default:
		w.replace(name.Pos(), name.End(), PieceName{w.symbolOf(object), cmp.Or(w.roles[name], role)})
		if object != nil { // All undefined names share a symbol.
			w.named[name] = w.symbolOf(object)
		}
	}
}

func (w *writer) selector(selector *ast.SelectorExpr) {
	w.visit(selector.X)
	if w.info.Uses[selector.Sel] == nil {
		w.name(selector.Sel)
	}
}

// returning spells out a bare return, since an example's results have no names.
func (w *writer) returning(statement *ast.ReturnStmt) {
	w.visitParts(statement, statement.End())
	if len(statement.Results) > 0 {
		return
	}
	w.copyTo(statement.End())
	for at := range w.results.Len() {
		w.code(separator(at))
		if result := w.results.At(at); result.Name() == "_" {
			w.pieces = append(w.pieces, w.zeroValue(result.Type())...)
		} else {
			w.pieces = append(w.pieces, w.reference(result)...)
		}
	}
}

func separator(at int) string {
	if at == 0 {
		return " "
	}
	return ", "
}

// body describes the function whose body is visited next.
func (o *outliner) body(signature *types.Signature) BlockKind {
	o.results = signature.Results()
	var results Results
	for at := range o.results.Len() {
		t := o.results.At(at).Type()
		results.Types = append(append(results.Types, PieceCode{separator(at)}), o.spell(o.visible.Type(t))...)
		results.ZeroValues = append(append(results.ZeroValues, PieceCode{separator(at)}), o.zeroValue(t)...)
	}
	return BlockKindBody{results}
}

func (o *outliner) zeroValue(t types.Type) []Piece { return o.spell(o.visible.ZeroValue(t)) }

// spell turns words into pieces.
func (o *outliner) spell(words gotypes.Words) (pieces []Piece) {
	for _, word := range words {
		switch {
		case word.IsInvalid:
			pieces = append(pieces, PieceName{o.symbolOf(nil), RoleRead})
		case word.Object == nil || gotypes.IsMember(word.Object):
			pieces = append(pieces, PieceCode{word.Text})
		default:
			pieces = append(pieces, o.reference(word.Object)...)
		}
	}
	return pieces
}

// reference returns the pieces that name an object, from whatever package.
func (o *outliner) reference(object types.Object) []Piece {
	if object.Pkg() == nil || object.Pkg() == o.own {
		return []Piece{PieceName{o.symbolOf(object), RoleRead}}
	}
	return []Piece{PieceName{o.packageSymbol(object.Pkg()), RoleRead}, PieceCode{"." + object.Name()}}
}

// symbol returns the position of the symbol that has this key, and adds it if it's new.
func (o *outliner) symbol(key any, describe func() Symbol) int {
	at, found := o.symbols[key]
	if !found {
		// Its place is taken first, since a type's declaration may name that type.
		at = len(o.Symbols)
		o.symbols[key] = at
		o.Symbols = append(o.Symbols, Symbol{})
		described := describe()
		o.Symbols[at] = described
	}
	return at
}

func (o *outliner) packageSymbol(imported *types.Package) int {
	return o.symbol(imported, func() Symbol {
		if o.checker.Package(imported.Path()) != imported {
			return Symbol{Kind: SymbolKindUnknown{}}
		}
		isFamiliar := imported == o.library.Package || o.checker.IsStandard(imported)
		return Symbol{Name: imported.Name(), Kind: SymbolKindPackage{imported.Path(), isFamiliar}}
	})
}

func (o *outliner) symbolOf(object types.Object) int {
	if name, ok := object.(*types.PkgName); ok {
		return o.packageSymbol(name.Imported())
	}
	return o.symbol(object, func() Symbol {
		switch {
		case object == nil:
			return Symbol{Kind: SymbolKindUnknown{}}
		case object.Pkg() == nil:
			return Symbol{Name: object.Name(), Kind: SymbolKindBuiltin{}}
		}
		switch object := object.(type) {
		case *types.Const:
			return o.declared(object.Name(), SymbolKindConstant{}, o.visible.Constant(object))
		case *types.TypeName:
			if object.Parent() == o.own.Scope() {
				return Symbol{Name: object.Name(), Kind: SymbolKindOwnType{}}
			}
			if parameter, ok := object.Type().(*types.TypeParam); ok && !object.IsAlias() {
				return o.declared(object.Name(), SymbolKindTypeParameter{}, o.visible.Type(parameter.Constraint()))
			}
			return o.declared(object.Name(), SymbolKindLocalType{}, o.visible.Definition(object))
		}
		if inferred := o.inferred[object]; inferred != nil {
			return o.guessed(object.Name(), SymbolKindVariable{}, inferred)
		}
		return o.variable(object.Name(), SymbolKindVariable{}, object.Type())
	})
}

func (o *outliner) variable(name string, kind SymbolKind, t types.Type) Symbol {
	symbol := o.declared(name, kind, o.visible.Type(t))
	symbol.IsError = gotypes.IsError(t)
	return symbol
}

func (o *outliner) guessed(name string, kind SymbolKind, t types.Type) Symbol {
	symbol := o.variable(name, kind, t)
	symbol.IsGuess = true
	return symbol
}

func (o *outliner) declared(name string, kind SymbolKind, words gotypes.Words) Symbol {
	switch {
	case !words.AreKnown():
		return Symbol{Name: name, Kind: SymbolKindUnknown{}}
	case !words.AreVisibleFrom(o.own):
		return Symbol{Name: name, Kind: kind}
	}
	declaration := o.spell(words)
	return Symbol{Name: name, Kind: kind, Declaration: &declaration}
}
