// The Go side of golang.stet. Its types and a main function are generated.
package main

import (
	"cmp"
	"fmt"
	"go/ast"
	"go/token"
	"go/types"
	"maps"
	"regexp"
	"slices"
	"strings"

	"usagepicker/src/gocheck"
	"usagepicker/src/gotypes"
)

type Checker struct{ *gocheck.Checker }

func NewChecker() *Checker { return &Checker{gocheck.NewChecker()} }

func Imports(files []SourceFile) []string { return gocheck.Imports(convertAll(files, toFile)) }

func (c *Checker) Declare(source Source) Problems {
	return Problems(c.CheckDeclarations(toSource(source)))
}

func (c *Checker) Analyze(source Source, library string) Analysis {
	checked, problems := c.CheckAll(toSource(source))
	analysis := Analysis{Problems: Problems(problems)}
	called := gotypes.NewLibrary(c.Package(library))
	for _, file := range checked.Files {
		in := &callerFile{c.Checker, checked.Info, checked.Package, called, called.SeenFrom(source.Path), file.Positions, file.Text}
		analysis.Functions = append(analysis.Functions, in.outlines(file.Syntax)...)
	}
	return analysis
}

func (c *Checker) Format(source, caller string, ownTypes []string) (string, error) {
	return c.FormatExample(source, caller, ownTypes)
}

func toSource(source Source) gocheck.Source {
	return gocheck.Source{Path: source.Path, Files: convertAll(source.Files, toFile), Imports: source.Imports, IsStandard: source.IsStandard}
}

func toFile(file SourceFile) gocheck.SourceFile { return gocheck.SourceFile(file) }

func convertAll[From, To any](items []From, convert func(From) To) []To {
	converted := make([]To, len(items))
	for at, item := range items {
		converted[at] = convert(item)
	}
	return converted
}

// Outlining functions

// A callerFile is a checked file that may call the library.
type callerFile struct {
	checker   *gocheck.Checker
	info      *types.Info
	own       *types.Package
	library   *gotypes.Library
	visible   *gotypes.Library // What the caller can write of it.
	positions *token.File
	text      []byte
}

func (f *callerFile) outlines(file *ast.File) (functions []Function) {
	add := func(signature *types.Signature, body ...ast.Stmt) {
		if f.callsLibrary(&ast.BlockStmt{List: body}) {
			functions = append(functions, f.outline(signature, &ast.BlockStmt{List: body}))
		}
	}
	for _, declaration := range file.Decls {
		switch d := declaration.(type) {
		case *ast.FuncDecl:
			if function, ok := f.info.Defs[d.Name].(*types.Func); ok && d.Body != nil {
				add(function.Signature(), d.Body.List...)
			}
		case *ast.GenDecl:
			for _, spec := range d.Specs {
				add(new(types.Signature), &ast.DeclStmt{Decl: &ast.GenDecl{Tok: d.Tok, Specs: []ast.Spec{spec}}})
			}
		}
	}
	return functions
}

func (f *callerFile) callsLibrary(code ast.Node) bool {
	for node := range ast.Preorder(code) {
		if call, ok := node.(*ast.CallExpr); ok && f.library.IsCalledBy(f.info, call) {
			return true
		}
	}
	return false
}

// nodesOf lists what counts as a statement in an outline: there are no labels, no declarations of
// constants or types, and one statement for each line of a `var` group.
func nodesOf(statements []ast.Stmt) (nodes []ast.Node) {
	for _, statement := range statements {
		switch s := statement.(type) {
		case *ast.EmptyStmt:
		case *ast.LabeledStmt:
			nodes = append(nodes, nodesOf([]ast.Stmt{s.Stmt})...)
		case *ast.DeclStmt:
			if group := s.Decl.(*ast.GenDecl); group.Tok == token.VAR {
				for _, spec := range group.Specs {
					nodes = append(nodes, spec)
				}
			}
		default:
			nodes = append(nodes, s)
		}
	}
	return nodes
}

// An outliner builds the outline of one function.
type outliner struct {
	*callerFile
	signature  *types.Signature
	conditions map[ast.Expr]bool // Those that the type checker couldn't see.
	symbols    *symbolTable
	places     placeNumbers
	statements []Statement
	starts     []token.Pos // Where each statement starts.
	blocks     []Block
}

// exits says where the statements that leave a block would lead.
type exits struct {
	results           *types.Tuple // Those of the innermost function or literal.
	breaks, continues int          // The statements that `break` and `continue` would leave.
}

func (f *callerFile) outline(signature *types.Signature, body *ast.BlockStmt) Function {
	o := &outliner{
		callerFile: f,
		signature:  signature,
		conditions: gotypes.UnknownConditions(f.info, body, signature.Results()),
		symbols:    &symbolTable{callerFile: f, inferred: gotypes.InferredTypes(f.info, body), byKey: map[any]int{}},
		places:     placeNumbers{},
	}
	results := signature.Results()
	o.addBlock(Block{Kind: BlockKindBody{o.symbols.results(results)}}, nodesOf(body.List), exits{results: results})
	return Function{File: f.positions.Name(), Symbols: o.symbols.list, Statements: o.statements, Blocks: o.blocks}
}

// addBlock adds a block with these statements, and returns its position.
func (o *outliner) addBlock(block Block, nodes []ast.Node, around exits) int {
	at := len(o.blocks)
	o.blocks = append(o.blocks, block)
	for _, node := range nodes {
		o.blocks[at].Statements = append(o.blocks[at].Statements, len(o.statements))
		o.addStatement(at, node, around)
	}
	return at
}

func (o *outliner) addStatement(block int, node ast.Node, around exits) {
	// Its place is taken first, since it comes before the statements inside it.
	index := len(o.statements)
	o.statements = append(o.statements, Statement{Kind: o.kindOf(node, around), Block: block, End: o.positions.Offset(node.End())})
	o.starts = append(o.starts, node.Pos())

	switch node.(type) {
	case *ast.ForStmt, *ast.RangeStmt:
		around.breaks, around.continues = index, index
	case *ast.SwitchStmt, *ast.TypeSwitchStmt, *ast.SelectStmt:
		around.breaks = index
	}
	v := o.visitStatement(index, node, around)

	statement := &o.statements[index]
	statement.Pieces = v.cutter.pieces
	statement.Operations, statement.Assignments, statement.HasCall = v.recorder.operations, v.recorder.assignments, v.recorder.hasCall
}

func (o *outliner) kindOf(node ast.Node, around exits) StatementKind {
	switch n := node.(type) {
	case *ast.DeferStmt:
		return StatementKindDeferred{}
	case *ast.GoStmt:
		return StatementKindSpawned{}
	case *ast.IfStmt, *ast.SwitchStmt, *ast.TypeSwitchStmt, *ast.SelectStmt:
		return StatementKindBranch{}
	case *ast.ForStmt, *ast.RangeStmt:
		return StatementKindLooping{}
	case *ast.ReturnStmt:
		return StatementKindReturning{}
	case *ast.BranchStmt:
		switch {
		case n.Label == nil && n.Tok == token.BREAK:
			return StatementKindJump{around.breaks}
		case n.Label == nil && n.Tok == token.CONTINUE:
			return StatementKindJump{around.continues}
		case n.Tok != token.GOTO && o.info.Uses[n.Label] != nil:
			labeled, _ := slices.BinarySearch(o.starts, o.info.Uses[n.Label].Pos())
			return StatementKindFarJump{&labeled}
		}
		return StatementKindFarJump{}
	case *ast.ExprStmt:
		if call, ok := n.X.(*ast.CallExpr); ok && gotypes.Stops(call) {
			return StatementKindStopping{}
		}
	}
	return StatementKindSimple{}
}

// Visiting a statement

// A visitor walks the syntax of one statement. Its namer says what each name stands for, its cutter
// puts those pieces into the text, and its recorder notes the operations and the assignments.
type visitor struct {
	*outliner
	index     int // The statement's position.
	around    exits
	namer     *namer
	cutter    *cutter
	recorder  *recorder
	success   ast.Node // The latest branch that's taken when an error is nil.
	isTesting bool     // The node that's being visited is in a condition.
}

// A literal with more elements than this is made a block, so that an example can leave some out.
const shortLiteral = 4

// visitStatement returns a visitor that has finished with a statement.
func (o *outliner) visitStatement(index int, statement ast.Node, around exits) *visitor {
	v := &visitor{outliner: o, index: index, around: around, namer: newNamer(o.symbols, o.places, o.signature)}
	v.cutter = &cutter{positions: o.positions, text: o.text, copied: statement.Pos()}
	v.recorder = newRecorder(o.callerFile, o.places, v.namer, statement)
	if _, isVariable := statement.(*ast.ValueSpec); isVariable {
		v.cutter.add(PieceCode{"var "})
	}
	v.visit(statement)
	v.cutter.copyTo(statement.End())
	if _, isElement := statement.(ast.Expr); isElement {
		v.cutter.add(PieceCode{","})
	}
	return v
}

func (v *visitor) visit(node ast.Node) {
	start := len(v.cutter.pieces)
	v.namer.enter(node)
	v.recorder.enter(node)
	v.success = cmp.Or(gotypes.SuccessBranch(v.info, node), v.success)
	expression, isExpression := node.(ast.Expr)
	if !v.isTesting && (gotypes.IsCondition(v.info, node) || v.conditions[expression]) {
		v.isTesting = true
		defer func() { v.isTesting = false }()
	}
	if isExpression {
		if pieces, end := v.namer.substitute(expression, v.reading()); pieces != nil {
			v.cutter.replace(expression.Pos(), end, pieces...)
			return
		}
	}
	v.visitByKind(node)
	switch node.(type) {
	case *ast.AssignStmt, *ast.RangeStmt:
		markUpdates(v.cutter.pieces[start:])
	}
	v.recorder.leave(node, start, len(v.cutter.pieces), v.isTesting)
}

func (v *visitor) visitByKind(node ast.Node) {
	switch n := node.(type) {
	case *ast.Ident:
		v.name(n)
	case *ast.SelectorExpr:
		v.visit(n.X)
		if v.info.Uses[n.Sel] == nil {
			v.name(n.Sel)
		}
	case *ast.BranchStmt: // A label isn't a symbol.
	case *ast.ReturnStmt:
		v.returning(n)
	case *ast.BasicLit:
		v.cutter.replace(n.Pos(), n.End(), PieceCode{gotypes.Printable(n)})
	case *ast.BlockStmt:
		v.block(Block{Kind: BlockKindCode{}}, n.Lbrace+1, n.Rbrace, nodesOf(n.List), v.around)
	case *ast.CaseClause:
		v.clause(n, n.Colon, n.Body)
	case *ast.CommClause:
		v.clause(n, n.Colon, n.Body)
	case *ast.SwitchStmt:
		v.clauses(n, n.Body)
	case *ast.TypeSwitchStmt:
		v.clauses(n, n.Body)
	case *ast.SelectStmt:
		v.clauses(n, n.Body)
	case *ast.FuncLit:
		v.function(n)
	case *ast.CompositeLit:
		v.literal(n)
	default:
		v.visitParts(n, n.End())
	}
}

// visitParts visits the children of a node that start before end.
func (v *visitor) visitParts(node ast.Node, end token.Pos) {
	ast.Inspect(node, func(child ast.Node) bool {
		if child != node && child != nil && child.Pos() < end {
			v.visit(child)
		}
		return child == node
	})
}

// reading returns the role of a name that's only read.
func (v *visitor) reading() Role {
	if v.isTesting {
		return RoleTested
	}
	return RoleRead
}

func (v *visitor) name(name *ast.Ident) {
	if pieces := v.namer.name(name, v.reading()); pieces != nil {
		v.cutter.replace(name.Pos(), name.End(), pieces...)
	}
}

// returning spells out a bare return, since an example's results have no names.
func (v *visitor) returning(statement *ast.ReturnStmt) {
	v.visitParts(statement, statement.End())
	if len(statement.Results) == 0 {
		v.cutter.copyTo(statement.End())
		v.cutter.add(v.symbols.namedResults(v.around.results)...)
	}
}

func (v *visitor) clauses(statement ast.Stmt, body *ast.BlockStmt) {
	v.visitParts(statement, body.Lbrace)
	v.block(Block{Kind: BlockKindClauses{}}, body.Lbrace+1, body.Rbrace, nodesOf(body.List), v.around)
}

func (v *visitor) clause(clause ast.Stmt, colon token.Pos, body []ast.Stmt) {
	v.visitParts(clause, colon)
	if variable := v.info.Implicits[clause]; variable != nil {
		v.cutter.add(PieceName{v.symbols.of(variable), RoleImplied})
	}
	v.block(Block{Kind: BlockKindCode{}}, colon+1, clause.End(), nodesOf(body), v.around)
}

func (v *visitor) function(literal *ast.FuncLit) {
	v.visit(literal.Type)
	signature, _ := v.info.TypeOf(literal).(*types.Signature)
	inside := v.around
	inside.results = cmp.Or(signature, new(types.Signature)).Results()
	body := Block{Kind: BlockKindBody{v.symbols.results(inside.results)}}
	v.block(body, literal.Body.Lbrace+1, literal.Body.Rbrace, nodesOf(literal.Body.List), inside)
}

func (v *visitor) literal(literal *ast.CompositeLit) {
	v.visitParts(literal, literal.Lbrace)
	if len(literal.Elts) <= shortLiteral || !gotypes.CanOmitElements(v.info, literal, v.library) {
		for at, element := range literal.Elts {
			// Only the caller's very package may set its private fields without their keys.
			if field := gotypes.UnkeyedField(v.info, literal, at); field != nil && field.Pkg() == v.own {
				v.cutter.replace(element.Pos(), element.Pos(), PieceCode{field.Name() + ": "})
			}
			v.visit(element)
		}
		return
	}
	var elements []ast.Node
	for _, element := range literal.Elts {
		elements = append(elements, element)
	}
	v.block(Block{Kind: BlockKindElements{}}, literal.Lbrace+1, literal.Rbrace, elements, v.around)
}

// block outlines a block of the statement, and puts it in the place of its text.
func (v *visitor) block(block Block, from, to token.Pos, nodes []ast.Node, inside exits) {
	owner := v.index
	block.Owner = &owner
	block.IsSuccess = v.success != nil && v.success.Pos() <= from && to <= v.success.End()
	v.cutter.replace(from, to, PieceBlock{v.addBlock(block, nodes, inside)})
}

// Cutting text

// A cutter cuts the text of one statement into pieces, from its start to its end.
type cutter struct {
	positions *token.File
	text      []byte
	copied    token.Pos // The text before this has been dealt with.
	pieces    []Piece
}

// add adds pieces that stand for none of the text.
func (c *cutter) add(pieces ...Piece) { c.pieces = append(c.pieces, pieces...) }

// replace puts pieces in the place of a stretch of the text.
func (c *cutter) replace(from, to token.Pos, pieces ...Piece) {
	c.copyTo(from)
	c.add(pieces...)
	c.copied = to
}

// These can't match inside a string, since a visitor replaces every literal.
var (
	comments   = regexp.MustCompile(`//.*|/\*(?s:.*?)\*/`)
	blankLines = regexp.MustCompile(`\s*\n\s*`)
)

// copyTo adds the text as far as end, less its comments and blank lines.
func (c *cutter) copyTo(end token.Pos) {
	if end <= c.copied {
		return
	}
	text := string(c.text[c.positions.Offset(c.copied):c.positions.Offset(end)])
	if strings.ContainsAny(text, "/\n") { // Most text has neither, and the patterns are slow.
		text = blankLines.ReplaceAllString(comments.ReplaceAllString(text, " "), "\n")
	}
	c.add(PieceCode{text})
	c.copied = end
}

// Recording operations

// A recorder notes one statement's uses of other packages, and its assignments.
type recorder struct {
	*callerFile
	places      placeNumbers
	namer       *namer
	statement   ast.Node
	targets     map[ast.Expr][]ast.Expr // For the values ahead that are assigned or dropped.
	operations  []Operation
	assignments []Assignment
	hasCall     bool
}

func newRecorder(file *callerFile, places placeNumbers, names *namer, statement ast.Node) *recorder {
	return &recorder{callerFile: file, places: places, namer: names, statement: statement, targets: map[ast.Expr][]ast.Expr{}}
}

// enter comes before a node's parts are visited.
func (r *recorder) enter(node ast.Node) { maps.Insert(r.targets, gotypes.Targets(node)) }

// leave records a node whose parts have been visited, and made the pieces from start to end.
func (r *recorder) leave(node ast.Node, start, end int, isTested bool) {
	note := func(at token.Pos, operation Operation) {
		// A //line comment could name a line that isn't in this file, so those are ignored.
		operation.Line = r.positions.PositionFor(at, false).Line
		operation.Offset, operation.Start, operation.End = r.positions.Offset(at), start, end
		r.operations = append(r.operations, operation)
	}
	switch n := node.(type) {
	case *ast.CallExpr:
		r.hasCall = true
		if callee := r.library.Callee(r.info, n); callee != nil && callee.Pkg() != r.own {
			note(n.Lparen, r.call(n, callee, isTested))
		}
	case *ast.CompositeLit:
		if name := r.library.NameOf(r.info.TypeOf(n)); name != nil {
			note(n.Lbrace, Operation{Name: name.Name(), Kind: OperationKindLiteral, IsLibrary: true})
		}
	case *ast.AssignStmt:
		for _, target := range n.Lhs {
			selector, _ := target.(*ast.SelectorExpr)
			if field := r.info.Selections[selector]; field != nil && r.library.HasField(field.Obj()) {
				note(n.TokPos, Operation{Name: selector.Sel.Name, Kind: OperationKindSetField, IsLibrary: true})
			}
		}
	}
	r.noteAssignments(node)
}

func (r *recorder) call(call *ast.CallExpr, callee *types.Func, isTested bool) Operation {
	operation := Operation{
		Name:        r.library.CalleeName(r.info, call),
		Kind:        OperationKindCall,
		IsLibrary:   r.library.IsCalledBy(r.info, call),
		IsStandard:  r.checker.IsStandard(callee.Pkg()),
		IsTested:    isTested,
		MakesObject: gotypes.MakesObject(callee),
	}
	switch s := r.statement.(type) {
	case *ast.DeferStmt:
		operation.Waits = call == s.Call
	case *ast.GoStmt:
		operation.Waits = call == s.Call
	}
	if gotypes.CanFail(callee) {
		operation.Error = r.errorFate(call, callee.Signature().Results())
	}
	if operation.IsLibrary {
		operation.Receiver = r.places.of(r.library.ObjectOf(r.info, call))
	}
	return operation
}

// errorFate says what the statement does with the error of a call that has these results.
func (r *recorder) errorFate(call *ast.CallExpr, results *types.Tuple) ErrorFate {
	targets, isWhole := r.targets[call]
	if !isWhole {
		return ErrorFateUsed{}
	}
	if len(targets) != results.Len() || gotypes.IsBlank(targets[len(targets)-1]) {
		return ErrorFateDropped{}
	}
	var variables []int
	for at, target := range targets {
		if symbol, ok := r.namer.named[ast.Unparen(target)]; ok && gotypes.IsError(results.At(at).Type()) {
			variables = append(variables, symbol)
		}
	}
	if len(variables) == 0 {
		return ErrorFateUsed{}
	}
	return ErrorFateAssigned{variables}
}

func (r *recorder) noteAssignments(node ast.Node) {
	for place, done := range gotypes.Assigned(r.info, node) {
		if loop, ok := r.statement.(*ast.ForStmt); ok && node == loop.Post {
			done = loop.End()
		}
		r.assignments = append(r.assignments, Assignment{*r.places.of(place), r.positions.Offset(done)})
	}
}

// placeNumbers has the number that each variable's places start with, in one function.
type placeNumbers map[*types.Var]int

// of returns nil for an expression that isn't a place.
func (roots placeNumbers) of(place gotypes.Place) *[]int {
	if place.Root == nil {
		return nil
	}
	if _, found := roots[place.Root]; !found {
		roots[place.Root] = len(roots)
	}
	numbers := append([]int{roots[place.Root]}, place.Fields...)
	return &numbers
}

// Naming expressions

// A namer says which symbol each of one statement's names stands for, and in what role. Its methods
// take `reading`, which is the role of a name that's only read there.
type namer struct {
	*callerFile
	symbols   *symbolTable
	places    placeNumbers
	signature *types.Signature        // That of the function that the statement is in.
	roles     map[ast.Expr]Role       // For the names ahead that aren't just read.
	wanted    map[ast.Expr]*types.Var // For arguments whose own type is unknown, their parameters.
	named     map[ast.Expr]int        // The symbols of the names and stand-ins so far.
}

func newNamer(symbols *symbolTable, places placeNumbers, signature *types.Signature) *namer {
	return &namer{symbols.callerFile, symbols, places, signature, map[ast.Expr]Role{}, map[ast.Expr]*types.Var{}, map[ast.Expr]int{}}
}

// enter notes what a node says about its parts, before they're visited.
func (n *namer) enter(node ast.Node) {
	noteRoles(n.info, node, n.roles)
	if call, ok := node.(*ast.CallExpr); ok {
		maps.Insert(n.wanted, gotypes.UnknownArguments(n.info, call, n.library))
	}
}

// name returns the pieces for a name, or nil if it's to stay as text.
func (n *namer) name(name *ast.Ident, reading Role) []Piece {
	object, role := n.info.Uses[name], reading
	if object == nil {
		defined, isDefinition := n.info.Defs[name]
		if name.Name == "_" || isDefinition && defined == nil {
			return nil // The second is a type switch's variable, which each case declares.
		}
		object, role = defined, RoleDeclare
	}
	switch {
	case gotypes.IsMember(object):
		return nil
	case object != nil && object.Pkg() != nil && object.Pkg() != n.own: // It came by a dot import.
		return n.symbols.reference(object)
	}
	symbol := n.symbols.of(object)
	if object != nil { // All undefined names share a symbol.
		n.named[name] = symbol
	}
	return []Piece{PieceName{symbol, cmp.Or(n.roles[name], role)}}
}

// substitute returns a variable to take the place of an expression, as far as end. The pieces are nil
// if the expression can stay.
func (n *namer) substitute(expression ast.Expr, reading Role) (pieces []Piece, end token.Pos) {
	if guessed := n.guess(expression, reading); guessed != nil {
		return guessed, expression.End()
	}
	return n.standIn(expression, reading)
}

// standIn substitutes for an expression that means nothing outside the caller.
func (n *namer) standIn(expression ast.Expr, reading Role) (pieces []Piece, end token.Pos) {
	variable := func(end token.Pos, place gotypes.Place, name string, t types.Type, role Role) ([]Piece, token.Pos) {
		key := [2]string{types.ExprString(expression), types.TypeString(t, nil)}
		if place.Root != nil { // A field is the same one, however many embedded ones are written.
			key[0] = fmt.Sprint(*n.places.of(place))
		}
		symbol := n.symbols.intern(key, func() Symbol { return n.symbols.variable(gotypes.VariableName(name), SymbolKindStandIn{}, t) })
		if end == expression.End() {
			n.named[expression] = symbol
		}
		return []Piece{PieceName{symbol, cmp.Or(role, reading)}}, end
	}

	if name, ok := gotypes.WithoutTypeArguments(expression).(*ast.Ident); ok {
		if function, ok := n.info.Uses[name].(*types.Func); ok && function.Pkg() == n.own {
			return variable(expression.End(), gotypes.Place{}, name.Name, cmp.Or(n.info.Instances[name].Type, function.Type()), RoleRead)
		}
	}
	selector, _ := expression.(*ast.SelectorExpr)
	selection := n.info.Selections[selector]
	if selection == nil || !n.comesFromOutside(selector.X) {
		return nil, token.NoPos
	}
	if selection.Obj().Pkg() == n.own {
		return variable(selector.End(), gotypes.PlaceOf(n.info, selector), selector.Sel.Name, cmp.Or(n.info.TypeOf(selector), selection.Type()), n.roles[selector])
	}
	if field, path := gotypes.EmbeddedField(selection, n.own); field != nil {
		return variable(selector.X.End(), gotypes.PlaceOf(n.info, selector.X).Within(path), field.Name(), field.Type(), n.roles[selector.X])
	}
	return nil, token.NoPos
}

// guess substitutes a variable of the parameter's type for an argument whose own type is unknown.
func (n *namer) guess(argument ast.Expr, reading Role) []Piece {
	variable, _ := argument.(*ast.Ident)
	parameter := n.wanted[argument]
	if parameter == nil || n.symbols.inferred[n.info.Uses[variable]] != nil || n.callsLibrary(argument) {
		return nil
	}
	var key any = argument // Two calls or literals are two values, even if they're written alike.
	if root := gotypes.RootName(argument); root != nil {
		key = [3]any{n.info.Uses[root], types.ExprString(argument), types.TypeString(parameter.Type(), nil)}
	}
	symbol := n.symbols.intern(key, func() Symbol {
		return n.symbols.guessed(gotypes.VariableName(gotypes.ArgumentName(argument, parameter)), SymbolKindStandIn{}, parameter.Type())
	})
	return append(n.hiddenIn(argument, reading), PieceName{symbol, RoleRead})
}

// hiddenIn returns a hidden piece for each name and stand-in in an argument that a guess replaces.
// The example won't have them, but an error is still followed into errs.Wrap(err).
func (n *namer) hiddenIn(argument ast.Expr, reading Role) (hidden []Piece) {
	ast.Inspect(argument, func(node ast.Node) bool {
		chain, _ := node.(ast.Expr)
		if gotypes.RootName(chain) == nil {
			return true
		}
		for _, piece := range n.namesIn(chain, reading) {
			if name, ok := piece.(PieceName); ok {
				hidden = append(hidden, PieceHidden{name.Symbol, reading})
			}
		}
		return false
	})
	return hidden
}

// namesIn returns the pieces for the names in a or a.b.c, without the text between them.
func (n *namer) namesIn(chain ast.Expr, reading Role) []Piece {
	if pieces, _ := n.standIn(chain, reading); pieces != nil {
		return pieces
	}
	selector, ok := chain.(*ast.SelectorExpr)
	if !ok {
		return n.name(chain.(*ast.Ident), reading)
	}
	pieces := n.namesIn(selector.X, reading)
	if n.info.Uses[selector.Sel] == nil {
		pieces = append(pieces, n.name(selector.Sel, reading)...)
	}
	return pieces
}

// comesFromOutside reports whether an expression is a receiver, a parameter or a global, or a field
// of one. The fields of a local variable are left alone, since an example may show it being made.
func (n *namer) comesFromOutside(expression ast.Expr) bool {
	variable, ok := n.info.Uses[gotypes.RootName(expression)].(*types.Var)
	return ok && (variable.Parent() == n.own.Scope() ||
		variable == n.signature.Recv() ||
		slices.Contains(slices.Collect(n.signature.Params().Variables()), variable))
}

// Roles

// noteRoles records which of a node's parts it writes to, or compares with nil.
func noteRoles(info *types.Info, node ast.Node, roles map[ast.Expr]Role) {
	write := func(target ast.Expr, role Role) {
		for part := range gotypes.Containers(target) {
			roles[part] = RoleChange
		}
		roles[ast.Unparen(target)] = role
	}
	if compared := gotypes.ComparedWithNil(info, node); compared != nil {
		roles[compared] = RoleNilTested
	}
	switch n := node.(type) {
	case *ast.AssignStmt:
		for at, target := range n.Lhs {
			switch {
			case n.Tok == token.DEFINE && gotypes.CouldDeclare(info, n, at):
				write(target, RoleDeclare)
			case n.Tok == token.DEFINE || n.Tok == token.ASSIGN:
				write(target, RoleAssign)
			default:
				write(target, RoleChange)
			}
		}
	case *ast.RangeStmt:
		if n.Tok == token.ASSIGN {
			write(n.Key, RoleAssign)
			write(n.Value, RoleAssign)
		}
	case *ast.IncDecStmt:
		write(n.X, RoleChange)
	case *ast.UnaryExpr:
		if n.Op == token.AND {
			write(n.X, RoleChange)
		}
	case *ast.ExprStmt:
		// A method whose results are dropped must be called for what it does.
		if receiver := gotypes.Receiver(info, n.X); receiver != nil {
			write(receiver, RoleChange)
		}
	case *ast.CallExpr:
		if receiver := gotypes.Receiver(info, n); receiver != nil && gotypes.GivesNoValue(info, n) {
			write(receiver, RoleChange)
		}
		if buffer := gotypes.FilledBuffer(info, n); buffer != nil {
			write(buffer, RoleChange)
		}
	case *ast.Field:
		for _, name := range n.Names {
			write(name, RoleParameter)
		}
	}
}

// markUpdates changes the role of each of an assignment's targets that it also reads.
func markUpdates(assignment []Piece) {
	isRead := map[int]bool{}
	for at, piece := range slices.Backward(assignment) {
		if name, ok := piece.(PieceName); ok && name.Role != RoleAssign {
			isRead[name.Symbol] = true
		} else if ok && isRead[name.Symbol] {
			assignment[at] = PieceName{name.Symbol, RoleUpdate}
		}
	}

	// An example doesn't read what's hidden, so there it's the hidden name that's marked.
	isAssigned := map[int]bool{}
	for at, piece := range assignment {
		if name, ok := piece.(PieceName); ok && name.Role == RoleAssign {
			isAssigned[name.Symbol] = true
		} else if hidden, ok := piece.(PieceHidden); ok && isAssigned[hidden.Symbol] {
			assignment[at] = PieceHidden{hidden.Symbol, RoleUpdate}
		}
	}
}

// Symbols

// A symbolTable has what the names in one function stand for, and spells types with those symbols.
type symbolTable struct {
	*callerFile
	inferred map[types.Object]types.Type // For variables of no known type.
	list     []Symbol
	byKey    map[any]int // Positions in the list.
}

// intern returns the position of the symbol that has this key, and adds it if it's new.
func (s *symbolTable) intern(key any, describe func() Symbol) int {
	at, found := s.byKey[key]
	if !found {
		// Its place is taken first, since a type's declaration may name that type.
		at = len(s.list)
		s.byKey[key] = at
		s.list = append(s.list, Symbol{})
		described := describe()
		s.list[at] = described
	}
	return at
}

func (s *symbolTable) ofPackage(imported *types.Package) int {
	return s.intern(imported, func() Symbol {
		if s.checker.Package(imported.Path()) != imported {
			return Symbol{Kind: SymbolKindUnknown{}}
		}
		isFamiliar := imported == s.library.Package || s.checker.IsStandard(imported)
		return Symbol{Name: imported.Name(), Kind: SymbolKindPackage{imported.Path(), isFamiliar}}
	})
}

func (s *symbolTable) of(object types.Object) int {
	if name, ok := object.(*types.PkgName); ok {
		return s.ofPackage(name.Imported())
	}
	return s.intern(object, func() Symbol {
		switch {
		case object == nil:
			return Symbol{Kind: SymbolKindUnknown{}}
		case object.Pkg() == nil:
			return Symbol{Name: object.Name(), Kind: SymbolKindBuiltin{}}
		}
		switch object := object.(type) {
		case *types.Const:
			return s.declared(object.Name(), SymbolKindConstant{}, s.visible.Constant(object))
		case *types.TypeName:
			if object.Parent() == s.own.Scope() {
				return Symbol{Name: object.Name(), Kind: SymbolKindOwnType{}}
			}
			if parameter, ok := object.Type().(*types.TypeParam); ok && !object.IsAlias() {
				return s.declared(object.Name(), SymbolKindTypeParameter{}, s.visible.Type(parameter.Constraint()))
			}
			return s.declared(object.Name(), SymbolKindLocalType{}, s.visible.Definition(object))
		}
		if inferred := s.inferred[object]; inferred != nil {
			return s.guessed(object.Name(), SymbolKindVariable{}, inferred)
		}
		return s.variable(object.Name(), SymbolKindVariable{}, object.Type())
	})
}

func (s *symbolTable) variable(name string, kind SymbolKind, t types.Type) Symbol {
	symbol := s.declared(name, kind, s.visible.Type(t))
	symbol.IsError = gotypes.IsError(t)
	return symbol
}

func (s *symbolTable) guessed(name string, kind SymbolKind, t types.Type) Symbol {
	symbol := s.variable(name, kind, t)
	symbol.IsGuess = true
	return symbol
}

func (s *symbolTable) declared(name string, kind SymbolKind, words gotypes.Words) Symbol {
	switch {
	case !words.AreKnown():
		return Symbol{Name: name, Kind: SymbolKindUnknown{}}
	case !words.AreVisibleFrom(s.own):
		return Symbol{Name: name, Kind: kind}
	}
	declaration := s.spell(words)
	return Symbol{Name: name, Kind: kind, Declaration: &declaration}
}

func (s *symbolTable) zeroValue(t types.Type) []Piece { return s.spell(s.visible.ZeroValue(t)) }

// spell turns words into pieces.
func (s *symbolTable) spell(words gotypes.Words) (pieces []Piece) {
	for _, word := range words {
		switch {
		case word.IsInvalid:
			pieces = append(pieces, PieceName{s.of(nil), RoleRead})
		case word.Object == nil || gotypes.IsMember(word.Object):
			pieces = append(pieces, PieceCode{word.Text})
		default:
			pieces = append(pieces, s.reference(word.Object)...)
		}
	}
	return pieces
}

// reference returns the pieces that name an object, from whatever package.
func (s *symbolTable) reference(object types.Object) []Piece {
	if object.Pkg() == nil || object.Pkg() == s.own {
		return []Piece{PieceName{s.of(object), RoleRead}}
	}
	return []Piece{PieceName{s.ofPackage(object.Pkg()), RoleRead}, PieceCode{"." + object.Name()}}
}

// results describes what a function returns.
func (s *symbolTable) results(variables *types.Tuple) (results Results) {
	for at := range variables.Len() {
		t := variables.At(at).Type()
		results.Types = append(append(results.Types, separator(at)), s.spell(s.visible.Type(t))...)
		results.ZeroValues = append(append(results.ZeroValues, separator(at)), s.zeroValue(t)...)
	}
	return results
}

// namedResults returns the values that a bare return stands for.
func (s *symbolTable) namedResults(variables *types.Tuple) (pieces []Piece) {
	for at := range variables.Len() {
		pieces = append(pieces, separator(at))
		if result := variables.At(at); result.Name() == "_" {
			pieces = append(pieces, s.zeroValue(result.Type())...)
		} else {
			pieces = append(pieces, s.reference(result)...)
		}
	}
	return pieces
}

func separator(at int) Piece {
	if at == 0 {
		return PieceCode{" "}
	}
	return PieceCode{", "}
}
