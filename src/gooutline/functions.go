package gooutline

import (
	"go/ast"
	"go/token"
	"go/types"
	"slices"

	"usagepicker/src/gocheck"
	"usagepicker/src/gotypes"
)

// Functions outlines each function of a package that calls the library, which has this import path.
func Functions(checker *gocheck.Checker, caller gocheck.Checked, library string) (functions []Function) {
	called := gotypes.NewLibrary(checker.Package(library))
	for _, file := range caller.Files {
		visible := called.SeenFrom(caller.Package.Path())
		in := &callerFile{checker, caller.Info, caller.Package, called, visible, file.Positions, file.Text}
		functions = append(functions, in.outlines(file.Syntax)...)
	}
	return functions
}

// A callerFile is a checked file that may call the library.
type callerFile struct {
	checker   *gocheck.Checker
	info      *types.Info
	own       *types.Package
	library   *gotypes.Library
	visible   *gotypes.Library // What the caller can write of it.
	positions *token.File
	text      []byte
}

func (f *callerFile) outlines(file *ast.File) (functions []Function) {
	add := func(signature *types.Signature, body ...ast.Stmt) {
		if f.callsLibrary(&ast.BlockStmt{List: body}) {
			functions = append(functions, f.outline(signature, &ast.BlockStmt{List: body}))
		}
	}
	for _, declaration := range file.Decls {
		switch d := declaration.(type) {
		case *ast.FuncDecl:
			if function, ok := f.info.Defs[d.Name].(*types.Func); ok && d.Body != nil {
				add(function.Signature(), d.Body.List...)
			}
		case *ast.GenDecl:
			for _, spec := range d.Specs {
				add(new(types.Signature), &ast.DeclStmt{Decl: &ast.GenDecl{Tok: d.Tok, Specs: []ast.Spec{spec}}})
			}
		}
	}
	return functions
}

func (f *callerFile) callsLibrary(code ast.Node) bool {
	for node := range ast.Preorder(code) {
		if call, ok := node.(*ast.CallExpr); ok && f.library.IsCalledBy(f.info, call) {
			return true
		}
	}
	return false
}

// nodesOf lists what counts as a statement in an outline: there are no labels, no declarations of
// constants or types, and one statement for each line of a `var` group.
func nodesOf(statements []ast.Stmt) (nodes []ast.Node) {
	for _, statement := range statements {
		switch s := statement.(type) {
		case *ast.EmptyStmt:
		case *ast.LabeledStmt:
			nodes = append(nodes, nodesOf([]ast.Stmt{s.Stmt})...)
		case *ast.DeclStmt:
			if group := s.Decl.(*ast.GenDecl); group.Tok == token.VAR {
				for _, spec := range group.Specs {
					nodes = append(nodes, spec)
				}
			}
		default:
			nodes = append(nodes, s)
		}
	}
	return nodes
}

// An outliner builds the outline of one function.
type outliner struct {
	*callerFile
	signature  *types.Signature
	conditions map[ast.Expr]bool // Those that the type checker couldn't see.
	symbols    *symbolTable
	places     placeNumbers
	statements []Statement
	starts     []token.Pos // Where each statement starts.
	blocks     []Block
}

// exits says where the statements that leave a block would lead.
type exits struct {
	results           *types.Tuple // Those of the innermost function or literal.
	breaks, continues int          // The statements that `break` and `continue` would leave.
}

func (f *callerFile) outline(signature *types.Signature, body *ast.BlockStmt) Function {
	o := &outliner{
		callerFile: f,
		signature:  signature,
		conditions: gotypes.UnknownConditions(f.info, body, signature.Results()),
		symbols:    &symbolTable{callerFile: f, inferred: gotypes.InferredTypes(f.info, body), byKey: map[any]int{}},
		places:     placeNumbers{},
	}
	results := signature.Results()
	o.addBlock(Block{Kind: BodyBlock, Results: o.symbols.results(results)}, nodesOf(body.List), exits{results: results})
	return Function{File: f.positions.Name(), Symbols: o.symbols.list, Statements: o.statements, Blocks: o.blocks}
}

// addBlock adds a block with these statements, and returns its position.
func (o *outliner) addBlock(block Block, nodes []ast.Node, around exits) int {
	at := len(o.blocks)
	o.blocks = append(o.blocks, block)
	for _, node := range nodes {
		o.blocks[at].Statements = append(o.blocks[at].Statements, len(o.statements))
		o.addStatement(at, node, around)
	}
	return at
}

func (o *outliner) addStatement(block int, node ast.Node, around exits) {
	// Its place is taken first, since it comes before the statements inside it.
	index := len(o.statements)
	kind, target := o.kindOf(node, around)
	o.statements = append(o.statements, Statement{Kind: kind, Target: target, Block: block, End: o.positions.Offset(node.End())})
	o.starts = append(o.starts, node.Pos())

	switch node.(type) {
	case *ast.ForStmt, *ast.RangeStmt:
		around.breaks, around.continues = index, index
	case *ast.SwitchStmt, *ast.TypeSwitchStmt, *ast.SelectStmt:
		around.breaks = index
	}
	v := o.visitStatement(index, node, around)

	statement := &o.statements[index]
	statement.Pieces = v.cutter.pieces
	statement.Operations, statement.Assignments, statement.HasCall = v.recorder.operations, v.recorder.assignments, v.recorder.hasCall
}

// kindOf returns a statement's kind, and its target if it's a jump that has one.
func (o *outliner) kindOf(node ast.Node, around exits) (StatementKind, *int) {
	switch n := node.(type) {
	case *ast.DeferStmt:
		return Deferred, nil
	case *ast.GoStmt:
		return Spawned, nil
	case *ast.IfStmt, *ast.SwitchStmt, *ast.TypeSwitchStmt, *ast.SelectStmt:
		return Branch, nil
	case *ast.ForStmt, *ast.RangeStmt:
		return Looping, nil
	case *ast.ReturnStmt:
		return Returning, nil
	case *ast.BranchStmt:
		switch {
		case n.Label == nil && n.Tok == token.BREAK:
			return Jump, pointerTo(around.breaks)
		case n.Label == nil && n.Tok == token.CONTINUE:
			return Jump, pointerTo(around.continues)
		case n.Tok != token.GOTO && o.info.Uses[n.Label] != nil:
			labeled, _ := slices.BinarySearch(o.starts, o.info.Uses[n.Label].Pos())
			return FarJump, &labeled
		}
		return FarJump, nil
	case *ast.ExprStmt:
		if call, ok := n.X.(*ast.CallExpr); ok && gotypes.Stops(call) {
			return Stopping, nil
		}
	}
	return Simple, nil
}

func pointerTo(position int) *int { return &position }
