// The Go side of golang.stet. Its types and a main function are generated.
package main

import (
	"bytes"
	"errors"
	"go/ast"
	"go/build"
	"go/parser"
	"go/token"
	"go/types"
	"io"
	"path"
	"regexp"
	"slices"
	"strconv"
	"strings"

	"usagepicker/src/gotypes"
)

type Checker struct {
	fset     *token.FileSet
	packages map[string]*types.Package
}

func NewChecker() *Checker {
	return &Checker{token.NewFileSet(), map[string]*types.Package{"unsafe": types.Unsafe}}
}

func Imports(files []SourceFile) []string {
	var paths []string
	for _, file := range files {
		if !isBuilt(file) {
			continue
		}
		// A syntax error is reported later, when the whole file is parsed.
		parsed, _ := parser.ParseFile(token.NewFileSet(), file.Name, file.Contents, parser.ImportsOnly)
		for _, spec := range parsed.Imports {
			if imported, err := strconv.Unquote(spec.Path.Value); err == nil {
				paths = append(paths, validText(imported))
			}
		}
	}
	slices.Sort(paths)
	return slices.Compact(paths)
}

func (c *Checker) Declare(source Source) []string {
	_, problems := c.check(source, nil)
	return problems
}

func (c *Checker) Analyze(source Source, library string) Analysis {
	info := &types.Info{
		Types:      map[ast.Expr]types.TypeAndValue{},
		Defs:       map[*ast.Ident]types.Object{},
		Uses:       map[*ast.Ident]types.Object{},
		Selections: map[*ast.SelectorExpr]*types.Selection{},
	}
	files, problems := c.check(source, info)
	analysis := Analysis{Problems: problems}
	for _, file := range files {
		positions := c.fset.File(file.FileStart)
		at := slices.IndexFunc(source.Files, func(f SourceFile) bool { return f.Name == positions.Name() })
		in := &callerFile{c, info, c.packages[source.Path], c.packages[library], positions, source.Files[at].Contents}
		analysis.Functions = append(analysis.Functions, in.outlines(file)...)
	}
	return analysis
}

func isBuilt(file SourceFile) bool {
	context := build.Default
	context.CgoEnabled = true // A file that imports C is always read, so its fallback mustn't be.
	context.OpenFile = func(string) (io.ReadCloser, error) {
		return io.NopCloser(bytes.NewReader(file.Contents)), nil
	}
	matches, err := context.MatchFile("", path.Base(file.Name))
	return matches || err != nil // The parser says what's wrong with a damaged file.
}

// check parses and checks a package. It looks inside functions only if there's an info to fill.
// A file with a syntax error is left out, but type errors don't stop it.
func (c *Checker) check(source Source, info *types.Info) (files []*ast.File, problems []string) {
	for _, file := range source.Files {
		if !isBuilt(file) {
			continue
		}
		const mode = parser.ParseComments | parser.SkipObjectResolution
		parsed, err := parser.ParseFile(c.fset, file.Name, file.Contents, mode)
		if err != nil {
			problems = append(problems, validText(err.Error()))
			continue
		}
		files = append(files, parsed)
	}

	config := types.Config{
		IgnoreFuncBodies: info == nil,
		FakeImportC:      true,
		Importer:         importer(func(path string) *types.Package { return c.packages[source.Imports[path]] }),
		Error:            func(err error) { problems = append(problems, validText(err.Error())) },
	}
	if checked, _ := config.Check(source.Path, c.fset, files, info); len(files) > 0 {
		c.packages[source.Path] = checked
	}
	return files, problems
}

type importer func(path string) *types.Package

func (find importer) Import(path string) (*types.Package, error) {
	if found := find(path); found != nil {
		return found, nil
	}
	return nil, errors.New("it's missing, or the imports form a cycle")
}

// validText mends text that may quote a damaged file, since Stet takes only UTF-8.
func validText(text string) string { return strings.ToValidUTF8(text, "\uFFFD") }

// Outlining functions

// A callerFile is a checked file that may call the library.
type callerFile struct {
	checker      *Checker
	info         *types.Info
	own, library *types.Package
	positions    *token.File
	text         []byte
}

func (f *callerFile) outlines(file *ast.File) (functions []Function) {
	add := func(body ...ast.Stmt) {
		if slices.ContainsFunc(body, f.callsLibrary) {
			o := &outliner{callerFile: f, Function: Function{File: f.positions.Name()}}
			o.addBlock(BlockKindBody, nil, nodesOf(body))
			functions = append(functions, o.Function)
		}
	}
	for _, declaration := range file.Decls {
		switch d := declaration.(type) {
		case *ast.FuncDecl:
			if d.Body != nil {
				add(d.Body.List...)
			}
		case *ast.GenDecl:
			for _, spec := range d.Specs {
				add(&ast.DeclStmt{Decl: &ast.GenDecl{Tok: d.Tok, Specs: []ast.Spec{spec}}})
			}
		}
	}
	return functions
}

func (f *callerFile) callsLibrary(statement ast.Stmt) bool {
	for node := range ast.Preorder(statement) {
		if call, ok := node.(*ast.CallExpr); ok {
			if callee := gotypes.Callee(f.info, call); callee != nil && callee.Pkg() == f.library {
				return true
			}
		}
	}
	return false
}

// nodesOf lists what counts as a statement in an outline: there are no labels, no declarations of
// constants or types, and one statement for each line of a `var` group.
func nodesOf(statements []ast.Stmt) (nodes []ast.Node) {
	for _, statement := range statements {
		switch s := statement.(type) {
		case *ast.EmptyStmt:
		case *ast.LabeledStmt:
			nodes = append(nodes, nodesOf([]ast.Stmt{s.Stmt})...)
		case *ast.DeclStmt:
			if group := s.Decl.(*ast.GenDecl); group.Tok == token.VAR {
				for _, spec := range group.Specs {
					nodes = append(nodes, spec)
				}
			}
		default:
			nodes = append(nodes, s)
		}
	}
	return nodes
}

// An outliner builds the outline of one function.
type outliner struct {
	*callerFile
	Function
	breaks, continues int // The statements that `break` and `continue` would leave.
}

func (o *outliner) addBlock(kind BlockKind, owner *int, nodes []ast.Node) int {
	block := len(o.Blocks)
	o.Blocks = append(o.Blocks, Block{Kind: kind, Owner: owner})
	for _, node := range nodes {
		o.Blocks[block].Statements = append(o.Blocks[block].Statements, len(o.Statements))
		o.addStatement(block, node)
	}
	return block
}

func (o *outliner) addStatement(block int, node ast.Node) {
	w := &writer{outliner: o, index: len(o.Statements), copied: node.Pos()}
	o.Statements = append(o.Statements, Statement{Kind: o.kindOf(node), Block: block})

	breaks, continues := o.breaks, o.continues
	switch node.(type) {
	case *ast.ForStmt, *ast.RangeStmt:
		o.breaks, o.continues = w.index, w.index
	case *ast.SwitchStmt, *ast.TypeSwitchStmt, *ast.SelectStmt:
		o.breaks = w.index
	case *ast.ValueSpec:
		w.code("var ")
	}
	w.visit(node)
	w.copyTo(node.End())
	if _, isElement := node.(ast.Expr); isElement {
		w.code(",")
	}
	o.breaks, o.continues = breaks, continues

	o.Statements[w.index].Pieces, o.Statements[w.index].Operations = w.pieces, w.operations
}

func (o *outliner) kindOf(node ast.Node) StatementKind {
	switch n := node.(type) {
	case *ast.DeferStmt:
		return StatementKindDeferred{}
	case *ast.GoStmt:
		return StatementKindSpawned{}
	case *ast.IfStmt, *ast.SwitchStmt, *ast.TypeSwitchStmt, *ast.SelectStmt:
		return StatementKindBranch{}
	case *ast.ForStmt, *ast.RangeStmt:
		return StatementKindLooping{}
	case *ast.ReturnStmt:
		return StatementKindReturning{}
	case *ast.BranchStmt:
		switch {
		case n.Label == nil && n.Tok == token.BREAK:
			return StatementKindJump{o.breaks}
		case n.Label == nil && n.Tok == token.CONTINUE:
			return StatementKindJump{o.continues}
		}
		return StatementKindFarJump{}
	case *ast.ExprStmt:
		if call, ok := n.X.(*ast.CallExpr); ok && gotypes.Stops(call) {
			return StatementKindStopping{}
		}
	}
	return StatementKindSimple{}
}

// A writer cuts the text of one statement into pieces.
type writer struct {
	*outliner
	index      int
	copied     token.Pos // The text before this has been dealt with.
	pieces     []Piece
	operations []Operation
}

// A literal with more elements than this is made a block, so that an example can leave some out.
const shortLiteral = 4

func (w *writer) visit(node ast.Node) {
	start := len(w.pieces)
	switch n := node.(type) {
	case *ast.BasicLit:
		w.replace(n.Pos(), n.End(), PieceCode{gotypes.Printable(n)})
	case *ast.BlockStmt:
		w.block(BlockKindCode, n.Lbrace+1, n.Rbrace, nodesOf(n.List))
	case *ast.CaseClause:
		w.clause(n, n.Colon, n.Body)
	case *ast.CommClause:
		w.clause(n, n.Colon, n.Body)
	case *ast.SwitchStmt:
		w.clauses(n, n.Body)
	case *ast.TypeSwitchStmt:
		w.clauses(n, n.Body)
	case *ast.SelectStmt:
		w.clauses(n, n.Body)
	case *ast.FuncLit:
		w.visit(n.Type)
		w.block(BlockKindBody, n.Body.Lbrace+1, n.Body.Rbrace, nodesOf(n.Body.List))
	case *ast.CompositeLit:
		w.literal(n)
	default:
		w.visitParts(n, n.End())
	}
	w.noteOperation(node, start)
}

// visitParts visits the children of a node that start before end.
func (w *writer) visitParts(node ast.Node, end token.Pos) {
	ast.Inspect(node, func(child ast.Node) bool {
		if child != node && child != nil && child.Pos() < end {
			w.visit(child)
		}
		return child == node
	})
}

func (w *writer) clauses(statement ast.Stmt, body *ast.BlockStmt) {
	w.visitParts(statement, body.Lbrace)
	w.block(BlockKindClauses, body.Lbrace+1, body.Rbrace, nodesOf(body.List))
}

func (w *writer) clause(clause ast.Stmt, colon token.Pos, body []ast.Stmt) {
	w.visitParts(clause, colon)
	w.block(BlockKindCode, colon+1, clause.End(), nodesOf(body))
}

func (w *writer) literal(literal *ast.CompositeLit) {
	if len(literal.Elts) <= shortLiteral || !gotypes.CanOmitElements(w.info, literal, w.library) {
		w.visitParts(literal, literal.End())
		return
	}
	w.visitParts(literal, literal.Lbrace)
	var elements []ast.Node
	for _, element := range literal.Elts {
		elements = append(elements, element)
	}
	w.block(BlockKindElements, literal.Lbrace+1, literal.Rbrace, elements)
}

func (w *writer) block(kind BlockKind, from, to token.Pos, nodes []ast.Node) {
	w.replace(from, to, PieceBlock{w.addBlock(kind, &w.index, nodes)})
}

// noteOperation records a node that uses another package. Its pieces began at start.
func (w *writer) noteOperation(node ast.Node, start int) {
	note := func(at token.Pos, operation Operation) {
		// A //line comment could name a line that isn't in this file, so those are ignored.
		operation.Line = w.positions.PositionFor(at, false).Line
		operation.Start, operation.End = start, len(w.pieces)
		w.operations = append(w.operations, operation)
	}
	switch n := node.(type) {
	case *ast.CallExpr:
		if callee := gotypes.Callee(w.info, n); callee != nil && callee.Pkg() != w.own {
			name := gotypes.CalleeName(w.info, n)
			if callee.Pkg() != w.library {
				name = callee.Pkg().Name() + "." + name
			}
			note(n.Lparen, Operation{
				Name:        name,
				Kind:        OperationKindCall,
				IsLibrary:   callee.Pkg() == w.library,
				CanFail:     gotypes.CanFail(callee),
				MakesObject: gotypes.MakesObject(callee),
			})
		}
	case *ast.CompositeLit:
		if name := gotypes.NameOf(w.info.TypeOf(n)); name != nil && name.Pkg() == w.library {
			note(n.Lbrace, Operation{Name: name.Name(), Kind: OperationKindLiteral, IsLibrary: true})
		}
	case *ast.AssignStmt:
		for _, target := range n.Lhs {
			selector, _ := target.(*ast.SelectorExpr)
			if field := w.info.Selections[selector]; field != nil && field.Obj().Pkg() == w.library {
				note(n.TokPos, Operation{Name: selector.Sel.Name, Kind: OperationKindSetField, IsLibrary: true})
			}
		}
	}
}

// replace puts pieces in the place of a stretch of the text.
func (w *writer) replace(from, to token.Pos, pieces ...Piece) {
	w.copyTo(from)
	w.pieces = append(w.pieces, pieces...)
	w.copied = to
}

// These can't match inside a string, since visit replaces every literal.
var (
	comments   = regexp.MustCompile(`//.*|/\*(?s:.*?)\*/`)
	blankLines = regexp.MustCompile(`\s*\n\s*`)
)

func (w *writer) copyTo(end token.Pos) {
	if end <= w.copied {
		return
	}
	text := string(w.text[w.positions.Offset(w.copied):w.positions.Offset(end)])
	w.code(blankLines.ReplaceAllString(comments.ReplaceAllString(text, " "), "\n"))
	w.copied = end
}

func (w *writer) code(text string) { w.pieces = append(w.pieces, PieceCode{text}) }
