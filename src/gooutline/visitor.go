package gooutline

import (
	"cmp"
	"go/ast"
	"go/token"
	"go/types"

	"usagepicker/src/gotypes"
)

// A visitor walks the syntax of one statement. Its namer says what each name stands for, its cutter
// puts those pieces into the text, and its recorder notes the operations and the assignments.
type visitor struct {
	*outliner
	index     int // The statement's position.
	around    exits
	namer     *namer
	cutter    *cutter
	recorder  *recorder
	success   ast.Node // The latest branch that's taken when an error is nil.
	isTesting bool     // The node that's being visited is in a condition.
}

// A literal with more elements than this is made a block, so that an example can leave some out.
const shortLiteral = 4

// visitStatement returns a visitor that has finished with a statement.
func (o *outliner) visitStatement(index int, statement ast.Node, around exits) *visitor {
	v := &visitor{outliner: o, index: index, around: around, namer: newNamer(o.symbols, o.places, o.signature)}
	v.cutter = &cutter{positions: o.positions, text: o.text, copied: statement.Pos()}
	v.recorder = newRecorder(o.callerFile, o.places, v.namer, statement)
	if _, isVariable := statement.(*ast.ValueSpec); isVariable {
		v.cutter.add(Code("var "))
	}
	v.visit(statement)
	v.cutter.copyTo(statement.End())
	if _, isElement := statement.(ast.Expr); isElement {
		v.cutter.add(Code(","))
	}
	return v
}

func (v *visitor) visit(node ast.Node) {
	start := len(v.cutter.pieces)
	v.namer.enter(node)
	v.recorder.enter(node)
	v.success = cmp.Or(gotypes.SuccessBranch(v.info, node), v.success)
	expression, isExpression := node.(ast.Expr)
	if !v.isTesting && (gotypes.IsCondition(v.info, node) || v.conditions[expression]) {
		v.isTesting = true
		defer func() { v.isTesting = false }()
	}
	if isExpression {
		if pieces, end := v.namer.substitute(expression, v.reading()); pieces != nil {
			v.cutter.replace(expression.Pos(), end, pieces...)
			return
		}
	}
	v.visitByKind(node)
	switch node.(type) {
	case *ast.AssignStmt, *ast.RangeStmt:
		markUpdates(v.cutter.pieces[start:])
	}
	v.recorder.leave(node, start, len(v.cutter.pieces), v.isTesting)
}

func (v *visitor) visitByKind(node ast.Node) {
	switch n := node.(type) {
	case *ast.Ident:
		v.name(n)
	case *ast.SelectorExpr:
		v.visit(n.X)
		if v.info.Uses[n.Sel] == nil {
			v.name(n.Sel)
		}
	case *ast.BranchStmt: // A label isn't a symbol.
	case *ast.ReturnStmt:
		v.returning(n)
	case *ast.BasicLit:
		v.cutter.replace(n.Pos(), n.End(), Code(gotypes.Printable(n)))
	case *ast.BlockStmt:
		v.block(Block{Kind: CodeBlock}, n.Lbrace+1, n.Rbrace, nodesOf(n.List), v.around)
	case *ast.CaseClause:
		v.clause(n, n.Colon, n.Body)
	case *ast.CommClause:
		v.clause(n, n.Colon, n.Body)
	case *ast.SwitchStmt:
		v.clauses(n, n.Body)
	case *ast.TypeSwitchStmt:
		v.clauses(n, n.Body)
	case *ast.SelectStmt:
		v.clauses(n, n.Body)
	case *ast.FuncLit:
		v.function(n)
	case *ast.CompositeLit:
		v.literal(n)
	default:
		v.visitParts(n, n.End())
	}
}

// visitParts visits the children of a node that start before end.
func (v *visitor) visitParts(node ast.Node, end token.Pos) {
	ast.Inspect(node, func(child ast.Node) bool {
		if child != node && child != nil && child.Pos() < end {
			v.visit(child)
		}
		return child == node
	})
}

// reading returns the role of a name that's only read.
func (v *visitor) reading() Role {
	if v.isTesting {
		return RoleTested
	}
	return RoleRead
}

func (v *visitor) name(name *ast.Ident) {
	if pieces := v.namer.name(name, v.reading()); pieces != nil {
		v.cutter.replace(name.Pos(), name.End(), pieces...)
	}
}

// returning spells out a bare return, since an example's results have no names.
func (v *visitor) returning(statement *ast.ReturnStmt) {
	v.visitParts(statement, statement.End())
	if len(statement.Results) == 0 {
		v.cutter.copyTo(statement.End())
		v.cutter.add(v.symbols.namedResults(v.around.results)...)
	}
}

func (v *visitor) clauses(statement ast.Stmt, body *ast.BlockStmt) {
	v.visitParts(statement, body.Lbrace)
	v.block(Block{Kind: ClausesBlock}, body.Lbrace+1, body.Rbrace, nodesOf(body.List), v.around)
}

func (v *visitor) clause(clause ast.Stmt, colon token.Pos, body []ast.Stmt) {
	v.visitParts(clause, colon)
	if variable := v.info.Implicits[clause]; variable != nil {
		v.cutter.add(Name{v.symbols.of(variable), RoleImplied})
	}
	v.block(Block{Kind: CodeBlock}, colon+1, clause.End(), nodesOf(body), v.around)
}

func (v *visitor) function(literal *ast.FuncLit) {
	v.visit(literal.Type)
	signature, _ := v.info.TypeOf(literal).(*types.Signature)
	inside := v.around
	inside.results = cmp.Or(signature, new(types.Signature)).Results()
	body := Block{Kind: BodyBlock, Results: v.symbols.results(inside.results)}
	v.block(body, literal.Body.Lbrace+1, literal.Body.Rbrace, nodesOf(literal.Body.List), inside)
}

func (v *visitor) literal(literal *ast.CompositeLit) {
	v.visitParts(literal, literal.Lbrace)
	if len(literal.Elts) <= shortLiteral || !gotypes.CanOmitElements(v.info, literal, v.library) {
		for at, element := range literal.Elts {
			// Only the caller's very package may set its private fields without their keys.
			if field := gotypes.UnkeyedField(v.info, literal, at); field != nil && field.Pkg() == v.own {
				v.cutter.replace(element.Pos(), element.Pos(), Code(field.Name()+": "))
			}
			v.visit(element)
		}
		return
	}
	var elements []ast.Node
	for _, element := range literal.Elts {
		elements = append(elements, element)
	}
	v.block(Block{Kind: ElementsBlock}, literal.Lbrace+1, literal.Rbrace, elements, v.around)
}

// block outlines a block of the statement, and puts it in the place of its text.
func (v *visitor) block(block Block, from, to token.Pos, nodes []ast.Node, inside exits) {
	block.Owner = pointerTo(v.index)
	block.IsSuccess = v.success != nil && v.success.Pos() <= from && to <= v.success.End()
	v.cutter.replace(from, to, Nested(v.addBlock(block, nodes, inside)))
}
