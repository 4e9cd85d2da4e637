package gotypes

import (
	"go/ast"
	"go/token"
	"go/types"
	"slices"
)

// IsCondition reports whether a node is an expression that's true or false.
func IsCondition(info *types.Info, node ast.Node) bool {
	expression, _ := node.(ast.Expr)
	return isBool(info.Types[expression].Type)
}

func isBool(t types.Type) bool {
	basic, ok := t.(*types.Basic)
	return ok && basic.Info()&types.IsBoolean != 0
}

// ComparedWithNil returns x for x == nil, for x != nil, or for a switch on x that has a `case nil`.
func ComparedWithNil(info *types.Info, node ast.Node) ast.Expr {
	isNil := func(expression ast.Expr) bool {
		name, _ := ast.Unparen(expression).(*ast.Ident)
		return info.Uses[name] == types.Universe.Lookup("nil")
	}
	hasNilCase := func(body *ast.BlockStmt) bool {
		return slices.ContainsFunc(body.List, func(s ast.Stmt) bool { return slices.ContainsFunc(s.(*ast.CaseClause).List, isNil) })
	}
	switch n := node.(type) {
	case *ast.BinaryExpr:
		if isNil(n.Y) {
			return ast.Unparen(n.X)
		} else if isNil(n.X) {
			return ast.Unparen(n.Y)
		}
	case *ast.SwitchStmt:
		if hasNilCase(n.Body) {
			return ast.Unparen(n.Tag)
		}
	case *ast.TypeSwitchStmt:
		for part := range ast.Preorder(n.Assign) {
			if assertion, ok := part.(*ast.TypeAssertExpr); ok && hasNilCase(n.Body) {
				return ast.Unparen(assertion.X)
			}
		}
	}
	return nil
}

// SuccessBranch returns the body of `if err == nil`, the else of `if err != nil`, or a `case err == nil`.
func SuccessBranch(info *types.Info, node ast.Node) ast.Node {
	var condition ast.Expr
	var ifEqual, ifNot ast.Node
	switch n := node.(type) {
	case *ast.IfStmt:
		condition, ifEqual, ifNot = n.Cond, n.Body, n.Else
	case *ast.CaseClause:
		if len(n.List) == 1 {
			condition, ifEqual = n.List[0], n
		}
	}
	comparison, ok := ast.Unparen(condition).(*ast.BinaryExpr)
	if !ok {
		return nil
	}
	compared := ComparedWithNil(info, comparison)
	if compared == nil || canSpell(info.TypeOf(compared)) && !IsError(info.TypeOf(compared)) {
		return nil
	}
	if comparison.Op == token.EQL {
		return ifEqual
	}
	return ifNot
}
