package gooutline

import (
	"go/ast"
	"go/token"
	"go/types"
	"slices"

	"usagepicker/src/gotypes"
)

// noteRoles records which of a node's parts it writes to, or compares with nil.
func noteRoles(info *types.Info, node ast.Node, roles map[ast.Expr]Role) {
	write := func(target ast.Expr, role Role) {
		for part := range gotypes.Containers(target) {
			roles[part] = RoleChange
		}
		roles[ast.Unparen(target)] = role
	}
	if compared := gotypes.ComparedWithNil(info, node); compared != nil {
		roles[compared] = RoleNilTested
	}
	switch n := node.(type) {
	case *ast.AssignStmt:
		for at, target := range n.Lhs {
			switch {
			case n.Tok == token.DEFINE && gotypes.CouldDeclare(info, n, at):
				write(target, RoleDeclare)
			case n.Tok == token.DEFINE || n.Tok == token.ASSIGN:
				write(target, RoleAssign)
			default:
				write(target, RoleChange)
			}
		}
	case *ast.RangeStmt:
		if n.Tok == token.ASSIGN {
			write(n.Key, RoleAssign)
			write(n.Value, RoleAssign)
		}
	case *ast.IncDecStmt:
		write(n.X, RoleChange)
	case *ast.UnaryExpr:
		if n.Op == token.AND {
			write(n.X, RoleChange)
		}
	case *ast.ExprStmt:
		// A method whose results are dropped must be called for what it does.
		if receiver := gotypes.Receiver(info, n.X); receiver != nil {
			write(receiver, RoleChange)
		}
	case *ast.CallExpr:
		if receiver := gotypes.Receiver(info, n); receiver != nil && gotypes.GivesNoValue(info, n) {
			write(receiver, RoleChange)
		}
		if buffer := gotypes.FilledBuffer(info, n); buffer != nil {
			write(buffer, RoleChange)
		}
	case *ast.Field:
		for _, name := range n.Names {
			write(name, RoleParameter)
		}
	}
}

// markUpdates changes the role of each of an assignment's targets that it also reads.
func markUpdates(assignment []Piece) {
	isRead := map[int]bool{}
	for at, piece := range slices.Backward(assignment) {
		if name, ok := piece.(Name); ok && name.Role != RoleAssign {
			isRead[name.Symbol] = true
		} else if ok && isRead[name.Symbol] {
			assignment[at] = Name{name.Symbol, RoleUpdate}
		}
	}

	// An example doesn't read what's hidden, so there it's the hidden name that's marked.
	isAssigned := map[int]bool{}
	for at, piece := range assignment {
		if name, ok := piece.(Name); ok && name.Role == RoleAssign {
			isAssigned[name.Symbol] = true
		} else if hidden, ok := piece.(Hidden); ok && isAssigned[hidden.Symbol] {
			assignment[at] = Hidden{hidden.Symbol, RoleUpdate}
		}
	}
}
