package gotypes

import (
	"go/ast"
	"go/token"
	"go/types"
	"iter"
	"slices"
)

// A Place is a variable, or a chain of fields from one. Embedded fields are in the chain even where
// the source leaves them out. Root is nil for any other expression.
type Place struct {
	Root   *types.Var
	Fields []int
}

func (p Place) Within(fields []int) Place { return Place{p.Root, slices.Concat(p.Fields, fields)} }

func PlaceOf(info *types.Info, expression ast.Expr) Place {
	switch e := ast.Unparen(expression).(type) {
	case *ast.Ident:
		variable, _ := info.Uses[e].(*types.Var)
		return Place{Root: variable}
	case *ast.SelectorExpr:
		if selection := info.Selections[e]; selection == nil {
			return PlaceOf(info, e.Sel) // It may be another package's variable.
		} else if selection.Kind() == types.FieldVal {
			return PlaceOf(info, e.X).Within(selection.Index())
		}
	}
	return Place{}
}

// ObjectOf returns the place of the value whose method a call names.
func (l *Library) ObjectOf(info *types.Info, call *ast.CallExpr) Place {
	_, selector := calleeParts(call)
	selection := info.Selections[selector]
	if selection == nil || selection.Kind() == types.FieldVal {
		return Place{}
	}
	receiver := selector.X
	if selection.Kind() == types.MethodExpr && len(call.Args) > 0 { // As in (*DB).Close(db).
		receiver = call.Args[0]
	}

	// A method of a private type belongs to the library's type that it's listed under.
	owner := l.NameOf(selection.Obj().(*types.Func).Signature().Recv().Type())
	isPrivate := owner == nil || !owner.Exported()
	place, t, path := PlaceOf(info, receiver), selection.Recv(), selection.Index()
	for _, at := range path[:len(path)-1] {
		record := fieldsOf(t)
		if record == nil || isPrivate && l.NameOf(t) != nil {
			break
		}
		place, t = place.Within([]int{at}), record.Field(at).Type()
	}
	return place
}

// Assigned yields each place that a statement gives a new value, with where it has done so.
func Assigned(info *types.Info, node ast.Node) iter.Seq2[Place, token.Pos] {
	var targets []ast.Expr
	var done token.Pos
	switch n := node.(type) {
	case *ast.AssignStmt:
		targets, done = n.Lhs, n.End()
	case *ast.IncDecStmt:
		targets, done = []ast.Expr{n.X}, n.End()
	case *ast.RangeStmt:
		targets, done = []ast.Expr{n.Key, n.Value}, n.X.End()
	}
	return func(yield func(Place, token.Pos) bool) {
		for _, target := range targets {
			if place := overwritten(info, target); place.Root != nil && !yield(place, done) {
				return
			}
		}
	}
}

// overwritten is PlaceOf, but that it takes *a for a, since assigning to either replaces a.mu.
func overwritten(info *types.Info, target ast.Expr) Place {
	switch e := ast.Unparen(target).(type) {
	case *ast.StarExpr:
		return overwritten(info, e.X)
	case *ast.SelectorExpr:
		if selection := info.Selections[e]; selection != nil {
			return overwritten(info, e.X).Within(selection.Index())
		}
	}
	return PlaceOf(info, target)
}
