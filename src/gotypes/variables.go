package gotypes

import (
	"go/ast"
	"go/token"
	"go/types"
	"iter"
	"strings"
	"unicode"
)

// IsMember reports whether an object is a field or a method, and so isn't in any scope.
func IsMember(object types.Object) bool {
	switch object := object.(type) {
	case *types.Var:
		return object.IsField()
	case *types.Func:
		return object.Signature().Recv() != nil
	}
	return false
}

// Containers yields what an expression is a part of: for a.b[i].c, that's a.b[i], a.b and a.
func Containers(part ast.Expr) iter.Seq[ast.Expr] {
	return func(yield func(ast.Expr) bool) {
		for {
			switch e := ast.Unparen(part).(type) {
			case *ast.SelectorExpr:
				part = e.X
			case *ast.IndexExpr:
				part = e.X
			case *ast.SliceExpr:
				part = e.X
			case *ast.StarExpr:
				part = e.X
			default:
				return
			}
			if !yield(ast.Unparen(part)) {
				return
			}
		}
	}
}

// RootName returns a for the expression a or a.b.c, and nil for any other kind.
func RootName(expression ast.Expr) *ast.Ident {
	if selector, ok := expression.(*ast.SelectorExpr); ok {
		return RootName(selector.X)
	}
	name, _ := expression.(*ast.Ident)
	return name
}

// Receiver returns x for a call x.Method(), and otherwise nil.
func Receiver(info *types.Info, expression ast.Expr) ast.Expr {
	if call, ok := expression.(*ast.CallExpr); ok {
		_, selector := calleeParts(call)
		if selection := info.Selections[selector]; selection != nil && selection.Kind() == types.MethodVal {
			return selector.X
		}
	}
	return nil
}

// GivesNoValue reports whether a call returns nothing, or just an error.
func GivesNoValue(info *types.Info, call *ast.CallExpr) bool {
	result := info.Types[call]
	return result.IsVoid() || result.Type != nil && IsError(result.Type)
}

// FilledBuffer returns the slice that a call such as copy or io.ReadFull fills, going by its name.
func FilledBuffer(info *types.Info, call *ast.CallExpr) ast.Expr {
	name, _ := calleeParts(call)
	if name == nil || name.Name != "copy" && !strings.HasPrefix(name.Name, "Read") {
		return nil
	}
	for _, argument := range call.Args {
		if _, isSlice := info.TypeOf(argument).(*types.Slice); isSlice {
			return argument
		}
	}
	return nil
}

// AssignedType returns the type of the value that an assignment gives to one of its targets.
func AssignedType(info *types.Info, assignment *ast.AssignStmt, at int) types.Type {
	if len(assignment.Rhs) == len(assignment.Lhs) {
		return info.TypeOf(assignment.Rhs[at])
	}
	if results, ok := info.TypeOf(assignment.Rhs[0]).(*types.Tuple); ok && at < results.Len() {
		return results.At(at).Type()
	}
	return nil
}

// Targets yields each value that a statement assigns, with what takes its results. A call that's a
// statement by itself has no targets.
func Targets(node ast.Node) iter.Seq2[ast.Expr, []ast.Expr] {
	var values, targets []ast.Expr
	switch n := node.(type) {
	case *ast.AssignStmt:
		values, targets = n.Rhs, n.Lhs
	case *ast.ValueSpec:
		values = n.Values
		for _, name := range n.Names {
			targets = append(targets, name)
		}
	case *ast.ExprStmt:
		values = []ast.Expr{n.X}
	case *ast.DeferStmt:
		values = []ast.Expr{n.Call}
	case *ast.GoStmt:
		values = []ast.Expr{n.Call}
	}
	return func(yield func(ast.Expr, []ast.Expr) bool) {
		for at, value := range values {
			own := targets
			if len(values) == len(targets) {
				own = targets[at : at+1]
			}
			if !yield(ast.Unparen(value), own) {
				return
			}
		}
	}
}

func IsBlank(target ast.Expr) bool {
	name, ok := ast.Unparen(target).(*ast.Ident)
	return ok && name.Name == "_"
}

// CouldDeclare reports whether a := would give one of its targets the type that it has, even with no
// earlier declaration. That's so of the err in most lines like `x, err := f()`.
func CouldDeclare(info *types.Info, assignment *ast.AssignStmt, at int) bool {
	name, _ := assignment.Lhs[at].(*ast.Ident)
	reused := info.Uses[name]
	if reused == nil {
		return true
	}
	for _, value := range assignment.Rhs {
		for node := range ast.Preorder(value) {
			if used, ok := node.(*ast.Ident); ok && info.Uses[used] == reused {
				return false
			}
		}
	}
	assigned := AssignedType(info, assignment, at)
	return canSpell(assigned) && (!canSpell(reused.Type()) || types.Identical(assigned, reused.Type()))
}

// EmbeddedField returns the last of a package's embedded fields that a selection passes through,
// and the way to it.
func EmbeddedField(selection *types.Selection, owner *types.Package) (last *types.Var, way []int) {
	t, path := selection.Recv(), selection.Index()
	for _, at := range path[:len(path)-1] {
		record := fieldsOf(t)
		if record == nil || record.Field(at).Pkg() != owner {
			break
		}
		last, t, way = record.Field(at), record.Field(at).Type(), append(way, at)
	}
	return last, way
}

// VariableName makes a local name from a field's or a function's, as urlPath from URLPath.
func VariableName(name string) string {
	letters := []rune(name)
	for at := 0; at < len(letters) && unicode.IsUpper(letters[at]); at++ {
		if at > 0 && at+1 < len(letters) && unicode.IsLower(letters[at+1]) {
			break
		}
		letters[at] = unicode.ToLower(letters[at])
	}
	if lower := string(letters); !token.IsKeyword(lower) && types.Universe.Lookup(lower) == nil {
		return lower
	}
	return strings.ToLower(name) + "Value"
}
