// Package gotypes answers small questions about checked Go code.
package gotypes

import (
	"cmp"
	"go/ast"
	"go/types"
	"strconv"
	"strings"
	"unicode"
)

// Callee returns the function or method that a call names. It's nil for a conversion, a builtin, or
// a function that's held in a variable, unless that's one of the library's variables.
func (l *Library) Callee(info *types.Info, call *ast.CallExpr) *types.Func {
	name, _ := calleeParts(call)
	switch callee := info.Uses[name].(type) {
	case *types.Func:
		if callee.Pkg() != nil {
			return callee
		}
	case *types.Var:
		_, isElement := ast.Unparen(call.Fun).(*ast.IndexExpr) // As in hooks[0]().
		if callee.Pkg() == l.Package && callee.Exported() && !callee.IsField() && !isElement {
			signature, _ := callee.Type().Underlying().(*types.Signature) // Its package may be missing.
			return types.NewFunc(callee.Pos(), l.Package, callee.Name(), cmp.Or(signature, new(types.Signature)))
		}
	}
	return nil
}

// calleeParts returns the name that's called, and the selector that it ends, if there is one.
func calleeParts(call *ast.CallExpr) (*ast.Ident, *ast.SelectorExpr) {
	switch function := WithoutTypeArguments(ast.Unparen(call.Fun)).(type) {
	case *ast.Ident:
		return function, nil
	case *ast.SelectorExpr:
		return function.Sel, function
	}
	return nil, nil
}

// WithoutTypeArguments returns f for f[A] or f[A, B].
func WithoutTypeArguments(expression ast.Expr) ast.Expr {
	switch indexed := expression.(type) {
	case *ast.IndexExpr:
		return indexed.X
	case *ast.IndexListExpr:
		return indexed.X
	}
	return expression
}

// IsCalledBy reports whether a call's Callee is the library's own.
func (l *Library) IsCalledBy(info *types.Info, call *ast.CallExpr) bool {
	callee := l.Callee(info, call)
	if callee == nil || callee.Pkg() == l.Package {
		return callee != nil
	}
	// A re-exported type also has the methods of what it embeds from its own package.
	hasMethod := func(t types.Type) bool { return l.NameOf(t) != nil && declaredName(t).Pkg() == callee.Pkg() }
	receiver := callee.Signature().Recv()
	return receiver != nil && l.homes[callee.Pkg()] &&
		(hasMethod(receiver.Type()) || holder(operandType(info, call), callee, hasMethod) != nil)
}

// CalleeName returns a name such as Open, DB.Get or os.Open, for a call that has a Callee.
func (l *Library) CalleeName(info *types.Info, call *ast.CallExpr) string {
	callee := l.Callee(info, call)
	if !l.IsCalledBy(info, call) {
		other := &Library{Package: callee.Pkg()}
		return callee.Pkg().Name() + "." + other.CalleeName(info, call)
	}
	receiver := callee.Signature().Recv()
	if receiver == nil {
		return callee.Name()
	}
	owner := l.NameOf(receiver.Type())
	if owner == nil || !owner.Exported() {
		// Users know a method of a private type by the public type that embeds it.
		public := holder(operandType(info, call), callee, func(t types.Type) bool { return l.NameOf(t) != nil })
		owner = cmp.Or(l.NameOf(public), owner)
	}
	if owner == nil {
		return "interface." + callee.Name()
	}
	return owner.Name() + "." + callee.Name()
}

// operandType returns the type of x for a call x.f(), and otherwise nil.
func operandType(info *types.Info, call *ast.CallExpr) types.Type {
	if _, selector := calleeParts(call); selector != nil {
		return info.TypeOf(selector.X)
	}
	return nil
}

// holder returns the outermost wanted type by which t has a method, looking through what other types
// embed. It's nil if there's none.
func holder(t types.Type, method *types.Func, isWanted func(types.Type) bool) types.Type {
	if t == nil {
		return nil
	}
	found, path, _ := types.LookupFieldOrMethod(t, true, method.Pkg(), method.Name())
	if function, ok := found.(*types.Func); !ok || function.Origin() != method.Origin() {
		return nil
	}
	if isWanted(t) {
		return t
	}
	if parameter, ok := types.Unalias(t).(*types.TypeParam); ok {
		return holder(parameter.Constraint(), method, isWanted)
	}
	switch u := t.Underlying().(type) {
	case *types.Pointer:
		return holder(u.Elem(), method, isWanted)
	case *types.Struct:
		if len(path) > 1 { // Or else it's t's own method.
			return holder(u.Field(path[0]).Type(), method, isWanted)
		}
	case *types.Interface:
		for embedded := range u.EmbeddedTypes() {
			if wanted := holder(embedded, method, isWanted); wanted != nil {
				return wanted
			}
		}
	}
	return nil
}

func IsError(t types.Type) bool { return types.Identical(t, types.Universe.Lookup("error").Type()) }

func CanFail(function *types.Func) bool {
	results := function.Signature().Results()
	return results.Len() > 0 && IsError(results.At(results.Len()-1).Type())
}

func MakesObject(function *types.Func) bool {
	results := function.Signature().Results()
	if results.Len() == 0 || IsError(results.At(0).Type()) {
		return false
	}
	switch results.At(0).Type().Underlying().(type) {
	case *types.Pointer, *types.Struct, *types.Interface:
		return true
	}
	return false
}

// Stops guesses from its name whether a call never returns.
func Stops(call *ast.CallExpr) bool {
	name, _ := calleeParts(call)
	if name == nil {
		return false
	}
	lower := strings.ToLower(name.Name)
	return lower == "exit" || strings.HasPrefix(lower, "fatal") || strings.HasPrefix(lower, "panic")
}

// CanOmitElements reports whether an example may leave out some of a literal's elements. The fields
// of the library's structs are kept, since they're what a reader has come to see.
func CanOmitElements(info *types.Info, literal *ast.CompositeLit, library *Library) bool {
	if structOf(info, literal) == nil {
		return true
	}
	return UnkeyedField(info, literal, 0) == nil && library.NameOf(info.TypeOf(literal)) == nil
}

// UnkeyedField returns the field that an element of a struct literal sets, if it has no key.
func UnkeyedField(info *types.Info, literal *ast.CompositeLit, at int) *types.Var {
	_, hasKey := literal.Elts[at].(*ast.KeyValueExpr)
	if record := structOf(info, literal); record != nil && !hasKey && at < record.NumFields() {
		return record.Field(at)
	}
	return nil
}

func structOf(info *types.Info, literal *ast.CompositeLit) *types.Struct {
	t := info.TypeOf(literal)
	if t == nil {
		return nil
	}
	return fieldsOf(t) // It's a pointer for an element of a []*T.
}

// fieldsOf returns the struct that a type is or points to, if there is one.
func fieldsOf(t types.Type) *types.Struct {
	if pointer, ok := t.Underlying().(*types.Pointer); ok {
		t = pointer.Elem()
	}
	record, _ := t.Underlying().(*types.Struct)
	return record
}

// Printable returns a literal's text, with escapes for anything that could control a terminal.
func Printable(literal *ast.BasicLit) string {
	isUnsafe := func(r rune) bool { return !unicode.IsPrint(r) && r != '\n' && r != '\t' }
	if !strings.ContainsFunc(literal.Value, isUnsafe) {
		return literal.Value
	}
	value, _ := strconv.Unquote(literal.Value) // The parser has checked it.
	if literal.Value[0] == '\'' {
		return strconv.QuoteRune([]rune(value)[0])
	}
	return strconv.Quote(value)
}
