package gotypes

// A caller's other dependencies are often not in the folder, so the type checker can't tell the type
// of what comes from them. These functions work it out from how such a value is used.

import (
	"go/ast"
	"go/token"
	"go/types"
	"iter"
	"maps"
	"slices"
)

// canSpell reports whether a variable could be declared with this type. It's false for what's
// unresolved, but also for an untyped value such as nil, and for several results.
func canSpell(t types.Type) bool { return t != nil && new(Library).Type(t).AreKnown() }

// isUnresolved reports whether the type checker failed to find a type, or some part of it.
func isUnresolved(t types.Type) bool {
	switch t := t.(type) {
	case *types.Basic:
		return t.Kind() == types.Invalid
	case *types.Tuple:
		return false
	}
	return !canSpell(t)
}

// UnknownArguments yields each argument of a call that has no known type, with the parameter that
// takes it.
func UnknownArguments(info *types.Info, call *ast.CallExpr, library *Library) iter.Seq2[ast.Expr, *types.Var] {
	return func(yield func(ast.Expr, *types.Var) bool) {
		callee := library.Callee(info, call)
		if callee == nil || callee.Signature().TypeParams().Len() > 0 {
			return
		}
		parameters, isVariadic := callee.Signature().Params(), callee.Signature().Variadic()
		if !isVariadic && len(call.Args) != parameters.Len() {
			return
		}
		for at, argument := range call.Args {
			if !isUnresolved(info.TypeOf(argument)) {
				continue
			}
			parameter := parameters.At(min(at, parameters.Len()-1))
			list, isList := parameter.Type().(*types.Slice)
			if isList && isVariadic && at >= parameters.Len()-1 && !call.Ellipsis.IsValid() {
				parameter = types.NewParam(parameter.Pos(), parameter.Pkg(), parameter.Name(), list.Elem())
			}
			if canSpell(parameter.Type()) && !yield(argument, parameter) {
				return
			}
		}
	}
}

// ArgumentName chooses a name for an argument's placeholder.
func ArgumentName(argument ast.Expr, parameter *types.Var) string {
	if name, ok := argument.(*ast.Ident); ok {
		return name.Name
	}
	if parameter.Name() == "" || parameter.Name() == "_" {
		return "argument"
	}
	return parameter.Name()
}

// InferredTypes returns, for each variable with no known type, the type of a value that's assigned
// to it. It's mostly for an err that a missing package's function was the first to set.
func InferredTypes(info *types.Info, code ast.Node) map[types.Object]types.Type {
	inferred := map[types.Object]types.Type{}
	for node := range ast.Preorder(code) {
		assignment, ok := node.(*ast.AssignStmt)
		if !ok {
			continue
		}
		for at, target := range assignment.Lhs {
			name, _ := target.(*ast.Ident)
			variable, assigned := info.Uses[name], AssignedType(info, assignment, at)
			if variable != nil && !canSpell(variable.Type()) && canSpell(assigned) {
				inferred[variable] = assigned
			}
		}
	}
	return inferred
}

// UnknownConditions returns the expressions of no known type that have to be true or false, going by
// their operators or by where they are. The code is the body of a function with these results.
func UnknownConditions(info *types.Info, code ast.Node, results *types.Tuple) map[ast.Expr]bool {
	conditions, variables := map[ast.Expr]bool{}, map[types.Object]bool{}
	add := func(expressions ...ast.Expr) {
		for _, expression := range expressions {
			if expression = ast.Unparen(expression); expression != nil && isUnresolved(info.TypeOf(expression)) {
				conditions[expression] = true
				if name, ok := expression.(*ast.Ident); ok && info.Uses[name] != nil {
					variables[info.Uses[name]] = true
				}
			}
		}
	}
	addFor := func(takers *types.Tuple, values []ast.Expr) {
		for at := range min(takers.Len(), len(values)) {
			if isBool(takers.At(at).Type()) {
				add(values[at])
			}
		}
	}
	ast.Inspect(code, func(node ast.Node) bool {
		switch n := node.(type) {
		case *ast.FuncLit:
			if signature, ok := info.TypeOf(n).(*types.Signature); ok {
				add(slices.Collect(maps.Keys(UnknownConditions(info, n.Body, signature.Results())))...)
			}
			return false
		case *ast.UnaryExpr:
			if n.Op == token.NOT {
				add(n, n.X)
			}
		case *ast.BinaryExpr:
			switch n.Op {
			case token.LAND, token.LOR:
				add(n, n.X, n.Y)
			case token.EQL, token.NEQ, token.LSS, token.LEQ, token.GTR, token.GEQ:
				add(n)
			}
		case *ast.IfStmt:
			add(n.Cond)
		case *ast.ForStmt:
			add(n.Cond)
		case *ast.SwitchStmt:
			for _, clause := range n.Body.List {
				if n.Tag == nil {
					add(clause.(*ast.CaseClause).List...)
				}
			}
		case *ast.KeyValueExpr:
			if key, ok := n.Key.(*ast.Ident); ok && IsMember(info.Uses[key]) && isBool(info.TypeOf(key)) {
				add(n.Value)
			}
		case *ast.ReturnStmt:
			addFor(results, n.Results)
		case *ast.CallExpr:
			if signature, ok := info.TypeOf(n.Fun).(*types.Signature); ok {
				addFor(signature.Params(), n.Args)
			}
		}
		return true
	})
	for node := range ast.Preorder(code) {
		for value, targets := range Targets(node) {
			if len(targets) == 1 {
				name, _ := targets[0].(*ast.Ident)
				if isBool(info.TypeOf(targets[0])) || variables[info.ObjectOf(name)] {
					add(value)
				}
			}
		}
	}
	return conditions
}
