package main

// An example is traced back to its source by matching their syntax trees. That tells what each of
// its variables stands for, without asking the program that made it.

import (
	"cmp"
	"fmt"
	"go/ast"
	"go/constant"
	"go/types"
	"maps"
	"reflect"
	"slices"
	"strings"
)

type tracer struct {
	*example
	source *types.Info
	call   call
	// For each of the example's variables, the source's variable, or else the text that it stands for.
	meanings     map[types.Object]any
	hasFoundCall bool
	matched      []ast.Node // The source's calls that the example has.
	mismatch     string     // Why a variable didn't match, when last one didn't.
}

// trace checks that an example is some of the statements around a call, in order, with that call
// among them, and that each of its variables stands for just one thing, whose type it has. Of each
// partner that follows the call, it has to have one of the very calls that do.
func (c *code) trace(e *example, from call, partners []string) error {
	var statements []ast.Node
	for node := range ast.Preorder(from.declaration) {
		switch node.(type) {
		case *ast.ValueSpec, ast.Stmt:
			statements = append(statements, node)
		}
	}
	t := &tracer{example: e, source: c.info, call: from, meanings: map[types.Object]any{}}
	isMissing := func(follower event) bool {
		isShown := func(other event) bool {
			return other.method == follower.method && slices.Contains(t.matched, other.node())
		}
		if !slices.Contains(partners, follower.method) || slices.ContainsFunc(from.followers, isShown) {
			return false
		}
		t.mismatch = ": it doesn't go on to " + follower.method
		return true
	}
	if t.someOf(e.statements, statements, func() bool { return t.hasFoundCall && !slices.ContainsFunc(from.followers, isMissing) }) {
		return nil
	}
	return fmt.Errorf("it isn't what its source says%s", t.mismatch)
}

// someOf matches each of ours with one of theirs, in order, and in a way that satisfies isDone.
func (t *tracer) someOf(ours, theirs []ast.Node, isDone func() bool) bool {
	if len(ours) == 0 {
		return isDone()
	}
	for at, their := range theirs {
		before := *t
		t.meanings = maps.Clone(t.meanings)
		if t.match(ours[0], their) && t.someOf(ours[1:], theirs[at+1:], isDone) {
			return true
		}
		t.meanings, t.hasFoundCall, t.matched = before.meanings, before.hasFoundCall, before.matched
	}
	return t.isPadding(ours[0], len(ours) == 1) && t.someOf(ours[1:], theirs, isDone)
}

// isPadding reports whether a statement is `_ = x`, or a last `return` that names no variable.
func (t *tracer) isPadding(node ast.Node, isLast bool) bool {
	if assignment, ok := node.(*ast.AssignStmt); ok && len(assignment.Lhs) == 1 {
		_, isName := assignment.Rhs[0].(*ast.Ident)
		return isName && types.ExprString(assignment.Lhs[0]) == "_"
	}
	for part := range ast.Preorder(node) {
		if name, ok := part.(*ast.Ident); ok && isVariable(t.info.Uses[name]) {
			return false
		}
	}
	_, isReturn := node.(*ast.ReturnStmt)
	return isReturn && isLast
}

func (t *tracer) match(our, their ast.Node) bool {
	if ourValue, ok := our.(ast.Expr); ok {
		theirValue, ok := their.(ast.Expr)
		return ok && t.matchExpression(ast.Unparen(ourValue), ast.Unparen(theirValue))
	}
	if bare, ok := their.(*ast.ReturnStmt); ok && len(bare.Results) == 0 {
		_, ok := our.(*ast.ReturnStmt)
		return ok && t.matchResults(our.(*ast.ReturnStmt).Results, bare)
	}
	return t.matchParts(our, their)
}

func (t *tracer) matchExpression(our, their ast.Expr) bool {
	if pair, ok := our.(*ast.KeyValueExpr); ok && reflect.TypeOf(our) != reflect.TypeOf(their) {
		return t.match(pair.Value, their) // The source left out the field's name.
	}
	ourObject, theirObject := named(t.info, our), named(t.source, their)
	ourSelector, isSelector := our.(*ast.SelectorExpr)
	switch {
	case t.guesses[ourObject] && t.comesFromC(their):
		return true
	case isVariable(ourObject) && isVariable(theirObject) && ourObject.Pkg() == t.checked:
		return t.matchVariable(ourObject, theirObject, theirObject.Type())
	case t.placeholders[ourObject]:
		// It stands for a function, a field or a method of the caller's.
		selector, ok := their.(*ast.SelectorExpr)
		if ok {
			theirObject = t.source.Uses[selector.Sel]
		} else if theirObject == nil {
			theirObject = named(t.source, firstPart(their)) // It has type arguments.
		}
		_, isFunction := theirObject.(*types.Func)
		meaning := cmp.Or(chain(t.source, their), types.ExprString(their)) + " " + types.TypeString(t.source.TypeOf(their), nil)
		return (ok || isFunction) && theirObject.Pkg() == t.call.caller.checked &&
			t.matchVariable(ourObject, meaning, t.source.TypeOf(their))
	case ourObject != nil || theirObject != nil:
		return isSameObject(ourObject, theirObject)
	case isSelector && t.placeholders[named(t.info, ourSelector.X)]:
		if selector, ok := their.(*ast.SelectorExpr); ok && t.matchEmbedded(ourSelector, selector) {
			return true
		}
	}
	if literal, ok := our.(*ast.BasicLit); ok {
		other, ok := their.(*ast.BasicLit)
		value := func(l *ast.BasicLit) string { return constant.MakeFromLiteral(l.Value, l.Kind, 0).ExactString() }
		return ok && value(literal) == value(other)
	}
	return t.matchParts(our, their)
}

// comesFromC reports whether only cgo knows an expression's type, so there's nothing to compare with.
func (t *tracer) comesFromC(their ast.Expr) bool {
	itsType := t.source.TypeOf(their)
	return len(t.call.caller.CgoFiles) > 0 && (itsType == nil || strings.Contains(itsType.String(), "invalid type"))
}

func (t *tracer) matchVariable(variable types.Object, meaning any, itsType types.Type) bool {
	if object, ok := meaning.(types.Object); ok && !isNumbered(variable.Name(), object.Name()) {
		return false
	}
	if !isSameType(variable.Type(), itsType) {
		t.mismatch = fmt.Sprintf(": %s is a %s, and not a %s", variable.Name(), itsType, variable.Type())
		return false
	}
	if earlier, ok := t.meanings[variable]; ok && earlier != meaning {
		t.mismatch = fmt.Sprintf(": %s stands for two things", variable.Name())
		return false
	}
	t.meanings[variable] = meaning
	return true
}

// matchEmbedded matches db.Get with s.Get, where db stands for a field that s embeds.
func (t *tracer) matchEmbedded(our, their *ast.SelectorExpr) bool {
	selection := t.source.Selections[their]
	if selection == nil || our.Sel.Name != their.Sel.Name {
		return false
	}
	variable, holder := named(t.info, our.X), selection.Recv()
	for depth, at := range selection.Index()[:len(selection.Index())-1] {
		if pointer, ok := holder.Underlying().(*types.Pointer); ok {
			holder = pointer.Elem()
		}
		field := holder.Underlying().(*types.Struct).Field(at)
		holder = field.Type()
		meaning := extend(chain(t.source, their.X), selection.Index()[:depth+1]) + " " + types.TypeString(holder, nil)
		if isSameType(variable.Type(), holder) && t.matchVariable(variable, meaning, holder) {
			return true
		}
	}
	return false
}

// matchResults matches what an example returns with the results that a bare return stands for.
func (t *tracer) matchResults(ours []ast.Expr, bare *ast.ReturnStmt) bool {
	var results *types.Tuple
	for node := range ast.Preorder(t.call.declaration) {
		if function, ok := node.(*ast.FuncDecl); ok {
			results = t.source.TypeOf(function.Name).(*types.Signature).Results()
		} else if literal, ok := node.(*ast.FuncLit); ok && literal.Pos() < bare.Pos() && bare.Pos() < literal.End() {
			results = t.source.TypeOf(literal).(*types.Signature).Results()
		}
	}
	if len(ours) != results.Len() {
		return false
	}
	for at, our := range ours {
		variable, result := named(t.info, our), results.At(at)
		if result.Name() != "_" && !(isVariable(variable) && t.matchVariable(variable, result, result.Type())) {
			return false
		}
	}
	return true
}

func (t *tracer) matchParts(our, their ast.Node) bool {
	ourLabel, ourParts, ourList := takeApart(our)
	theirLabel, theirParts, theirList := takeApart(their)
	if ourLabel != theirLabel || !slices.EqualFunc(ourParts, theirParts, t.match) {
		return false
	}
	t.hasFoundCall = t.hasFoundCall || their == t.call.node
	if _, isCall := their.(*ast.CallExpr); isCall {
		t.matched = append(t.matched, their)
	}
	holdsCall := their.Pos() <= t.call.node.Pos() && t.call.node.End() <= their.End()
	return t.someOf(ourList, theirList, func() bool { return t.hasFoundCall || !holdsCall })
}

// takeApart returns what a node is, the parts that an example has to keep, and those that it needn't.
func takeApart(node ast.Node) (label string, parts, list []ast.Node) {
	label, listStart := reflect.TypeOf(node).String(), node.End()
	switch n := node.(type) {
	case *ast.BlockStmt:
		return label, nil, flatten(n.List)
	case *ast.CaseClause:
		list, listStart = flatten(n.Body), n.Colon
	case *ast.CommClause:
		list, listStart = flatten(n.Body), n.Colon
	case *ast.CompositeLit:
		listStart = n.Lbrace
		for _, element := range n.Elts {
			list = append(list, element)
		}
	}
	for _, field := range []string{"Name", "Op", "Tok", "Dir"} {
		if value := reflect.ValueOf(node).Elem().FieldByName(field); value.IsValid() && value.Kind() != reflect.Pointer {
			label += fmt.Sprint(" ", value)
		}
	}
	ast.Inspect(node, func(part ast.Node) bool {
		if _, isComment := part.(*ast.CommentGroup); part != nil && part != node && !isComment && part.Pos() < listStart {
			parts = append(parts, part)
		}
		return part == node
	})
	return label, parts, list
}

func firstPart(node ast.Node) ast.Node {
	switch n := node.(type) {
	case *ast.IndexExpr:
		return n.X
	case *ast.IndexListExpr:
		return n.X
	}
	return nil
}

// flatten drops the labels of statements, and splits their declarations.
func flatten(statements []ast.Stmt) (nodes []ast.Node) {
	for _, statement := range statements {
		switch s := statement.(type) {
		case *ast.EmptyStmt:
		case *ast.LabeledStmt:
			nodes = append(nodes, flatten([]ast.Stmt{s.Stmt})...)
		case *ast.DeclStmt:
			for _, spec := range s.Decl.(*ast.GenDecl).Specs {
				nodes = append(nodes, spec)
			}
		default:
			nodes = append(nodes, s)
		}
	}
	return nodes
}

// named returns what x or package.X names. It's nil for a field, a method, or any other expression.
func named(info *types.Info, node ast.Node) types.Object {
	if selector, ok := node.(*ast.SelectorExpr); ok {
		if _, isPackage := named(info, selector.X).(*types.PkgName); isPackage {
			node = selector.Sel
		}
	}
	name, ok := node.(*ast.Ident)
	if !ok || name.Name == "_" {
		return nil
	}
	object := info.Uses[name]
	if object == nil {
		object = info.Defs[name]
	}
	if variable, ok := object.(*types.Var); ok && variable.IsField() {
		return nil
	}
	if function, ok := object.(*types.Func); ok && function.Signature().Recv() != nil {
		return nil
	}
	return object
}

func isVariable(object types.Object) bool {
	variable, ok := object.(*types.Var)
	return ok && !variable.IsField()
}

// isNumbered reports whether a name is the original, with or without a number after it.
func isNumbered(name, original string) bool {
	number, ok := strings.CutPrefix(name, original)
	return ok && strings.Trim(number, "0123456789") == ""
}
