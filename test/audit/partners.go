package main

// Partners are worked out slowly, by asking of each two calls whether one follows the other.

import (
	"cmp"
	"fmt"
	"go/ast"
	"go/token"
	"go/types"
	"maps"
	"regexp"
	"slices"
	"strings"
)

// An event is a call on an object, or an assignment.
type event struct {
	method string // It's empty for an assignment.
	chain  string
	at     token.Pos
	stack  []ast.Node // From the declaration down to the call or the assignment.
}

func (e event) node() ast.Node { return e.stack[len(e.stack)-1] }

// chain spells a variable and its fields, embedded or not, each followed by a dot. It's "" for any
// other expression.
func chain(info *types.Info, expression ast.Expr) string {
	if variable := named(info, ast.Unparen(expression)); isVariable(variable) {
		return fmt.Sprintf("%p.", variable)
	}
	selector, _ := ast.Unparen(expression).(*ast.SelectorExpr)
	selection := info.Selections[selector]
	if selection == nil || selection.Kind() != types.FieldVal {
		return ""
	}
	return extend(chain(info, selector.X), selection.Index())
}

func extend(chain string, fields []int) string {
	for _, field := range fields {
		if chain != "" {
			chain += fmt.Sprint(field, ".")
		}
	}
	return chain
}

// objectOf returns the chain of the field whose type a call's method is named for.
func (c *code) objectOf(library, method string, call *ast.CallExpr) string {
	selector := ast.Unparen(call.Fun).(*ast.SelectorExpr)
	selection, receiver := c.info.Selections[selector], selector.X
	if selection.Kind() == types.MethodExpr {
		receiver = call.Args[0]
	}
	way := selection.Index()[:len(selection.Index())-1]
	if at := slices.IndexFunc(holders(selection), func(t *types.TypeName) bool { return strings.HasPrefix(method, c.typeIn(library, t)+".") }); at >= 0 {
		way = way[:at]
	}
	return extend(chain(c.info, receiver), way)
}

func (c *code) eventsIn(library string, declaration ast.Decl) (events []event) {
	var stack []ast.Node
	assign := func(at token.Pos, targets ...ast.Expr) {
		for _, target := range targets {
			if star, ok := target.(*ast.StarExpr); ok {
				target = star.X
			}
			if name, _ := target.(*ast.Ident); c.info.Defs[name] == nil && chain(c.info, target) != "" {
				events = append(events, event{"", chain(c.info, target), at, slices.Clone(stack)})
			}
		}
	}
	ast.Inspect(declaration, func(node ast.Node) bool {
		if node == nil {
			stack = stack[:len(stack)-1]
			return true
		}
		stack = append(stack, node)
		switch n := node.(type) {
		case *ast.CallExpr:
			if name := c.nameIn(library, n.Fun); strings.Contains(name, ".") && c.objectOf(library, name, n) != "" {
				events = append(events, event{name, c.objectOf(library, name, n), n.Lparen, slices.Clone(stack)})
			}
		case *ast.AssignStmt:
			if loop, ok := stack[len(stack)-2].(*ast.ForStmt); ok && loop.Post == n {
				assign(loop.End(), n.Lhs...)
			} else {
				assign(n.End(), n.Lhs...)
			}
		case *ast.IncDecStmt:
			assign(n.End(), n.X)
		case *ast.RangeStmt:
			assign(n.X.End(), n.Key, n.Value)
		}
		return true
	})
	slices.SortStableFunc(events, func(a, b event) int { return cmp.Compare(a.at, b.at) })
	return events
}

// listOf returns the statements of a block or a case.
func listOf(node ast.Node) []ast.Stmt {
	switch n := node.(type) {
	case *ast.BlockStmt:
		return n.List
	case *ast.CaseClause:
		return n.Body
	case *ast.CommClause:
		return n.Body
	}
	return nil
}

// statement returns the statement that has an event in its header, or in that of an `else if`.
func (e event) statement() ast.Node {
	for at := len(e.stack) - 1; at > 0; at-- {
		if s, ok := e.stack[at].(ast.Stmt); ok && slices.Contains(listOf(e.stack[at-1]), s) {
			return s
		}
	}
	return e.stack[0]
}

// canRunAfter looks at each node that's around a but not around b, from the inside out.
func canRunAfter(a, b event) bool {
	if b.at <= a.at {
		return false
	}
	var target ast.Node // What a jump is on its way out of.
	at := len(a.stack) - 1
	for ; !slices.Contains(b.stack, a.stack[at]); at-- {
		node := a.stack[at]
		if _, isLiteral := node.(*ast.FuncLit); isLiteral {
			if _, isDeferred := (event{stack: a.stack[:at]}).statement().(*ast.DeferStmt); a.method != "" || isDeferred {
				return false
			}
			target = nil
		} else if node == target {
			target = nil
		} else if list := listOf(node); target == nil && len(list) > 0 && list[0].Pos() < a.at {
			target = exitTarget(flatten(list), a.stack[:at+1])
		}
	}
	switch shared := a.stack[at].(type) {
	case *ast.IfStmt:
		return target == nil && !slices.Contains(a.stack, ast.Node(shared.Body))
	case *ast.BlockStmt:
		switch shared.List[0].(type) {
		case *ast.CaseClause, *ast.CommClause:
			return false
		}
	case *ast.ForStmt:
		return target == nil || target == shared
	}
	return target == nil
}

// exitTarget returns the node on the stack that a block's last statement leaves, if it's an exit.
func exitTarget(list, stack []ast.Node) ast.Node {
	if len(list) == 0 {
		return nil
	}
	switch last := list[len(list)-1].(type) {
	case *ast.ReturnStmt:
		return stack[0]
	case *ast.ExprStmt:
		if call, ok := last.X.(*ast.CallExpr); ok && stoppingCall.MatchString(types.ExprString(call.Fun)) {
			return stack[0]
		}
	case *ast.BranchStmt:
		for at, node := range slices.Backward(stack) {
			var isTarget bool
			switch node.(type) {
			case *ast.ForStmt, *ast.RangeStmt:
				isTarget = last.Tok == token.BREAK || last.Tok == token.CONTINUE
			case *ast.SwitchStmt, *ast.TypeSwitchStmt, *ast.SelectStmt:
				isTarget = last.Tok == token.BREAK
			}
			if isTarget && last.Label != nil {
				labeled, ok := stack[at-1].(*ast.LabeledStmt)
				isTarget = ok && labeled.Label.Name == last.Label.Name
			}
			if isTarget {
				return node
			}
		}
	}
	return nil
}

var stoppingCall = regexp.MustCompile(`(?i)(^|\.)(exit|fatal\w*|panic\w*)$`)

// followers returns the calls that follow each call in a declaration.
func (c *code) followers(library string, declaration ast.Decl) map[ast.Node][]event {
	events := c.eventsIn(library, declaration)
	found, orders := map[ast.Node][]event{}, map[[4]any]bool{}
	for _, a := range events {
		if later, ok := a.stack[len(a.stack)-2].(*ast.DeferStmt); a.method == "" || ok && later.Call == a.node() {
			continue
		}
		renewals := slices.DeleteFunc(slices.Clone(events), func(e event) bool { return e.method != "" || !strings.HasPrefix(a.chain, e.chain) })
		var origin token.Pos
		for _, renewal := range renewals {
			if canRunAfter(renewal, a) {
				origin = renewal.at
			}
		}
		for _, b := range events {
			isRenewed := func(renewal event) bool { return canRunAfter(a, renewal) && canRunAfter(renewal, b) }
			if b.method != "" && b.method != a.method && b.chain == a.chain && b.statement() != a.statement() && canRunAfter(a, b) &&
				!slices.ContainsFunc(renewals, isRenewed) && !orders[[4]any{a.chain, origin, b.method, a.method}] {
				orders[[4]any{a.chain, origin, a.method, b.method}] = true
				found[a.node()] = append(found[a.node()], b)
			}
		}
	}
	return found
}

// partnersOf returns the partners of the method that has these calls, and the line that lists them.
func partnersOf(calls []call) (names []string, line string) {
	callers, votes := map[*pkg]bool{}, map[string]map[*pkg]bool{}
	for _, call := range calls {
		callers[call.caller] = true
		for _, follower := range call.followers {
			if votes[follower.method] == nil {
				votes[follower.method] = map[*pkg]bool{}
			}
			votes[follower.method][call.caller] = true
		}
	}
	var phrases []string
	for count := len(callers); float64(count) > float64(len(callers))/3; count-- {
		for _, name := range slices.Sorted(maps.Keys(votes)) {
			if len(votes[name]) == count && len(names) < 3 {
				names = append(names, name)
				phrases = append(phrases, strings.Replace(fmt.Sprintf("%s (%d packages)", name, count), "(1 packages", "(1 package", 1))
			}
		}
	}
	if len(names) == 0 {
		return nil, ""
	}
	return names, "Often followed by " + strings.Join(phrases, ", ") + "."
}
