package gooutline

import (
	"go/ast"
	"go/token"
	"go/types"
	"maps"

	"usagepicker/src/gotypes"
)

// A recorder notes one statement's uses of other packages, and its assignments.
type recorder struct {
	*callerFile
	places      placeNumbers
	namer       *namer
	statement   ast.Node
	targets     map[ast.Expr][]ast.Expr // For the values ahead that are assigned or dropped.
	operations  []Operation
	assignments []Assignment
	hasCall     bool
}

func newRecorder(file *callerFile, places placeNumbers, names *namer, statement ast.Node) *recorder {
	return &recorder{callerFile: file, places: places, namer: names, statement: statement, targets: map[ast.Expr][]ast.Expr{}}
}

// enter comes before a node's parts are visited.
func (r *recorder) enter(node ast.Node) { maps.Insert(r.targets, gotypes.Targets(node)) }

// leave records a node whose parts have been visited, and made the pieces from start to end.
func (r *recorder) leave(node ast.Node, start, end int, isTested bool) {
	note := func(at token.Pos, operation Operation) {
		// A //line comment could name a line that isn't in this file, so those are ignored.
		operation.Line = r.positions.PositionFor(at, false).Line
		operation.Offset, operation.Start, operation.End = r.positions.Offset(at), start, end
		r.operations = append(r.operations, operation)
	}
	switch n := node.(type) {
	case *ast.CallExpr:
		r.hasCall = true
		if callee := r.library.Callee(r.info, n); callee != nil && callee.Pkg() != r.own {
			note(n.Lparen, r.call(n, callee, isTested))
		}
	case *ast.CompositeLit:
		if name := r.library.NameOf(r.info.TypeOf(n)); name != nil {
			note(n.Lbrace, Operation{Name: name.Name(), Kind: LiteralOperation, IsLibrary: true})
		}
	case *ast.AssignStmt:
		for _, target := range n.Lhs {
			selector, _ := target.(*ast.SelectorExpr)
			if field := r.info.Selections[selector]; field != nil && r.library.HasField(field.Obj()) {
				note(n.TokPos, Operation{Name: selector.Sel.Name, Kind: SetFieldOperation, IsLibrary: true})
			}
		}
	}
	r.noteAssignments(node)
}

func (r *recorder) call(call *ast.CallExpr, callee *types.Func, isTested bool) Operation {
	operation := Operation{
		Name:        r.library.CalleeName(r.info, call),
		Kind:        CallOperation,
		IsLibrary:   r.library.IsCalledBy(r.info, call),
		IsStandard:  r.checker.IsStandard(callee.Pkg()),
		IsTested:    isTested,
		MakesObject: gotypes.MakesObject(callee),
	}
	switch s := r.statement.(type) {
	case *ast.DeferStmt:
		operation.Waits = call == s.Call
	case *ast.GoStmt:
		operation.Waits = call == s.Call
	}
	if gotypes.CanFail(callee) {
		operation.Error = r.errorFate(call, callee.Signature().Results())
	}
	if operation.IsLibrary {
		operation.Receiver = r.places.of(r.library.ObjectOf(r.info, call))
	}
	return operation
}

// errorFate says what the statement does with the error of a call that has these results.
func (r *recorder) errorFate(call *ast.CallExpr, results *types.Tuple) ErrorFate {
	targets, isWhole := r.targets[call]
	if !isWhole {
		return ErrorFate{Kind: Used}
	}
	if len(targets) != results.Len() || gotypes.IsBlank(targets[len(targets)-1]) {
		return ErrorFate{Kind: Dropped}
	}
	var variables []int
	for at, target := range targets {
		if symbol, ok := r.namer.named[ast.Unparen(target)]; ok && gotypes.IsError(results.At(at).Type()) {
			variables = append(variables, symbol)
		}
	}
	if len(variables) == 0 {
		return ErrorFate{Kind: Used}
	}
	return ErrorFate{Assigned, variables}
}

func (r *recorder) noteAssignments(node ast.Node) {
	for place, done := range gotypes.Assigned(r.info, node) {
		if loop, ok := r.statement.(*ast.ForStmt); ok && node == loop.Post {
			done = loop.End()
		}
		r.assignments = append(r.assignments, Assignment{*r.places.of(place), r.positions.Offset(done)})
	}
}

// placeNumbers has the number that each variable's places start with, in one function.
type placeNumbers map[*types.Var]int

// of returns nil for an expression that isn't a place.
func (roots placeNumbers) of(place gotypes.Place) *[]int {
	if place.Root == nil {
		return nil
	}
	if _, found := roots[place.Root]; !found {
		roots[place.Root] = len(roots)
	}
	numbers := append([]int{roots[place.Root]}, place.Fields...)
	return &numbers
}
