package gooutline

import (
	"cmp"
	"fmt"
	"go/ast"
	"go/token"
	"go/types"
	"maps"
	"slices"

	"usagepicker/src/gotypes"
)

// A namer says which symbol each of one statement's names stands for, and in what role. Its methods
// take `reading`, which is the role of a name that's only read there.
type namer struct {
	*callerFile
	symbols   *symbolTable
	places    placeNumbers
	signature *types.Signature        // That of the function that the statement is in.
	roles     map[ast.Expr]Role       // For the names ahead that aren't just read.
	wanted    map[ast.Expr]*types.Var // For arguments whose own type is unknown, their parameters.
	named     map[ast.Expr]int        // The symbols of the names and stand-ins so far.
}

func newNamer(symbols *symbolTable, places placeNumbers, signature *types.Signature) *namer {
	return &namer{symbols.callerFile, symbols, places, signature, map[ast.Expr]Role{}, map[ast.Expr]*types.Var{}, map[ast.Expr]int{}}
}

// enter notes what a node says about its parts, before they're visited.
func (n *namer) enter(node ast.Node) {
	noteRoles(n.info, node, n.roles)
	if call, ok := node.(*ast.CallExpr); ok {
		maps.Insert(n.wanted, gotypes.UnknownArguments(n.info, call, n.library))
	}
}

// name returns the pieces for a name, or nil if it's to stay as text.
func (n *namer) name(name *ast.Ident, reading Role) []Piece {
	object, role := n.info.Uses[name], reading
	if object == nil {
		defined, isDefinition := n.info.Defs[name]
		if name.Name == "_" || isDefinition && defined == nil {
			return nil // The second is a type switch's variable, which each case declares.
		}
		object, role = defined, RoleDeclare
	}
	switch {
	case gotypes.IsMember(object):
		return nil
	case object != nil && object.Pkg() != nil && object.Pkg() != n.own: // It came by a dot import.
		return n.symbols.reference(object)
	}
	symbol := n.symbols.of(object)
	if object != nil { // All undefined names share a symbol.
		n.named[name] = symbol
	}
	return []Piece{Name{symbol, cmp.Or(n.roles[name], role)}}
}

// substitute returns a variable to take the place of an expression, as far as end. The pieces are nil
// if the expression can stay.
func (n *namer) substitute(expression ast.Expr, reading Role) (pieces []Piece, end token.Pos) {
	if guessed := n.guess(expression, reading); guessed != nil {
		return guessed, expression.End()
	}
	return n.standIn(expression, reading)
}

// standIn substitutes for an expression that means nothing outside the caller.
func (n *namer) standIn(expression ast.Expr, reading Role) (pieces []Piece, end token.Pos) {
	variable := func(end token.Pos, place gotypes.Place, name string, t types.Type, role Role) ([]Piece, token.Pos) {
		key := [2]string{types.ExprString(expression), types.TypeString(t, nil)}
		if place.Root != nil { // A field is the same one, however many embedded ones are written.
			key[0] = fmt.Sprint(*n.places.of(place))
		}
		symbol := n.symbols.intern(key, func() Symbol { return n.symbols.variable(gotypes.VariableName(name), StandInSymbol, t) })
		if end == expression.End() {
			n.named[expression] = symbol
		}
		return []Piece{Name{symbol, cmp.Or(role, reading)}}, end
	}

	if name, ok := gotypes.WithoutTypeArguments(expression).(*ast.Ident); ok {
		if function, ok := n.info.Uses[name].(*types.Func); ok && function.Pkg() == n.own {
			return variable(expression.End(), gotypes.Place{}, name.Name, cmp.Or(n.info.Instances[name].Type, function.Type()), RoleRead)
		}
	}
	selector, _ := expression.(*ast.SelectorExpr)
	selection := n.info.Selections[selector]
	if selection == nil || !n.comesFromOutside(selector.X) {
		return nil, token.NoPos
	}
	if selection.Obj().Pkg() == n.own {
		return variable(selector.End(), gotypes.PlaceOf(n.info, selector), selector.Sel.Name, cmp.Or(n.info.TypeOf(selector), selection.Type()), n.roles[selector])
	}
	if field, path := gotypes.EmbeddedField(selection, n.own); field != nil {
		return variable(selector.X.End(), gotypes.PlaceOf(n.info, selector.X).Within(path), field.Name(), field.Type(), n.roles[selector.X])
	}
	return nil, token.NoPos
}

// guess substitutes a variable of the parameter's type for an argument whose own type is unknown.
func (n *namer) guess(argument ast.Expr, reading Role) []Piece {
	variable, _ := argument.(*ast.Ident)
	parameter := n.wanted[argument]
	if parameter == nil || n.symbols.inferred[n.info.Uses[variable]] != nil || n.callsLibrary(argument) {
		return nil
	}
	var key any = argument // Two calls or literals are two values, even if they're written alike.
	if root := gotypes.RootName(argument); root != nil {
		key = [3]any{n.info.Uses[root], types.ExprString(argument), types.TypeString(parameter.Type(), nil)}
	}
	symbol := n.symbols.intern(key, func() Symbol {
		return n.symbols.guessed(gotypes.VariableName(gotypes.ArgumentName(argument, parameter)), StandInSymbol, parameter.Type())
	})
	return append(n.hiddenIn(argument, reading), Name{symbol, RoleRead})
}

// hiddenIn returns a hidden piece for each name and stand-in in an argument that a guess replaces.
// The example won't have them, but an error is still followed into errs.Wrap(err).
func (n *namer) hiddenIn(argument ast.Expr, reading Role) (hidden []Piece) {
	ast.Inspect(argument, func(node ast.Node) bool {
		chain, _ := node.(ast.Expr)
		if gotypes.RootName(chain) == nil {
			return true
		}
		for _, piece := range n.namesIn(chain, reading) {
			if name, ok := piece.(Name); ok {
				hidden = append(hidden, Hidden{name.Symbol, reading})
			}
		}
		return false
	})
	return hidden
}

// namesIn returns the pieces for the names in a or a.b.c, without the text between them.
func (n *namer) namesIn(chain ast.Expr, reading Role) []Piece {
	if pieces, _ := n.standIn(chain, reading); pieces != nil {
		return pieces
	}
	selector, ok := chain.(*ast.SelectorExpr)
	if !ok {
		return n.name(chain.(*ast.Ident), reading)
	}
	pieces := n.namesIn(selector.X, reading)
	if n.info.Uses[selector.Sel] == nil {
		pieces = append(pieces, n.name(selector.Sel, reading)...)
	}
	return pieces
}

// comesFromOutside reports whether an expression is a receiver, a parameter or a global, or a field
// of one. The fields of a local variable are left alone, since an example may show it being made.
func (n *namer) comesFromOutside(expression ast.Expr) bool {
	variable, ok := n.info.Uses[gotypes.RootName(expression)].(*types.Var)
	return ok && (variable.Parent() == n.own.Scope() ||
		variable == n.signature.Recv() ||
		slices.Contains(slices.Collect(n.signature.Params().Variables()), variable))
}
