package gooutline

import (
	"go/types"

	"usagepicker/src/gotypes"
)

// A symbolTable has what the names in one function stand for, and spells types with those symbols.
type symbolTable struct {
	*callerFile
	inferred map[types.Object]types.Type // For variables of no known type.
	list     []Symbol
	byKey    map[any]int // Positions in the list.
}

// intern returns the position of the symbol that has this key, and adds it if it's new.
func (s *symbolTable) intern(key any, describe func() Symbol) int {
	at, found := s.byKey[key]
	if !found {
		// Its place is taken first, since a type's declaration may name that type.
		at = len(s.list)
		s.byKey[key] = at
		s.list = append(s.list, Symbol{})
		described := describe()
		s.list[at] = described
	}
	return at
}

func (s *symbolTable) ofPackage(imported *types.Package) int {
	return s.intern(imported, func() Symbol {
		if s.checker.Package(imported.Path()) != imported {
			return Symbol{Kind: UnknownSymbol}
		}
		isFamiliar := imported == s.library.Package || s.checker.IsStandard(imported)
		return Symbol{Name: imported.Name(), Kind: PackageSymbol, Path: imported.Path(), IsFamiliar: isFamiliar}
	})
}

func (s *symbolTable) of(object types.Object) int {
	if name, ok := object.(*types.PkgName); ok {
		return s.ofPackage(name.Imported())
	}
	return s.intern(object, func() Symbol {
		switch {
		case object == nil:
			return Symbol{Kind: UnknownSymbol}
		case object.Pkg() == nil:
			return Symbol{Name: object.Name(), Kind: BuiltinSymbol}
		}
		switch object := object.(type) {
		case *types.Const:
			return s.declared(object.Name(), ConstantSymbol, s.visible.Constant(object))
		case *types.TypeName:
			if object.Parent() == s.own.Scope() {
				return Symbol{Name: object.Name(), Kind: OwnTypeSymbol}
			}
			if parameter, ok := object.Type().(*types.TypeParam); ok && !object.IsAlias() {
				return s.declared(object.Name(), TypeParameterSymbol, s.visible.Type(parameter.Constraint()))
			}
			return s.declared(object.Name(), LocalTypeSymbol, s.visible.Definition(object))
		}
		if inferred := s.inferred[object]; inferred != nil {
			return s.guessed(object.Name(), VariableSymbol, inferred)
		}
		return s.variable(object.Name(), VariableSymbol, object.Type())
	})
}

func (s *symbolTable) variable(name string, kind SymbolKind, t types.Type) Symbol {
	symbol := s.declared(name, kind, s.visible.Type(t))
	symbol.IsError = gotypes.IsError(t)
	return symbol
}

func (s *symbolTable) guessed(name string, kind SymbolKind, t types.Type) Symbol {
	symbol := s.variable(name, kind, t)
	symbol.IsGuess = true
	return symbol
}

func (s *symbolTable) declared(name string, kind SymbolKind, words gotypes.Words) Symbol {
	switch {
	case !words.AreKnown():
		return Symbol{Name: name, Kind: UnknownSymbol}
	case !words.AreVisibleFrom(s.own):
		return Symbol{Name: name, Kind: kind}
	}
	declaration := s.spell(words)
	return Symbol{Name: name, Kind: kind, Declaration: &declaration}
}

func (s *symbolTable) zeroValue(t types.Type) []Piece { return s.spell(s.visible.ZeroValue(t)) }

// spell turns words into pieces.
func (s *symbolTable) spell(words gotypes.Words) (pieces []Piece) {
	for _, word := range words {
		switch {
		case word.IsInvalid:
			pieces = append(pieces, Name{s.of(nil), RoleRead})
		case word.Object == nil || gotypes.IsMember(word.Object):
			pieces = append(pieces, Code(word.Text))
		default:
			pieces = append(pieces, s.reference(word.Object)...)
		}
	}
	return pieces
}

// reference returns the pieces that name an object, from whatever package.
func (s *symbolTable) reference(object types.Object) []Piece {
	if object.Pkg() == nil || object.Pkg() == s.own {
		return []Piece{Name{s.of(object), RoleRead}}
	}
	return []Piece{Name{s.ofPackage(object.Pkg()), RoleRead}, Code("." + object.Name())}
}

// results describes what a function returns.
func (s *symbolTable) results(variables *types.Tuple) (results Results) {
	for at := range variables.Len() {
		t := variables.At(at).Type()
		results.Types = append(append(results.Types, separator(at)), s.spell(s.visible.Type(t))...)
		results.ZeroValues = append(append(results.ZeroValues, separator(at)), s.zeroValue(t)...)
	}
	return results
}

// namedResults returns the values that a bare return stands for.
func (s *symbolTable) namedResults(variables *types.Tuple) (pieces []Piece) {
	for at := range variables.Len() {
		pieces = append(pieces, separator(at))
		if result := variables.At(at); result.Name() == "_" {
			pieces = append(pieces, s.zeroValue(result.Type())...)
		} else {
			pieces = append(pieces, s.reference(result)...)
		}
	}
	return pieces
}

func separator(at int) Piece {
	if at == 0 {
		return Code(" ")
	}
	return Code(", ")
}
