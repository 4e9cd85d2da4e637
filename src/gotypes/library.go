package gotypes

import (
	"cmp"
	"go/types"
	"slices"
	"strings"
)

// A Library is a package, with the types from internal packages that it has exported aliases for.
// Those count as its own.
type Library struct {
	Package *types.Package
	aliases []*types.Alias          // A type goes by the first that fits it.
	homes   map[*types.Package]bool // The internal packages that its aliases name.
	fields  map[*types.Var]bool     // The fields of the types that they stand for.
}

// NewLibrary takes nil for a package that couldn't be checked.
func NewLibrary(checked *types.Package) *Library {
	l := &Library{Package: checked, homes: map[*types.Package]bool{}, fields: map[*types.Var]bool{}}
	if checked == nil {
		return l
	}
	for _, name := range checked.Scope().Names() {
		object, _ := checked.Scope().Lookup(name).(*types.TypeName)
		if object == nil || !object.Exported() {
			continue
		}
		if alias, ok := object.Type().(*types.Alias); ok {
			l.addAlias(alias)
		}
	}
	// Set[T] comes before IntSet, so that the votes for one method aren't split.
	slices.SortStableFunc(l.aliases, func(a, b *types.Alias) int { return b.TypeParams().Len() - a.TypeParams().Len() })
	return l
}

func (l *Library) addAlias(alias *types.Alias) {
	isInternal := func(name *types.TypeName) bool {
		return name != nil && name.Pkg() != nil && name.Pkg() != l.Package && strings.Contains("/"+name.Pkg().Path()+"/", "/internal/")
	}
	if next, ok := alias.Rhs().(*types.Alias); ok && isInternal(next.Obj()) {
		l.homes[next.Obj().Pkg()] = true
	}
	if target := declaredName(alias); isInternal(target) && canSpell(types.Unalias(alias)) {
		l.aliases, l.homes[target.Pkg()] = append(l.aliases, alias), true
		l.addFields(target.Type(), target.Pkg())
	}
}

// addFields notes the fields from one package that can be reached through a type.
func (l *Library) addFields(t types.Type, home *types.Package) {
	if container, ok := types.Unalias(t).(interface{ Elem() types.Type }); ok {
		l.addFields(container.Elem(), home)
	} else if record, ok := t.Underlying().(*types.Struct); ok {
		for field := range record.Fields() {
			if field.Pkg() == home && !l.fields[field.Origin()] {
				l.fields[field.Origin()] = true
				l.addFields(field.Type(), home)
			}
		}
	}
}

// HasField reports whether a field is one of the library's.
func (l *Library) HasField(member types.Object) bool {
	field, ok := member.(*types.Var)
	return member.Pkg() == l.Package || ok && l.fields[field.Origin()]
}

// NameOf returns the library's name for its type T or *T, and nil for any other type.
func (l *Library) NameOf(t types.Type) *types.TypeName {
	if name := declaredName(t); name == nil || name.Pkg() == l.Package {
		return name
	}
	if alias := cmp.Or(l.aliasOf(pointee(t)), l.aliasOf(types.NewPointer(pointee(t)))); alias != nil {
		return alias.Obj()
	}
	return nil
}

// SeenFrom returns the library without its aliases, if a package can't import it to write them.
func (l *Library) SeenFrom(user string) *Library {
	if l.Package != nil && MayImport(user, l.Package) {
		return l
	}
	return &Library{Package: l.Package}
}

// spelling returns the alias to write in the place of a type, if there is one.
func (l *Library) spelling(t types.Type) *types.Alias {
	switch t := t.(type) {
	case *types.Named:
		return l.aliasOf(t)
	case *types.Pointer:
		if l.aliasOf(t.Elem()) == nil {
			return l.aliasOf(t)
		}
	case *types.Alias:
		if t.Obj().Pkg() == l.Package {
			return l.spelling(types.Unalias(t))
		}
	}
	return nil
}

// aliasOf returns the first alias that's identical to a type, with the type arguments for that.
func (l *Library) aliasOf(t types.Type) *types.Alias {
	if name := declaredName(t); name == nil || !l.homes[name.Pkg()] {
		return nil
	}
	for _, alias := range l.aliases {
		if instance := instantiateLike(alias, t); instance != nil && types.Identical(instance, t) {
			return instance
		}
	}
	return nil
}

// instantiateLike gives a generic alias the type arguments that could make it t. It's nil if t
// doesn't have them all, or they don't meet their constraints.
func instantiateLike(alias *types.Alias, t types.Type) *types.Alias {
	arguments := make([]types.Type, alias.TypeParams().Len())
	if len(arguments) == 0 {
		return alias
	}
	var bind func(pattern, t types.Type)
	bind = func(pattern, t types.Type) {
		if parameter, ok := pattern.(*types.TypeParam); ok {
			arguments[parameter.Index()] = t
		} else if patterns, parts := partsOf(pattern), partsOf(t); len(patterns) == len(parts) {
			for at := range parts {
				bind(patterns[at], parts[at])
			}
		}
	}
	bind(alias.Rhs(), t)
	if slices.Contains(arguments, nil) {
		return nil
	}
	instance, err := types.Instantiate(nil, alias, arguments, true)
	if err != nil {
		return nil
	}
	return instance.(*types.Alias)
}

// partsOf returns the types that are written inside a type.
func partsOf(t types.Type) (parts []types.Type) {
	var variables []*types.Var
	switch t := types.Unalias(t).(type) {
	case *types.Named:
		return slices.Collect(t.TypeArgs().Types())
	case *types.Map:
		return []types.Type{t.Key(), t.Elem()}
	case interface{ Elem() types.Type }:
		return []types.Type{t.Elem()}
	case *types.Signature:
		variables = slices.AppendSeq(slices.Collect(t.Params().Variables()), t.Results().Variables())
	case *types.Struct:
		variables = slices.Collect(t.Fields())
	}
	for _, variable := range variables {
		parts = append(parts, variable.Type())
	}
	return parts
}

// declaredName returns the name that a type T or *T was declared with, or nil if it has none.
func declaredName(t types.Type) *types.TypeName {
	if named, ok := pointee(t).(*types.Named); ok {
		return named.Obj()
	}
	return nil
}

// pointee returns T for T or *T, less any alias.
func pointee(t types.Type) types.Type {
	if pointer, ok := types.Unalias(t).(*types.Pointer); ok {
		t = pointer.Elem()
	}
	return types.Unalias(t)
}
