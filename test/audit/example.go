package main

import (
	"go/ast"
	"go/constant"
	"go/parser"
	"go/token"
	"go/types"
	"regexp"
	"slices"
	"strings"
)

// An example is the code that a report printed, once it's been checked.
type example struct {
	file         *ast.File
	info         *types.Info
	checked      *types.Package
	statements   []ast.Node // Those after its placeholders, constants and types.
	placeholders map[types.Object]bool
	guesses      map[types.Object]bool // The placeholders that say that their type is a guess.
}

var ownTypesComment = regexp.MustCompile(`(?m)^// Types of the calling package: (.*)\.$`)

// ownTypes returns the caller's types that an example says that it needs.
func ownTypes(text string) []string {
	if found := ownTypesComment.FindStringSubmatch(text); found != nil {
		return strings.Split(found[1], ", ")
	}
	return nil
}

func (c *code) readExample(text string, caller *pkg) (*example, error) {
	file, err := parser.ParseFile(c.fset, "example.go", "package example\n"+text, parser.ParseComments)
	if err != nil {
		return nil, err
	}
	e := &example{file, newInfo(), types.NewPackage(caller.ImportPath, "example"), nil, map[types.Object]bool{}, map[types.Object]bool{}}
	for _, name := range ownTypes(text) {
		e.checked.Scope().Insert(caller.checked.Scope().Lookup(name).(*types.TypeName))
	}
	if err := types.NewChecker(&types.Config{Importer: importer{c, caller}}, c.fset, e.checked, e.info).Files([]*ast.File{file}); err != nil {
		return nil, err
	}
	for _, node := range flatten(file.Decls[len(file.Decls)-1].(*ast.FuncDecl).Body.List) {
		if value, ok := node.(*ast.ValueSpec); ok && strings.HasPrefix(value.Comment.Text(), "placeholder") {
			e.placeholders[e.info.Defs[value.Names[0]]] = true
			e.guesses[e.info.Defs[value.Names[0]]] = value.Comment.Text() == "placeholder (guessed type)\n"
		} else if _, isType := node.(*ast.TypeSpec); !isType && (!ok || !isConstant(e.info.Defs[value.Names[0]])) {
			e.statements = append(e.statements, node)
		}
	}
	return e, nil
}

func isConstant(object types.Object) bool {
	_, ok := object.(*types.Const)
	return ok
}

// isSameObject allows for the constants and types that an example declares again.
func isSameObject(our, their types.Object) bool {
	if our == their {
		return true
	}
	if our == nil || their == nil || !isNumbered(our.Name(), their.Name()) || !isSameType(our.Type(), their.Type()) {
		return false
	}
	if ourConstant, ok := our.(*types.Const); ok && isConstant(their) {
		a, b := ourConstant.Val(), their.(*types.Const).Val()
		return constant.Compare(a, token.EQL, b) || a.Kind() == constant.Float && a.String() == b.String()
	}
	_, isOursAType := our.(*types.TypeName)
	_, isTheirsAType := their.(*types.TypeName)
	return isOursAType && isTheirsAType
}

// isSameType is types.Identical, but that it takes a local type or a type parameter by its name.
func isSameType(our, their types.Type) bool {
	if types.Identical(our, their) {
		return true
	}
	ourName, ourParts := describe(our)
	theirName, theirParts := describe(their)
	isLocal := strings.HasPrefix(ourName, "local ")
	return ourName != "" && (ourName == theirName || isLocal && isNumbered(ourName, theirName)) &&
		slices.EqualFunc(ourParts, theirParts, isSameType)
}

// describe returns a type's outermost layer, and the types inside that. It's "" for one with none.
func describe(t types.Type) (name string, parts []types.Type) {
	switch t := types.Unalias(t).(type) {
	case *types.TypeParam:
		return "local " + t.Obj().Name(), nil
	case *types.Named:
		if home := t.Obj().Pkg(); home != nil && (home.Name() == "example" && home.Scope().Lookup(t.Obj().Name()) == t.Obj() || t.Obj().Parent() != home.Scope()) {
			return "local " + t.Obj().Name(), nil
		}
		return t.Origin().String(), slices.Collect(t.TypeArgs().Types())
	case *types.Map:
		return "map", []types.Type{t.Key(), t.Elem()}
	case *types.Array:
		return types.NewArray(types.Typ[types.Int], t.Len()).String(), []types.Type{t.Elem()}
	case *types.Chan:
		return types.NewChan(t.Dir(), types.Typ[types.Int]).String(), []types.Type{t.Elem()}
	case *types.Slice:
		return "[]", []types.Type{t.Elem()}
	case *types.Pointer:
		return "*", []types.Type{t.Elem()}
	case *types.Signature:
		return map[bool]string{false: "func", true: "func..."}[t.Variadic()], []types.Type{t.Params(), t.Results()}
	case *types.Tuple:
		for variable := range t.Variables() {
			parts = append(parts, variable.Type())
		}
		return "()", parts
	case *types.Struct:
		for field := range t.Fields() {
			name, parts = name+field.Name()+";", append(parts, field.Type())
		}
		return "struct " + name, parts
	}
	return "", nil
}
