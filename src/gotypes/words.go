package gotypes

import (
	"fmt"
	"go/constant"
	"go/types"
	"slices"
	"strconv"
	"strings"
)

// Words spell a type or a value. Unlike types.TypeString they keep what each name stands for, so
// that an example can import or declare it.
type Words []Word

type Word struct {
	Text      string
	Object    types.Object // What the text names, if anything.
	IsInvalid bool         // The type checker couldn't work this part out.
}

func (words Words) AreKnown() bool {
	return !slices.ContainsFunc(words, func(word Word) bool { return word.IsInvalid })
}

// AreVisibleFrom reports whether a package could write these words.
func (words Words) AreVisibleFrom(user *types.Package) bool {
	return !slices.ContainsFunc(words, func(word Word) bool {
		if word.Object == nil || word.Object.Pkg() == nil || word.Object.Pkg() == user {
			return false
		}
		return !word.Object.Exported() || !MayImport(user.Path(), word.Object.Pkg())
	})
}

// MayImport applies the go command's rules about programs and about folders named internal, which
// go/types doesn't know. A user's path starts with ./ if a standard package has the same one.
func MayImport(user string, imported *types.Package) bool {
	path := "/" + imported.Path() + "/"
	at := strings.LastIndex(path, "/internal/")
	return imported.Name() != "main" && (at < 0 || strings.HasPrefix("/"+strings.TrimPrefix(user, "./")+"/", path[:at+1]))
}

func Type(t types.Type) (words Words) {
	words.addType(t)
	return words
}

// Definition returns what follows the name in a type's declaration.
func Definition(name *types.TypeName) Words {
	if name.IsAlias() {
		return append(Words{{Text: "= "}}, Type(types.Unalias(name.Type()))...)
	}
	return Type(name.Type().Underlying())
}

// Constant returns what follows the name in a constant's declaration.
func Constant(c *types.Const) (words Words) {
	basic, _ := c.Type().(*types.Basic)
	if basic == nil || basic.Info()&types.IsUntyped == 0 {
		words.addType(c.Type())
	}
	value := c.Val().ExactString()
	switch kind := c.Val().Kind(); {
	case kind == constant.Unknown:
		return Words{{IsInvalid: true}}
	case kind == constant.Float:
		// The exact text would be a fraction such as 1/2, which Go would divide as integers.
		float, _ := constant.Float64Val(c.Val())
		if value = strconv.FormatFloat(float, 'g', -1, 64); !strings.ContainsAny(value, ".e") {
			value += ".0"
		}
	case kind == constant.Complex:
		value = c.Val().String()
	case basic != nil && basic.Kind() == types.UntypedRune:
		code, _ := constant.Int64Val(c.Val())
		value = strconv.QuoteRune(rune(code))
	}
	words.add(" = " + value)
	return words
}

func ZeroValue(t types.Type) Words {
	if _, isParameter := types.Unalias(t).(*types.TypeParam); isParameter {
		return slices.Concat(Words{{Text: "*"}, builtin("new"), {Text: "("}}, Type(t), Words{{Text: ")"}})
	}
	switch u := t.Underlying().(type) {
	case *types.Struct, *types.Array:
		return append(Type(t), Word{Text: "{}"})
	case *types.Basic:
		switch {
		case u.Info()&types.IsBoolean != 0:
			return Words{builtin("false")}
		case u.Info()&types.IsString != 0:
			return Words{{Text: `""`}}
		case u.Info()&types.IsNumeric != 0:
			return Words{{Text: "0"}}
		}
	}
	return Words{builtin("nil")}
}

func builtin(name string) Word { return Word{Text: name, Object: types.Universe.Lookup(name)} }

func (words *Words) add(text string) { *words = append(*words, Word{Text: text}) }

func (words *Words) addName(object types.Object) {
	*words = append(*words, Word{Text: object.Name(), Object: object})
}

// addEach adds n items with a separator between them.
func (words *Words) addEach(n int, separator string, addItem func(at int)) {
	for at := range n {
		if at > 0 {
			words.add(separator)
		}
		addItem(at)
	}
}

var channels = map[types.ChanDir]string{types.SendRecv: "chan ", types.SendOnly: "chan<- ", types.RecvOnly: "<-chan "}

func (words *Words) addType(t types.Type) {
	switch t := t.(type) {
	case *types.Basic:
		words.addBasic(t)
	case *types.Alias:
		if name := t.Obj(); t.TypeArgs().Len() == 0 && (name.Pkg() == nil || name.Exported()) {
			words.addName(name)
		} else {
			words.addType(t.Rhs())
		}
	case *types.Named:
		words.addName(t.Obj())
		if arguments := t.TypeArgs(); arguments.Len() > 0 {
			words.add("[")
			words.addEach(arguments.Len(), ", ", func(at int) { words.addType(arguments.At(at)) })
			words.add("]")
		}
	case *types.TypeParam:
		words.addName(t.Obj())
	case *types.Pointer:
		words.add("*")
		words.addType(t.Elem())
	case *types.Slice:
		words.add("[]")
		words.addType(t.Elem())
	case *types.Array:
		words.add(fmt.Sprintf("[%d]", t.Len()))
		words.addType(t.Elem())
	case *types.Map:
		words.add("map[")
		words.addType(t.Key())
		words.add("]")
		words.addType(t.Elem())
	case *types.Chan:
		words.add(channels[t.Dir()])
		if _, isNested := t.Elem().(*types.Chan); isNested {
			words.add("(")
			defer words.add(")")
		}
		words.addType(t.Elem())
	case *types.Signature:
		words.add("func")
		words.addSignature(t)
	case *types.Struct:
		words.addStruct(t)
	case *types.Interface:
		words.addInterface(t)
	case *types.Union:
		words.addEach(t.Len(), " | ", func(at int) {
			if t.Term(at).Tilde() {
				words.add("~")
			}
			words.addType(t.Term(at).Type())
		})
	default:
		*words = append(*words, Word{IsInvalid: true})
	}
}

func (words *Words) addBasic(t *types.Basic) {
	switch name := types.Universe.Lookup(t.Name()); {
	case t.Kind() == types.UnsafePointer:
		words.addName(types.Unsafe.Scope().Lookup("Pointer"))
	case name != nil:
		words.addName(name)
	default:
		*words = append(*words, Word{IsInvalid: true})
	}
}

func (words *Words) addSignature(t *types.Signature) {
	parameters, results := t.Params(), t.Results()
	words.add("(")
	words.addEach(parameters.Len(), ", ", func(at int) {
		if list, ok := parameters.At(at).Type().(*types.Slice); ok && t.Variadic() && at == parameters.Len()-1 {
			words.add("...")
			words.addType(list.Elem())
		} else {
			words.addType(parameters.At(at).Type())
		}
	})
	words.add(") (") // go/format removes the parentheses that aren't needed.
	words.addEach(results.Len(), ", ", func(at int) { words.addType(results.At(at).Type()) })
	words.add(")")
}

func (words *Words) addStruct(t *types.Struct) {
	words.add("struct{")
	words.addEach(t.NumFields(), "; ", func(at int) {
		if !t.Field(at).Embedded() {
			words.addName(t.Field(at))
			words.add(" ")
		}
		words.addType(t.Field(at).Type())
		if tag := t.Tag(at); tag != "" {
			words.add(" " + strconv.Quote(tag))
		}
	})
	words.add("}")
}

func (words *Words) addInterface(t *types.Interface) {
	if t.IsImplicit() { // A constraint such as ~int.
		words.addType(t.EmbeddedType(0))
		return
	}
	embedded := t.NumEmbeddeds()
	words.add("interface{")
	words.addEach(embedded+t.NumExplicitMethods(), "; ", func(at int) {
		if at < embedded {
			words.addType(t.EmbeddedType(at))
		} else {
			words.addName(t.ExplicitMethod(at - embedded))
			words.addSignature(t.ExplicitMethod(at - embedded).Signature())
		}
	})
	words.add("}")
}
