package gotypes

import (
	"fmt"
	"go/constant"
	"go/types"
	"math/big"
	"slices"
	"strconv"
	"strings"
	"unicode/utf8"
)

// Words spell a type or a value. Unlike types.TypeString they keep what each name stands for, so
// that an example can import or declare it.
type Words []Word

type Word struct {
	Text      string
	Object    types.Object // What the text names, if anything.
	IsInvalid bool         // The type checker couldn't work this part out.
}

func (words Words) AreKnown() bool {
	return !slices.ContainsFunc(words, func(word Word) bool { return word.IsInvalid })
}

// AreVisibleFrom reports whether a package could write these words.
func (words Words) AreVisibleFrom(user *types.Package) bool {
	return !slices.ContainsFunc(words, func(word Word) bool {
		if word.Object == nil || word.Object.Pkg() == nil || word.Object.Pkg() == user {
			return false
		}
		return !word.Object.Exported() || !MayImport(user.Path(), word.Object.Pkg())
	})
}

// MayImport applies the go command's rules about programs and about folders named internal, which
// go/types doesn't know. A user's path starts with ./ if a standard package has the same one.
func MayImport(user string, imported *types.Package) bool {
	path := "/" + imported.Path() + "/"
	at := strings.LastIndex(path, "/internal/")
	return imported.Name() != "main" && (at < 0 || strings.HasPrefix("/"+strings.TrimPrefix(user, "./")+"/", path[:at+1]))
}

// A speller adds to Words, and calls what a library re-exports by the library's names.
type speller struct {
	Words
	library *Library
}

func (l *Library) Type(t types.Type) Words {
	words := speller{library: l}
	words.addType(t)
	return words.Words
}

// Definition returns what follows the name in a type's declaration.
func (l *Library) Definition(name *types.TypeName) Words {
	if name.IsAlias() {
		return append(Words{{Text: "= "}}, l.Type(types.Unalias(name.Type()))...)
	}
	return l.Type(name.Type().Underlying())
}

// Constant returns what follows the name in a constant's declaration.
func (l *Library) Constant(c *types.Const) Words {
	basic, isBasic := c.Type().Underlying().(*types.Basic)
	if !isBasic || c.Val().Kind() == constant.Unknown {
		return Words{{IsInvalid: true}}
	}
	words := speller{library: l}
	isUntyped := basic.Info()&types.IsUntyped != 0
	if !isUntyped {
		words.addType(c.Type())
	}
	words.add(" = ")

	// An untyped constant gets its kind from how it's written, so that goes by its type.
	switch value := c.Val(); {
	case basic.Info()&types.IsFloat != 0:
		words.add(floatLiteral(value, isUntyped))
	case basic.Info()&types.IsComplex != 0:
		words.add(floatLiteral(constant.Real(value), isUntyped) + " + " + floatLiteral(constant.Imag(value), isUntyped) + "i")
	case basic.Kind() == types.UntypedRune:
		words.add(runeLiteral(value))
	default:
		words.add(value.ExactString())
	}
	return words.Words
}

// floatLiteral keeps the digits that a float64 would, or all of those of an untyped whole number,
// which may be used as an integer. The exact text could be 1/2, which Go would divide as integers.
func floatLiteral(value constant.Value, isUntyped bool) string {
	float := new(big.Float).SetPrec(53)
	if isUntyped && constant.ToInt(value).Kind() == constant.Int {
		float.SetPrec(512) // The most that go/types allows an integer.
	}
	switch exact := constant.Val(constant.ToFloat(value)).(type) {
	case *big.Rat:
		float.SetRat(exact)
	case *big.Float:
		float.Set(exact)
	}
	text := float.Text('g', -1)
	if !strings.ContainsAny(text, ".e") {
		return text + ".0"
	}
	return text
}

// runeLiteral writes a rune that isn't a character, such as 'A' - 'a', as a sum.
func runeLiteral(value constant.Value) string {
	if code, ok := constant.Int64Val(value); ok && code == int64(rune(code)) && utf8.ValidRune(rune(code)) {
		return strconv.QuoteRune(rune(code))
	}
	if digits, isNegative := strings.CutPrefix(value.ExactString(), "-"); isNegative {
		return `'\x00' - ` + digits
	}
	return `'\x00' + ` + value.ExactString()
}

func (l *Library) ZeroValue(t types.Type) Words {
	if _, isParameter := types.Unalias(t).(*types.TypeParam); isParameter {
		return slices.Concat(Words{{Text: "*"}, builtin("new"), {Text: "("}}, l.Type(t), Words{{Text: ")"}})
	}
	switch u := t.Underlying().(type) {
	case *types.Struct, *types.Array:
		return append(l.Type(t), Word{Text: "{}"})
	case *types.Basic:
		switch {
		case u.Info()&types.IsBoolean != 0:
			return Words{builtin("false")}
		case u.Info()&types.IsString != 0:
			return Words{{Text: `""`}}
		case u.Info()&types.IsNumeric != 0:
			return Words{{Text: "0"}}
		}
	}
	return Words{builtin("nil")}
}

func builtin(name string) Word { return Word{Text: name, Object: types.Universe.Lookup(name)} }

func (words *Words) add(text string) { *words = append(*words, Word{Text: text}) }

func (words *Words) addName(object types.Object) {
	*words = append(*words, Word{Text: object.Name(), Object: object})
}

// addEach adds n items with a separator between them.
func (words *Words) addEach(n int, separator string, addItem func(at int)) {
	for at := range n {
		if at > 0 {
			words.add(separator)
		}
		addItem(at)
	}
}

var channels = map[types.ChanDir]string{types.SendRecv: "chan ", types.SendOnly: "chan<- ", types.RecvOnly: "<-chan "}

func (words *speller) addType(t types.Type) {
	if alias := words.library.spelling(t); alias != nil {
		words.addInstance(alias.Obj(), alias.TypeArgs())
		return
	}
	switch t := t.(type) {
	case *types.Basic:
		words.addBasic(t)
	case *types.Alias:
		if name := t.Obj(); t.TypeArgs().Len() == 0 && (name.Pkg() == nil || name.Exported()) && !words.library.homes[name.Pkg()] {
			words.addName(name)
		} else {
			words.addType(t.Rhs())
		}
	case *types.Named:
		words.addInstance(t.Obj(), t.TypeArgs())
	case *types.TypeParam:
		words.addName(t.Obj())
	case *types.Pointer:
		words.add("*")
		words.addType(t.Elem())
	case *types.Slice:
		words.add("[]")
		words.addType(t.Elem())
	case *types.Array:
		words.add(fmt.Sprintf("[%d]", t.Len()))
		words.addType(t.Elem())
	case *types.Map:
		words.add("map[")
		words.addType(t.Key())
		words.add("]")
		words.addType(t.Elem())
	case *types.Chan:
		words.add(channels[t.Dir()])
		if _, isNested := t.Elem().(*types.Chan); isNested {
			words.add("(")
			defer words.add(")")
		}
		words.addType(t.Elem())
	case *types.Signature:
		words.add("func")
		words.addSignature(t)
	case *types.Struct:
		words.addStruct(t)
	case *types.Interface:
		words.addInterface(t)
	case *types.Union:
		words.addEach(t.Len(), " | ", func(at int) {
			if t.Term(at).Tilde() {
				words.add("~")
			}
			words.addType(t.Term(at).Type())
		})
	default:
		words.Words = append(words.Words, Word{IsInvalid: true})
	}
}

func (words *speller) addInstance(name *types.TypeName, arguments *types.TypeList) {
	words.addName(name)
	if arguments.Len() > 0 {
		words.add("[")
		words.addEach(arguments.Len(), ", ", func(at int) { words.addType(arguments.At(at)) })
		words.add("]")
	}
}

func (words *speller) addBasic(t *types.Basic) {
	switch name := types.Universe.Lookup(t.Name()); {
	case t.Kind() == types.UnsafePointer:
		words.addName(types.Unsafe.Scope().Lookup("Pointer"))
	case name != nil:
		words.addName(name)
	default:
		words.Words = append(words.Words, Word{IsInvalid: true})
	}
}

func (words *speller) addSignature(t *types.Signature) {
	parameters, results := t.Params(), t.Results()
	words.add("(")
	words.addEach(parameters.Len(), ", ", func(at int) {
		if list, ok := parameters.At(at).Type().(*types.Slice); ok && t.Variadic() && at == parameters.Len()-1 {
			words.add("...")
			words.addType(list.Elem())
		} else {
			words.addType(parameters.At(at).Type())
		}
	})
	words.add(") (") // go/format removes the parentheses that aren't needed.
	words.addEach(results.Len(), ", ", func(at int) { words.addType(results.At(at).Type()) })
	words.add(")")
}

func (words *speller) addStruct(t *types.Struct) {
	words.add("struct{")
	words.addEach(t.NumFields(), "; ", func(at int) {
		if field := t.Field(at); field.Embedded() {
			words.addEmbedded(field)
		} else {
			words.addName(field)
			words.add(" ")
			words.addType(field.Type())
		}
		if tag := t.Tag(at); tag != "" {
			words.add(" " + strconv.Quote(tag))
		}
	})
	words.add("}")
}

// An embedded field is named for its type, so another name for that would make another struct.
func (words *speller) addEmbedded(field *types.Var) {
	t := field.Type()
	if pointer, ok := t.(*types.Pointer); ok {
		words.add("*")
		t = pointer.Elem()
	}
	if alias := words.library.aliasOf(t); alias != nil && alias.Obj().Name() == field.Name() {
		t = alias
	}
	switch t := t.(type) {
	case *types.Alias:
		words.addInstance(t.Origin().Obj(), t.TypeArgs())
	case *types.Named:
		words.addInstance(t.Obj(), t.TypeArgs())
	default:
		words.addType(t)
	}
}

func (words *speller) addInterface(t *types.Interface) {
	if t.IsImplicit() { // A constraint such as ~int.
		words.addType(t.EmbeddedType(0))
		return
	}
	embedded := t.NumEmbeddeds()
	words.add("interface{")
	words.addEach(embedded+t.NumExplicitMethods(), "; ", func(at int) {
		if at < embedded {
			words.addType(t.EmbeddedType(at))
		} else {
			words.addName(t.ExplicitMethod(at - embedded))
			words.addSignature(t.ExplicitMethod(at - embedded).Signature())
		}
	})
	words.add("}")
}
