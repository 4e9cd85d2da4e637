// Package lib takes anything, so an example with a wrong type would still compile. Each function is
// called once, so each call is printed.
package lib

import "example.com/awkward/lib/internal/secret"

type (
	Box[T any]  struct{ Item T }
	List[T any] = []T
	Count       = int32
	Key         = secret.Key
	Level       int
	Conn        struct{ Name string }
)

func NewSeal() secret.Seal  { return secret.Seal{} }
func (*Conn) Send(...any)   {}
func (Box[T]) Store(...any) {}

func Aliases(...any)                 {}
func Anonymous(...any)               {}
func BareReturn(...any) int          { return 0 }
func Builtins(...any)                {}
func Cases(...any)                   {}
func Channels(...any)                {}
func Closure(...any)                 {}
func Constants(...any)               {}
func Defaults(...any)                {}
func DotImport(...any)               {}
func Fields(...any)                  {}
func Files(...any)                   {}
func Functions(...any)               {}
func Generics(...any)                {}
func Hidden(...any)                  {}
func Hoisted(...any)                 {}
func Imports(...any)                 {}
func Interface(...any)               {}
func LocalTypes(...any)              {}
func Methods(...any)                 {}
func Numbered(...any)                {}
func OwnGenerics(...any)             {}
func OwnLocal(...any)                {}
func OwnNames(...any)                {}
func Ranges(...any)                  {}
func Received(...any)                {}
func Redeclared(...any) (int, error) { return 0, nil }
func SameField(...any)               {}
func Shadowed(...any) bool           { return false }
func Variadic(...any)                {}

type Keyed[T any] = map[secret.Seal]T

func Internal(...any) {}

type Client struct{ socket }
type socket struct{}

func (socket) Promoted(...any) {}

type (
	Safe              = secret.Vault
	Strongbox         = secret.Vault
	Flipped[B, A any] = secret.Pair[A, B]
	Option            = secret.Option
)

var Make = secret.Make
