// Package reexported uses what the library takes from its internal package.
package reexported

import "example.com/awkward/lib"

var vault, pair, option = lib.Make()

func lock() { vault.Lock(option) }
func swap() { pair.Swap() }

// An embedded field is named for its alias, so another alias would make this another type.
func knock(both struct {
	*lib.Strongbox
	lib.Flipped[int, lib.Strongbox]
}) {
	vault.Knock(both)
}
