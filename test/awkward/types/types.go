// Package types passes values of every kind of type.
package types

import (
	"io"
	"time"
	"unsafe"

	"example.com/awkward/lib"
)

func aliases(count lib.Count, list lib.List[rune], key lib.Key, raw unsafe.Pointer, b byte) {
	lib.Aliases(count, list, key, raw, b)
}

func anonymous(record struct {
	io.Reader
	*lib.Conn
	Name string `json:"name"`
}, closer interface {
	io.Writer
	Close() error
}) {
	lib.Anonymous(record, closer)
}

func channels(in <-chan int, out chan<- <-chan int, both chan (<-chan func()), grid [2][3]*int) {
	lib.Channels(in, out, both, grid)
}

const (
	half           = 1.0 / 2
	letter         = 'a'
	huge           = 1 << 62
	small  float32 = 0.1
	level          = lib.Level(iota)
)

func constants() { lib.Constants(half, letter, huge, small, level) }

var whole, fraction, character, wave, wait = 1, 1.0, 'a', 2i, 3 * time.Second

func defaults() { lib.Defaults(whole, fraction, character, wave, wait) }

func identity[T any](value T) T { return value }
func pair() (int, error)        { return 0, nil }

func functions(next func() func(...int) (int, error)) {
	lib.Functions(next, pair, identity[int8], identity("a"), identity(1.5))
}

func generics[K comparable, V ~[]K](key K, values map[K]V, box lib.Box[lib.Box[V]]) {
	lib.Generics(key, values)
	box.Store(box.Item)
}

// No other package can write this variable's type, so it can't be a placeholder.
var seal = lib.NewSeal()

func hidden() { lib.Hidden(seal) }

// The variable's type is its own, and not that of the value in it.
func holder(w *io.PipeWriter) {
	var writer io.Writer
	if w != nil {
		writer = w
	}
	lib.Interface(writer)
}

func localTypes() {
	type node struct{ next *node }
	type id = uint16
	for _, each := range map[id][]node{} {
		for number := range id(3) {
			lib.LocalTypes(each, number)
		}
	}
}

func ranges(text string, sequence func(func(int8, error) bool)) {
	for at, letter := range text {
		for small, err := range sequence {
			lib.Ranges(at, letter, small, err)
		}
	}
}

func received(times <-chan time.Time) {
	select {
	case when, ok := <-times:
		lib.Received(when, ok)
	}
}

func variadic(names ...string) { lib.Variadic(names, len(names)) }

// Spelled out, this result's type would need a package that only the library may import.
func internal() lib.Keyed[int] {
	lib.Internal()
	return nil
}
