// Package own passes things that only it can name.
package own

import (
	"strings"

	"example.com/awkward/lib"
)

type server struct {
	*lib.Conn
	port   uint16
	limits struct{ Port int8 }
	output strings.Builder
}

func (*server) address(int) string { return "" }

func (s *server) fields()    { lib.Fields(s.port, s.limits.Port, s.Name, s.output.Len()) }
func (s *server) methods()   { lib.Methods(s.address, (*server).address, s) }
func (s *server) embedded()  { s.Send(s.port) }
func sameField(a, b *server) { lib.SameField(a.port, b.port) }

type tree[T any] struct{ item T }

func (t tree[T]) generics() { lib.OwnGenerics(t, t.item, tree[server]{}) }

// This package has names of its own that an example might declare or import.
type entry struct{}

var time, example = 1, 2

func names(s server) { lib.OwnNames(s, wait) }

func local() {
	type entry struct{ owner *server }
	lib.OwnLocal(entry{})
}

type client struct{ *lib.Client }

func (c client) promoted() { c.Promoted() }
