// Package scopes gives one name to several things.
package scopes

import (
	"time"

	. "example.com/awkward/lib"
	html "example.com/awkward/other/html/template"
	"example.com/awkward/other/template"
)

func bareReturn() (n int64, _ string, err error) {
	if BareReturn() > 0 {
		return
	}
	return 1, "", nil
}

func builtins(name string, err error) {
	string, error := 1, 2
	Builtins(name, err, string, error)
}

func cases(x any) {
	outer := x
	switch x := x.(type) {
	case int, string:
	case time.Duration:
		Cases(x, outer)
	}
}

func closure(x int) {
	go func(y string) {
		x := []any{x, y}
		Closure(x, func(y bool) any { return []any{x, y} })
	}("")
}

func dotImport(lib Level) { DotImport(lib, Conn{}) }

func hoisted(x int) {
	a := x
	{
		x := "inner"
		b := x
		{
			x := 1.5
			Hoisted(a, b, x)
		}
	}
}

func imports(a template.Page, b html.Page, wait time.Duration) {
	template, time := 1, 2
	Imports(a, b, wait, template, time)
}

func numbered(x int, x2 string, example bool) {
	{
		x := []any{x, x2}
		Numbered(x, example)
	}
}

func redeclared() error {
	var n any
	n, err := Redeclared()
	if err != nil {
		return err
	}
	_, _ = n.(int)
	return nil
}

func shadowed(x int) {
	if ok := Shadowed(x); ok {
		ok := "inner"
		x := len(ok)
		panic(x)
	}
}
