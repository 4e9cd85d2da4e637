package main

import (
	"bytes"
	"encoding/json"
	"fmt"
	"go/ast"
	"go/format"
	"go/types"
	"maps"
	"os"
	"path/filepath"
	"slices"
)

// A build gives examples to the Go compiler. It adds them to the folder by an overlay, and so
// doesn't write there.
type build struct {
	code     *code
	scratch  string
	overlay  map[string]string
	packages map[string]bool
	inside   int // How many of the examples are in their caller's package.
}

func newBuild(c *code) *build {
	return &build{code: c, scratch: must(os.MkdirTemp("", "audit")), overlay: map[string]string{}, packages: map[string]bool{}}
}

// add puts an example, as it was printed, in a new package below its caller's. One that needs its
// caller's types goes in that very package.
func (b *build) add(text string, e *example, from call) {
	name := fmt.Sprintf("example%d", len(b.overlay))
	folder, clause := filepath.Join(from.caller.Dir, name), "package example\n"
	if ownTypes(text) != nil {
		b.inside++
		folder, clause, text = from.caller.Dir, "", b.renamed(e, from.caller, "_"+name)
	}
	file := filepath.Join(b.scratch, name+".go")
	must(0, os.WriteFile(file, []byte(fmt.Sprintf("//line the-example-from/%s\n%s%s", from.origin, clause, text)), 0o666))
	b.overlay[filepath.Join(folder, name+".go")], b.packages[folder] = file, true
}

// renamed adds a suffix to what an example imports or declares outside its function, since its
// caller or another example may have the same names.
func (b *build) renamed(e *example, caller *pkg, suffix string) string {
	for _, spec := range e.file.Imports {
		spec.Name = ast.NewIdent(e.info.PkgNameOf(spec).Name() + suffix)
	}
	for _, names := range []map[*ast.Ident]types.Object{e.info.Defs, e.info.Uses} {
		for name, object := range names {
			_, isImport := object.(*types.PkgName)
			if isImport || object != nil && object.Pkg() == e.checked && object.Parent() == e.checked.Scope() {
				name.Name += suffix
			}
		}
	}
	e.file.Name.Name = caller.checked.Name()
	var text bytes.Buffer
	must(0, format.Node(&text, b.code.fset, e.file))
	return text.String()
}

func (b *build) run() {
	defer os.RemoveAll(b.scratch)
	overlay := filepath.Join(b.scratch, "overlay.json")
	must(0, os.WriteFile(overlay, must(json.Marshal(map[string]any{"Replace": b.overlay})), 0o666))

	// The go command builds one module's packages at a time, and Go's own source has two.
	modules := map[string][]string{}
	for _, folder := range slices.Sorted(maps.Keys(b.packages)) {
		modules[moduleOf(folder)] = append(modules[moduleOf(folder)], folder)
	}
	for module, folders := range modules {
		output(module, append([]string{"go", "build", "-pgo=off", "-buildvcs=false", "-o", os.DevNull, "-overlay", overlay}, folders...)...)
	}
	fmt.Printf("the compiler built %d examples, %d of them in their caller's package\n", len(b.overlay), b.inside)
}

func moduleOf(folder string) string {
	if _, err := os.Stat(filepath.Join(folder, "go.mod")); err == nil {
		return folder
	}
	return moduleOf(filepath.Dir(folder))
}
