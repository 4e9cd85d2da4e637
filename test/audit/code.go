package main

import (
	"bytes"
	"cmp"
	"encoding/json"
	"fmt"
	"go/ast"
	"go/parser"
	"go/token"
	"go/types"
	"path/filepath"
	"slices"
	"strings"
)

// code is a folder's packages and all that they import, as the go command finds them.
type code struct {
	folder   string
	fset     *token.FileSet
	info     *types.Info
	packages map[string]*pkg
}

type pkg struct {
	ImportPath, Dir   string
	GoFiles, CgoFiles []string
	Deps              []string
	ImportMap         map[string]string
	DepOnly           bool

	files   []*ast.File
	checked *types.Package
}

func load(folder string, patterns []string) *code {
	c := &code{folder, token.NewFileSet(), newInfo(), map[string]*pkg{}}
	listing := output(folder, append([]string{"go", "list", "-pgo=off", "-json", "-deps"}, patterns...)...)
	for decoder := json.NewDecoder(bytes.NewReader(listing)); decoder.More(); {
		p := &pkg{checked: types.Unsafe}
		must(0, decoder.Decode(p))
		if c.packages[p.ImportPath] = p; p.ImportPath == "unsafe" {
			continue
		}
		for _, name := range append(p.GoFiles, p.CgoFiles...) {
			p.files = append(p.files, must(parser.ParseFile(c.fset, filepath.Join(p.Dir, name), nil, parser.SkipObjectResolution)))
		}
		// Only a package that uses C has errors, since cgo isn't run.
		config := types.Config{Importer: importer{c, p}, FakeImportC: true, IgnoreFuncBodies: p.DepOnly, Error: func(error) {}}
		p.checked, _ = config.Check(p.ImportPath, c.fset, p.files, c.info)
	}
	return c
}

func newInfo() *types.Info {
	return &types.Info{
		Implicits:  map[ast.Node]types.Object{},
		Types:      map[ast.Expr]types.TypeAndValue{},
		Defs:       map[*ast.Ident]types.Object{},
		Uses:       map[*ast.Ident]types.Object{},
		Selections: map[*ast.SelectorExpr]*types.Selection{},
	}
}

type importer struct {
	code *code
	user *pkg
}

func (i importer) Import(path string) (*types.Package, error) {
	if found := i.code.packages[cmp.Or(i.user.ImportMap[path], path)]; found != nil {
		return found.checked, nil
	}
	return nil, fmt.Errorf("no package %s", path)
}

type call struct {
	caller      *pkg
	origin      string
	node        *ast.CallExpr
	declaration ast.Decl // The function, or the group of variables, that it's in.
	followers   []event
}

// callsOf returns the calls of each of a library's functions.
func (c *code) callsOf(library string) map[string][]call {
	calls, followers := map[string][]call{}, map[ast.Decl]map[ast.Node][]event{}
	for path, p := range c.packages {
		if p.DepOnly || !slices.Contains(p.Deps, library) || strings.Contains("/"+path, "/vendor/") {
			continue
		}
		for _, file := range p.files {
			for node := range ast.Preorder(file) {
				if n, ok := node.(*ast.CallExpr); ok {
					if name := cmp.Or(c.nameIn(library, n.Fun), c.variableIn(library, n.Fun)); name != "" {
						at := c.fset.PositionFor(n.Lparen, false)
						origin := fmt.Sprintf("%s:%d", must(filepath.Rel(c.folder, at.Filename)), at.Line)
						around := file.Decls[slices.IndexFunc(file.Decls, func(d ast.Decl) bool { return n.End() <= d.End() })]
						if followers[around] == nil {
							followers[around] = c.followers(library, around)
						}
						calls[name] = append(calls[name], call{p, origin, n, around, followers[around][n]})
					}
				}
			}
		}
	}
	return calls
}

// variableIn returns the name of the library's variable that an expression names, or else "".
func (c *code) variableIn(library string, expression ast.Expr) string {
	if object := named(c.info, ast.Unparen(expression)); isVariable(object) && object.Pkg().Path() == library {
		return object.Name()
	}
	return ""
}

// nameIn returns the name of the library's function that an expression names, or else "".
func (c *code) nameIn(library string, expression ast.Expr) string {
	var selection *types.Selection
	switch e := expression.(type) {
	case *ast.ParenExpr:
		return c.nameIn(library, e.X)
	case *ast.IndexExpr:
		return c.nameIn(library, e.X)
	case *ast.IndexListExpr:
		return c.nameIn(library, e.X)
	case *ast.SelectorExpr:
		selection, expression = c.info.Selections[e], e.Sel
	}
	name, _ := expression.(*ast.Ident)
	function, ok := c.info.Uses[name].(*types.Func)
	if !ok || function.Pkg() == nil {
		return ""
	}
	isOwn := function.Pkg().Path() == library
	if function.Signature().Recv() == nil {
		if isOwn {
			return function.Name()
		}
		return ""
	}
	owner, first := c.typeIn(library, declarationOf(function.Signature().Recv().Type())), ""
	for _, holder := range holders(selection) {
		if name := c.typeIn(library, holder); name != "" {
			first, isOwn = cmp.Or(first, name), isOwn || holder.Pkg() == function.Pkg()
		}
	}
	if !isOwn && owner == "" {
		return ""
	}
	if !token.IsExported(owner) {
		owner = cmp.Or(first, owner, "interface")
	}
	return owner + "." + function.Name()
}

// holders returns the types on the way through embedded fields to a method.
func holders(selection *types.Selection) []*types.TypeName {
	holder := selection.Recv()
	found := []*types.TypeName{declarationOf(holder)}
	for _, at := range selection.Index()[:len(selection.Index())-1] {
		if pointer, ok := holder.Underlying().(*types.Pointer); ok {
			holder = pointer.Elem()
		}
		holder = holder.Underlying().(*types.Struct).Field(at).Type()
		found = append(found, declarationOf(holder))
	}
	return found
}

// declarationOf returns T for a type T or *T, or else nil.
func declarationOf(t types.Type) *types.TypeName {
	switch t := types.Unalias(t).(type) {
	case *types.Pointer:
		return declarationOf(t.Elem())
	case *types.Named:
		return t.Obj()
	}
	return nil
}

// typeIn returns the library's name for a type that it declares or re-exports, or else "". It takes
// an alias of *T or T[int] for one of T, so the code that's audited mustn't have those.
func (c *code) typeIn(library string, declared *types.TypeName) string {
	if declared == nil || declared.Pkg() == nil {
		return ""
	}
	if declared.Pkg().Path() == library {
		return declared.Name()
	}
	if slices.Contains(strings.Split(declared.Pkg().Path(), "/"), "internal") {
		scope := c.packages[library].checked.Scope()
		for _, name := range scope.Names() {
			if alias, ok := scope.Lookup(name).(*types.TypeName); ok && alias.Exported() && declarationOf(alias.Type()) == declared {
				return name
			}
		}
	}
	return ""
}
