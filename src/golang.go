// The Go side of golang.stet. Its types and a main function are generated.
package main

import (
	"bytes"
	"errors"
	"go/ast"
	"go/build"
	"go/parser"
	"go/token"
	"go/types"
	"io"
	"path"
	"slices"
	"strconv"
	"strings"
)

type Checker struct {
	fset     *token.FileSet
	packages map[string]*types.Package
}

func NewChecker() *Checker {
	return &Checker{token.NewFileSet(), map[string]*types.Package{"unsafe": types.Unsafe}}
}

func Imports(files []SourceFile) []string {
	var paths []string
	for _, file := range files {
		if !isBuilt(file) {
			continue
		}
		// A syntax error is reported later, when the whole file is parsed.
		parsed, _ := parser.ParseFile(token.NewFileSet(), file.Name, file.Contents, parser.ImportsOnly)
		for _, spec := range parsed.Imports {
			if imported, err := strconv.Unquote(spec.Path.Value); err == nil {
				paths = append(paths, validText(imported))
			}
		}
	}
	slices.Sort(paths)
	return slices.Compact(paths)
}

func (c *Checker) Declare(source Source) []string {
	_, problems := c.check(source, nil)
	return problems
}

func isBuilt(file SourceFile) bool {
	context := build.Default
	context.CgoEnabled = false
	context.OpenFile = func(string) (io.ReadCloser, error) {
		return io.NopCloser(bytes.NewReader(file.Contents)), nil
	}
	matches, err := context.MatchFile("", path.Base(file.Name))
	return matches || err != nil // The parser says what's wrong with a damaged file.
}

// check parses and checks a package. It looks inside functions only if there's an info to fill.
// A file with a syntax error is left out, but type errors don't stop it.
func (c *Checker) check(source Source, info *types.Info) (files []*ast.File, problems []string) {
	for _, file := range source.Files {
		if !isBuilt(file) {
			continue
		}
		const mode = parser.ParseComments | parser.SkipObjectResolution
		parsed, err := parser.ParseFile(c.fset, file.Name, file.Contents, mode)
		if err != nil {
			problems = append(problems, validText(err.Error()))
			continue
		}
		files = append(files, parsed)
	}

	config := types.Config{
		IgnoreFuncBodies: info == nil,
		FakeImportC:      true,
		Importer:         importer(func(path string) *types.Package { return c.packages[source.Imports[path]] }),
		Error:            func(err error) { problems = append(problems, validText(err.Error())) },
	}
	if checked, _ := config.Check(source.Path, c.fset, files, info); len(files) > 0 {
		c.packages[source.Path] = checked
	}
	return files, problems
}

type importer func(path string) *types.Package

func (find importer) Import(path string) (*types.Package, error) {
	if found := find(path); found != nil {
		return found, nil
	}
	return nil, errors.New("it's missing, or the imports form a cycle")
}

// validText mends text that may quote a damaged file, since Stet takes only UTF-8.
func validText(text string) string { return strings.ToValidUTF8(text, "\uFFFD") }
