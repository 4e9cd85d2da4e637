// Package gocheck parses and checks Go packages from their text, and checks and formats examples.
package gocheck

import (
	"bytes"
	"errors"
	"go/ast"
	"go/build"
	"go/format"
	"go/parser"
	"go/token"
	"go/types"
	"io"
	"path"
	"slices"
	"strconv"
	"strings"

	"usagepicker/src/gotypes"
)

// Source, SourceFile and Problems are as in golang.stet.
type Source struct {
	Path       string
	Files      []SourceFile
	Imports    map[string]string
	IsStandard bool
}

type SourceFile struct {
	Name     string
	Contents []byte
}

type Problems struct{ Syntax, Typing []string }

// Checked is a package whose functions have been checked too. Package is nil if it has no Files.
type Checked struct {
	Package *types.Package
	Info    *types.Info
	Files   []File
}

type File struct {
	Syntax    *ast.File
	Positions *token.File
	Text      []byte
}

// A Checker remembers the packages that it has checked, so that later ones can import them.
type Checker struct {
	fset     *token.FileSet
	packages map[string]*types.Package
	standard map[*types.Package]bool
}

func NewChecker() *Checker {
	return &Checker{token.NewFileSet(), map[string]*types.Package{"unsafe": types.Unsafe}, map[*types.Package]bool{}}
}

// Package returns nil if no package with this path has been checked.
func (c *Checker) Package(path string) *types.Package { return c.packages[path] }

func (c *Checker) IsStandard(checked *types.Package) bool { return c.standard[checked] }

// Imports returns what the files import, sorted and each once.
func Imports(files []SourceFile) []string {
	var paths []string
	for _, file := range files {
		if !isBuilt(file) {
			continue
		}
		// A syntax error is reported later, when the whole file is parsed.
		parsed, _ := parser.ParseFile(token.NewFileSet(), file.Name, file.Contents, parser.ImportsOnly)
		for _, spec := range parsed.Imports {
			if imported, err := strconv.Unquote(spec.Path.Value); err == nil {
				paths = append(paths, validText(imported))
			}
		}
	}
	slices.Sort(paths)
	return slices.Compact(paths)
}

func (c *Checker) CheckDeclarations(source Source) Problems {
	_, problems := c.check(source, nil)
	return problems
}

func (c *Checker) CheckAll(source Source) (Checked, Problems) {
	info := &types.Info{
		Types:      map[ast.Expr]types.TypeAndValue{},
		Defs:       map[*ast.Ident]types.Object{},
		Uses:       map[*ast.Ident]types.Object{},
		Implicits:  map[ast.Node]types.Object{},
		Instances:  map[*ast.Ident]types.Instance{},
		Selections: map[*ast.SelectorExpr]*types.Selection{},
	}
	files, problems := c.check(source, info)
	checked := Checked{Package: c.packages[source.Path], Info: info}
	for _, file := range files {
		positions := c.fset.File(file.FileStart)
		at := slices.IndexFunc(source.Files, func(f SourceFile) bool { return f.Name == positions.Name() })
		checked.Files = append(checked.Files, File{file, positions, source.Files[at].Contents})
	}
	return checked, problems
}

// FormatExample checks an example, which can name these types of the checked package caller, and
// returns it as go/format prints it.
func (c *Checker) FormatExample(source, caller string, ownTypes []string) (string, error) {
	const clause = "package example\n\n"
	formatted, err := format.Source([]byte(clause + source))
	if err != nil {
		return "", err
	}
	file, err := parser.ParseFile(c.fset, "example.go", formatted, parser.SkipObjectResolution)
	if err != nil {
		return "", err
	}

	// With the caller's path it can use private fields, yet it sees none of the caller's variables.
	example := types.NewPackage(caller, "example")
	for _, name := range ownTypes {
		example.Scope().Insert(c.packages[caller].Scope().Lookup(name))
	}
	config := types.Config{Importer: importer(func(path string) *types.Package {
		if found := c.packages[path]; found != nil && gotypes.MayImport(caller, found) {
			return found
		}
		return nil
	})}
	if err := types.NewChecker(&config, c.fset, example, nil).Files([]*ast.File{file}); err != nil {
		return "", err
	}
	return strings.TrimPrefix(string(formatted), clause), nil
}

func isBuilt(file SourceFile) bool {
	context := build.Default
	context.CgoEnabled = true // A file that imports C is always read, so its fallback mustn't be.
	context.OpenFile = func(string) (io.ReadCloser, error) {
		return io.NopCloser(bytes.NewReader(file.Contents)), nil
	}
	if matches, err := context.MatchFile("", path.Base(file.Name)); err == nil && !matches {
		return false
	}
	// A damaged file is let through, so that the parser can say what's wrong with it.
	parsed, err := parser.ParseFile(token.NewFileSet(), file.Name, file.Contents, parser.PackageClauseOnly)
	return err != nil || parsed.Name.Name != "documentation"
}

// check parses and checks a package. It looks inside functions only if there's an info to fill.
func (c *Checker) check(source Source, info *types.Info) (files []*ast.File, problems Problems) {
	for _, file := range source.Files {
		if !isBuilt(file) {
			continue
		}
		const mode = parser.ParseComments | parser.SkipObjectResolution
		parsed, err := parser.ParseFile(c.fset, file.Name, file.Contents, mode)
		if err != nil {
			problems.Syntax = append(problems.Syntax, validText(err.Error()))
			continue
		}
		files = append(files, parsed)
	}

	config := types.Config{
		IgnoreFuncBodies: info == nil,
		FakeImportC:      true,
		Importer:         importer(func(path string) *types.Package { return c.packages[source.Imports[path]] }),
		Error:            func(err error) { problems.Typing = append(problems.Typing, validText(err.Error())) },
	}
	if checked, _ := config.Check(source.Path, c.fset, files, info); len(files) > 0 {
		c.packages[source.Path], c.standard[checked] = checked, source.IsStandard
	}
	return files, problems
}

type importer func(path string) *types.Package

func (find importer) Import(path string) (*types.Package, error) {
	if found := find(path); found != nil {
		return found, nil
	}
	return nil, errors.New("it's missing, or the imports form a cycle")
}

// validText mends text that may quote a damaged file, since Stet takes only UTF-8.
func validText(text string) string { return strings.ToValidUTF8(text, "\uFFFD") }
