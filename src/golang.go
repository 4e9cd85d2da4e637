// The Go side of golang.stet. Its types and a main function are generated.
//
// Stet builds just this one file of the package, so the work is done in gocheck and gooutline, and
// this converts between their types and Stet's.
package main

import (
	"usagepicker/src/gocheck"
	"usagepicker/src/gooutline"
)

type Checker struct{ *gocheck.Checker }

func NewChecker() *Checker { return &Checker{gocheck.NewChecker()} }

func Imports(files []SourceFile) []string { return gocheck.Imports(convertAll(files, toFile)) }

func (c *Checker) Declare(source Source) Problems {
	return Problems(c.CheckDeclarations(toSource(source)))
}

func (c *Checker) Analyze(source Source, library string) Analysis {
	checked, problems := c.CheckAll(toSource(source))
	functions := gooutline.Functions(c.Checker, checked, library)
	return Analysis{Functions: convertAll(functions, fromFunction), Problems: Problems(problems)}
}

func (c *Checker) Format(source, caller string, ownTypes []string) (string, error) {
	return c.FormatExample(source, caller, ownTypes)
}

func toSource(source Source) gocheck.Source {
	return gocheck.Source{Path: source.Path, Files: convertAll(source.Files, toFile), Imports: source.Imports, IsStandard: source.IsStandard}
}

func toFile(file SourceFile) gocheck.SourceFile { return gocheck.SourceFile(file) }

func convertAll[From, To any](items []From, convert func(From) To) []To {
	converted := make([]To, len(items))
	for at, item := range items {
		converted[at] = convert(item)
	}
	return converted
}

func fromFunction(f gooutline.Function) Function {
	return Function{
		File:       f.File,
		Symbols:    convertAll(f.Symbols, fromSymbol),
		Statements: convertAll(f.Statements, fromStatement),
		Blocks:     convertAll(f.Blocks, fromBlock),
	}
}

func fromStatement(s gooutline.Statement) Statement {
	return Statement{
		Kind:        statementKind(s),
		Block:       s.Block,
		Pieces:      convertAll(s.Pieces, fromPiece),
		Operations:  convertAll(s.Operations, fromOperation),
		Assignments: convertAll(s.Assignments, func(a gooutline.Assignment) Assignment { return Assignment(a) }),
		HasCall:     s.HasCall,
		End:         s.End,
	}
}

func statementKind(s gooutline.Statement) StatementKind {
	switch s.Kind {
	case gooutline.Simple:
		return StatementKindSimple{}
	case gooutline.Deferred:
		return StatementKindDeferred{}
	case gooutline.Spawned:
		return StatementKindSpawned{}
	case gooutline.Branch:
		return StatementKindBranch{}
	case gooutline.Looping:
		return StatementKindLooping{}
	case gooutline.Returning:
		return StatementKindReturning{}
	case gooutline.Stopping:
		return StatementKindStopping{}
	case gooutline.Jump:
		return StatementKindJump{*s.Target}
	case gooutline.FarJump:
		return StatementKindFarJump{s.Target}
	}
	panic("a kind of statement isn't converted")
}

func fromBlock(b gooutline.Block) Block {
	return Block{Kind: blockKind(b), Owner: b.Owner, Statements: b.Statements, IsSuccess: b.IsSuccess}
}

func blockKind(b gooutline.Block) BlockKind {
	switch b.Kind {
	case gooutline.CodeBlock:
		return BlockKindCode{}
	case gooutline.ClausesBlock:
		return BlockKindClauses{}
	case gooutline.ElementsBlock:
		return BlockKindElements{}
	case gooutline.BodyBlock:
		return BlockKindBody{Results{
			Types:      convertAll(b.Results.Types, fromPiece),
			ZeroValues: convertAll(b.Results.ZeroValues, fromPiece),
		}}
	}
	panic("a kind of block isn't converted")
}

func fromPiece(piece gooutline.Piece) Piece {
	switch p := piece.(type) {
	case gooutline.Code:
		return PieceCode{string(p)}
	case gooutline.Name:
		return PieceName{p.Symbol, Role(p.Role)}
	case gooutline.Hidden:
		return PieceHidden{p.Symbol, Role(p.Role)}
	case gooutline.Nested:
		return PieceBlock{int(p)}
	}
	panic("a kind of piece isn't converted")
}

func fromSymbol(s gooutline.Symbol) Symbol {
	symbol := Symbol{Name: s.Name, Kind: symbolKind(s), IsError: s.IsError, IsGuess: s.IsGuess}
	if s.Declaration != nil {
		declaration := convertAll(*s.Declaration, fromPiece)
		symbol.Declaration = &declaration
	}
	return symbol
}

func symbolKind(s gooutline.Symbol) SymbolKind {
	switch s.Kind {
	case gooutline.VariableSymbol:
		return SymbolKindVariable{}
	case gooutline.StandInSymbol:
		return SymbolKindStandIn{}
	case gooutline.ConstantSymbol:
		return SymbolKindConstant{}
	case gooutline.LocalTypeSymbol:
		return SymbolKindLocalType{}
	case gooutline.TypeParameterSymbol:
		return SymbolKindTypeParameter{}
	case gooutline.OwnTypeSymbol:
		return SymbolKindOwnType{}
	case gooutline.BuiltinSymbol:
		return SymbolKindBuiltin{}
	case gooutline.PackageSymbol:
		return SymbolKindPackage{s.Path, s.IsFamiliar}
	case gooutline.UnknownSymbol:
		return SymbolKindUnknown{}
	}
	panic("a kind of symbol isn't converted")
}

func fromOperation(o gooutline.Operation) Operation {
	return Operation{
		Name:        o.Name,
		Kind:        OperationKind(o.Kind),
		IsLibrary:   o.IsLibrary,
		IsStandard:  o.IsStandard,
		Error:       fromErrorFate(o.Error),
		IsTested:    o.IsTested,
		Waits:       o.Waits,
		MakesObject: o.MakesObject,
		Receiver:    o.Receiver,
		Line:        o.Line,
		Offset:      o.Offset,
		Start:       o.Start,
		End:         o.End,
	}
}

func fromErrorFate(fate gooutline.ErrorFate) ErrorFate {
	switch fate.Kind {
	case gooutline.NoError:
		return nil
	case gooutline.Dropped:
		return ErrorFateDropped{}
	case gooutline.Assigned:
		return ErrorFateAssigned{fate.Variables}
	case gooutline.Used:
		return ErrorFateUsed{}
	}
	panic("a fate of an error isn't converted")
}
