// Package gooutline outlines the functions of a checked package that call the library.
package gooutline

// These are the types of outline.stet, which says what each field means. The ones that Stet generates
// from it can't be imported, so golang.go converts these. A change to either has to be made to both.

type Function struct {
	File       string
	Symbols    []Symbol
	Statements []Statement
	Blocks     []Block
}

type Statement struct {
	Kind        StatementKind
	Target      *int // That of a Jump, and perhaps of a FarJump.
	Block       int
	Pieces      []Piece
	Operations  []Operation
	Assignments []Assignment
	HasCall     bool
	End         int
}

type StatementKind int

const (
	Simple StatementKind = iota
	Deferred
	Spawned
	Branch
	Looping
	Returning
	Stopping
	Jump
	FarJump
)

type Assignment struct {
	Place  []int
	Offset int
}

type Block struct {
	Kind       BlockKind
	Results    Results // Those of a BodyBlock.
	Owner      *int
	Statements []int
	IsSuccess  bool
}

type BlockKind int

const (
	CodeBlock BlockKind = iota
	ClausesBlock
	ElementsBlock
	BodyBlock
)

type Results struct{ Types, ZeroValues []Piece }

// A Piece is Code, a Name, Hidden or Nested.
type Piece interface{ isPiece() }

type Code string

type Name struct {
	Symbol int
	Role   Role
}

type Hidden Name

// Nested is the position of a block.
type Nested int

func (Code) isPiece()   {}
func (Name) isPiece()   {}
func (Hidden) isPiece() {}
func (Nested) isPiece() {}

// A Role is the name of its case in Stet.
type Role string

const (
	RoleDeclare   Role = "declare"
	RoleImplied   Role = "implied"
	RoleParameter Role = "parameter"
	RoleAssign    Role = "assign"
	RoleUpdate    Role = "update"
	RoleChange    Role = "change"
	RoleRead      Role = "read"
	RoleTested    Role = "tested"
	RoleNilTested Role = "nil_tested"
)

type Symbol struct {
	Name        string
	Kind        SymbolKind
	Path        string // That of a PackageSymbol.
	IsFamiliar  bool   // Of a PackageSymbol too.
	Declaration *[]Piece
	IsError     bool
	IsGuess     bool
}

type SymbolKind int

const (
	VariableSymbol SymbolKind = iota
	StandInSymbol
	ConstantSymbol
	LocalTypeSymbol
	TypeParameterSymbol
	OwnTypeSymbol
	BuiltinSymbol
	PackageSymbol
	UnknownSymbol
)

type Operation struct {
	Name                     string
	Kind                     OperationKind
	IsLibrary, IsStandard    bool
	Error                    ErrorFate
	IsTested, Waits          bool
	MakesObject              bool
	Receiver                 *[]int
	Line, Offset, Start, End int
}

// An OperationKind is the name of its case in Stet.
type OperationKind string

const (
	CallOperation     OperationKind = "call"
	LiteralOperation  OperationKind = "literal"
	SetFieldOperation OperationKind = "set_field"
)

type ErrorFate struct {
	Kind      FateKind
	Variables []int // Those that it's Assigned to.
}

type FateKind int

const (
	NoError FateKind = iota
	Dropped
	Assigned
	Used
)
