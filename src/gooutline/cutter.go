package gooutline

import (
	"go/token"
	"regexp"
	"strings"
)

// A cutter cuts the text of one statement into pieces, from its start to its end.
type cutter struct {
	positions *token.File
	text      []byte
	copied    token.Pos // The text before this has been dealt with.
	pieces    []Piece
}

// add adds pieces that stand for none of the text.
func (c *cutter) add(pieces ...Piece) { c.pieces = append(c.pieces, pieces...) }

// replace puts pieces in the place of a stretch of the text.
func (c *cutter) replace(from, to token.Pos, pieces ...Piece) {
	c.copyTo(from)
	c.add(pieces...)
	c.copied = to
}

// These can't match inside a string, since a visitor replaces every literal.
var (
	comments   = regexp.MustCompile(`//.*|/\*(?s:.*?)\*/`)
	blankLines = regexp.MustCompile(`\s*\n\s*`)
)

// copyTo adds the text as far as end, less its comments and blank lines.
func (c *cutter) copyTo(end token.Pos) {
	if end <= c.copied {
		return
	}
	text := string(c.text[c.positions.Offset(c.copied):c.positions.Offset(end)])
	if strings.ContainsAny(text, "/\n") { // Most text has neither, and the patterns are slow.
		text = blankLines.ReplaceAllString(comments.ReplaceAllString(text, " "), "\n")
	}
	c.add(Code(text))
	c.copied = end
}
