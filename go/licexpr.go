// Package licexpr reads the license lines in source headers, and writes one simplified expression
// for a release.
package licexpr

import (
	"errors"
	"fmt"
	"strconv"
	"strings"
)

// A File is the text at the top of a source file, with its comment marks. It needn't be UTF-8,
// but a tag in UTF-16 or UTF-32 is the mistake "bad_encoding".
type File struct {
	Name   string
	Header []byte
}

// A Table has the identifiers that headers may use. Their case is ignored.
type Table struct {
	Licenses   []string `json:"licenses"`
	Exceptions []string `json:"exceptions"`

	// Aliases maps an old name to a listed license, a listed exception, or "LICENSE WITH EXCEPTION".
	Aliases map[string]string `json:"aliases"`
}

// A Declaration gives an expression to the files whose names match a pattern. Declarations are
// numbered from 1.
type Declaration struct {
	// Pattern has to match a whole name. "*" matches any run of characters without a "/", and "**" any
	// run at all. A "**/" at the start or after a "/" may also match nothing.
	Pattern string `json:"pattern"`

	// Expression is one line, with no tag or comment marks.
	Expression string `json:"license"`

	// An override applies whatever a header says. Any other declaration is a fallback, which only
	// applies to a header that has no license line.
	Override bool `json:"override"`
}

// A Release is what all of the files need together.
type Release struct {
	// Expression is the terms joined with AND, in SPDX's syntax.
	Expression string
	Terms      []Term

	// Unknowns has every use of a name that the table lacks, even in a term that was absorbed. Those in
	// headers come first, and then those in declarations.
	Unknowns []Unknown

	// Account has one entry for each file, in the order given.
	Account []Entry

	// Unused has the numbers, in rising order, of the declarations that applied to no file.
	Unused []int
}

// An Entry says what applies to a file.
type Entry struct {
	File       string
	Expression string // It's simplified and written as a release's is.

	// Declaration is the number of the one that supplied the expression, or 0 if the header did.
	Declaration int

	// Overridden is what the header gave, and is nil unless an override applied.
	Overridden *Outcome
}

// An Outcome is what a header gave: its simplified expression, or else all of its mistakes.
type Outcome struct {
	Expression string
	Mistakes   Mistakes
}

// A Term is a license or a choice, and the files that can't be used without it.
type Term struct {
	Expression string
	Files      []string
}

// A Place is a position in a header or a declaration. Lines and columns count from 1, and a column
// counts bytes. A declaration has no lines, so there Line is 0, and File is like "declaration 2".
type Place struct {
	File         string
	Line, Column int
}

// The number has no field of its own, since callers write Place{file, line, column}.
const declarationLabel = "declaration "

// Declaration returns the number of the declaration that the place is in, or 0 if it's in a file.
func (p Place) Declaration() int {
	digits, isLabeled := strings.CutPrefix(p.File, declarationLabel)
	number, err := strconv.Atoi(digits)
	if p.Line != 0 || !isLabeled || err != nil {
		return 0
	}
	return number
}

func (p Place) String() string {
	if p.Declaration() != 0 {
		return fmt.Sprintf("%s, column %d", p.File, p.Column)
	}
	return fmt.Sprintf("%s:%d:%d", p.File, p.Line, p.Column)
}

// An Unknown is a name that the table lacks, as it's spelled.
type Unknown struct {
	Name  string
	Place Place
}

// A Mistake is something that's wrong with a header or a declaration.
type Mistake struct {
	Code    string // A name for the kind of mistake, such as "no_license".
	Message string
	Place   Place
}

// Mistakes is the error for bad declarations, or else for headers that can't be read. It's in the
// order that they were given.
type Mistakes []Mistake

func (mistakes Mistakes) Error() string {
	lines := make([]string, len(mistakes))
	for i, mistake := range mistakes {
		lines[i] = fmt.Sprintf("%v: %s", mistake.Place, mistake.Message)
	}
	return strings.Join(lines, "\n")
}

var (
	ErrNoFiles  = errors.New("there are no files")
	ErrBadTable = errors.New("bad table")
)

// Normalize combines the files' license lines. If any header has a mistake, or has no license line,
// there's no release and the error is a Mistakes. Any number of goroutines may call it at once.
func Normalize(files []File, table Table) (*Release, error) {
	return normalize(files, table, nil)
}

// NormalizeWith is Normalize with declarations. Every one is checked, even if it matches no file.
func NormalizeWith(files []File, table Table, declarations []Declaration) (*Release, error) {
	return normalize(files, table, declarations)
}
