// Package licexpr reads the license lines in source headers, and writes one simplified expression
// for a release.
package licexpr

import (
	"errors"
	"fmt"
	"strings"
)

// A File is the text at the top of a source file, with its comment marks. It needn't be UTF-8.
type File struct {
	Name   string
	Header []byte
}

// A Table has the identifiers that headers may use. Their case is ignored.
type Table struct {
	Licenses   []string `json:"licenses"`
	Exceptions []string `json:"exceptions"`

	// Aliases maps an old name to a listed license, a listed exception, or "LICENSE WITH EXCEPTION".
	Aliases map[string]string `json:"aliases"`
}

// A Release is what all of the files need together.
type Release struct {
	// Expression is the terms joined with AND, in SPDX's syntax.
	Expression string
	Terms      []Term

	// Unknowns has every use of a name that the table lacks, even in a term that was absorbed.
	Unknowns []Unknown

	// Account has one entry for each file, in the order given.
	Account []Entry
}

// An Entry says what applies to a file.
type Entry struct {
	File       string
	Expression string // It's simplified and written as a release's is.
}

// A Term is a license or a choice, and the files that can't be used without it.
type Term struct {
	Expression string
	Files      []string
}

// A Place is a position in a header. Lines and columns count from 1, and a column counts bytes.
type Place struct {
	File         string
	Line, Column int
}

func (p Place) String() string { return fmt.Sprintf("%s:%d:%d", p.File, p.Line, p.Column) }

// An Unknown is a name that the table lacks, as the header spells it.
type Unknown struct {
	Name  string
	Place Place
}

// A Mistake is something that's wrong with a header.
type Mistake struct {
	Code    string // A name for the kind of mistake, such as "no_license".
	Message string
	Place   Place
}

// Mistakes is the error for headers that can't be read. It's in the order of the files.
type Mistakes []Mistake

func (mistakes Mistakes) Error() string {
	lines := make([]string, len(mistakes))
	for i, mistake := range mistakes {
		lines[i] = fmt.Sprintf("%v: %s", mistake.Place, mistake.Message)
	}
	return strings.Join(lines, "\n")
}

var (
	ErrNoFiles  = errors.New("there are no files")
	ErrBadTable = errors.New("bad table")
)

// Normalize combines the files' license lines. If any header has a mistake, or has no license line,
// there's no release and the error is a Mistakes. Any number of goroutines may call it at once.
func Normalize(files []File, table Table) (*Release, error) {
	return normalize(files, table)
}
