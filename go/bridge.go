package licexpr

/*
#cgo LDFLAGS: ${SRCDIR}/lib/liblicexpr.a
#include <stdlib.h>
#include "lib/licexpr.h"

// Go can't name the members of a union.
static licexpr_Release *release_of(licexpr_ReleaseOrProblem *result) { return &result->ok; }
static licexpr_Problem *problem_of(licexpr_ReleaseOrProblem *result) { return &result->failed; }
static licexpr_MistakeList *bad_headers_of(licexpr_Problem *problem) { return &problem->bad_headers; }
static licexpr_MistakeList *bad_declarations_of(licexpr_Problem *problem) { return &problem->bad_declarations; }
static int64_t file_of(licexpr_Source source) { return source.file; }
static int64_t declaration_of(licexpr_Source source) { return source.declaration; }
static int64_t fallback_of(licexpr_Origin *origin) { return origin->fallback; }
static licexpr_Overridden *overridden_of(licexpr_Origin *origin) { return &origin->overridden; }
static licexpr_Text expression_of(licexpr_Outcome *outcome) { return outcome->expression; }
static licexpr_MistakeList *mistakes_of(licexpr_Outcome *outcome) { return &outcome->mistakes; }
*/
import "C"

import (
	_ "embed"
	"fmt"
	"runtime"
	"sort"
	"unicode/utf8"
	"unsafe"
)

// Go's cache doesn't look at an archive in LDFLAGS, so this makes it notice a new build of one.
//
//go:embed lib/liblicexpr.a
var _ string

// A call holds what one use of the library needs. The library reads its arguments where they lie in
// Go's memory, and puts its results in the heap.
type call struct {
	files  []File
	heap   *C.licexpr_Heap
	pinner runtime.Pinner
}

func normalize(files []File, table Table, declarations []Declaration) (*Release, error) {
	// The reason that a call stopped is kept for each thread.
	runtime.LockOSThread()
	defer runtime.UnlockOSThread()

	c := call{files: files, heap: (*C.licexpr_Heap)(C.calloc(1, C.sizeof_licexpr_Heap))}
	defer C.free(unsafe.Pointer(c.heap))
	defer C.licexpr_free_heap(c.heap)
	defer c.pinner.Unpin()

	identifiers, err := c.table(table)
	if err != nil {
		return nil, err
	}

	var result C.licexpr_ReleaseOrProblem
	declared := c.declarationSlice(declarations)
	if C.licexpr_try_normalize(c.heap, c.fileSlice(), &identifiers, declared, &result) != C.licexpr_RETURNED {
		return nil, stopped()
	}
	if result.kind != C.licexpr_ReleaseOrProblem_ok {
		return nil, c.problem(C.problem_of(&result))
	}
	return c.release(C.release_of(&result))
}

// stopped explains a call that ran out of memory or stack, or met a bug.
func stopped() error {
	return fmt.Errorf("licexpr stopped: %s", C.GoString(C.licexpr_stopped()))
}

func pin[T any](c *call, items []T) (*T, C.size_t) {
	if len(items) == 0 {
		return nil, 0
	}
	c.pinner.Pin(&items[0])
	return &items[0], C.size_t(len(items))
}

func (c *call) bytes(from []byte) C.licexpr_U8List {
	data, size := pin(c, from)
	return C.licexpr_U8List{data: (*C.uint8_t)(data), size: size}
}

func (c *call) fileSlice() (slice C.licexpr_FileSlice) {
	files := make([]C.licexpr_File, len(c.files))
	for i, file := range c.files {
		files[i] = C.licexpr_File{name: c.bytes([]byte(file.Name)), header: c.bytes(file.Header)}
	}
	slice.data, slice.size = pin(c, files)
	return slice
}

func (c *call) declarationSlice(from []Declaration) (slice C.licexpr_DeclarationSlice) {
	declarations := make([]C.licexpr_Declaration, len(from))
	for i, declaration := range from {
		declarations[i] = C.licexpr_Declaration{
			pattern:     c.bytes([]byte(declaration.Pattern)),
			expression:  c.bytes([]byte(declaration.Expression)),
			is_override: C.bool(declaration.Override),
		}
	}
	slice.data, slice.size = pin(c, declarations)
	return slice
}

func (c *call) table(table Table) (out C.licexpr_Table, err error) {
	text := func(s string) C.licexpr_Text {
		if !utf8.ValidString(s) {
			err = fmt.Errorf("%w: %q isn't UTF-8", ErrBadTable, s)
		}
		data, size := pin(c, []byte(s))
		return C.licexpr_Text{data: (*C.char)(unsafe.Pointer(data)), size: size}
	}
	texts := func(names []string) (list C.licexpr_TextList) {
		items := make([]C.licexpr_Text, len(names))
		for i, name := range names {
			items[i] = text(name)
		}
		list.data, list.size = pin(c, items)
		return list
	}

	// These are sorted so that a table with several faults always gives the same error.
	var oldNames []string
	for old := range table.Aliases {
		oldNames = append(oldNames, old)
	}
	sort.Strings(oldNames)
	aliases := make([]C.licexpr_Alias, len(oldNames))
	for i, old := range oldNames {
		aliases[i] = C.licexpr_Alias{old: text(old), current: text(table.Aliases[old])}
	}

	out.licenses = texts(table.Licenses)
	out.exceptions = texts(table.Exceptions)
	out.aliases.data, out.aliases.size = pin(c, aliases)
	return out, err
}

func (c *call) release(from *C.licexpr_Release) (*Release, error) {
	release := &Release{Expression: goString(from.expression)}
	for _, term := range unsafe.Slice(from.terms.data, from.terms.size) {
		names := make([]string, term.files.size)
		for i, file := range unsafe.Slice(term.files.data, term.files.size) {
			names[i] = c.files[file].Name
		}
		release.Terms = append(release.Terms, Term{goString(term.expression), names})
	}
	for _, unknown := range unsafe.Slice(from.unknowns.data, from.unknowns.size) {
		release.Unknowns = append(release.Unknowns, Unknown{goString(unknown.name), c.place(unknown.place)})
	}
	entries := unsafe.Slice(from.account.data, from.account.size)
	for i := range entries {
		entry, err := c.entry(c.files[i].Name, &entries[i])
		if err != nil {
			return nil, err
		}
		release.Account = append(release.Account, entry)
	}
	for _, position := range unsafe.Slice(from.unused.data, from.unused.size) {
		release.Unused = append(release.Unused, numberOf(position))
	}
	return release, nil
}

func (c *call) entry(file string, from *C.licexpr_Entry) (entry Entry, err error) {
	entry = Entry{File: file, Expression: goString(from.expression)}
	switch from.origin.kind {
	case C.licexpr_Origin_fallback:
		entry.Declaration = numberOf(C.fallback_of(&from.origin))
	case C.licexpr_Origin_overridden:
		overridden := C.overridden_of(&from.origin)
		entry.Declaration = numberOf(overridden.declaration)
		entry.Overridden, err = c.outcome(&overridden.header)
	}
	return entry, err
}

func (c *call) outcome(from *C.licexpr_Outcome) (*Outcome, error) {
	if from.kind == C.licexpr_Outcome_expression {
		return &Outcome{Expression: goString(C.expression_of(from))}, nil
	}
	mistakes, err := c.mistakes(C.mistakes_of(from))
	return &Outcome{Mistakes: mistakes}, err
}

func (c *call) problem(problem *C.licexpr_Problem) error {
	switch problem.kind {
	case C.licexpr_Problem_no_headers:
		return ErrNoFiles
	case C.licexpr_Problem_bad_table:
		var message C.licexpr_Text
		if C.licexpr_try_problem_message(c.heap, problem, &message) != C.licexpr_RETURNED {
			return stopped()
		}
		return fmt.Errorf("%w: %s", ErrBadTable, goString(message))
	case C.licexpr_Problem_bad_declarations:
		return c.asError(C.bad_declarations_of(problem))
	case C.licexpr_Problem_bad_headers:
		return c.asError(C.bad_headers_of(problem))
	}
	panic("licexpr: the library has a kind of problem that this package doesn't know")
}

func (c *call) asError(list *C.licexpr_MistakeList) error {
	mistakes, err := c.mistakes(list)
	if err != nil {
		return err
	}
	return mistakes
}

func (c *call) mistakes(list *C.licexpr_MistakeList) (Mistakes, error) {
	from := unsafe.Slice(list.data, list.size)
	mistakes := make(Mistakes, len(from))
	for i := range from {
		var code, message C.licexpr_Text
		if C.licexpr_try_mistake_code(c.heap, &from[i], &code) != C.licexpr_RETURNED ||
			C.licexpr_try_mistake_message(c.heap, &from[i], &message) != C.licexpr_RETURNED {
			return nil, stopped()
		}
		mistakes[i] = Mistake{goString(code), goString(message), c.place(from[i].place)}
	}
	return mistakes, nil
}

func (c *call) place(place C.licexpr_Place) Place {
	if place.source.kind == C.licexpr_Source_declaration {
		label := fmt.Sprint(declarationLabel, numberOf(C.declaration_of(place.source)))
		return Place{File: label, Column: int(place.column)}
	}
	return Place{c.files[C.file_of(place.source)].Name, int(place.line), int(place.column)}
}

// The library counts declarations from 0, and a caller from 1.
func numberOf(position C.int64_t) int { return int(position) + 1 }

func goString(text C.licexpr_Text) string {
	return string(unsafe.Slice((*byte)(unsafe.Pointer(text.data)), text.size))
}
