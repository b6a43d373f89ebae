package licexpr

import (
	"errors"
	"fmt"
	"slices"
	"strings"
	"testing"
	"time"
)

// repeated fills in the format with each number below the count.
func repeated(format string, count int) []string {
	texts := make([]string, count)
	for i := range texts {
		texts[i] = fmt.Sprintf(format, i)
	}
	return texts
}

func filesSaying(expressions ...string) []File {
	files := make([]File, len(expressions))
	for i, expression := range expressions {
		files[i] = File{fmt.Sprint(i), []byte("// SPDX-License-Identifier: " + expression)}
	}
	return files
}

// No call here should take more than a few seconds, so the time limit allows for a slow machine.
func mustNormalize(t *testing.T, files []File, declarations ...Declaration) *Release {
	t.Helper()
	return normalizeWithin(t, 40*time.Second, files, table, declarations...)
}

func normalizeWithin(t *testing.T, limit time.Duration, files []File, table Table, declarations ...Declaration) (release *Release) {
	t.Helper()
	var err error
	done := make(chan struct{})
	go func() {
		defer close(done)
		release, err = NormalizeWith(files, table, declarations)
	}()

	select {
	case <-done:
	case <-time.After(limit):
		t.Fatal("the call has stalled")
	}
	if err != nil {
		t.Fatal(err)
	}
	return release
}

// This is about the size of the Linux kernel, in files and in different license lines.
func TestManyFiles(t *testing.T) {
	prose := strings.Repeat(" * Copyright the authors. This program comes with no warranty at all.\n", 15)
	files := make([]File, 100_000)
	for i := range files {
		header := fmt.Sprintf("/*\n%s * SPDX-License-Identifier: MIT OR Own-%d\n */\n", prose, i%200)
		files[i] = File{fmt.Sprint(i), []byte(header)}
	}

	release := mustNormalize(t, files)
	expectEqual(t, len(release.Terms), 200)
	for _, term := range release.Terms {
		expectEqual(t, len(term.Files), 500)
	}
}

func TestManyDifferentLicenses(t *testing.T) {
	names := repeated("L%d", 6_002)[1:]
	files := filesSaying(names...)
	want := map[string][]string{}
	for i, name := range names {
		want[name] = []string{files[i].Name}
	}

	release := mustNormalize(t, files)
	got := map[string][]string{}
	for _, term := range release.Terms {
		got[term.Expression] = term.Files
	}
	expectEqual(t, got, want)
	expectEqual(t, len(release.Terms), 6_001)
	expectEqual(t, len(release.Unknowns), 6_001)
}

func TestManyDifferentChoices(t *testing.T) {
	release := mustNormalize(t, filesSaying(repeated("MIT OR Own-%d", 2_000)...))
	expectEqual(t, len(release.Terms), 2_000)
}

func TestChoiceThatManyFilesShorten(t *testing.T) {
	choice := strings.Join(repeated("A%[1]d AND B%[1]d", 2_000), " OR ")
	files := filesSaying(append(repeated("A%d", 2_000), choice)...)
	expectEqual(t, len(mustNormalize(t, files).Terms), 2_001)
}

func TestGroupThatManySiblingsShorten(t *testing.T) {
	for outer, inner := range map[string]string{" AND ": " OR ", " OR ": " AND "} {
		group := strings.Join(repeated("(A%[1]d"+outer+"B%[1]d)", 2_000), inner)
		siblings := strings.Join(repeated("A%d", 2_000), outer)
		release := mustNormalize(t, filesSaying(siblings+outer+"("+group+")"))
		expectEqual(t, strings.Count(release.Expression, outer), 2_000)
		expectEqual(t, strings.Count(release.Expression, inner), 1_999)
	}
}

// Multiplying either of these out would give 2^200 terms.
func TestChoicesThatWouldExplode(t *testing.T) {
	release := mustNormalize(t, filesSaying(
		strings.Join(repeated("(A%[1]d AND B%[1]d)", 200), " OR "),
		strings.Join(repeated("(A%[1]d OR C%[1]d)", 200), " AND "),
	))
	expectEqual(t, len(release.Terms), 201)
}

// Neither of the first two files needs the other's terms, though they have all the same licenses.
func TestLongSearchForResponsibleFiles(t *testing.T) {
	release := mustNormalize(t, filesSaying(
		"MIT OR "+strings.Join(repeated("(A%[1]d AND B%[1]d)", 200), " OR "),
		strings.Join(repeated("(A%[1]d OR B%[1]d)", 200), " AND "),
		"(MIT OR A199) AND (MIT OR B199)",
	))
	expectEqual(t, release.Terms[len(release.Terms)-1].Files, []string{"0", "2"})
}

// One file puts each of n+1 pigeons in one of n holes, and the other says that two share a hole.
// The first needs the second, but showing that takes exponential time.
func pigeonholes(holes int) []File {
	var placed, shared []string
	for pigeon := range holes + 1 {
		placed = append(placed, strings.Join(repeated(fmt.Sprintf("P%d-%%d", pigeon), holes), " OR "))
		for other := range pigeon {
			shared = append(shared, repeated(fmt.Sprintf("P%d-%%[1]d AND P%d-%%[1]d", pigeon, other), holes)...)
		}
	}
	return filesSaying(strings.Join(shared, " OR "), strings.Join(placed, ", and "))
}

func TestIntricateChoices(t *testing.T) {
	release := mustNormalize(t, pigeonholes(4))
	expectEqual(t, release.Terms[len(release.Terms)-1].Files, []string{"0", "1"})

	_, err := Normalize(pigeonholes(12), table)
	expectEqual(t, err, Mistakes{{
		"too_intricate", "the choices are too intricate to work out which terms this file needs", Place{"1", 1, 1},
	}})
}

// Each parenthesis holds three levels of operators, which is as deep as a tree can be.
func nested(name string, depth int) string {
	level := fmt.Sprintf("%[1]sA%%[1]d, and %[1]sB%%[1]d or %[1]sC%%[1]d and (", name)
	return strings.Join(repeated(level, depth), "") + "MIT" + strings.Repeat(")", depth)
}

func TestDeepestNesting(t *testing.T) {
	release := mustNormalize(t, filesSaying(nested("P", 100), nested("Q", 100)))
	expectEqual(t, len(release.Terms), 4)

	// The second file settles the first one's innermost part, so the term isn't as either wrote it.
	release = mustNormalize(t, filesSaying(nested("P", 100), "MIT"))
	expectEqual(t, release.Terms[2].Files, []string{"0"})

	_, err := Normalize(filesSaying(nested("P", 101)), table)
	var mistakes Mistakes
	if !errors.As(err, &mistakes) || mistakes[0].Code != "too_deep" {
		t.Errorf("got %v", err)
	}
}

// A minified file may be one long line.
func TestLongLines(t *testing.T) {
	for _, filler := range []string{"x", "*/", "(*", "-", "spdx-license-identifier ", "license:", " license: ("} {
		header := "/* License: MIT */ x" + strings.Repeat(filler, 1_000_000/len(filler))
		expectEqual(t, mustNormalize(t, []File{{"a", []byte(header)}}).Expression, "MIT")
	}
}

func TestManyPointers(t *testing.T) {
	for _, filler := range []string{
		", see it", " (see", "\n// , see it", "\n// License: MIT (see it)", " SPDX-License-Identifier: MIT, see it",
		" and the (", "\n// x or y", " a/*/b",
	} {
		header := "// License: MIT, see it" + strings.Repeat(filler, 100_000)
		expectEqual(t, mustNormalize(t, []File{{"a", []byte(header)}}).Expression, "MIT")
	}
}

func TestManyRepeats(t *testing.T) {
	release := mustNormalize(t, filesSaying(strings.Repeat("MIT OR ", 200_000)+"MIT"))
	expectEqual(t, release.Expression, "MIT")
}

func TestManyWrappedLines(t *testing.T) {
	header := "C SPDX-License-Identifier: MIT" + strings.Repeat("\nC or MIT with Own\nC exception", 50_000)
	expectEqual(t, mustNormalize(t, []File{{"a", []byte(header)}}).Expression, "MIT OR MIT WITH Own")
}

func TestManyDeclarations(t *testing.T) {
	files := make([]File, 100_000)
	for i := range files {
		files[i].Name = fmt.Sprintf("vendor/p%d/%d.c", i%200+1, i)
	}

	for _, pattern := range []string{"vendor/p%d/**", "**/p%d/*.c"} {
		declarations := make([]Declaration, 200)
		for i := range declarations {
			declarations[i] = fallback(fmt.Sprintf(pattern, i+1), "MIT")
		}

		release := mustNormalize(t, files, declarations...)
		expectEqual(t, release.Expression, "MIT")
		for i, file := range files {
			if entry := release.Account[i]; entry != (Entry{file.Name, "MIT", i%200 + 1, nil}) {
				t.Fatalf("got %+v for %s", entry, file.Name)
			}
		}
	}
}

func TestPatternWithManyStars(t *testing.T) {
	files := []File{{strings.Repeat("a", 20_000), nil}}
	release := mustNormalize(t, files, fallback("**", "MIT"), fallback(strings.Repeat("*a", 3_000)+"b", "Foo"))
	expectEqual(t, release.Unused, []int{2})
}

func TestLongDeclarationThatManyFilesShare(t *testing.T) {
	names := Table{Licenses: append(repeated("A%d", 101)[1:], repeated("B%d", 101)[1:]...)}
	expression := strings.Join(repeated("(A%[1]d OR B%[1]d)", 101)[1:], " AND ")
	paths := repeated("vendor/%d.c", 100_000)
	files := make([]File, len(paths))
	for i, path := range paths {
		files[i].Name = path
	}

	release := normalizeWithin(t, 10*time.Second, files, names, fallback("vendor/**", expression))
	expectEqual(t, len(release.Terms), 100)
	for _, term := range release.Terms {
		expectEqual(t, strings.Contains(expression, "("+term.Expression+")"), true)
		expectEqual(t, slices.Equal(term.Files, paths), true)
	}
}

// Simplifying this expression takes about a hundred times as long as reading it.
func TestSharedExpressionIsOnlyWorkedOutOnce(t *testing.T) {
	long := strings.Join(repeated("(A%[1]d OR B%[1]d)", 1_000), " AND ")
	names := Table{Licenses: append(repeated("A%d", 1_000), repeated("B%d", 1_000)...)}
	for way, shared := range map[string]struct {
		header   string
		declared []Declaration
	}{
		"header":            {"// License: " + long, nil},
		"fallback":          {"", []Declaration{{"**", long, false}}},
		"override":          {"// License: A1", []Declaration{{"**", long, true}}},
		"overridden header": {"// License: " + long, []Declaration{{"**", "A1", true}}},
	} {
		timeFor := func(count int) time.Duration {
			files := make([]File, count)
			for i := range files {
				files[i] = File{fmt.Sprint(i), fmt.Appendf(nil, "// File %d\n%s", i, shared.header)}
			}
			start := time.Now()
			normalizeWithin(t, 40*time.Second, files, names, shared.declared...)
			return time.Since(start)
		}
		if one, many := timeFor(1), timeFor(100); many > 15*one {
			t.Errorf("%s: one file took %v, and 100 took %v", way, one, many)
		}
	}
}
