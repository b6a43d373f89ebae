package licexpr

import (
	"errors"
	"fmt"
	"strings"
	"testing"
)

// repeated fills in the format with each number below the count.
func repeated(format string, count int) []string {
	texts := make([]string, count)
	for i := range texts {
		texts[i] = fmt.Sprintf(format, i)
	}
	return texts
}

func filesSaying(expressions ...string) []File {
	files := make([]File, len(expressions))
	for i, expression := range expressions {
		files[i] = File{fmt.Sprint(i), []byte("// SPDX-License-Identifier: " + expression)}
	}
	return files
}

func mustNormalize(t *testing.T, files []File) *Release {
	t.Helper()
	release, err := Normalize(files, table)
	if err != nil {
		t.Fatal(err)
	}
	return release
}

// This is about the size of the Linux kernel, in files and in different license lines.
func TestManyFiles(t *testing.T) {
	prose := strings.Repeat(" * Copyright the authors. This program comes with no warranty at all.\n", 15)
	files := make([]File, 100_000)
	for i := range files {
		header := fmt.Sprintf("/*\n%s * SPDX-License-Identifier: MIT OR Own-%d\n */\n", prose, i%200)
		files[i] = File{fmt.Sprint(i), []byte(header)}
	}

	release := mustNormalize(t, files)
	expectEqual(t, len(release.Terms), 200)
	for _, term := range release.Terms {
		expectEqual(t, len(term.Files), 500)
	}
}

func TestManyDifferentChoices(t *testing.T) {
	release := mustNormalize(t, filesSaying(repeated("MIT OR Own-%d", 2_000)...))
	expectEqual(t, len(release.Terms), 2_000)
}

// Multiplying either of these out would give 2^200 terms.
func TestChoicesThatWouldExplode(t *testing.T) {
	release := mustNormalize(t, filesSaying(
		strings.Join(repeated("(A%[1]d AND B%[1]d)", 200), " OR "),
		strings.Join(repeated("(A%[1]d OR C%[1]d)", 200), " AND "),
	))
	expectEqual(t, len(release.Terms), 201)
}

// Each parenthesis holds three levels of operators, which is as deep as a tree can be.
func nested(name string, depth int) string {
	level := fmt.Sprintf("%[1]sA%%[1]d, and %[1]sB%%[1]d or %[1]sC%%[1]d and (", name)
	return strings.Join(repeated(level, depth), "") + "MIT" + strings.Repeat(")", depth)
}

func TestDeepestNesting(t *testing.T) {
	release := mustNormalize(t, filesSaying(nested("P", 100), nested("Q", 100)))
	expectEqual(t, len(release.Terms), 4)

	_, err := Normalize(filesSaying(nested("P", 101)), table)
	var mistakes Mistakes
	if !errors.As(err, &mistakes) || mistakes[0].Code != "too_deep" {
		t.Errorf("got %v", err)
	}
}

// A minified file may be one long line.
func TestLongLines(t *testing.T) {
	for _, filler := range []string{"x", "*/", "(*", "-", "spdx-license-identifier "} {
		header := "/* License: MIT */ x" + strings.Repeat(filler, 1_000_000/len(filler))
		expectEqual(t, mustNormalize(t, []File{{"a", []byte(header)}}).Expression, "MIT")
	}
}

func TestManyRepeats(t *testing.T) {
	release := mustNormalize(t, filesSaying(strings.Repeat("MIT OR ", 200_000)+"MIT"))
	expectEqual(t, release.Expression, "MIT")
}
