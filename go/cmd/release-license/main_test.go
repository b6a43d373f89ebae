package main

import (
	"encoding/binary"
	"fmt"
	"os"
	"path/filepath"
	"reflect"
	"regexp"
	"slices"
	"strings"
	"testing"
	"unicode"

	"licexpr"
)

func TestMain(m *testing.M) {
	if err := os.Chdir("../../demo"); err != nil {
		panic(err)
	}
	m.Run()
}

func expectRun(t *testing.T, args string, code int, stdout, stderr string) {
	t.Helper()
	var out, errs strings.Builder
	got := run(strings.Fields(args), &out, &errs)
	if got != code || out.String() != stdout || errs.String() != stderr {
		t.Errorf("%s\nexit: %d\nstdout:\n%s\nstderr:\n%s", args, got, &out, &errs)
	}
}

func TestGoodFiles(t *testing.T) {
	expectRun(t, "-table table.json good/bridge.py good/core.rs good/index.html", 0,
		`GPL-2.0-or-later WITH Classpath-exception-2.0 AND (Apache-2.0 OR MIT)

GPL-2.0-or-later WITH Classpath-exception-2.0
  good/bridge.py

Apache-2.0 OR MIT
  good/bridge.py
  good/core.rs
`, "")
}

func TestUnknownIdentifier(t *testing.T) {
	expectRun(t, "-table table.json bad/typo.sql", 3,
		"BSD-3-Clase\n\nBSD-3-Clase\n  bad/typo.sql\n",
		"bad/typo.sql:1:29: unknown identifier \"BSD-3-Clase\"\n")
}

func TestMistake(t *testing.T) {
	expectRun(t, "-table table.json good/core.rs bad/detached.c", 1, "",
		"bad/detached.c:1:49: WITH has to follow one license, and not a parenthesis, at \"WITH\"\n")
}

func TestMissingFile(t *testing.T) {
	expectRun(t, "-table table.json good/core.rs gone.c", 1, "", "open gone.c: no such file or directory\n")
}

const usage = "usage: release-license -table table.json [-declare declarations.json] [-files] [-lines N] FILE...\n"

func TestUsage(t *testing.T) {
	expectRun(t, "good/core.rs", 2, "", usage)
}

func TestLinesInAHeader(t *testing.T) {
	path := saved(t, "a.c", []byte(strings.Repeat("// x\n", 30)+"\n// License: ISC"))
	expectRun(t, "-table table.json "+path, 1, "", path+":1:1: the header has no license line\n")
	expectRun(t, "-table table.json -lines 31 "+path, 0, "ISC\n\nISC\n  "+path+"\n", "")
	expectRun(t, "-table table.json -lines -1 "+path, 2, "", usage)
}

func TestHeaderKeepsAWrappedLine(t *testing.T) {
	header := "// Ann\n\n// License: A\n// WITH X\n"
	if got := string(headerOf([]byte(header+"\n// License: B\n"), 3)); got != header {
		t.Errorf("got %q", got)
	}
}

func expectBadTable(t *testing.T, text, message string) {
	t.Helper()
	path := saved(t, "table.json", []byte(text))
	if _, err := readTable(path); err == nil || err.Error() != path+": "+message {
		t.Errorf("got %v for %s", err, text)
	}
}

func TestAliasWithTwoMeanings(t *testing.T) {
	expectBadTable(t, `{"licenses": ["MIT", "ISC"], "aliases": {"Old": "MIT", "Old": "ISC"}}`,
		`the key "Old" has two values`)
}

func TestNoPartOfATableIsDropped(t *testing.T) {
	for text, message := range map[string]string{
		`{"licenses": ["A"], "licenses": ["B"]}`:         `the key "licenses" has two values`,
		`{"exceptions": ["A"], "exceptions": []}`:        `the key "exceptions" has two values`,
		`{"aliases": {"A": "B"}, "aliases": {"A": "C"}}`: `the key "aliases" has two values`,
		`{"aliases": {"A": "B", "\u0041": "C"}}`:         `the key "A" has two values`,
		`{"licenses": ["A"]} {"licenses": ["B"]}`:        "there's more text after the table",
	} {
		expectBadTable(t, text, message)
	}
}

func TestOverridesAreAlwaysNoted(t *testing.T) {
	args := "-table table.json -declare declarations.json old/a.c old/b.c old/c.c old/x/d.c"
	report := "GPL-2.0-only AND MIT\n\nGPL-2.0-only\n  old/a.c\n  old/b.c\n  old/c.c\n\nMIT\n  old/x/d.c\n"
	notes := `old/a.c: overridden by declaration 1; its header gave expected_operator at old/a.c:2:17 (expected AND, OR or WITH, at "COPYING")
old/b.c: overridden by declaration 1; its header gave MIT OR Zlib
old/c.c: overridden by declaration 1; its header gave no_license at old/c.c:1:1 (the header has no license line)
`
	expectRun(t, args, 0, report, notes)
	expectRun(t, "-files "+args, 0, report+`
old/a.c: GPL-2.0-only (declaration 1)
old/b.c: GPL-2.0-only (declaration 1)
old/c.c: GPL-2.0-only (declaration 1)
old/x/d.c: MIT (declaration 2)
`, notes)
}

func TestUnusedDeclarationsAndAnAbsorbedFile(t *testing.T) {
	expectRun(t, "-table table.json -declare declarations.json -files good/index.html good/core.rs", 0,
		`Apache-2.0 OR MIT

Apache-2.0 OR MIT
  good/core.rs

good/index.html: Apache-2.0 OR ISC OR MIT
good/core.rs: Apache-2.0 OR MIT
`, `declaration 1: unused, since it applied to no file
declaration 2: unused, since it applied to no file
`)
}

func TestOrderOfNotes(t *testing.T) {
	expectRun(t, "-table table.json -declare declarations.json old/b.c bad/typo.sql", 3,
		"BSD-3-Clase AND GPL-2.0-only\n\nBSD-3-Clase\n  bad/typo.sql\n\nGPL-2.0-only\n  old/b.c\n",
		`bad/typo.sql:1:29: unknown identifier "BSD-3-Clase"
old/b.c: overridden by declaration 1; its header gave MIT OR Zlib
declaration 2: unused, since it applied to no file
`)
}

func saved(t *testing.T, name string, contents []byte) (path string) {
	t.Helper()
	path = filepath.Join(t.TempDir(), name)
	if err := os.WriteFile(path, contents, 0o600); err != nil {
		t.Fatal(err)
	}
	return path
}

func declaring(t *testing.T, text string) (path string) {
	return saved(t, "declarations.json", []byte(text))
}

func TestUnknownIdentifierInADeclaration(t *testing.T) {
	path := declaring(t, `[{"pattern": "**", "license": "MIT or Zlib"}]`)
	expectRun(t, "-table table.json -declare "+path+" old/c.c", 3,
		"MIT OR Zlib\n\nMIT OR Zlib\n  old/c.c\n", "declaration 1, column 8: unknown identifier \"Zlib\"\n")
}

func TestDeclarationsThatLackAKey(t *testing.T) {
	path := declaring(t, `[{"license": "MIT"}, {"pattern": "**"}]`)
	expectRun(t, "-table table.json -declare "+path+" old/a.c", 1, "",
		`declaration 1, column 1: a pattern can't be empty, or have three stars in a row
declaration 2, column 1: expected a license
`)
}

func TestNoPartOfADeclarationIsDropped(t *testing.T) {
	for text, message := range map[string]string{
		`[{"pattern": "**", "license": "MIT", "overide": true}]`:      `json: unknown field "overide"`,
		`[{}, {"pattern": "**", "license": "MIT", "license": "ISC"}]`: `the key "license" has two values`,
		`[{"pattern": "**", "override": false, "Override": true}]`:    `the key "override" has two values`,
		`[] [{"pattern": "**", "license": "MIT"}]`:                    "there's more text after the declarations",
	} {
		path := declaring(t, text)
		expectRun(t, "-table table.json -declare "+path+" good/core.rs", 1, "", path+": "+message+"\n")
	}
}

// wideForms gives the text in UTF-16 and UTF-32, in both byte orders. It has nothing above U+FFFF.
func wideForms(text string) (forms [][]byte) {
	for _, width := range []int{2, 4} {
		var little, big []byte
		for _, r := range text {
			unit := binary.LittleEndian.AppendUint32(nil, uint32(r))[:width]
			little = append(little, unit...)
			slices.Reverse(unit)
			big = append(big, unit...)
		}
		forms = append(forms, little, big)
	}
	return forms
}

func TestWideFiles(t *testing.T) {
	fallback := "-table table.json -declare " + declaring(t, `[{"pattern": "**", "license": "MIT"}]`)
	override := "-table table.json -declare " + declaring(t, `[{"pattern": "**", "license": "ISC", "override": true}]`)
	message := "the header is in UTF-16 or UTF-32, so save it as UTF-8"
	for _, text := range []string{
		"# SPDX-License-Identifier: GPL-2.0", "\ufeff# SPDX-License-Identifier: GPL-2.0\r\n",
		"# License: GPL-2.0", "\ufeff# License: GPL-2.0\r\n",
		// Each Gurmukhi letter has the byte of a line break.
		"\ufeff# " + strings.Repeat("ਊਠ ", 40) + "\n# License: GPL-2.0",
	} {
		for _, form := range wideForms(text) {
			path := saved(t, "a.ps1", form)
			expectRun(t, fallback+" "+path, 1, "", path+":1:1: "+message+"\n")
			expectRun(t, override+" "+path, 0, "ISC\n\nISC\n  "+path+"\n",
				path+": overridden by declaration 1; its header gave bad_encoding at "+path+":1:1 ("+message+")\n")
		}
	}
}

func TestTableKeyInTwoCases(t *testing.T) {
	for text, key := range map[string]string{
		`{"licenses":["MIT","BSD-3-Clause"],"aliases":{"BSD":"BSD-3-Clause"},"Aliases":{"BSD":"MIT"}}`: "aliases",
		`{"licenses":["MIT"],"Licenses":["ISC"]}`:                                                      "licenses",
	} {
		path := saved(t, "table.json", []byte(text))
		expectRun(t, "-table "+path+" good/core.rs", 1, "", path+`: the key "`+key+"\" has two values\n")
	}
}

func TestAliasInTwoCases(t *testing.T) {
	table := saved(t, "table.json", []byte(`{"licenses":["MIT","ISC"],"aliases":{"Expat":"MIT","expat":"MIT"}}`))
	path := saved(t, "a.c", []byte("// License: Expat"))
	expectRun(t, "-table "+table+" "+path, 0, "MIT\n\nMIT\n  "+path+"\n", "")
}

func TestOptionGivenTwice(t *testing.T) {
	args := "-table table.json -declare declarations.json "
	expectRun(t, args+"-declare declarations.json old/b.c", 2, "", "-declare may only be given once\n")
	expectRun(t, args+"--declare= old/b.c", 2, "", "-declare may only be given once\n")
	expectRun(t, args+"-table table.json old/b.c", 2, "", "-table may only be given once\n")
}

// otherCases changes each letter in turn to each of its other cases. Those of "s" include "ſ".
func otherCases(key string) (keys []string) {
	for i, letter := range key {
		for other := unicode.SimpleFold(letter); other != letter; other = unicode.SimpleFold(other) {
			keys = append(keys, key[:i]+string(other)+key[i+1:])
		}
	}
	return keys
}

func TestNoFieldTakesTwoValuesInAnySpelling(t *testing.T) {
	values := map[reflect.Kind]string{
		reflect.Slice: `["A"]`, reflect.Map: `{"A": "B"}`, reflect.String: `"A"`, reflect.Bool: "true",
	}
	for _, file := range []struct {
		record       reflect.Type
		format, args string
	}{
		{reflect.TypeFor[licexpr.Table](), "{%q: %s, %q: null}", "-table "},
		{reflect.TypeFor[licexpr.Declaration](), "[{%q: %s, %q: null}]", "-table table.json -declare "},
	} {
		for _, field := range reflect.VisibleFields(file.record) {
			key := field.Tag.Get("json")
			for _, other := range otherCases(key) {
				path := saved(t, "a.json", fmt.Appendf(nil, file.format, key, values[field.Type.Kind()], other))
				expectRun(t, file.args+path+" good/core.rs", 1, "", fmt.Sprintf("%s: the key %q has two values\n", path, key))
			}
		}
	}
}

func TestNoOptionTakesTwoFiles(t *testing.T) {
	var help strings.Builder
	run([]string{"-help"}, &help, &help)
	options := regexp.MustCompile(`(?m)^  (-\S+) file$`).FindAllStringSubmatch(help.String(), -1)
	if len(options) < 2 {
		t.Fatalf("got %q from:\n%s", options, &help)
	}
	for _, option := range options {
		expectRun(t, fmt.Sprintf("%[1]s a %[1]s b c", option[1]), 2, "", option[1]+" may only be given once\n")
	}
}
