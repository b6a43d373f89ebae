package licexpr

import "testing"

func fallback(pattern, expression string) Declaration {
	return Declaration{Pattern: pattern, Expression: expression}
}

func TestBadDeclarations(t *testing.T) {
	_, err := NormalizeWith([]File{{"a.c", nil}}, table, []Declaration{
		fallback("x/***", "MIT OR"), fallback("*.h", "MIT"), fallback("*.png", "MIT \xff"),
	})

	mistakes := err.(Mistakes)
	expectEqual(t, mistakes.Error(), `declaration 1, column 1: a pattern can't be empty, or have three stars in a row
declaration 3, column 5: this character can't be in a license expression, at "\xff"`)
	expectEqual(t, mistakes[0].Code, "bad_pattern")
	expectEqual(t, mistakes[1].Place.Declaration(), 3)
}

func TestNoFileIsTakenForADeclaration(t *testing.T) {
	files := []File{{"declaration 1", []byte("License: Foo")}}
	release, err := NormalizeWith(files, table, []Declaration{fallback("*.h", "MIT or Bar")})

	expectEqual(t, err, nil)
	expectEqual(t, release.Unknowns[0].Place.Declaration(), 0)
	expectEqual(t, release.Unknowns[1].Place.Declaration(), 1)
}

func TestAccount(t *testing.T) {
	release, err := NormalizeWith([]File{
		{"a.c", []byte("// License: MIT OR Apache-2.0")},
		{"./logo.png", nil},
		{"old\xff/a.c", []byte("// License: Zlib OR Expat OR MIT")},
		{"old\xff/b.c", []byte("// License: MIT OR\n\n// License: (MIT")},
	}, table, []Declaration{
		fallback("*.png", "Apache-2.0"),
		{Pattern: "old\xff/*", Expression: "GPL-2+", Override: true},
		fallback("**", "Expat"),
		{Pattern: "*.h", Expression: "Apache-2.0", Override: true},
	})

	expectEqual(t, err, nil)
	expectEqual(t, release.Expression, "GPL-2.0-or-later AND MIT")
	expectEqual(t, release.Account, []Entry{
		{"a.c", "Apache-2.0 OR MIT", 0, nil},
		{"./logo.png", "MIT", 3, nil},
		{"old\xff/a.c", "GPL-2.0-or-later", 2, &Outcome{Expression: "MIT OR Zlib"}},
		{"old\xff/b.c", "GPL-2.0-or-later", 2, &Outcome{Mistakes: Mistakes{
			{"expected_license", "expected a license", Place{"old\xff/b.c", 1, 19}},
			{"unclosed_parenthesis", `this parenthesis is never closed, at "("`, Place{"old\xff/b.c", 3, 13}},
		}}},
	})
	expectEqual(t, release.Unused, []int{1, 4})
}
