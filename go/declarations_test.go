package licexpr

import "testing"

func fallback(pattern, expression string) Declaration {
	return Declaration{Pattern: pattern, Expression: expression}
}

func TestBadDeclarations(t *testing.T) {
	_, err := NormalizeWith([]File{{"a.c", nil}}, table, []Declaration{
		fallback("x/***", "MIT OR"), fallback("*.h", "MIT"), fallback("*.png", "MIT \xff"),
	})

	mistakes := err.(Mistakes)
	expectEqual(t, mistakes.Error(), `declaration 1, column 1: a pattern can't be empty, or have three stars in a row
declaration 3, column 5: this character can't be in a license expression, at "\xff"`)
	expectEqual(t, mistakes[0].Code, "bad_pattern")
	expectEqual(t, mistakes[1].Place.Declaration(), 3)
}

func TestNoFileIsTakenForADeclaration(t *testing.T) {
	files := []File{{"declaration 1", []byte("License: Foo")}}
	release, err := NormalizeWith(files, table, []Declaration{fallback("*.h", "MIT or Bar")})

	expectEqual(t, err, nil)
	expectEqual(t, release.Unknowns[0].Place.Declaration(), 0)
	expectEqual(t, release.Unknowns[1].Place.Declaration(), 1)
}
