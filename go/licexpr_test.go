package licexpr

import (
	"errors"
	"fmt"
	"reflect"
	"strings"
	"sync"
	"testing"
)

var table = Table{
	Licenses:   []string{"MIT", "Apache-2.0", "GPL-2.0-or-later"},
	Exceptions: []string{"Classpath-exception-2.0"},
	Aliases:    map[string]string{"Expat": "MIT", "GPL-2+": "GPL-2.0-or-later"},
}

func expectEqual(t *testing.T, got, want any) {
	t.Helper()
	if !reflect.DeepEqual(got, want) {
		t.Errorf("got %+v, want %+v", got, want)
	}
}

func TestRelease(t *testing.T) {
	release, err := Normalize([]File{
		{"a.go", []byte("// Ren\xe9\x00\n// SPDX-License-Identifier: MIT OR Apache-2.0\n")},
		{"b\xff.py", []byte("# License: Apache-2.0 or Expat, and GPL-2+ with Classpath-exception-2.0")},
		{"c.c", []byte("\n/* SPDX-License-Identifier: MIT-0 */")},
	}, table)

	expectEqual(t, err, nil)
	expectEqual(t, release, &Release{
		Expression: "GPL-2.0-or-later WITH Classpath-exception-2.0 AND MIT-0 AND (Apache-2.0 OR MIT)",
		Terms: []Term{
			{"GPL-2.0-or-later WITH Classpath-exception-2.0", []string{"b\xff.py"}},
			{"MIT-0", []string{"c.c"}},
			{"Apache-2.0 OR MIT", []string{"a.go", "b\xff.py"}},
		},
		Unknowns: []Unknown{{"MIT-0", Place{"c.c", 2, 29}}},
		Account: []Entry{
			{File: "a.go", Expression: "Apache-2.0 OR MIT"},
			{File: "b\xff.py", Expression: "GPL-2.0-or-later WITH Classpath-exception-2.0 AND (Apache-2.0 OR MIT)"},
			{File: "c.c", Expression: "MIT-0"},
		},
	})
}

func TestMistakes(t *testing.T) {
	release, err := Normalize([]File{
		{"good.go", []byte("// License: MIT")},
		{"open.go", []byte("// Ann\n// License: (MIT")},
		{"empty.go", nil},
		{"part.go", []byte("// License: MIT\n// By Ann. Licence: GPL-2+")},
		{"dual.go", []byte("// License: MIT\n// Alternatively, SPDX-License-Identifier: GPL-2+")},
	}, table)

	expectEqual(t, release, (*Release)(nil))
	expectEqual(t, err, Mistakes{
		{"unclosed_parenthesis", `this parenthesis is never closed, at "("`, Place{"open.go", 2, 13}},
		{"no_license", "the header has no license line", Place{"empty.go", 1, 1}},
		{
			"misplaced_tag",
			`this license isn't read in the middle of a line, so give it a line of its own, at "Licence"`,
			Place{"part.go", 2, 12},
		},
		{
			"unclear_choice",
			`the text before this license line may offer a choice, so write one line with OR, at "SPDX-License-Identifier"`,
			Place{"dual.go", 2, 19},
		},
	})
}

func TestNameGivenTwice(t *testing.T) {
	release, err := Normalize([]File{
		{"a.c", []byte("// License: MIT")},
		{"a.c", []byte("// License: ISC")},
	}, Table{Licenses: []string{"ISC", "MIT"}})

	expectEqual(t, err, nil)
	expectEqual(t, release.Expression, "ISC AND MIT")
	expectEqual(t, release.Account, []Entry{{File: "a.c", Expression: "MIT"}, {File: "a.c", Expression: "ISC"}})
}

func TestNoFiles(t *testing.T) {
	_, err := Normalize(nil, Table{})
	expectEqual(t, err, ErrNoFiles)
}

func TestBadTables(t *testing.T) {
	for message, bad := range map[string]Table{
		`"\xff" isn't UTF-8`:     {Licenses: []string{"\xff"}},
		`the table's entry ""`:   {Exceptions: []string{""}},
		`"mit" two meanings`:     {Licenses: []string{"MIT", "mit"}},
		`the alias "Old" has to`: {Aliases: map[string]string{"Old": "New"}},
	} {
		_, err := Normalize([]File{{"a", []byte("License: MIT")}}, bad)
		if !errors.Is(err, ErrBadTable) || !strings.Contains(err.Error(), message) {
			t.Errorf("got %v, want a bad table and %s", err, message)
		}
	}
}

func TestCallsAtTheSameTime(t *testing.T) {
	var group sync.WaitGroup
	for caller := range 16 {
		group.Add(1)
		go func() {
			defer group.Done()
			for turn := range 200 {
				name := fmt.Sprintf("Own-%d-%d", caller, turn)
				release, err := Normalize([]File{{"a", []byte("License: Expat AND " + name)}}, table)
				if err != nil || release.Expression != "MIT AND "+name {
					t.Errorf("got %v and %v for %s", release, err, name)
				}
			}
		}()
	}
	group.Wait()
}
