# Reviews

## 2027-01-07, of a96512c
The table is the demo's. TAG stands for `SPDX-License-Identifier:`, and ⏎ for a line break. "The
fallback" is `**` for `MIT`.

### What I tried
- About 120 odd headers, through the command or a Go caller: pointers that meet wraps, tags and comment
  ends, code that looks like a license line, odd spaces and encodings, and a file given twice or by a link.
- 4,013 real files with a license tag, and 400,000 random headers. No call stopped. Every random header
  that gave an expression before pointers came gives the same one, with the same flags.
- 40,000 random releases, against truth tables. None changed its meaning, or depended on the files' order.
- 100,000 files, 100,000 tags on a line, and parentheses 100 deep. None took more than a few seconds.
  The slowest was 2,000 different terms like `MIT OR (ISC AND C1)`, at 7 to 11 s.

### Bugs, worst first
The first three each lose a license with no word, and exit with 0.

1. **A fallback replaces the license line of a UTF-16 file.**
   - Input: the fallback, and the file from
     `printf '# SPDX-License-Identifier: GPL-2.0\r\n' | iconv -t UTF-16 > a.ps1`. Windows scripts and
     resource files are often saved that way.
   - Right: `GPL-2.0-only`, or a mistake that stops the release. A fallback never hides what a license
     line says (rule 10), and the Go package says that a header needn't be UTF-8.
   - Got: `MIT`, and `a.ps1: MIT (declaration 1)`. With no fallback, it's `no_license`.
2. **A no-break space after `License:` hides a known license.** Here `~` stands for U+00A0, as in text
   that was pasted from a web page.
   - Input: `// TAG ISC⏎//~License:~GPL-2.0`, or `// TAG MIT⏎// By Ann. License:~GPL-2.0`.
   - Right: the GPL is read, or its place is reported (rule 7). On a line of its own, either one of
     those two spaces alone does give a mistake.
   - Got: just `ISC`, and just `MIT`. With the fallback, `//~License:~GPL-2.0` gives `MIT`, and so does
     the French `// Licence~: GPL-2.0`.
3. **`License :` isn't seen at the end of a line.**
   - Input: the fallback, and `-- License :⏎--   GPL-2.0`.
   - Right: `expected_license`, as `-- License:⏎--   GPL-2.0` gives (rule 10). The space makes no
     difference elsewhere, since `-- License : GPL-2.0` gives `GPL-2.0-only`.
   - Got: `MIT`. With `-- TAG ISC` above it, just `ISC`.
4. **The command drops part of a table whose key is repeated in another case.**
   - Input: the header `// License: BSD`, and the table
     `{"licenses":["MIT","BSD-3-Clause"],"aliases":{"BSD":"BSD-3-Clause"},"Aliases":{"BSD":"MIT"}}`.
   - Right: the table is refused. `Aliases` is an unknown key or a second value, and NOTES.md refuses
     both.
   - Got: `MIT`, and exit 0. With `"licenses":["MIT"],"Licenses":["ISC"]`, MIT is flagged as unknown.

### For the owner to decide
Each of these follows the ticket, README.md or NOTES.md, but could hurt. All but the last are silent.

- **Should an operator after a pointer be refused?** These lose a license, a choice and an exception:
  - `MIT (see LICENSE-MIT) and GPL-2.0 (see COPYING)` gives `MIT`.
  - `MIT (see LICENSE-MIT) or Apache-2.0 (see LICENSE-APACHE)` gives `MIT`.
  - `GPL-2.0 (see COPYING) with Classpath exception` gives `GPL-2.0-only`.
- **Should more choices be an `unclear_choice`?** `// TAG MIT (see LICENSE)⏎// or TAG ISC` gives
  `ISC AND MIT`. So do two license lines with "You may instead use" between them, or with a copyright
  line and then "or".
- **Should a doubtful wrap still be refused when it ends with a pointer?** `// License: MIT /⏎// ISC` and
  `C TAG Apache-2.0⏎CWITH LLVM-exception` are each an `unclear_wrap`. Add `, see LICENSE`, and they give
  just `MIT` and `Apache-2.0`. Rule 13 asks for that.
- **Should a fallback apply to a file that names another license?** It gives `MIT` for `C License: Zlib`,
  `<?php // License: Zlib`, `// By Ann. License: "GPL-2.0"`, `/** @license GPL-2.0 */` and
  `// Under the GNU GPL, version 2.`
- **Should the command warn of a tag below the header?** `// TAG GPL-2.0` after 30 lines and a blank one
  is missed. That's settled for fallbacks, but a file that begins with `// TAG ISC` also gives just `ISC`.
- **Should these wraps be refused?** `// License: GPL-2.0⏎// -or-later` and
  `// TAG GPL-2.0⏎//⏎// WITH Classpath-exception-2.0` give `GPL-2.0-only`.
  `// License: MIT⏎// No Attribution` and `// TAG MIT⏎OR ISC;` give `MIT`.
- **Is a flag enough for a line that only says where to look (rule 14)?** `// License: Please, see COPYING`
  gives the unknown license `Please`, and `// License: see⏎// COPYING` gives `see`. Both exit with 3.

## 2027-01-08, of 66f0a1a
The code is the same as in the review above, so its bugs and questions stand. This one uses its notation,
and looks at declarations, tables, the Go package, and time and memory. Times are of a release build.

### What I tried
- 20,000 random patterns on 40 names each, against regular expressions, and 15,000 random tables of
  overlapping aliases, against my own test for two meanings. All agreed.
- 110,000 wrapped headers with those aliases, in nine styles of comment and three line endings. Each gave
  what the same text gives as a declaration, or a mistake.
- 30,000 random releases: as declarations, with a file repeated, and with the answer fed back in. None of
  260 larger ones, some nested 99 deep, was `too_intricate`.
- 768,000 good and bad calls from 64 goroutines at once, also with the race detector and `cgocheck2`.
  No answer changed, and memory didn't grow.
- About 140 more odd headers, odd files of declarations, a table of 200,000 names, and files up to 200 MB.

### Bug
1. **A long expression that many files share takes over a minute.** A vendored project that's declared
   with its own release's expression is such a case.
   - Input: 100,000 empty files, `vendor/0.c` to `vendor/99999.c`, and a fallback `vendor/**` for
     `(A1 OR B1) AND (A2 OR B2) AND … AND (A100 OR B100)`. The table lists those 200 names.
   - Right: the answer in a second or so. README.md says that time grows with the *different* terms, and
     gives about a second for 2,000 of those, and for 100,000 files. With one file, this takes 2 ms. With
     all the files and one name as long as that expression, it takes 0.7 s.
   - Got: the answer after 88 s. With 60 terms, a third of them choices, it takes 25 s. Headers are no
     faster: 10,000 that each have those 100 terms take 11 s.

### For the owner to decide
None of these is clearly a bug, but each could hurt. All but the last two can change a license silently.

- **Should a second `-declare` be refused?** Only the last is read. With
  `-declare overrides.json -declare fallbacks.json`, no override applies, and nothing says so.
- **Should a known license under a license line be refused more often?** `// License: MIT /⏎// ISC` is an
  `unclear_wrap`, but with a full stop after `ISC` it gives just `MIT`. So do
  `// License: MIT⏎//   GPL-2.0 (the parser)` and, on one line, `// License: MIT --> GPL-2.0`. "What it
  can miss" in README.md has none of these.
- **Should a nearly right tag stop a fallback?** The fallback gives `MIT` for each of these:
  - `C SPDX-License-Identifier GPL-2.0`, though after `//` that's a `missing_colon`.
  - `// SPDX License Identifier: GPL-2.0`, and the tag with underscores or no-break hyphens (U+2011).
  - `**License**: GPL-2.0`, `<b>License:</b> GPL-2.0`, and `// License：GPL-2.0` with a wide colon (U+FF1A).
- **Should CR CR LF be one line break?** A file that was converted to Windows' line endings twice has those.
  `// TAG GPL-2.0⏎// WITH Classpath-exception-2.0` then gives `GPL-2.0-only`, without its exception.
- **Should every license line apply?** A Debian copyright file says `License: GPL-2+ or MIT`, and then heads
  the two texts with `License: GPL-2+` and `License: MIT`. That gives `GPL-2.0-or-later AND MIT`, and the
  choice is gone. A tag between `REUSE-IgnoreStart` and `REUSE-IgnoreEnd`, or in a here-document, applies too.
- **Should a header's size have a limit?** `// TAG ISC` with 38 MB of minified code on the next line takes
  5 GB and 7 s, against 78 MB and 0.1 s with a blank line between. A CSV file of 118 MB takes 2 GB, since
  the command takes a file with no blank line to be all header.
- **Are declarations fast enough?** README.md gives about a second for 100,000 files and 200 declarations.
  That holds for short names, but `**/third_party/pN/**` on names of 60 bytes takes 7 s. One declaration
  for each of 100,000 files, as a scanner might write them, takes 76 s.
