# Reviews

## 2027-01-07, of a96512c
The table is the demo's. TAG stands for `SPDX-License-Identifier:`, and ⏎ for a line break. "The
fallback" is `**` for `MIT`.

### What I tried
- About 120 odd headers, through the command or a Go caller: pointers that meet wraps, tags and comment
  ends, code that looks like a license line, odd spaces and encodings, and a file given twice or by a link.
- 4,013 real files with a license tag, and 400,000 random headers. No call stopped. Every random header
  that gave an expression before pointers came gives the same one, with the same flags.
- 40,000 random releases, against truth tables. None changed its meaning, or depended on the files' order.
- 100,000 files, 100,000 tags on a line, and parentheses 100 deep. None took more than a few seconds.
  The slowest was 2,000 different terms like `MIT OR (ISC AND C1)`, at 7 to 11 s.

### Bugs, worst first
The first three each lose a license with no word, and exit with 0.

1. **A fallback replaces the license line of a UTF-16 file.**
   - Input: the fallback, and the file from
     `printf '# SPDX-License-Identifier: GPL-2.0\r\n' | iconv -t UTF-16 > a.ps1`. Windows scripts and
     resource files are often saved that way.
   - Right: `GPL-2.0-only`, or a mistake that stops the release. A fallback never hides what a license
     line says (rule 10), and the Go package says that a header needn't be UTF-8.
   - Got: `MIT`, and `a.ps1: MIT (declaration 1)`. With no fallback, it's `no_license`.
2. **A no-break space after `License:` hides a known license.** Here `~` stands for U+00A0, as in text
   that was pasted from a web page.
   - Input: `// TAG ISC⏎//~License:~GPL-2.0`, or `// TAG MIT⏎// By Ann. License:~GPL-2.0`.
   - Right: the GPL is read, or its place is reported (rule 7). On a line of its own, either one of
     those two spaces alone does give a mistake.
   - Got: just `ISC`, and just `MIT`. With the fallback, `//~License:~GPL-2.0` gives `MIT`, and so does
     the French `// Licence~: GPL-2.0`.
3. **`License :` isn't seen at the end of a line.**
   - Input: the fallback, and `-- License :⏎--   GPL-2.0`.
   - Right: `expected_license`, as `-- License:⏎--   GPL-2.0` gives (rule 10). The space makes no
     difference elsewhere, since `-- License : GPL-2.0` gives `GPL-2.0-only`.
   - Got: `MIT`. With `-- TAG ISC` above it, just `ISC`.
4. **The command drops part of a table whose key is repeated in another case.**
   - Input: the header `// License: BSD`, and the table
     `{"licenses":["MIT","BSD-3-Clause"],"aliases":{"BSD":"BSD-3-Clause"},"Aliases":{"BSD":"MIT"}}`.
   - Right: the table is refused. `Aliases` is an unknown key or a second value, and NOTES.md refuses
     both.
   - Got: `MIT`, and exit 0. With `"licenses":["MIT"],"Licenses":["ISC"]`, MIT is flagged as unknown.

### For the owner to decide
Each of these follows the ticket, README.md or NOTES.md, but could hurt. All but the last are silent.

- **Should an operator after a pointer be refused?** These lose a license, a choice and an exception:
  - `MIT (see LICENSE-MIT) and GPL-2.0 (see COPYING)` gives `MIT`.
  - `MIT (see LICENSE-MIT) or Apache-2.0 (see LICENSE-APACHE)` gives `MIT`.
  - `GPL-2.0 (see COPYING) with Classpath exception` gives `GPL-2.0-only`.
- **Should more choices be an `unclear_choice`?** `// TAG MIT (see LICENSE)⏎// or TAG ISC` gives
  `ISC AND MIT`. So do two license lines with "You may instead use" between them, or with a copyright
  line and then "or".
- **Should a doubtful wrap still be refused when it ends with a pointer?** `// License: MIT /⏎// ISC` and
  `C TAG Apache-2.0⏎CWITH LLVM-exception` are each an `unclear_wrap`. Add `, see LICENSE`, and they give
  just `MIT` and `Apache-2.0`. Rule 13 asks for that.
- **Should a fallback apply to a file that names another license?** It gives `MIT` for `C License: Zlib`,
  `<?php // License: Zlib`, `// By Ann. License: "GPL-2.0"`, `/** @license GPL-2.0 */` and
  `// Under the GNU GPL, version 2.`
- **Should the command warn of a tag below the header?** `// TAG GPL-2.0` after 30 lines and a blank one
  is missed. That's settled for fallbacks, but a file that begins with `// TAG ISC` also gives just `ISC`.
- **Should these wraps be refused?** `// License: GPL-2.0⏎// -or-later` and
  `// TAG GPL-2.0⏎//⏎// WITH Classpath-exception-2.0` give `GPL-2.0-only`.
  `// License: MIT⏎// No Attribution` and `// TAG MIT⏎OR ISC;` give `MIT`.
- **Is a flag enough for a line that only says where to look (rule 14)?** `// License: Please, see COPYING`
  gives the unknown license `Please`, and `// License: see⏎// COPYING` gives `see`. Both exit with 3.
