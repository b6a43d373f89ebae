# Notes

## Open questions
None.

## Rules that must always hold
README.md says what applies to a file: an override, its header or a fallback.

### The release
1. The same sets of licenses satisfy the release's expression, the account's expressions together, and
   what applies to all of the files together.
2. An exception never leaves its license, and never moves to another one.
3. Every term names the files that need it, and no others. A file needs a term if what applies to the file
   can't be met without it, and not if it only offers it.
4. No file is silently left out. Each is in the account once. If a header can't be read and no declaration
   applies in its place, there's no expression, and the caller is told the file, line and column.
5. The same files and declarations give the same expression, in whatever order the files are listed.
6. With a good table and good declarations, there's always an expression if there are files, and what
   applies to each is readable and has no AND inside a choice.

### Names
7. An identifier that the table doesn't know is kept as it's spelled and flagged, unless it's in an
   overridden header. It's never replaced with a similar one. It may be absorbed like any other term, so
   `MIT` and `MIT OR Foo` give `MIT`, but it's still flagged, with its spelling and its place.
8. An alias only applies where a header or a declaration spells all of it.

### License lines
9. A known license right after `License:`, on the same line, is never dropped without a word: it's read,
   or the caller is told where it is.
10. A fallback never replaces or hides anything that a header's license lines say, right or wrong.
11. Neither the kind of space nor a wide encoding lets a fallback or another license line hide a license.
12. An override is never silent: the caller is told the file, the declaration and what the header gave.

### Pointers
13. A header that gives an expression when pointers aren't looked for gives the same one when they are,
    with the same flags, or else has a `misplaced_pointer`.
14. A pointer never stands in for a license. A license line that only says where to look is a mistake.
15. An operator straight after a pointer, with no blank line or end of the comment between them, is never
    dropped without a word. But where a comment ends is a guess. Any language's closer ends a block
    comment, as the `]]` does in `/* License: MIT (see [[LICENSE]]) or ISC */`, which gives `MIT`. In a
    block comment with no margin, so does a line that begins with a quote or a line comment's mark. An
    operator on the line after `"COPYING")` is missed for that reason.

## Other rules

### Comments and their marks
- Once a comment has ended, a line that doesn't begin another one is code, however it's indented.
- If a line has other text before SPDX's tag, its first word or run of signs is taken to be a comment
  mark, like Fortran's `C`, and is stripped from the header's other lines. Its case is ignored, and a
  line number matches any other of the same length. An operator is never taken to be a mark.

### Tags, spaces and encodings
- "Licence" is read as "License".
- A tag may have spaces before its colon, even at the end of a line. There ` ::` is a border, and no colon.
  A line that begins with SPDX's tag and has no colon is the mistake `missing_colon`.
- A `License:` line that holds prose with no pointer before it is a mistake, even if the header has an
  SPDX line too.
- An odd space only counts as a plain one if it's in UTF-8, and not in a pattern, a file's name or the table.
- For `bad_encoding`, a wide `License:` counts wherever it's a whole word, and SPDX's tag needs no colon at
  the start of a wide file's line. A tag may start at any byte, in either order, even in a narrow file that
  has license lines.

### Wrapped expressions
- An expression goes on to the next line of its comment if it ends with an operator, a comma or `(`,
  or if that line begins with an operator (even after `(`), a comma, `)`, the next word of an alias, or
  the last word of `with Classpath exception`. So prose that begins with "With" needs a blank line above it.
- It never goes on to a line that has a tag, or past a blank one. A line with nothing but comment marks is
  blank.
- The line after an expression is the mistake `unclear_wrap` if it may be more of it, which is when:
  - It's code, or has a strange sign or a glued mark (`CWITH`) in front, and would parse as more.
    `with Ada.Text_IO;` and `WITH totals AS (` wouldn't, so they're just code.
  - It's code, or has one strange word in front, and goes on with an operator and a known name.
  - It's a comment with nothing but known names, and one is new, as in `MIT /` and then `ISC`.
  - It's a comment that follows an unknown name, and its first operator brings a known one.
  - It goes on from the expression up to another tag, as in `or SPDX-License-Identifier: ISC`.
  - What was taken to be its mark may be part of a name, as in `Modified BSD`.

### Pointers
- A pointer's comma or `(` may begin the comment's next line, and a pointer may be wrapped onto a line that
  has a tag. Its `see` can't come after a blank line, or in code. `see.`, `see-also` and `see:COPYING` are
  other words.
- No line after a pointer is an `unclear_wrap`. But if such a line would finish an alias that has the
  `, see` in it, there's no pointer, and the license line is a mistake.
- After a pointer, SPDX's tag begins another license line, even on the same line.
- The search for a `misplaced_pointer` goes on into a comment that comes straight after the pointer's. A
  closer inside a line comment doesn't stop it, and nor does the `*)` of `(see COPYING*)`. A `License:` in
  the middle of a line is only a tag to it if that's a `misplaced_tag`, which is reported too. To this
  search, a word is a run of letters, digits and `_`, and a known name may be wrapped.

### Prose around license lines
- Each `License:` that's a `misplaced_tag` is reported, at the start of that word. It has to be a whole
  word, as in `X-License:` but not `Sublicense:` or `my_license:`.
- For `misplaced_tag` and `misplaced_pointer`, the known name may be an exception, and may have opening
  parentheses before it, or a full stop or a colon after it. `MIT.txt` isn't one.
- For `unclear_choice`, the prose between two license lines is all of the text from the end of the
  first expression to the second tag, even outside a comment. A line that only says "or alternatively"
  counts too. The place is the second tag's start. A mistake that's already in that text stands alone.

### Expressions and names
- `(A OR B) WITH X`, a second exception, a listed exception in a license's place and a listed license
  after WITH are all mistakes. Any exception may go with any license.
- In `with Classpath exception`, the last word is dropped unless the table has it as part of the name.
- `A, and B, or C` and `GPL-2.0 or later` are mistakes, since each could be misread, unless the table
  has that very alias.
- Any listed license may take a `+`, which makes it a different term. An alias may not, so `GPL-2+`
  is unknown unless the table has that very alias. Versions are never compared.
- Unknown identifiers are the same only if their case is too, and one of several words is a mistake.
  `LicenseRef-…`, `NONE` and `NOASSERTION` are unknown unless the table lists them.

### The table
- An alias has single spaces, and needs none around a comma. It can't stand for another alias.
- An alias with a comma or an operator has two meanings if it reads as an expression of listed names
  and any of the table's other aliases, whatever it stands for. Any reading counts, and not just the one
  from the left. An exception's alias also has two if it reads that way after WITH, as `Classpath or MIT`
  does, but not if it's just another one and the word "exception".

### Files and declarations
- A name that's passed twice is two files, and is in the account twice.
- A name is matched byte for byte, as it's given. `a//b`, `a/../b` and `a\b` aren't tidied.
- The pattern `./` is empty, and so is a `bad_pattern`.
- A line break in a declaration's expression is a `bad_character`, even at its end.

### What's reported
- Operands are ordered by their number of licenses, fewest first, and then alphabetically, ignoring case.
  Each inner group is in parentheses.
- Only the first of these is reported: a bad table, all bad declarations in order, having no files, or the
  headers' mistakes.
- A license line or a declaration gives at most one mistake, and a pointer at most one `misplaced_pointer`.
- Unknown identifiers are only reported once there are no mistakes. One in a declaration is flagged once
  for each place in it, even if it applies to no file. Those flags follow the headers'.
- The search for whether a file needs a term stops after a million steps. The mistake `too_intricate` is
  then at the file's line 1, even if a declaration applies to it.

### The command
- All of a file that begins with a wide byte order mark is its header, whatever `-lines` says.
- A table file or a file of declarations is refused if it has an unknown key, gives a key two values, or
  has more text at its end. A key's case is ignored, unless it's an alias.
