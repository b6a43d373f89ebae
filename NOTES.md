# Notes

## Open questions
None.

## Rules that must always hold
What applies to a file is the last override that matches it, or else its header, or else, if the
header's only mistake is `no_license`, the last fallback that matches it.

1. The release's expression is satisfied by exactly the same sets of licenses as what applies to all
   of the files together.
2. An exception never leaves its license, and never moves to another one.
3. An identifier that the table doesn't know is kept as it's spelled and flagged, unless it's in an
   overridden header. It's never replaced with a similar one. It may be absorbed like any other term, so
   `MIT` and `MIT OR Foo` give `MIT`, but it's still flagged, with its spelling and its place.
4. Every term names the files that need it, and no file is blamed for a term that it doesn't need.
5. No file is silently left out. If a header can't be read and no declaration applies in its place,
   there's no expression, and I'm told the file, line and column.
6. The same files and declarations give the same expression, in whatever order I list the files.
7. A known license right after `License:`, on the same line, is never dropped without a word: it's
   read, or I'm told where it is.
8. An alias only applies where a header or a declaration spells all of it.
9. With a good table and good declarations, there's always an expression if what applies to each file
   is readable and has no AND inside a choice.
10. A fallback never replaces or hides anything that a header's license lines say, right or wrong.
11. An override is never silent: I'm told the file, the declaration and what the header gave.
12. Every file is in the account once, and the account's expressions together are satisfied by exactly
    the same sets of licenses as the release's.
13. A header that gives an expression when pointers aren't looked for gives the same one when they are,
    with the same flags, or else has a `misplaced_pointer`.
14. A pointer never stands in for a license. A license line that only says where to look is a mistake.
15. An operator straight after a pointer, with no blank line or end of the comment between them, is never
    dropped without a word. But where a comment ends is a guess. Any language's closer ends a block
    comment, as the `]]` does in `/* License: MIT (see [[LICENSE]]) or ISC */`. In a block comment with no
    margin, so does a line that begins with a quote or a line comment's mark, such as `"COPYING")`.
16. Neither the kind of space nor a wide encoding lets a fallback or another license line hide a license.

## Other rules
- A term is one of the parts that the release's expression joins with AND: a license, or a choice. A
  file is responsible for it if what applies to the file can't be met without it, and not if it only
  offers it.
- Every declaration is checked, and gives at most one mistake. Bad ones are reported together, in order,
  with no header's mistakes. Only a bad table comes before them, so having no files doesn't.
- A line break in a declaration's expression is a `bad_character`, even at its end.
- An unknown name in a declaration is flagged once for each place in it, even if it applies to no file.
  Those flags follow the headers'.
- A declaration is unused if it applied to no file, even if it matched some.
- A name that's passed twice is two files, and is in the account twice.
- A name is matched byte for byte, as it's given. `a//b`, `a/../b` and `a\b` aren't tidied.
- The pattern `./` is empty, and so is a `bad_pattern`.
- The search for whether a file needs a term stops after a million steps, and the file gets the
  mistake `too_intricate`, at line 1, even if a declaration applies to it. Only a choice with an AND
  inside it takes a search.
- An expression goes on to the next line of its comment if it ends with an operator, a comma or `(`,
  or if that line begins with an operator (even after `(`), a comma, `)`, the next word of an alias, or
  the last word of `with Classpath exception`. So prose that begins with "With" needs a blank line
  above it. A line with nothing but comment marks is blank, and always ends an expression.
- Once a comment has ended, a line that doesn't begin another one is code, however it's indented.
- If a line has other text before SPDX's tag, its first word or run of signs is taken to be a comment
  mark, like Fortran's `C`, and is stripped from the header's other lines. Its case is ignored, and a
  line number matches any other of the same length. An operator is never taken to be a mark.
- The line after an expression is the mistake `unclear_wrap` if it may be more of it, which is when:
  - It's code, or has a strange sign or a glued mark (`CWITH`) in front, and would parse as more.
    `with Ada.Text_IO;` and `WITH totals AS (` wouldn't, so they're just code.
  - It's code, or has one strange word in front, and goes on with an operator and a known name.
  - It's a comment with nothing but known names, and one is new, as in `MIT /` and then `ISC`.
  - It's a comment that follows an unknown name, and its first operator brings a known one.
  - It goes on from the expression up to another tag, as in `or SPDX-License-Identifier: ISC`.
  - What was taken to be its mark may be part of a name, as in `Modified BSD`.
- A pointer's comma or `(` may begin the comment's next line. Its `see` can't come after a blank line, or
  in code. `see.`, `see-also` and `see:COPYING` are other words.
- No line after a pointer is an `unclear_wrap`. But if such a line would finish an alias that has the
  `, see` in it, there's no pointer, and the license line is a mistake.
- Tags count in a pointer's prose as they do in any other. SPDX's begins another license line, even on
  the same line, and a `License:` may be a `misplaced_tag`.
- The search for a `misplaced_pointer` goes on into a comment that comes straight after the pointer's. A
  closer inside a line comment doesn't stop it, and nor does the `*)` of `(see COPYING*)`. A `License:` in
  the middle of a line is only a tag to it if that's a `misplaced_tag`, which is reported too.
- For `misplaced_pointer`, a word is a run of letters, digits and `_`. The known name may be wrapped, and
  ends as it does for `misplaced_tag`.
- An expression is never wrapped onto a line that has a tag, though its pointer may be.
- A `License:` line that holds prose with no pointer before it is a mistake, even if the header has an
  SPDX line too.
- Each `License:` that's a `misplaced_tag` is reported, at the start of that word. It has to be a whole
  word, as in `X-License:` but not `Sublicense:` or `my_license:`. The known name may be an exception,
  and may have opening parentheses before it, or a full stop or a colon after it. `MIT.txt` isn't one.
- For `unclear_choice`, the prose between two license lines is all of the text from the end of the
  first expression to the second tag, even outside a comment. A line that only says "or alternatively"
  counts too. The place is the second tag's start. A mistake that's already in that text stands alone.
- A line that begins with SPDX's tag and has no colon is a mistake. "Licence" is read as "License".
- A tag may have spaces before its colon, even at the end of a line. There ` ::` is a border, and no colon.
- An odd space only counts as a plain one if it's in UTF-8, and not in a pattern, a file's name or the table.
- For `bad_encoding`, a wide `License:` counts wherever it's a whole word, and SPDX's tag needs no colon at
  the start of a wide file's line. A tag may start at any byte, in either order, even in a narrow file that
  has license lines.
- Each license line gives at most one mistake, and each pointer at most one `misplaced_pointer`. Unknown
  identifiers are only reported once there are no mistakes.
- Having no files is an error, and not an empty expression.
- `(A OR B) WITH X`, a second exception, a listed exception in a license's place and a listed license
  after WITH are all mistakes. Any exception may go with any license.
- `A, and B, or C` and `GPL-2.0 or later` are mistakes, since each could be misread, unless the table
  has that very alias.
- In `with Classpath exception`, the last word is dropped unless the table has it as part of the name.
- Any listed license may take a `+`, which makes it a different term. An alias may not, so `GPL-2+`
  is unknown unless the table has that very alias. Versions are never compared.
- An alias may be several words, but an unknown name of several words is a mistake. An alias can't
  stand for another alias.
- An alias with a comma or an operator has two meanings if it reads as an expression of listed names
  and any of the table's other aliases, whatever it stands for. Any reading counts, and not just the one
  from the left. An exception's alias also has two if it reads that way after WITH, as `Classpath or MIT`
  does, but not if it's just another one and the word "exception".
- In the table, an alias has single spaces, and needs none around a comma.
- Unknown identifiers are the same only if their case is too. `LicenseRef-…`, `NONE` and
  `NOASSERTION` are unknown unless the table lists them.
- Operands are written shortest first and then alphabetically, with each inner group in parentheses.
- The command release-license takes a file's header to be its first 30 lines, and any more up to a
  blank one, or all of a file that begins with a wide byte order mark.
  It exits with 3 if it printed an expression but met an unknown identifier.
  It refuses a file of declarations or a table file that has an unknown key, gives a key two values, or
  has more text at its end. A key's case is ignored, unless it's an alias. Giving `-declare` or `-table`
  twice is wrong use, and exits with 2.
- Whenever the command prints an expression, it notes each overridden file and then each unused
  declaration on standard error, after any unknown identifiers. Neither changes its exit status.
