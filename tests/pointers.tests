// License lines that end by saying where to look, with the demo's table.

import ../src/identifiers { Alias }
import ./demo {
  answer, answer_by, answer_with_fallback, demo_table, files_with, flags_of, release_of, tagged,
}

fn answer_with_alias(header: Str) -> Text {
  entries = demo_table([Alias { old: "BSD, see LICENSE for details.", current: "BSD-3-Clause" }])
  answer_by(entries, header)
}

test "an expression ends where a pointer begins" {
  release = release_of(files_with([
    "# License: Expat, see LICENSE for details.",
    "/* SPDX-License-Identifier: ISC OR MIT (See docs/terms.html#2) */",
    "// License: ISC,SEE: COPYING",
  ]))
  expect release.expression == "ISC AND MIT"
  expect release.unknowns == []
  expect release.account.map(entry => entry.expression) == ["MIT", "ISC OR MIT", "ISC"]
  expect release.account.all(entry => entry.origin is :header)
}

test "a pointer may follow commas, an exception or a group" {
  line = "Expat or Apache License 2.0, and GPL-2+ with Classpath exception, see COPYING"
  expect answer("# License: {line}")
    == "GPL-2.0-or-later WITH Classpath-exception-2.0 AND (Apache-2.0 OR MIT)"
  expect answer("# License: (MIT or ISC){each("(see", " \t( \tsee:", " , see")}") == "ISC OR MIT"
}

test "an unknown name is flagged before a pointer, and not in one" {
  (header, name, place) = each(
    (":license: BSD, see LICENSE for details.", "BSD", "1:11"),
    (`" License: Vim (see :help license)`, "Vim", "1:12"),
  )
  release = release_of(files_with([header]))
  expect release.expression == name
  expect flags_of(release) == ["{name} in files[0] {place}"]
}

test "an alias wins over a pointer just where all of it is spelled, however it's wrapped" {
  gap = each(" ", "\n# ")
  (line, meant) = each(
    ("BSD, see LICENSE for details.", "BSD-3-Clause"),
    ("BSD , see LICENSE for details. or MIT, see COPYING", "BSD-3-Clause OR MIT"),
    ("BSD, see LICENSE for details", "BSD, flagging BSD"),
    ("BSD, see LICENSE for", "BSD, flagging BSD"),
  )
  expect answer_with_alias(":license: {line.replace(" ", gap)}") == meant
}

test "an expression and its pointer may be wrapped" {
  expect answer("// License: MIT or\n// ISC,\n// see the LICENSE and\n// NOTICE files.")
    == "ISC OR MIT"
  expect answer("// License: MIT (see the file\n// LICENSE)") == "MIT"
  expect answer("// License: MIT{each(" (\n//", "\n// ,", "\n// (", "\n// ,\n//")} see it") == "MIT"
}

test "what follows a pointer is prose, or code" {
  rest = each("“COPYING” ©))", " LICENSE\n// ISC", " LICENSE\nOR ISC", " LICENSE and\nint x;")
  expect answer("// License: MIT (see{rest}") == "MIT"
}

test "a pointer has the whole word, in the same comment" {
  word = each("seen", "see.", "see-also", "see:COPYING", "see::", "Seeüber")
  expect answer("// License: MIT, {word} it") == "bad_comma 1:18"
  expect answer("// License: MIT,\n{each("", "//\n// ")}see LICENSE") == "bad_comma 1:17"
  expect answer("// License: MIT see LICENSE") == "expected_operator 1:17"
  expect answer("// License: MIT; see LICENSE") == "bad_character 1:16"
}

test "there's no pointer unless it comes straight after a complete expression" {
  expect answer("// License: , see COPYING") == "expected_license 1:13"
  expect answer("// License: see LICENSE, see COPYING") == "expected_operator 1:17"
  expect answer("// License: MIT, (see COPYING)") == "bad_comma 1:18"
  expect answer("// License: MIT with (see COPYING)") == "expected_exception 1:22"
  expect answer("// License: MIT or later, see COPYING") == "or_later 1:20"
  expect answer("// License: (MIT, see COPYING\nor ISC)") == "unclear_wrap 2:1"
  expect answer("// License: MIT or (see){each("", ", see it")}") == "MIT OR see, flagging see"
}

test "a pointer is part of the prose between two license lines" {
  expect answer("// License: MIT, see LICENSE.\n// License: ISC") == "ISC AND MIT"
  expect answer("// License: MIT, see LICENSE. Alternatively:\n// License: ISC")
    == "unclear_choice 2:4"
  expect answer("// TAG MIT\n// or Expat, see LICENSE\n// TAG ISC") == "ISC AND MIT"
  expect answer("// TAG MIT, see LICENSE\n// or\n// TAG ISC") == "misplaced_pointer 2:4"

  wrapped = each("or Expat (see it or alternatively", "or alternatively, see below")
  expect answer("// TAG MIT\n// {wrapped}\n// TAG ISC") == "unclear_choice 3:4"
}

test "a known license after a License: in a pointer is located" {
  expect answer("// TAG MIT, see it. License: ISC") == "misplaced_tag 1:42"
  expect answer("// TAG MIT,\n// see License: ISC") == "misplaced_tag 2:8"
  expect answer("// TAG MIT or\n// MIT, see it, and\n// X-License: ISC")
    == "misplaced_pointer 2:17, misplaced_tag 3:6"
  expect answer("// TAG MIT, see alternatively License: ISC\n// TAG ISC") == "misplaced_tag 1:52"
  expect answer("// TAG MIT, see the license: MIT.txt") == "MIT"
}

test "SPDX's tag begins another license line, even after a pointer" {
  expect answer("// {each("TAG", "License:")} MIT, see it. TAG ISC (see it)") == "ISC AND MIT"
  expect answer("// License: MIT, see it. Alternatively, TAG ISC") == "unclear_choice 1:41"
  expect answer("C TAG MIT, see it. TAG ISC\nCWITH Own") == "unclear_wrap 2:2"
  expect answer("C TAG MIT, see it. TAG ISC\nC\nC or\nC TAG MIT") == "unclear_choice 4:3"
}

test "a pointer doesn't hide a tag that has no colon" {
  expect answer("// TAG MIT or\n// SPDX-License-Identifier (see it)") == "missing_colon 2:4"
}

test "a pointer may begin the comment's next line" {
  expect answer("// License: Vim\n// (see LICENSE or NOTICE)") == "Vim, flagging Vim"
  expect answer("// License: Vim\n// (see LICENSE or MIT)") == "misplaced_pointer 2:17"
  expect answer("// License: MIT\n, see LICENSE or ISC") == "unclear_wrap 2:1"
}

test "a pointer may be wrapped onto a line that has a tag, though an expression may not" {
  mark = each("//", "C")
  expect answer("{mark} TAG MIT,\n{mark} see it. TAG ISC") == "ISC AND MIT"
  expect answer("{mark} TAG MIT\n{mark} , see it. TAG ISC") == "ISC AND MIT"
  expect answer("// TAG MIT\n// (see it or alternatively TAG ISC") == "unclear_choice 2:29"
  expect answer("// TAG MIT\n// (see it, or alternatively TAG ISC") == "misplaced_pointer 2:13"
  expect answer("C TAG MIT\nC , see it. TAG ISC\nC\nC or\nC TAG MIT") == "unclear_choice 5:3"
  expect answer("// TAG MIT,\nsee it. TAG ISC") == "bad_comma 1:33"
  expect answer("// TAG MIT\n// or Expat, see it. TAG ISC") == "unclear_wrap 2:4"
}

test "a pointer's word isn't taken for a comment mark" {
  expect answer("// {each("See below.", "S. Ode,")} TAG MIT,\n// see LICENSE") == "MIT"
}

test "an alias isn't cut at its \", see\" when its rest has lost its comment mark" {
  expect answer_with_alias("# License: BSD, see LICENSE\nfor{each(" ", "\n")}details.")
    == "unclear_wrap 2:1"
  expect answer_with_alias("# License: BSD,\n# see LICENSE for details. TAG MIT")
    == "unclear_wrap 2:3"
  expect answer_with_alias("# License: BSD, see LICENSE\nfor x in y:") == "BSD, flagging BSD"
}

test "an alias isn't cut at its \", see\" when a word of it is taken for a comment mark" {
  expect answer_with_alias("# For Ann. TAG BSD, see LICENSE\n# for details.") == "unclear_wrap 2:3"
  expect answer_with_alias("# See it. TAG BSD,\n# see LICENSE for details.") == "unclear_wrap 2:3"
}

test "the length of a line doesn't change how a tag after \", see\" is read" {
  more = " or ISC".repeat(each(0..40))
  header = "// TAG MIT, see TAG Expat{more}\n// or Apache-2.0"
  expect answer(header) == "MIT"

  entries = demo_table([Alias { old: "MIT, see SPDX-License-Identifier: Expat", current: "ISC" }])
  expect answer_by(entries, header) == "Apache-2.0 OR ISC"
}

test "an exception, a license or a choice after a pointer is refused, even with a fallback" {
  (header, place) = each(
    ("// License: GPL-2.0 (see COPYING) with Classpath exception", "1:35"),
    ("// License: MIT (see LICENSE-MIT) or Apache-2.0 (see LICENSE-APACHE)", "1:35"),
    ("// License: MIT (see LICENSE) AND Zlib", "1:31"),
    ("// License: GPL-2.0 (see COPYING) or later", "1:35"),
    ("// License: GPL-2.0, see COPYING, with Odd exception", "1:35"),
    ("// License: GPL-2.0 (see COPYING)\n// WITH Odd-exception", "2:4"),
    ("// License: GPL-2.0, see the file\n// COPYING, with the Classpath exception", "2:13"),
    ("// License: MIT\n// (see LICENSE) or ISC", "2:18"),
    ("// License: MIT\n// (\n// see LICENSE) or ISC", "3:17"),
    ("// License: MIT, see LICENSE\n// or\n// License: ISC", "2:4"),
    ("// TAG MIT (see LICENSE)\n// or TAG ISC", "2:4"),
    ("// License: MIT (see LICENSE) or ISC", "1:31"),
    ("// License: MIT (see LICENSE\n// with Classpath exception", "2:4"),
  )
  expect answer(header) == "misplaced_pointer {place}"
  expect answer_with_fallback(tagged(header)) == "misplaced_pointer {place}"
}

test "other prose after a pointer may have the words and, or and with" {
  rest = each(
    ", see the LICENSE and\n// NOTICE files.",
    " (see the MIT license text)",
    " (see LICENSE)\n// Use and copy it,\n// with or without changes.",
    " (see LICENSE)\n//\n// With thanks to Ann.",
    " (see LICENSE, or\n// NOTICE)",
    " (see LICENSE and MIT.txt)",
    ", see the copyright and license: below",
  )
  expect answer("// License: MIT{rest}") == "MIT"
}

test "an operator after a pointer is refused before a tag, and the search stops at that tag" {
  expect answer("// License: MIT, see it or (TAG ISC") == "misplaced_pointer 1:25"
  expect answer("C TAG MIT, see it or\nC {each("TAG", "License:")} ISC") == "misplaced_pointer 1:40"
  expect answer("C TAG MIT, see it\nC License: ISC or MIT") == "MIT"
  expect answer("// License: MIT, see it or License: ISC")
    == "misplaced_pointer 1:25, misplaced_tag 1:28"
  expect answer("// License: MIT, see it. License: ISC or MIT") == "misplaced_tag 1:26"
  expect answer("// License: MIT (see the license: it) or Foo") == "misplaced_pointer 1:39"
}

test "the search for an operator stops just where the comment really ends" {
  expect answer("/* License: MIT (see it) */{each(" ", "\n")}or ISC") == "MIT"
  expect answer("(* License: MIT (see it) *) or ISC") == "MIT"
  expect answer("(*\n * License: MIT (see it)\n *)\nwith x do") == "MIT"
  expect answer("/* License: MIT (see it) */\n/* or Foo */") == "misplaced_pointer 2:4"
  expect answer("/* License: MIT (see COPYING*) or Foo */") == "misplaced_pointer 1:32"
  expect answer("/* License: MIT (see COPYING*){each("", ".")}\n * or Foo */")
    == "misplaced_pointer 2:4"
  expect answer("# License: MIT (see a/*/b)\nwith open(f) as g:") == "MIT"
  expect answer("// License: MIT (see a/*/b) or Foo") == "misplaced_pointer 1:29"
}

test "a guess at a comment mark hides no operator after a pointer" {
  expect answer("C TAG Apache-2.0, see it\nCWITH Odd") == "misplaced_pointer 2:2"
  expect answer("A file. TAG MIT (see it)\nand Foo") == "misplaced_pointer 2:1"
  expect answer("// ISC code. TAG MIT, see it or\n// ISC") == "misplaced_pointer 1:51"
  expect answer("// F. Ode, TAG MIT (see it)\n// For Ann.") == "MIT"
}

test "an alias after a pointer's operator may begin with \"The\"" {
  entries = demo_table([Alias { old: "The Consortium License", current: "ISC" }])
  expect answer_by(entries, "# License: MIT, see it or the Consortium license")
    == "misplaced_pointer 1:24"
}

test "each pointer gives one misplaced_pointer at most" {
  expect answer("// License: MIT (see A) or ISC or Expat\n// License: ISC (see B) and MIT")
    == "misplaced_pointer 1:25, misplaced_pointer 2:25"
}

test "an operator is missed where a comment is wrongly taken to have ended, as README.md says" {
  expect answer("/* License: MIT (see [[LICENSE]]) or ISC */") == "MIT"
  expect answer("/* License: MIT (see\n{each(`"COPYING"`, "#licensing")})\nor ISC */") == "MIT"
}
