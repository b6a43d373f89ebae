import random
import ./mistakes { MistakeKind }
import ./samples { sample_table }

fn reading(header: [u8]) -> Reading { read(header, 0, Index.new(sample_table())) }

fn says(header: [u8]) -> Text? {
  result = reading(header)
  if result.mistakes.is_empty() { result.expression.spdx() } else { none }
}

fn mistakes_in(header: Str) -> List<(MistakeKind, Int, Int)> {
  reading(header).mistakes.map(mistake => (mistake.kind, mistake.place.line, mistake.place.column))
}

test "a license line is found by either tag" {
  line = each(
    "// SPDX-License-Identifier: A OR B",
    "/* Copyright Ann. spdx-licence-identifier:A OR B */ int x;",
    "<?php // See SPDX-License-Identifier. SPDX-License-Identifier : A OR B",
    "# License: A or B",
    " * LICENCE: SPDX-License-Identifier: A OR B",
  )
  expect says("#!/bin/sh\n{line}\n// This is under the license: see above\n") == "A OR B"
}

test "all of a header's license lines apply" {
  expect says("// SPDX-License-Identifier: A OR B\n// License: C") == "(A OR B) AND C"
  expect says("/* SPDX-License-Identifier: A */ /* SPDX-License-Identifier: B */") == "A AND B"
  expect says("License: A SPDX-License-Identifier: B") is none
}

test "the rest of a header needn't be UTF-8" {
  expect says(concat(["// Ren", [0xe9], "\n// License: A"])) == "A"
}

test "a wrapped line keeps its exception" {
  header = each(
    "// License: A\n//   WITH X",
    "# License: A with\r\n# X exception\r\n# Copyright Ann",
    "/* License: A\nWITH X */",
    "/* License: A */\n/* WITH X */",
    "/*\n * License: (\n *   A\n *   WITH X\n * )\n */",
    "License: A\nwith X",
    "--[[ License: A\nWITH X ]]",
    "#| License: A\nWITH X |#",
    "#= License: A\nWITH X =#",
  )
  expect says(header) == "A WITH X"
}

test "a wrapped line keeps its choice" {
  expect says("// License: A\n// or B,\n// and C") == "(A OR B) AND C"
}

test "a line may be wrapped in the middle of a name" {
  expect says("# License: GPL-2.0+ with Classpath\n# exception or MIT")
    == "GPL-2.0-or-later WITH Classpath-exception-2.0 OR MIT"
  expect says("# License: A with Unlisted\n# Exception\n# or B") == "A WITH Unlisted OR B"

  name = each("Apache\n# License 2.0", "Apache License\n# 2.0", "apache\n# license\n# 2.0")
  expect says("# License: MIT or {name}, and A") == "(MIT OR Apache-2.0) AND A"
}

test "a wrapped name that goes wrong is a mistake" {
  expect mistakes_in("# License: Apache\n# License 3.0, and A") == [(:expected_operator, 2, 3)]
}

test "prose about exceptions isn't part of the expression" {
  expect says("// License: A WITH X\n// Exception handling, and unwinding") == "A WITH X"
  expect says("// License: A\n// Exception, and its subclasses") == "A"
}

test "a wrapped line is read in a language whose mark isn't listed" {
  (mark, next) = each(("C     ", "C     "), ("Rem ", "Rem "), ("C Ann. ", "c... "), ("$!", "$! "))
  expect says("{mark}SPDX-License-Identifier: A\n{next}WITH X") == "A WITH X"
  expect says("{next}License: B\n{mark}SPDX-License-Identifier: A") == "B AND A"
}

test "a mark that touches the tag doesn't hide its line" {
  expect says("NB.SPDX-License-Identifier: A\n// License: B") == "A AND B"
}

test "a mark on a line of its own is a blank line, and not a license" {
  mark = each("C", "REM", "NB.")
  expect says("{mark} SPDX-License-Identifier: A OR\n{mark}\n") is none
  expect says("{mark} SPDX-License-Identifier: A\n{mark}\n{mark} With thanks") == "A"
}

test "a mark that looks like a closer doesn't end an expression" {
  mark = each("'''", "%>", "#>")
  expect says("{mark} License: A\n{mark} WITH X") == "A WITH X"
}

test "a star that touches a parenthesis closes a comment, so the expression is refused" {
  expect says("000100*SPDX-License-Identifier: (A\n000200*OR B)") == "A OR B"
  expect mistakes_in("000100*SPDX-License-Identifier: (A\n000200*) OR B")
    == [(:unclosed_parenthesis, 1, 33)]
}

test "what may be the rest of an expression, behind another mark or none, is a mistake" {
  (first, next) = each(("! ", "\nZ     "), ("# ", "\n"), ("# ", "\n#\u{200b}"), ("#* ", "\n"))
  rest = each("WITH X", "with Classpath exception", "or (B and C)", ", and Apache")
  expect mistakes_in("{first}License: A{next}{rest}") == [(:unclear_wrap, 2, next.size)]
  expect mistakes_in("{first}License: A with X{next}exception or B")
    == [(:unclear_wrap, 2, next.size)]
}

expect mistakes_in("/* License: A */ WITH X") == [(:unclear_wrap, 1, 18)]

test "code, and a later paragraph, aren't part of the expression" {
  header = each(
    "-- SPDX-License-Identifier: A\nwith Ada.Text_IO;",
    "/* SPDX-License-Identifier: A */\nWITH totals AS (",
    "# License: A\n#\n# With thanks to Ann",
    "# License: A\n# Without any warranty",
    "-- License: A\nwith MIT;",
    "-- License: A\nWITH b AS (",
    "# License: A\n# Redistribution and use in source and binary forms, with or without",
    "# License: A\n# MIT or B, in older versions",
    "# License: A\n# It was under MIT or B",
  )
  expect says(header) == "A"
}

test "a closer at the start of a line doesn't make it a blank line" {
  expect says("%%> License: A\n%%> WITH X") == "A WITH X"
  expect mistakes_in("/* License: A\n*/ WITH X") == [(:unclear_wrap, 2, 4)]
  expect says("/* License: A\n*/ /* WITH X */") == "A WITH X"
  expect says("/* License: A */ /*\n * WITH X */") == "A WITH X"
}

test "the rest of an expression isn't passed over when its mark is missing or glued on" {
  rest = each("OR LicenseRef-Mine", "WITH Own-exception", "WITH\nX", "or B.")
  expect mistakes_in("# License: A\n{rest}") == [(:unclear_wrap, 2, 1)]

  (mark, next) = each(("C", "C"), ("C ", "c"), ("NB. ", "NB."), ("000100 ", "000200"))
  expect mistakes_in("{mark}SPDX-License-Identifier: A\n{next}{rest}")
    == [(:unclear_wrap, 2, next.size + 1)]
}

expect mistakes_in("CSPDX-License-Identifier: A OR\nCMIT") == [(:unclear_wrap, 2, 1)]

test "code after a comment doesn't give the license an exception" {
  expect mistakes_in("-- License: A\n  WITH totals\n  AS (") == [(:unclear_wrap, 2, 3)]
  expect mistakes_in("' License: A\nWith WScript") == [(:unclear_wrap, 2, 1)]
  expect says("-- License: A\n  with Ada.Text_IO;") == "A"
  expect says("\u{feff}-- License: A\nwith Ada.Text_IO;") == "A"
}

expect mistakes_in("# License: GPL-2\n  or later") == [(:unclear_wrap, 2, 3)]

test "once a comment of any kind has ended, code that begins like an operator is just code" {
  (opener, closer) = each(
    ("//", ""),
    ("#", ""),
    ("--", ""),
    (";", ""),
    ("%", ""),
    ("!", ""),
    ("'", ""),
    (`"`, ""),
    ("REM", ""),
    ("dnl", ""),
    ("/*", "*/"),
    ("(*", "*)"),
    ("<!--", "-->"),
    (`{#`, `#}`),
    (`{{/*`, `*/}}`),
  )
  indent = each("", "  ", "\t")
  code = each(
    "with Ada.Text_IO;",
    "WITH totals AS (",
    "or r0, r1",
    ", b = 1",
    `{{ with .Title }}`,
    `{% with a=1 %}`,
  )
  expect says("{indent}{opener} License: A {closer}\n{indent}{code}") == "A"
  expect says("{opener} License: A {closer}\n{indent}{opener} WITH X {closer}") == "A WITH X"
}

test "a mistake isn't hidden by wrapping the line there" {
  expect mistakes_in("# License: GPL-2\n# (with Classpath exception)")
    == [(:expected_operator, 2, 3)]
  expect mistakes_in("# License: MIT /\n# Apache-2.0") == [(:unclear_wrap, 2, 3)]
  expect mistakes_in("# License: Boost\n# Software License, and MIT") == [(:unclear_wrap, 2, 3)]
}

test "known names that are joined wrongly are refused, wherever the line is wrapped" {
  (opener, closer) = each(
    ("", ""),
    ("/ ", ""),
    ("|| ", ""),
    ("& ", ""),
    ("+ ", ""),
    ("- ", ""),
    ("(", ")"),
    ("(or ", ")"),
    ("( with ", " )"),
  )
  first = each("A", "A or Unlisted", "(A and C)")
  second = each("B", "X", "Classpath exception", "Apache License 2.0", "B or D")
  line = "{first} {opener}{second}{closer}"
  for at, byte in line.bytes {
    if byte == ' ' {
      expect says("# License: {line[..at]}\n#{line[at..]}") is none
    }
  }
}

test "a line that only repeats the license's name is no mistake" {
  expect says("# License: MIT or Apache-2.0\n# {each("Expat", "(Apache License 2.0)")}")
    == "MIT OR Apache-2.0"
}

test "an operator between two license lines isn't passed over" {
  tag = "SPDX-License-Identifier:"
  expect mistakes_in("// {tag} A\n// or {tag} B") == [(:unclear_wrap, 2, 4)]
  expect mistakes_in("/* {tag} A */ OR /* {tag} B */") == [(:unclear_wrap, 1, 34)]
  expect mistakes_in("// {tag} A\n// WITH X {tag} B") == [(:unclear_wrap, 2, 4)]
  expect mistakes_in("// {tag} A\nOR\n// {tag} B") == [(:unclear_wrap, 2, 1)]
  expect says("// {tag} A\n// Ann and Bob. {tag} B") == "A AND B"
}

test "a word of prose before the tag isn't cut out of a wrapped name" {
  tag = "SPDX-License-Identifier:"
  expect mistakes_in("// Modified by Ann. {tag} A OR\n// Modified MIT") == [(:unclear_wrap, 2, 4)]
  expect mistakes_in("Own work. {tag} A with\nOwn exception") == [(:unclear_wrap, 2, 1)]
  expect says("// With thanks. {tag} A\n// WITH X") == "A WITH X"
}

test "an operator with punctuation on it isn't taken for a comment mark" {
  expect says("// With: thanks. SPDX-License-Identifier: A\n// WITH Own") == "A WITH Own"
}

test "each line's mistake is located" {
  expect mistakes_in("// Ann\n// License: A OR\n// License: A\n/* License: (B\n * AND C D) */")
    == [(:expected_license, 2, 17), (:expected_operator, 5, 10)]
  expect mistakes_in("// License: A,\n// B") == [(:bad_comma, 2, 4)]
  expect mistakes_in("// SPDX-License-Identifier:\n// A") == [(:expected_license, 1, 28)]
  expect mistakes_in("// License: A\n// SPDX-License-Identifier B") == [(:missing_colon, 2, 4)]
}

test "a header with no license line is a mistake" {
  expect mistakes_in(each("", "// Copyright Ann", "// Licensed: A")) == [(:no_license, 1, 1)]
}

test "any bytes are read to the end" (before: List<u8>, after: List<u8>) {
  result = reading(concat([before, "\n// License: ", after]))
  expect result.mistakes.all(mistake => mistake.kind != :no_license)
}

// Random bytes hardly ever spell a tag or a closer, so they miss most of the reader's indexes.
test "any jumble of marks, tags and names is read, and each mistake is at the text it quotes" (
  seed: Int,
) {
  names = "SPDX-License-Identifier:|License:|A|X|C|Apache|License|exception|alternatively| or | WITH |(|)|,|+"
  signs = "\n|\n|\n| | |\u{feff}|\u{a0}|001|NB.|REM|/*|*/|(*|#|%>|'''|]]|@|."
  pieces = names.split('|').list() + signs.split('|').list()
  var rng = random.new(seed)
  for _ in 0..50 {
    header = List.filled_by(rng.below(30), _ => pieces[rng.below(pieces.size)]).join("")
    for mistake in reading(header).mistakes {
      if mistake.found.is_empty() or mistake.found.starts_with(`\x`) { continue }
      line = header.split('\n').list()[mistake.place.line - 1]
      expect line.bytes[mistake.place.column - 1..].starts_with(mistake.found)
    }
  }
}
