// No kind of space, and no space before a tag's colon, changes what a header says.

import random
import ../src/identifiers { Alias, Table }
import ./demo { answer, answer_for, answer_with_fallback, demo_table, fallback, tagged }
import ./generators { one_of, random_header, separators, with_odd_spaces }

test "a no-break space hides no license" {
  space = each("\u{a0}", "\u{202f}")
  (header, meant) = each(
    ("//~License:~GPL-2.0", "GPL-2.0-only"),
    ("// Licence~: GPL-2.0", "GPL-2.0-only"),
    ("// TAG ISC\n//~License:~GPL-2.0", "GPL-2.0-only AND ISC"),
    (
      "// TAG GPL-2.0\n//~WITH~Classpath-exception-2.0",
      "GPL-2.0-only WITH Classpath-exception-2.0",
    ),
    ("// TAG MIT\n// By Ann. License:~GPL-2.0", "misplaced_tag 2:12"),
  )
  expect answer_with_fallback(tagged(header.replace("~", space))) == meant
}

test "a tag that ends its line is seen with a space before its colon" {
  (header, place) = each(
    ("-- License :\n--   GPL-2.0", "1:13"),
    ("-- TAG ISC\n-- License :\n--   GPL-2.0", "2:13"),
    ("C TAG ISC\nC License :\nC   GPL-2.0", "2:12"),
    ("C SPDX-License-Identifier :\nC   GPL-2.0", "1:28"),
  )
  expect answer_with_fallback(tagged(header)) == "expected_license {place}"
}

test "any other colon at the end of a line is part of a border" {
  expect answer(":: License ::\n:: License: MIT ::") == "MIT"
  expect answer(": License: MIT :") == "MIT"
  expect answer(": License: ISC or :\n: Apache License :\n: 2.0 :") == "Apache-2.0 OR ISC"
}

fn answer_without_columns(header: Str) -> List<Text> {
  answer_with_fallback(header).split(',').map(part => "{part.cut(':').0}")
}

test "a header says the same with any kind of space" (seed: Int) {
  var rng = random.new(seed)
  for _ in 0..30 {
    header = random_header(edit rng)
    expect answer_without_columns(with_odd_spaces(header, edit rng))
      == answer_without_columns(header)
  }
}

test "a header says the same with a space before each tag's colon" (seed: Int) {
  var rng = random.new(seed)
  for _ in 0..30 {
    header = random_header(edit rng)
    colon = one_of(edit rng, [" :", "\t :"])

    // In the middle of a line, "License:" may be prose. prose.tests draws those with a space.
    spaced = header.replace(":", colon).replace("Ann. License{colon}", "Ann. License:")
    expect answer_without_columns(spaced) == answer_without_columns(header)
  }
}

test "a declaration may have any kind of space, and a column counts each of its bytes" {
  space = each(separators)
  expression = " ISC or Apache License 2.0 ".replace(" ", space)
  expect answer_for("", demo_table(), [fallback("**", expression)]) == "Apache-2.0 OR ISC"
  expect answer("#{space}License:{space}?") == "bad_character 1:{10 + 2 * space.size}"
}

test "a no-break space isn't a plain one in Latin-1, or in the table" {
  expect answer_for(concat(["// License:", [0xa0], "MIT"]), demo_table(), [])
    == "bad_character 1:12"

  entries = Table { licenses: ["MIT"], aliases: [Alias { old: "Old\u{a0}Name", current: "MIT" }] }
  expect answer_for("// License: MIT", entries, [])
    == "no header could spell the table's entry \"Old\u{a0}Name\""
}
