// No kind of space, and no space before a tag's colon, changes what a header says.

import ./demo { answer, answer_with_fallback, tagged }

test "a no-break space hides no license" {
  space = each("\u{a0}", "\u{202f}")
  (header, meant) = each(
    ("//~License:~GPL-2.0", "GPL-2.0-only"),
    ("// Licence~: GPL-2.0", "GPL-2.0-only"),
    ("// TAG ISC\n//~License:~GPL-2.0", "GPL-2.0-only AND ISC"),
    (
      "// TAG GPL-2.0\n//~WITH~Classpath-exception-2.0",
      "GPL-2.0-only WITH Classpath-exception-2.0",
    ),
    ("// TAG MIT\n// By Ann. License:~GPL-2.0", "misplaced_tag 2:12"),
  )
  expect answer_with_fallback(tagged(header.replace("~", space))) == meant
}

test "a tag that ends its line is seen with a space before its colon" {
  (header, place) = each(
    ("-- License :\n--   GPL-2.0", "1:13"),
    ("-- TAG ISC\n-- License :\n--   GPL-2.0", "2:13"),
    ("C TAG ISC\nC License :\nC   GPL-2.0", "2:12"),
    ("C SPDX-License-Identifier :\nC   GPL-2.0", "1:28"),
  )
  expect answer_with_fallback(tagged(header)) == "expected_license {place}"
}

test "any other colon at the end of a line is part of a border" {
  expect answer(":: License ::\n:: License: MIT ::") == "MIT"
  expect answer(": License: MIT :") == "MIT"
  expect answer(": License: ISC or :\n: Apache License :\n: 2.0 :") == "Apache-2.0 OR ISC"
}
