// What the prose around license lines may say, and what it may not.

import ./demo { answer }

test "a known license after a License: in the middle of a line is refused" {
  expect answer("// TAG MIT\n// Portions copyright 2019. License: GPL-2.0{each("", ".")}")
    == "misplaced_tag 2:29"
  expect answer("<?php // License: (MIT or ISC)\n// TAG Apache-2.0") == "misplaced_tag 1:10"
}

expect answer("// TAG MIT\n// Full text of the license: https://example.org/mit") == "MIT"
