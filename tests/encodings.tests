// Headers in UTF-16 and UTF-32.

import random
import ./demo { answer, answer_with_fallback, tagged }
import ./generators { one_of, random_header, with_odd_spaces }

// `width` is 2 for UTF-16, and 4 for UTF-32.
fn widened(text: Str, width: Size, is_big_endian: Bool) -> List<u8> {
  var units = List<u16>()
  units.extend_utf16(text)
  codes = if width == 2 { units.map(unit => Int(unit)) } else { text.char_list().map(c => Int(c)) }
  codes.flat_map(code => {
    bytes = List.filled_by(width, at => u8.wrap(code >> (8 * at)))
    if is_big_endian { bytes.reversed() } else { bytes }
  })
}

test "a fallback doesn't replace a wide file's license" {
  text = tagged("{each("", "\u{feff}")}# {each("TAG", "License:")} GPL-2.0")
  expect answer_with_fallback(widened(text, each(2, 4), each(false, true))) == "bad_encoding 1:1"
}

test "a wide file with no tag takes a fallback, and so does a picture" {
  text = each(
    "\u{feff}# hello",
    "# Sublicense: ISC",
    "# See the license",
    "grep SPDX-License-Identifier",
  )
  expect answer_with_fallback(widened(text, each(2, 4), each(false, true))) == "MIT"
  expect answer_with_fallback(concat([[0x89], "PNG\r\n", [0x1a, 10, 0, 0, 0, 13], "IHDR"])) == "MIT"
}

test "half of a character is no line break" {
  text = "By Ann.\u{200a}SPDX-License-Identifier"
  expect answer_with_fallback(widened(text, each(2, 4), each(false, true))) == "MIT"
}

fn in_any_width(text: Str, edit rng: random.Rng) -> List<u8> {
  start = one_of(edit rng, ["", "\u{feff}", "# 作者 🦀\r\n"])
  widened(start + with_odd_spaces(text, edit rng), 2 + 2 * rng.below(2), rng.below(2) == 0)
}

test "wide text is refused just if it has a tag, or a license line when it's in UTF-8" (seed: Int) {
  var rng = random.new(seed)
  for _ in 0..30 {
    text = random_header(edit rng).replace("ier:", one_of(edit rng, ["ier:", "IER :", "ier"]))
    has_tag = text.has(':') or answer(text) != "no_license 1:1"
    expect answer_with_fallback(in_any_width(text, edit rng))
      == if has_tag { "bad_encoding 1:1" } else { "MIT" }
  }
}

test "a wide tag is a header's only mistake, whatever narrow text is around it" (seed: Int) {
  var rng = random.new(seed)
  narrow: List<Text> = ["", "\n", "\n\n", "\n# License: ISC\n\n", "\n# License:\n\n"]
  for _ in 0..30 {
    text = random_header(edit rng)
    (before, after) = (one_of(edit rng, narrow), one_of(edit rng, narrow))
    header = concat([before, in_any_width(text, edit rng), after])
    expect (answer_with_fallback(header) == "bad_encoding 1:1") == text.has(':')
  }
}
