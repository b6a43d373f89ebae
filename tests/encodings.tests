// Headers in UTF-16 and UTF-32.

import random
import ./demo { answer, answer_with_fallback, one_of, tagged }
import ./spaces { random_header, with_odd_spaces }

// `width` is 2 for UTF-16, and 4 for UTF-32.
fn widened(text: Str, width: Size, is_big_endian: Bool) -> List<u8> {
  var units = List<u16>()
  units.extend_utf16(text)
  codes = if width == 2 { units.map(unit => Int(unit)) } else { text.char_list().map(c => Int(c)) }
  codes.flat_map(code => {
    bytes = List.filled_by(width, at => u8.wrap(code >> (8 * at)))
    if is_big_endian { bytes.reversed() } else { bytes }
  })
}

test "a fallback doesn't replace a wide file's license" {
  text = tagged("{each("", "\u{feff}")}# {each("TAG", "License:")} GPL-2.0")
  expect answer_with_fallback(widened(text, each(2, 4), each(false, true))) == "bad_encoding 1:1"
}

test "a wide file with no tag takes a fallback, and so does a picture" {
  text = each(
    "\u{feff}# hello",
    "# Sublicense: ISC",
    "# See the license",
    "grep SPDX-License-Identifier",
  )
  expect answer_with_fallback(widened(text, each(2, 4), each(false, true))) == "MIT"
  expect answer_with_fallback(concat([[0x89], "PNG\r\n", [0x1a, 10, 0, 0, 0, 13], "IHDR"])) == "MIT"
}

test "wide text is refused just if it has a tag, or a license line when it's in UTF-8" (seed: Int) {
  var rng = random.new(seed)
  for _ in 0..30 {
    plain = random_header(edit rng).replace("ier:", one_of(edit rng, ["ier:", "IER :", "ier"]))
    text = one_of(edit rng, ["", "\u{feff}", "# 作者 🦀\r\n"]) + with_odd_spaces(plain, edit rng)

    // Wide lines may have been added to the end of a narrow file.
    narrow = one_of(edit rng, ["", "", "\n", "#!\n", "# License: ISC\n\n", "# License:\n\n"])
    wide = if narrow.is_empty() { text } else { "\n{text}" }
    header = concat([narrow, widened(wide, 2 + 2 * rng.below(2), rng.below(2) == 0)])
    has_tag = text.has(':') or answer(text) != "no_license 1:1"
    expect answer_with_fallback(header)
      == if has_tag { "bad_encoding 1:1" } else { answer_with_fallback(narrow) }
  }
}
