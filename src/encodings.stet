// Finds a tag that's spelled in UTF-16 or UTF-32, which nothing else here would see.

import ./comments
import ./mistakes { Mistake }
import ./tags { lacks_colon, plain_tags_in, spdx_tag_in }
import ./tokens { Place, with_plain_spaces }

const unit_sizes: List<Size> = [2, 4]

// `start` is where the first whole unit is.
data Encoding { unit_size: Size, is_big_endian: Bool, start: Size }

pub fn encoding_mistake(header: [u8], file: Size) -> Mistake? {
  if not has_wide_tag(header) { return none }
  Mistake { kind: :bad_encoding, place: Place.start_of(:file(file)) }
}

fn has_wide_tag(header: [u8]) -> Bool {
  header.find(0) is not none and likely_encodings(header).any(encoding => has_tag(header, encoding))
}

// The ways to read the header that give it the letters "licen", as every tag has. Wide text may
// have been added to a narrow file, so it may start at any byte.
fn likely_encodings(header: [u8]) -> Set<Encoding> {
  lower = header.lower_ascii()
  var found = Set<Encoding>()
  for unit_size in unit_sizes {
    letters = ["l", "i", "c", "e", "n"].join("\u{0}".repeat(unit_size - 1))
    for at in lower.find_all_bytes(letters) {
      found.add(Encoding { unit_size, is_big_endian: false, start: at % unit_size })
      found.add(Encoding { unit_size, is_big_endian: true, start: (at + 1) % unit_size })
    }
  }

  found
}

// No tag has a character that takes two units, so those are just replaced.
fn Encoding.decode(self, header: [u8]) -> Text {
  var text = ""
  for first in @start..=header.size - @unit_size by @unit_size {
    var code: u32 = 0
    for at in 0..@unit_size {
      code = (code << 8) | header[first + if @is_big_endian { at } else { @unit_size - 1 - at }]
    }

    text.push_char(Char.of(code) else '\u{fffd}')
  }

  text
}

fn has_tag(header: [u8], encoding: Encoding) -> Bool {
  text = with_plain_spaces(encoding.decode(header))
  if spdx_tag_in(text) is not none or not plain_tags_in(text).is_empty() { return true }

  // A tag with no colon has to begin a line. From another start, half a letter may seem to end one.
  encoding.start == 0 and comments.pieces(text, 0).any(piece => lacks_colon(piece.passage.text))
}
