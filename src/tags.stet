// Finds the tag that makes a line a license line.

import ./tokens { blank, word_start }

// Where a license line's tag starts, and where its colon ends.
pub data Tag { start: Size, end: Size }

// These are in lower case. The British spellings are here so that such a line isn't passed over.
const spdx_tags: List<Text> = ["spdx-license-identifier", "spdx-licence-identifier"]
pub const plain_tags: List<Text> = ["license", "licence"]

// Returns none unless this is a license line. SPDX's tag counts anywhere in a line.
// "License:" has to begin one, since prose has that word too.
pub fn tag_in(text: [u8]) -> Tag? {
  if not text.has(':') { return none }

  plain = plain_tags.filter_map(tag => skip_tag(text, 0, tag)).first() else return spdx_tag_in(text)

  // Some headers have both, as in "License: SPDX-License-Identifier: MIT".
  both = spdx_tags.filter_map(tag => skip_tag(text, text.skip(plain, blank), tag)).first()
  Tag { start: 0, end: both else plain }
}

// Finds each "License:" that's a whole word, wherever it is.
pub fn plain_tags_in(text: [u8]) -> List<Tag> {
  if not text.has(':') { return [] }

  lower = text.lower_ascii()
  var found = List<Tag>()
  for tag in plain_tags {
    for start in lower.find_all_bytes(tag) {
      if lower.get(start - 1) is some(last) and (word_start.has(last) or last == '_') { continue }
      if skip_tag(lower, start, tag) is some(end) { found.push(Tag { start, end }) }
    }
  }

  found.sorted_by(tag => tag.start)
}

pub fn lacks_colon(text: [u8]) -> Bool {
  spdx_tags.any(tag => text.first_items(tag.size).equals_no_case_ascii(tag))
    and spdx_tags.all(tag => skip_tag(text, 0, tag) is none)
}

// Whether a colon after this text would make it a license line.
pub fn awaits_colon(text: [u8]) -> Bool {
  plain_tags.any(tag => text.equals_no_case_ascii(tag))
    or spdx_tags.any(tag => text.last_items(tag.size).equals_no_case_ascii(tag))
}

// One long line may have many tags, so this reads no further than the first.
pub fn spdx_tag_in(text: [u8]) -> Tag? {
  var from = 0
  loop {
    colon = from + try text[from..].find(':')
    before = text[..colon].trim_end_chars(blank)
    for tag in spdx_tags {
      if before.last_items(tag.size).equals_no_case_ascii(tag) {
        return Tag { start: before.size - tag.size, end: colon + 1 }
      }
    }

    from = colon + 1
  }
}

// Returns the position after the tag and its colon, if they're at this position.
fn skip_tag(text: [u8], at: Size, tag: Str) -> Size? {
  if not text[at..].first_items(tag.size).equals_no_case_ascii(tag) { return none }
  colon = text.skip(at + tag.size, blank)
  if text.get(colon) == ':' { colon + 1 } else { none }
}
