// Finds words, known names and misplaced tags in the prose around license lines.

import unicode
import ./identifiers { Index }
import ./mistakes { Mistake, MistakeKind }
import ./passages { Passage }
import ./tags { Tag, plain_tags_in }
import ./tokens { blank, respaced, sentence_end, word_part, word_start }

pub const before_name = ascii_set_where(c => blank.has(c) or c == '(')

// Each "License:" that has a known name after it. It may only tell the file's history, so it's
// refused and not read.
pub fn misplaced_tags(prose: Passage, index: Index) -> List<Mistake> {
  plain_tags_in(prose.text)
    .filter(
      tag => starts_with_known_name(prose.text[tag.end..].trim_start_chars(before_name), index)
    )
    .map(tag => mistake_at_tag(prose, tag, :misplaced_tag))
}

pub fn mistake_at_tag(passage: Passage, tag: Tag, kind: MistakeKind) -> Mistake {
  (spelling, _) = passage.text[tag.start..].cut(':')
  Mistake { kind, place: passage.place_at(tag.start), found: spelling.trim_end().utf8_lossy() }
}

// One long line may have many tags, so this reads no further than a name could go.
pub fn starts_with_known_name(text: [u8], index: Index) -> Bool {
  var end = 0
  for _ in 0..index.longest_name {
    end = text.skip(end, blank) + 1
    if end > text.size { break }
    if not ends_name(text[end..]) { continue }

    name = respaced(text[..end].utf8_lossy())
    if index.look_up(name) is not none { return true }

    // Only an alias has several words.
    if text.get(end) == ' ' and not name.is_empty() and not index.begins_alias(name) { break }
  }

  false
}

// Whether a name could end just before this text. One does in "MIT." and "MIT+ISC", but not in
// "MIT.txt" or "Expat+".
fn ends_name(rest: [u8]) -> Bool {
  next = rest.first() else return true
  is_before_word = rest.get(1) is some(byte) and word_start.has(byte)
  if sentence_end.has(next) { return not is_before_word }
  if next == '+' { is_before_word } else { not word_part.has(next) }
}

// Where the next run of letters, digits and underscores starts and ends.
pub fn next_word(text: [u8], from: Size) -> (Size, Size)? {
  var start = from
  while start < text.size and letter_size(text, start) == 0 { start += 1 }

  var end = start
  while end < text.size {
    size = letter_size(text, end)
    if size == 0 { break }
    end += size
  }

  if end > start { (start, end) } else { none }
}

// This is 0 unless a letter, a digit or an underscore starts at the position.
inline fn letter_size(text: [u8], at: Size) -> Size {
  byte = text[at]
  if byte < 0x80 {
    return if word_start.has(byte) or byte == '_' { 1 } else { 0 }
  }

  if text.decode_char(at) is some((c, size)) and unicode.is_letter(c) { size } else { 0 }
}
