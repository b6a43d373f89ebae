// Finds what can't be passed over in the prose around license lines.

import ./comments { Passage }
import ./identifiers { Index }
import ./mistakes { Mistake, MistakeKind }
import ./tags { Tag, plain_tags_in }
import ./tokens { Place, blank, respaced, sentence_end, word_part, word_start }

const before_name = ascii_set_where(c => blank.has(c) or c == '(')

// Each "License:" that has a known name after it. It may only tell the file's history, so it's
// refused and not read.
pub fn misplaced_tags(prose: Passage, index: Index) -> List<Mistake> {
  plain_tags_in(prose.text)
    .filter(
      tag => starts_with_known_name(prose.text[tag.end..].trim_start_chars(before_name), index)
    )
    .map(tag => mistake_at_tag(prose, tag, :misplaced_tag))
}

fn mistake_at_tag(passage: Passage, tag: Tag, kind: MistakeKind) -> Mistake {
  (spelling, _) = passage.text[tag.start..].cut(':')
  place = Place { ..passage.place, column: passage.place.column + tag.start }
  Mistake { kind, place, found: spelling.trim_end().utf8_lossy() }
}

// One long line may have many tags, so this reads no further than a name could go.
fn starts_with_known_name(text: [u8], index: Index) -> Bool {
  var end = 0
  for _ in 0..index.longest_name {
    end = text.skip(end, blank) + 1
    if end > text.size { break }
    if not ends_name(text[end..]) { continue }
    if index.look_up(respaced(text[..end].utf8_lossy())) is not none { return true }
  }

  false
}

// Whether a name could end just before this text. One does in "MIT." and "MIT+ISC", but not in
// "MIT.txt" or "Expat+".
fn ends_name(rest: [u8]) -> Bool {
  next = rest.first() else return true
  is_before_word = rest.get(1) is some(byte) and word_start.has(byte)
  if sentence_end.has(next) { return not is_before_word }
  if next == '+' { is_before_word } else { not word_part.has(next) }
}
