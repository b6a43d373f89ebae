// Finds what can't be passed over in the prose around license lines.

import unicode
import ./comments { Passage }
import ./identifiers { Index }
import ./mistakes { Mistake, MistakeKind }
import ./tags { Tag, plain_tags_in }
import ./tokens { Place, blank, respaced, sentence_end, word_part, word_start }

pub const before_name = ascii_set_where(c => blank.has(c) or c == '(')

// Each "License:" that has a known name after it. It may only tell the file's history, so it's
// refused and not read.
pub fn misplaced_tags(prose: Passage, index: Index) -> List<Mistake> {
  plain_tags_in(prose.text)
    .filter(
      tag => starts_with_known_name(prose.text[tag.end..].trim_start_chars(before_name), index)
    )
    .map(tag => mistake_at_tag(prose, tag, :misplaced_tag))
}

pub fn mistake_at_tag(passage: Passage, tag: Tag, kind: MistakeKind) -> Mistake {
  (spelling, _) = passage.text[tag.start..].cut(':')
  place = Place { ..passage.place, column: passage.place.column + tag.start }
  Mistake { kind, place, found: spelling.trim_end().utf8_lossy() }
}

// One long line may have many tags, so this reads no further than a name could go.
pub fn starts_with_known_name(text: [u8], index: Index) -> Bool {
  var end = 0
  for _ in 0..index.longest_name {
    end = text.skip(end, blank) + 1
    if end > text.size { break }
    if not ends_name(text[end..]) { continue }
    if index.look_up(respaced(text[..end].utf8_lossy())) is not none { return true }
  }

  false
}

// Whether a name could end just before this text. One does in "MIT." and "MIT+ISC", but not in
// "MIT.txt" or "Expat+".
fn ends_name(rest: [u8]) -> Bool {
  next = rest.first() else return true
  is_before_word = rest.get(1) is some(byte) and word_start.has(byte)
  if sentence_end.has(next) { return not is_before_word }
  if next == '+' { is_before_word } else { not word_part.has(next) }
}

// Whether the prose has the word "alternatively", or begins with "or". `mark` is only a guess at
// its comment mark, so it's read both with that and without it.
pub fn offers_choice(prose: [Passage], mark: [u8]) -> Bool {
  unmarked = prose.map(passage => {
    if passage.follows_mark { return passage }
    passage.without_odd_mark(mark)
  })

  has_choice_word(prose) or has_choice_word(unmarked)
}

fn has_choice_word(prose: [Passage]) -> Bool {
  words = prose.flat_map(passage => words_in(passage.text))
  words.first() == "or" or words.any(word => is_alternatively(word))
}

pub fn is_alternatively(word: Str) -> Bool {
  word.trim_chars(sentence_end).equals_no_case_ascii("alternatively")
}

// The words are in lower case, and have no punctuation.
fn words_in(text: [u8]) -> List<Text> {
  word_spans(text).map(((start, end)) => text[start..end].utf8_lossy().lower_ascii())
}

// Where each word starts and ends.
pub fn word_spans(text: [u8]) -> List<(Size, Size)> {
  var spans = List<(Size, Size)>(), at = 0
  while at < text.size {
    start = at
    while text.decode_char(at) is some((c, size)) and is_in_word(c) { at += size }
    if at > start { spans.push((start, at)) } else { at += 1 }
  }

  spans
}

fn is_in_word(c: Char) -> Bool { unicode.is_letter(c) or c.is_digit() or c == '_' }
