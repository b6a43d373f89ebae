// Finds an operator that a pointer has cut off, as in "MIT (see LICENSE) or ISC".

import ./comments { Passage }
import ./identifiers { Index }
import ./mistakes { Mistake }
import ./pointers { Pointer }
import ./prose { before_name, misplaced_tags, next_word, starts_with_known_name }
import ./rows { Row, row_at }
import ./tags { lacks_colon, tag_in }
import ./tokens { Place }

// Reads from the pointer's "see" up to a blank line, the comment's end or the next tag. The
// header's own marks and `mark` are only guesses, so the prose is read both with them and without
// them.
pub fn misplaced_operator(pointer: Pointer, rows: [Row], mark: [u8], index: Index) -> Mistake? {
  first = row_at(rows, pointer.see_end)
  rest = rows[first].marked.starting_at(pointer.see_end)
  var tag = next_tag(rest, index)
  var marked: List<Passage> = [rest.ending_at(tag else rest.end())], unmarked = copy marked
  for row in rows[first + 1..] {
    if tag is not none or row.marked.is_past_comment { break }

    tag = next_tag(row.bare, index)
    end = tag else row.bare.end()
    prose = row.marked.ending_at(end)
    marked.push(prose)
    unmarked.push(
      if row.has_learned_mark() {
        row.bare.ending_at(end)
      } else {
        without_likely_mark(prose, mark)
      }
    )
    if row.bare.text.is_empty() { break }
  }

  readings: List<List<Passage>> = if unmarked == marked { [marked] } else { [marked, unmarked] }
  found = readings.filter_map(prose => first_operator(prose, pointer, tag is not none, index))
  found.min_by(mistake => (mistake.place.line, mistake.place.column))
}

// In the middle of a line, "License:" is only a tag if it's a misplaced one.
fn next_tag(passage: Passage, index: Index) -> Place? {
  if lacks_colon(passage.text) { return passage.place }

  tag = tag_in(passage.text)
  lead_in = passage.up_to(tag?.start else passage.text.size)
  misplaced_tags(lead_in, index).first()?.place else tag.map(_ => lead_in.end())
}

// Behind a known mark, no other is glued to a word, so "// For" doesn't have an "or".
fn without_likely_mark(prose: Passage, mark: [u8]) -> Passage {
  is_marked = prose.starts_with_mark(mark) and (not prose.follows_mark or prose.lead() == mark)
  if is_marked { prose.without_mark(mark.size) } else { prose }
}

fn first_operator(
  prose: [Passage],
  pointer: Pointer,
  is_before_tag: Bool,
  index: Index,
) -> Mistake? {
  var text = List<u8>()
  for passage in prose {
    text.extend(passage.text)
    text.push(' ')
  }

  closing = if pointer.has_parenthesis { closing_parenthesis(text) } else { none }
  pointer_end = closing else prose[0].text.find_or_end(',')
  first_after = next_word(text, pointer_end)
  var at = 0
  while next_word(text, at) is some((start, end)) {
    at = end
    word = text[start..end]
    if tokens.symbol_of(word) is not :and_ | :or_ | :with_ { continue }
    if first_after == (start, end) or brings_license(text[end..], is_before_tag, index) {
      return Mistake {
        kind: :misplaced_pointer,
        place: place_of(start, prose),
        found: word.utf8_lossy(),
      }
    }
  }

  none
}

// Finds the match for a parenthesis that was opened before the text.
fn closing_parenthesis(text: [u8]) -> Size? {
  var depth = 1
  for at, byte in text {
    if byte == '(' { depth += 1 }
    if byte == ')' { depth -= 1 }
    if depth == 0 { return at }
  }

  none
}

// Whether a tag or a known name comes next, perhaps after "the" or opening parentheses.
fn brings_license(rest: [u8], is_before_tag: Bool, index: Index) -> Bool {
  next = rest.trim_start_chars(before_name)
  has_article = next.first_items(3).equals_no_case_ascii("the") and next.skip(3, before_name) > 3
  name = if has_article { next[3..].trim_start_chars(before_name) } else { next }

  // An alias may begin with "The".
  (name.is_empty() and is_before_tag)
    or starts_with_known_name(name, index)
    or (has_article and starts_with_known_name(next, index))
}

// The place of a byte in the passages' text, which has a space after each passage.
fn place_of(offset: Size, prose: [Passage]) -> Place {
  var at = 0, left = offset
  while left > prose[at].text.size {
    left -= prose[at].text.size + 1
    at += 1
  }

  prose[at].up_to(left).end()
}
