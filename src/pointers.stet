// A pointer says where a license's text is, as in "MIT, see LICENSE" and "MIT (see LICENSE)". It
// ends the expression, and what follows it is prose. This finds a line's pointer, and refuses one
// that isn't last, as in "MIT (see LICENSE) or ISC".

import unicode
import ./aliases { with_whole_aliases }
import ./identifiers { Index }
import ./marks { lead_of, without_given_mark, without_signs_or_given_mark }
import ./mistakes { Mistake }
import ./parser
import ./passages { Passage }
import ./prose { before_name, misplaced_tags, next_word, starts_with_known_name }
import ./rows { Row, row_at }
import ./spelling { breaks_off }
import ./tags { lacks_colon, spdx_tag_in, tag_in }
import ./tokens { Place, Token }
import ./wraps { Wrapped, continues_name }

pub data Pointer {
  // The place of its comma or parenthesis.
  place: Place,
  has_parenthesis: Bool,
  see_end: Place,

  // What comes before it, with whole aliases.
  expression: List<Token>,
}

// The pointer that ends a license line, unless its ", see" is inside an alias. The line has to come
// from these rows.
pub fn pointer_of(wrapped: Wrapped, rows: [Row], index: Index) -> Pointer? {
  pointer = try pointer_in(wrapped.tokens, next_two_tokens(wrapped), rows, index)
  if may_be_in_alias(wrapped, pointer.expression.size, index) { none } else { pointer }
}

// A pointer that comes before another of SPDX's tags in the same row. `start` is just after a
// tag. One long line may have many of these, so this reads no further than an alias could go.
pub fn pointer_before_tag(row: Row, start: Place, index: Index) -> Pointer? {
  rest = row.bare.starting_at(start)
  tag = try spdx_tag_in(rest.text)
  count = rest.up_to(tag.start).tokens().size
  reach = count + index.longest_name + 1
  nearby = tokens.split(rest.text, rest.place, reach)

  // Near the row's end, an alias may be wrapped.
  if nearby.size < reach { return none }
  pointer = try pointer_in(nearby, [], [row], index)
  if pointer.expression.size < count { pointer } else { none }
}

// A pointer's opening and its "see" may be further on in the comment than the expression went.
fn next_two_tokens(wrapped: Wrapped) -> List<Token> {
  row = wrapped.later.first() else return []
  match wrapped.stop {
    :doubtful_mark(_) => if row.ending_before.stops_expression { [] } else { row.marked.tokens(2) }
    _ if row.is_code() => []
    :tag(tag) => without_signs_or_given_mark(row.bare.up_to(tag.start), wrapped.mark).tokens(2)
    else => with_word_below(row.bare.tokens(2), wrapped.later[1..])
  }
}

// A pointer's parenthesis may have a line to itself.
fn with_word_below(take line: List<Token>, later: [Row]) -> List<Token> {
  is_parenthesis = line is [only] and only.symbol is :open
  if is_parenthesis and later.first() is some(below) and not below.is_code() {
    line.append(below.bare.tokens(1))
  }

  line
}

// Whether the token at this position would be inside an alias, if what seems to be code or prose
// had its marks put right.
fn may_be_in_alias(wrapped: Wrapped, at: Size, index: Index) -> Bool {
  var all_tokens = copy wrapped.tokens
  for row in wrapped.later.first_items(index.longest_name) {
    readings = [row.marked.tokens(), without_signs_or_given_mark(row.bare, wrapped.mark).tokens()]
    rest = readings.first_where(
      more => not more.is_empty() and continues_name(all_tokens, more, index)
    ) else break
    all_tokens.extend(rest)
  }

  all_tokens.size > wrapped.tokens.size
    and with_whole_aliases(all_tokens, index).get(at)?.symbol == :word
}

// The pointer may be in a line's `own` tokens or the `next` ones, but the expression has to be in
// its own. All of them come from the rows.
fn pointer_in(own: [Token], next: [Token], rows: [Row], index: Index) -> Pointer? {
  if not own.any(is_see) and not next.any(is_see) { return none }

  joined = with_whole_aliases(own + next, index)
  at = try pointer_start(joined, index)
  if is_before_letter(joined[at + 1], rows) { return none }
  Pointer {
    place: joined[at].place,
    has_parenthesis: joined[at].symbol is :open,
    see_end: joined[at + 1].end(),
    expression: joined[..at],
  }
}

fn pointer_start(joined: [Token], index: Index) -> Size? {
  claim if result is some(at) {
    at + 1 < joined.size and joined[at].symbol is :comma | :open and is_see(joined[at + 1])
  }

  // A pointer never stands in for a license.
  claim if result is some(at) {
    at > 0 and (parser.parse(joined[..at], joined[at].place, index) succeeds)
  }

  // What's an expression as it stands is never cut short.
  claim every start: Place {
    if parser.parse(joined, start, index) succeeds { result is none }
  }

  // No expression could go on past the first of these, so a later one needn't be tried.
  at = try first_opening(joined)
  _ = parser.parse(joined[..at], joined[at].place, index) catch _ { return none }
  at
}

// The first comma or parenthesis that's between an operand and "see".
fn first_opening(joined: [Token]) -> Size? {
  claim if result is some(at) { breaks_off(joined, at) }

  for at in 1..joined.size - 1 {
    follows_operand = joined[at - 1].symbol is :word | :close
    if follows_operand and joined[at].symbol is :comma | :open and is_see(joined[at + 1]) {
      return at
    }
  }

  none
}

fn is_see(token: Token) -> Bool {
  token.symbol is :word
    and (token.text.equals_no_case_ascii("see") or token.text.equals_no_case_ascii("see:"))
}

// A token ends at a letter that isn't ASCII, though the word goes on.
fn is_before_letter(token: Token, rows: [Row]) -> Bool {
  rest = rows[row_at(rows, token.place)].marked.starting_at(token.end())
  rest.text.decode_char(0) is some((next, _)) and unicode.is_letter(next)
}

// Finds an operator that a pointer has cut off. This reads from its "see" up to a blank line, the
// comment's end or the next tag. The header's own marks and `mark` are only guesses, so the prose
// is read both with them and without them.
pub fn misplaced_pointer(pointer: Pointer, rows: [Row], mark: [u8], index: Index) -> Mistake? {
  first = row_at(rows, pointer.see_end)
  rest = rows[first].marked.starting_at(pointer.see_end)
  var tag = next_tag(rest, index)
  var marked: List<Passage> = [rest.ending_at(tag else rest.end())], unmarked = copy marked
  for row in rows[first + 1..] {
    if tag is not none or row.ending_before.stops_prose { break }

    tag = next_tag(row.bare, index)
    end = tag else row.bare.end()
    marked.push(row.marked.ending_at(end))
    unmarked.push(unmarked_reading(row, end, mark))
    if row.bare.text.is_empty() { break }
  }

  readings: List<List<Passage>> = if unmarked == marked { [marked] } else { [marked, unmarked] }
  found = readings.filter_map(prose => first_operator(prose, pointer, tag is not none, index))
  found.min_by(mistake => (mistake.place.line, mistake.place.column))
}

// In the middle of a line, "License:" is only a tag if it's a misplaced one.
fn next_tag(passage: Passage, index: Index) -> Place? {
  if lacks_colon(passage.text) { return passage.place }

  tag = tag_in(passage.text)
  lead_in = passage.up_to(tag?.start else passage.text.size)
  misplaced_tags(lead_in, index).first()?.place else tag.map(_ => lead_in.end())
}

// The row up to `end`, as it reads if the guess at its mark is right.
fn unmarked_reading(row: Row, end: Place, mark: [u8]) -> Passage {
  if row.has_learned_mark() { return row.bare.ending_at(end) }

  // Behind a listed mark, no other is glued to a word, so "// For" doesn't have an "or".
  prose = row.marked.ending_at(end)
  if mark.is_empty() or (row.follows_mark and lead_of(prose) != mark) { return prose }
  without_given_mark(prose, mark)
}

fn first_operator(
  prose: [Passage],
  pointer: Pointer,
  is_before_tag: Bool,
  index: Index,
) -> Mistake? {
  var text = List<u8>()
  for passage in prose {
    text.extend(passage.text)
    text.push(' ')
  }

  closing = if pointer.has_parenthesis { closing_parenthesis(text) } else { none }
  pointer_end = closing else prose[0].text.find_or_end(',')
  first_after = next_word(text, pointer_end)
  var at = 0
  while next_word(text, at) is some((start, end)) {
    at = end
    word = text[start..end]
    if tokens.symbol_of(word) is not :and_ | :or_ | :with_ { continue }
    if first_after == (start, end) or brings_license(text[end..], is_before_tag, index) {
      return Mistake {
        kind: :misplaced_pointer,
        place: place_of(start, prose),
        found: word.utf8_lossy(),
      }
    }
  }

  none
}

// Finds the match for a parenthesis that was opened before the text.
fn closing_parenthesis(text: [u8]) -> Size? {
  var depth = 1
  for at, byte in text {
    if byte == '(' { depth += 1 }
    if byte == ')' { depth -= 1 }
    if depth == 0 { return at }
  }

  none
}

// Whether a tag or a known name comes next, perhaps after "the" or opening parentheses.
fn brings_license(rest: [u8], is_before_tag: Bool, index: Index) -> Bool {
  next = rest.trim_start_chars(before_name)
  has_article = next.first_items(3).equals_no_case_ascii("the") and next.skip(3, before_name) > 3
  name = if has_article { next[3..].trim_start_chars(before_name) } else { next }

  // An alias may begin with "The".
  (name.is_empty() and is_before_tag)
    or starts_with_known_name(name, index)
    or (has_article and starts_with_known_name(next, index))
}

// The place of a byte in the passages' text, which has a space after each passage.
fn place_of(offset: Size, prose: [Passage]) -> Place {
  var at = 0, left = offset
  while left > prose[at].text.size {
    left -= prose[at].text.size + 1
    at += 1
  }

  prose[at].place_at(left)
}
