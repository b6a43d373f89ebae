// Finds the pointer that ends an expression, as in "MIT, see LICENSE" and "MIT (see LICENSE)".

import unicode
import ./aliases { with_whole_aliases }
import ./identifiers { Index }
import ./parser
import ./rows { Row, row_at }
import ./spelling { breaks_off }
import ./tags { spdx_tag_in }
import ./tokens { Place, Token }

pub data Pointer {
  // The place of its comma or parenthesis.
  place: Place,
  has_parenthesis: Bool,
  see_end: Place,

  // What comes before it, with whole aliases.
  expression: List<Token>,
}

// `own` has the tokens of a license line and its wraps. The pointer may be in the `next` line's
// too, but the expression may not. All of them come from the rows.
pub fn pointer_in(own: [Token], next: [Token], rows: [Row], index: Index) -> Pointer? {
  if not own.any(is_see) and not next.any(is_see) { return none }

  joined = with_whole_aliases(own + next.first_items(2), index)
  at = try pointer_start(joined, index)
  if is_before_letter(joined[at + 1], rows) { return none }
  Pointer {
    place: joined[at].place,
    has_parenthesis: joined[at].symbol is :open,
    see_end: joined[at + 1].end(),
    expression: joined[..at],
  }
}

// A pointer that comes before another of SPDX's tags in the same row. `start` is just after a
// tag. One long line may have many of these, so this reads no further than an alias could go.
pub fn pointer_before_tag(row: Row, start: Place, index: Index) -> Pointer? {
  rest = row.bare.starting_at(start)
  tag = try spdx_tag_in(rest.text)
  count = rest.up_to(tag.start).tokens().size
  reach = count + index.longest_name + 1
  nearby = tokens.split(rest.text, rest.place, reach)

  // Near the row's end, an alias may be wrapped.
  if nearby.size < reach { return none }
  pointer = try pointer_in(nearby, [], [row], index)
  if pointer.expression.size < count { pointer } else { none }
}

fn pointer_start(joined: [Token], index: Index) -> Size? {
  claim if result is some(at) {
    at + 1 < joined.size and joined[at].symbol is :comma | :open and is_see(joined[at + 1])
  }

  // A pointer never stands in for a license.
  claim if result is some(at) {
    at > 0 and (parser.parse(joined[..at], joined[at].place, index) succeeds)
  }

  // What's an expression as it stands is never cut short.
  claim every start: Place {
    if parser.parse(joined, start, index) succeeds { result is none }
  }

  // No expression could go on past the first of these, so a later one needn't be tried.
  at = try first_opening(joined)
  _ = parser.parse(joined[..at], joined[at].place, index) catch _ { return none }
  at
}

// The first comma or parenthesis that's between an operand and "see".
fn first_opening(joined: [Token]) -> Size? {
  claim if result is some(at) { breaks_off(joined, at) }

  for at in 1..joined.size - 1 {
    follows_operand = joined[at - 1].symbol is :word | :close
    if follows_operand and joined[at].symbol is :comma | :open and is_see(joined[at + 1]) {
      return at
    }
  }

  none
}

fn is_see(token: Token) -> Bool {
  token.symbol is :word
    and (token.text.equals_no_case_ascii("see") or token.text.equals_no_case_ascii("see:"))
}

// A token ends at a letter that isn't ASCII, though the word goes on.
fn is_before_letter(token: Token, rows: [Row]) -> Bool {
  rest = rows[row_at(rows, token.place)].marked.starting_at(token.end())
  rest.text.decode_char(0) is some((next, _)) and unicode.is_letter(next)
}
