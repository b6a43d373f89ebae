// Tells the commas and operators that are part of an alias from those that join names.

import ./identifiers { Index, Table }
import ./parser
import ./spelling { spaced }
import ./tokens { Place, Token }

// Makes words of the commas and operators in each alias, so that the parser sees it as one name.
// Reading from the left, the longest alias wins.
pub fn with_whole_aliases(written: [Token], index: Index) -> List<Token> {
  // No token is lost, and no comma or operator becomes a word unless a whole alias is around it.
  claim result.size == written.size
  claim every at, token in result { may_read_as(written, at, token, index.entries) }

  var found = copy written, start = 0
  while start < written.size {
    end = start + alias_size(written[start..], index)
    for at in start..end { found[at].symbol = :word }

    start = max(end, start + 1)
  }

  found
}

// How many tokens there are in the longest alias that these begin with, or 0 if there's none.
pub fn alias_size(written: [Token], index: Index) -> Size {
  claim result <= written.size
  claim result == 0 or index.entries.is_alias(spaced(written[..result]))

  var longest = 0
  for size in 1..=written.size {
    name = tokens.name_of(written[..size])
    if not index.begins_alias(name) { break }
    if index.is_alias(name) { longest = size }
  }

  longest
}

// Whether the name has a comma or an operator in it.
pub fn has_joint(name: Str) -> Bool { name.words().any(word => not tokens.is_word(word)) }

// Whether the alias already reads as known names and the operators between them. The parser knows
// no alias with a comma or an operator here, since the tokens skip `with_whole_aliases`.
pub fn hides_expression(alias: Str, index: Index) -> Bool {
  if not has_joint(alias) { return false }

  // An exception's name stands after WITH, where "Classpath or MIT" would hide a choice.
  unknown_count(alias, index) == 0
    or (index.look_up(tokens.respaced(alias)) is some(:exception(_))
      and unknown_count("LicenseRef-unlisted WITH {alias}", index) == 1)
}

// Returns none if the text isn't an expression.
fn unknown_count(text: Str, index: Index) -> Size? {
  start = Place { file: 0, line: 1, column: 1 }
  parsed = parser.parse(tokens.split(text, start), start, index) catch _ { return none }
  parsed.unknowns.size
}

spec fn may_read_as(written: [Token], at: Int, token: Token, entries: Table) -> Bool {
  token == written[at]
    or (token == Token { ..written[at], symbol: :word } and is_in_alias(written, at, entries))
}

spec fn is_in_alias(written: [Token], at: Int, entries: Table) -> Bool {
  any start in 0..written.size {
    any end in start..=written.size {
      start <= at < end and entries.is_alias(spaced(written[start..end]))
    }
  }
}
