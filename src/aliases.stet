// Tells the commas and operators that are part of an alias from those that join names.

import ./identifiers { Index, Meaning, Table }
import ./spelling { spaced }
import ./tokens { Symbol, Token }

// Makes words of the commas and operators in each alias, so that the parser sees it as one name.
// Reading from the left, the longest alias wins.
pub fn with_whole_aliases(written: [Token], index: Index) -> List<Token> {
  // No token is lost, and no comma or operator becomes a word unless a whole alias is around it.
  claim result.size == written.size
  claim every at, token in result { may_read_as(written, at, token, index.entries) }

  var found = copy written, start = 0
  while start < written.size {
    end = start + alias_size(written[start..], index)
    for at in start..end { found[at].symbol = :word }

    start = max(end, start + 1)
  }

  found
}

// How many tokens there are in the longest alias that these begin with, or 0 if there's none.
pub fn alias_size(written: [Token], index: Index) -> Size {
  claim result <= written.size
  claim result == 0 or index.entries.is_alias(spaced(written[..result]))

  var longest = 0
  for size in 1..=written.size {
    name = tokens.name_of(written[..size])
    if not index.begins_alias(name) { break }
    if index.is_alias(name) { longest = size }
  }

  longest
}

// Whether the name has a comma or an operator in it.
pub fn has_joint(name: Str) -> Bool { name.words().any(word => not tokens.is_word(word)) }

// Whether the alias can also be read as known names and the operators between them. Any of the
// other aliases may be among those names, and not just the longest.
pub fn hides_expression(alias: Str, index: Index) -> Bool {
  if not has_joint(alias) { return false }
  written = tokens.split_name(alias)

  // An exception's name stands after WITH, where "Classpath or MIT" would hide a choice.
  is_exception = index.look_up(tokens.name_of(written)) is some(:exception(_))
  [Symbol.and_, Symbol.or_].any(after_comma => {
    joins_names(written, :license, after_comma, index)
      or (is_exception and joins_names(written, :exception, after_comma, index))
  })
}

// What a name has to stand for, where it is in an expression.
type Role = license | exception

// Whether the tokens can be cut into two or more known names that make an expression. Giving each
// way to the parser would take exponential time, so this finds where a name could start. All of an
// expression's commas have the same operator after them.
fn joins_names(written: [Token], first: Role, after_comma: Symbol, index: Index) -> Bool {
  var starts = Set<(Int, Role)>()
  starts.add((0, first))
  for start in 0..written.size {
    for role in Role.all {
      if not starts.has((start, role)) { continue }

      for (size, meaning) in leading_names(written[start..], role, index) {
        end = start + size
        match written[end..].first_items(2).map(token => token.symbol) {
          [] if start > 0 => return true
          [:and_ | :or_, _] => starts.add((end + 1, :license))
          [:comma, operator] if operator == after_comma => starts.add((end + 2, :license))
          [:with_, _] if takes_exception(meaning) => starts.add((end + 1, :exception))
          else => {}
        }
      }
    }
  }

  false
}

// The size in tokens and the meaning of each known name in this role that the tokens begin with.
fn leading_names(written: [Token], role: Role, index: Index) -> List<(Int, Meaning)> {
  var found = List<(Int, Meaning)>(), name = ""
  for size in 1..=written.size {
    if size > 1 { name.add(" ") }
    name.add(written[size - 1].text)
    if size > 1 and not index.begins_alias(name) { break }

    meaning = index.look_up(name) else continue
    if (meaning is :exception(_)) != (role is :exception) { continue }

    found.push((size, meaning))
    if role is :exception and written.get(size)?.is_exception_noun() == true {
      found.push((size + 1, meaning))
    }
  }

  found
}

fn takes_exception(meaning: Meaning) -> Bool {
  meaning is :license(license) and license.exception is none
}

spec fn may_read_as(written: [Token], at: Int, token: Token, entries: Table) -> Bool {
  token == written[at]
    or (token == Token { ..written[at], symbol: :word } and is_in_alias(written, at, entries))
}

spec fn is_in_alias(written: [Token], at: Int, entries: Table) -> Bool {
  any start in 0..written.size {
    any end in start..=written.size {
      start <= at < end and entries.is_alias(spaced(written[start..end]))
    }
  }
}
