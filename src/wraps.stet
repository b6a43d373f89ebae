// Tells the rest of a wrapped expression from the prose or code after it. Throughout, `before` has
// the expression's tokens so far.

import ./aliases { with_whole_aliases }
import ./identifiers { Index, Meaning }
import ./marks { starts_with_mark, without_any_lead, without_signs_or_given_mark }
import ./mistakes { Mistake }
import ./parser
import ./passages { Passage }
import ./rows { Row }
import ./tags { Tag, tag_in }
import ./tokens { Place, Token, name_of }

// A license line's text after its tag, with the rows that it was wrapped onto.
pub data Wrapped {
  tokens: List<Token>,

  // The end of the last of those rows, and the rows after it.
  end: Place,
  later: [Row],
  stop: Stop,

  // The license line's own comment mark, which may be empty.
  mark: [u8],
}

// Why a license line doesn't go on to the next row.
pub type Stop = header_end | tag(Tag) | doubtful_mark(Token) | glued_mark(Token) | prose_or_code

// Reads from `start` in the first row, and goes on to those that it was wrapped onto. Stopping too
// soon could leave behind an exception or a choice, and still parse.
pub fn follow_wraps(first: Row, start: Place, later: [Row], index: Index) -> Wrapped {
  var all_tokens = first.bare.starting_at(start).tokens(), end = first.bare.end()
  for at, row in later {
    if add_row(edit all_tokens, row, first, index) is some(stop) {
      return Wrapped { tokens: all_tokens, end, later: later[at..], stop, mark: first.own_mark }
    }

    end = row.bare.end()
  }

  Wrapped { tokens: all_tokens, end, later: [], stop: :header_end, mark: first.own_mark }
}

// Adds the row's tokens if the line that began in `first` goes on to it, or else says why not.
fn add_row(edit before: List<Token>, row: Row, first: Row, index: Index) -> Stop? {
  if tag_in(row.bare.text) is some(tag) { return :tag(tag) }
  if row.has_learned_mark() and doubtful_mark(before, row, index) is some(word) {
    return :doubtful_mark(word)
  }

  more = row.bare.tokens()
  if row.is_code() or not continues(before, more, index) { return :prose_or_code }

  // Right under the mark "C", "CMIT" may be an unknown name, or the mark and MIT.
  is_glued =
    row.bare.place.column == first.bare.place.column and starts_with_mark(row.bare, first.own_mark)
  if is_glued and not is_known(more.first_items(1), index) { return :glued_mark(more[0]) }

  before.append(more)
  none
}

// It's a mistake if the later rows may be more of the expression after all.
pub fn Wrapped.unclear_wrap(self, index: Index) -> Mistake? {
  first = try @possible_rest(index)
  Mistake { kind: :unclear_wrap, place: first.place, found: first.text }
}

// This, and each of the functions that it calls, returns the first token of such a rest.
fn Wrapped.possible_rest(self, index: Index) -> Token? {
  match @stop {
    :header_end => none
    :tag(tag) => rest_before_tag(@tokens, @later[0].bare.up_to(tag.start), @mark, index)
    :doubtful_mark(word) | :glued_mark(word) => word
    :prose_or_code => known_rest(@tokens, @later[0].bare, index)
      else parsable_rest(@tokens, @later, @mark, index)
      else misjoined_rest(@tokens, @later[0], index)
  }
}

fn continues(before: [Token], after: [Token], index: Index) -> Bool {
  last = before.last() else return false
  if after.is_empty() { return false }
  last.is_operator() or last.symbol is :open | :comma or resumes(before, after, index)
}

// Whether `after` goes on from an expression that could have ended.
fn resumes(before: [Token], after: [Token], index: Index) -> Bool {
  first = after.first() else return false
  first.is_operator()
    or first.symbol is :close | :comma
    or (first.symbol is :open and after.get(1)?.is_operator() == true)
    or continues_name(before, after, index)
}

// Whether the line break is inside an alias, or before the noun in "with OpenSSL exception".
pub fn continues_name(before: [Token], after: [Token], index: Index) -> Bool {
  is_noun = after[0].is_exception_noun()
    and after.get(1)?.symbol != :word
    and before.last()?.symbol == :word
  if is_noun and before.get(before.size - 2)?.symbol == :with_ { return true }

  // An alias may have begun before the last comma or operator.
  var name = ""
  for start, token in reverse before {
    name = if name.is_empty() { token.text } else { "{token.text} {name}" }
    if name.size > index.longest_name { break }

    previous = before.get(start - 1)?.symbol
    if previous == :word or not index.begins_alias(name) { continue }
    if index.begins_alias("{name} {after[0].text}") or (is_noun and previous == :with_) {
      return true
    }
  }

  false
}

fn last_name_in(before: [Token], index: Index) -> List<Token> {
  joined = with_whole_aliases(before, index)
  copy joined[(joined.find_last_where(token => token.symbol is not :word) else -1) + 1..]
}

// What was learned as a mark may be the first word of some prose. This returns it if it could be
// part of the expression here, as in "Modified BSD".
fn doubtful_mark(before: [Token], row: Row, index: Index) -> Token? {
  after = row.marked.tokens()
  words = after[..(after.find_where(token => token.symbol is not :word) else after.size)]
  if words.is_empty() or not continues(before, after, index) { return none }

  begins_name = words.size > 1
    and (is_known(words, index)
      or (before.last()?.symbol == :with_ and words[1].is_exception_noun()))
  if begins_name or resumes(before, after, index) or row.follows_mark { after[0] } else { none }
}

// License lines are joined with AND, so an "or" before the second one's tag can't be ignored.
fn rest_before_tag(before: [Token], lead_in: Passage, mark: [u8], index: Index) -> Token? {
  after = without_signs_or_given_mark(lead_in, mark).tokens()
  if resumes(before, after, index) { after[0] } else { none }
}

// A rest that adds a known name, and has no comment mark or has any one word in place of one.
fn known_rest(before: [Token], passage: Passage, index: Index) -> Token? {
  for reading in [passage, without_any_lead(passage)] {
    after = reading.tokens()
    if resumes(before, after, index) and adds_known_name(after, index) { return after[0] }

    // In "MIT or ISC, at your option", the first word is no mark.
    if is_known(after.first_items(1), index) { break }
  }

  none
}

// A rest that would parse, or lead to another license line, once its marks were put right. Code and
// prose seldom do, so this takes no known name.
fn parsable_rest(before: [Token], rows: [Row], mark: [u8], index: Index) -> Token? {
  var all_tokens = copy before
  for row in rows {
    if tag_in(row.bare.text) is not none { return all_tokens.get(before.size) }

    more = without_signs_or_given_mark(row.bare, mark).tokens()
    if not continues(all_tokens, more, index) { break }
    all_tokens.append(more)
  }

  rest = try all_tokens.get(before.size)
  _ = parser.parse(with_whole_aliases(all_tokens, index), rest.place, index) catch e {
    if e.kind is not :or_later { return none }
  }

  rest
}

// A rest in a comment that adds a known name but doesn't begin with an operator. It either has
// nothing but known names, or may be the rest of an unknown name of several words.
fn misjoined_rest(before: [Token], row: Row, index: Index) -> Token? {
  if row.is_code() or before.is_empty() { return none }
  after = without_signs_or_given_mark(row.bare, []).tokens()

  last_name = last_name_in(before, index)
  is_rest_of_name = not last_name.is_empty()
    and adds_known_name(after, index)
    and meaning_of(last_name, index) is none
  if is_rest_of_name or lists_new_name(before, after, index) { after[0] } else { none }
}

fn lists_new_name(before: [Token], after: [Token], index: Index) -> Bool {
  if after.any(token => token.symbol is :stray) { return false }
  listed = meanings_in(after, index)
  if listed.has(none) { return false }

  earlier = Set.of(meanings_in(before, index))
  listed.any(meaning => not earlier.has(meaning))
}

// This tells "WITH LLVM-exception" from Ada's "with Zlib;" and BSD's "Redistribution and use".
fn adds_known_name(after: [Token], index: Index) -> Bool {
  joined = with_whole_aliases(after, index)
  operator = joined.find_where(token => token.is_operator()) else return false
  runs = joined[operator..].split_where(token => token.symbol is not :word)
  words = runs.first_where(run => not run.is_empty()) else return false

  after.all(token => token.symbol is not :stray) and is_known(words, index)
}

fn meanings_in(all_tokens: [Token], index: Index) -> List<Meaning?> {
  var found = List<Meaning?>()
  for words in with_whole_aliases(all_tokens, index)
      .split_where(token => token.symbol is not :word) {
    if not words.is_empty() { found.push(meaning_of(words, index)) }
  }

  found
}

fn meaning_of(words: [Token], index: Index) -> Meaning? {
  if index.look_up(name_of(words)) is some(meaning) { return meaning }
  last = try words.last()
  if last.is_exception_noun() { index.look_up(name_of(words[..words.size - 1])) } else { none }
}

fn is_known(words: [Token], index: Index) -> Bool {
  meaning_of(words, index) is not none or index.begins_alias(name_of(words))
}
