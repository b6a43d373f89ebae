// Finds the license lines in a file's header, and where each one's expression ends.

import ./comments { Passage }
import ./identifiers { Index, Meaning }
import ./mistakes { Mistake }
import ./parser
import ./tokens { Place, Token, blank, name_of }

// An expression has its tokens, including any that were wrapped, and the place where it should
// start.
pub type Line = expression(List<Token>, Place) | unreadable(Mistake)

// Where a license line's tag starts, and where its colon ends.
type Tag { start: Size, end: Size }

// These are in lower case. The British spellings are here so that such a line isn't passed over.
const spdx_tags: List<Text> = ["spdx-license-identifier", "spdx-licence-identifier"]
const plain_tags: List<Text> = ["license", "licence"]

pub fn license_lines(header: [u8], file: Size, index: Index) -> List<Line> {
  var found = List<Line>()
  written = comments.passages(header, file)
  passages = without_own_marks(written)
  for at, passage in passages {
    if lacks_colon(passage.text) {
      found.push(:unreadable(Mistake { kind: :missing_colon, place: passage.place }))
    } else if tag_in(passage.text) is some(tag) {
      found.push(whole_line(passages[at..], written[at..], tag.end, index))
    }
  }

  found
}

// Whatever leads a line that has SPDX's tag further on is taken to be this header's comment mark,
// and is stripped from its other lines. No list of marks has every language's.
fn without_own_marks(take passages: List<Passage>) -> List<Passage> {
  own_marks = Set.of(passages.filter_map(passage => own_mark(passage)))
  if own_marks.is_empty() { return passages }

  passages.map(passage => {
    is_marked = own_marks.has(passage.lead()) and tag_in(passage.text) is none
    if is_marked { passage.without_lead() } else { passage }
  })
}

fn own_mark(passage: Passage) -> List<u8>? {
  tag = try tag_in(passage.text)
  lead_in = passage.up_to(tag.start)
  if lead_in.tokens().first()?.is_operator() == true { return none }

  lead = lead_in.lead()
  if lead.is_empty() or plain_tags.any(word => lead.starts_with(word)) { none } else { lead }
}

// Returns none unless this is a license line. SPDX's tag counts anywhere in a line.
// "License:" has to begin one, since prose has that word too.
fn tag_in(text: [u8]) -> Tag? {
  if not text.has(':') { return none }

  lower = text.lower_ascii()
  spdx = spdx_tags.filter_map(tag => find_tag(lower, tag)).min_by(tag => tag.start)
  plain = plain_tags.filter_map(tag => skip_tag(lower, 0, tag)).first() else return spdx

  // Some headers have both, as in "License: SPDX-License-Identifier: MIT".
  both = spdx_tags.filter_map(tag => skip_tag(lower, lower.skip(plain, blank), tag)).first()
  Tag { start: 0, end: both else plain }
}

fn lacks_colon(text: [u8]) -> Bool {
  spdx_tags.any(tag => text.first_items(tag.size).equals_no_case_ascii(tag))
    and spdx_tags.all(tag => skip_tag(text.lower_ascii(), 0, tag) is none)
}

// Finds the first use of the tag that has a colon.
fn find_tag(text: [u8], tag: Str) -> Tag? {
  var from = 0
  loop {
    at = from + try text[from..].find_bytes(tag)
    if skip_tag(text, at, tag) is some(end) { return Tag { start: at, end } }
    from = at + tag.size
  }
}

// Returns the position after the tag and its colon, if they're at this position.
fn skip_tag(text: [u8], at: Size, tag: Str) -> Size? {
  if not text[at..].starts_with(tag) { return none }
  colon = text.skip(at + tag.size, blank)
  if text.get(colon) == ':' { colon + 1 } else { none }
}

// Reads from `offset` in the first passage, and goes on to the lines that it was wrapped onto.
// Stopping too soon could leave behind an exception or a choice, and still parse.
// `written` has the same passages, with the header's own marks still on.
fn whole_line(passages: [Passage], written: [Passage], offset: Size, index: Index) -> Line {
  start = Place { ..passages[0].place, column: passages[0].place.column + offset }
  mark = own_mark(passages[0]) else []
  var all_tokens = tokens.split(passages[0].text[offset..], start)
  for at in 1..passages.size {
    passage = passages[at]
    if tag_in(passage.text) is some(tag) {
      rest = rest_before_tag(all_tokens, passage.up_to(tag.start), mark, index) else break
      return unclear_wrap(rest)
    }

    if written[at] != passage and doubtful_mark(all_tokens, written[at], index) is some(word) {
      return unclear_wrap(word)
    }

    more = passage.tokens()
    if passage.is_code or not continues(all_tokens, more, index) {
      rest = stranded_rest(all_tokens, passage, index)
        else unmarked_rest(all_tokens, passages[at..], mark, index)
        else misjoined_rest(all_tokens, passage, index)
        else break
      return unclear_wrap(rest)
    }

    // Right under the mark "C", "CMIT" may be an unknown name, or the mark and MIT.
    is_glued = passage.place.column == passages[0].place.column and passage.starts_with_mark(mark)
    if is_glued and not is_known(more.first_items(1), index) { return unclear_wrap(more[0]) }

    all_tokens.append(more)
  }

  :expression(all_tokens, start)
}

fn unclear_wrap(token: Token) -> Line {
  :unreadable(Mistake { kind: :unclear_wrap, place: token.place, found: token.text })
}

fn continues(before: [Token], after: [Token], index: Index) -> Bool {
  last = before.last() else return false
  if after.is_empty() { return false }
  last.is_operator() or last.symbol is :open | :comma or resumes(before, after, index)
}

// Whether `after` goes on from an expression that could have ended.
fn resumes(before: [Token], after: [Token], index: Index) -> Bool {
  first = after.first() else return false
  first.is_operator()
    or first.symbol is :close | :comma
    or (first.symbol is :open and after.get(1)?.is_operator() == true)
    or (before.last()?.symbol == :word and continues_name(before, after, index))
}

// Whether the line break is inside an alias, or before the noun in "with OpenSSL exception".
fn continues_name(before: [Token], after: [Token], index: Index) -> Bool {
  start = last_name_start(before)
  name = name_of(before[start..])
  if index.begins_alias("{name} {after[0].text}") { return true }

  is_exception = before.get(start - 1)?.symbol == :with_
    and (start == before.size - 1 or index.begins_alias(name))
  is_exception and after[0].is_exception_noun() and after.get(1)?.symbol != :word
}

fn last_name_start(before: [Token]) -> Size {
  (before.find_last_where(token => token.symbol is not :word) else -1) + 1
}

// What was learned as a mark may be the first word of some prose. This returns it if it could be
// part of the expression here, as in "Modified BSD".
fn doubtful_mark(before: [Token], written: Passage, index: Index) -> Token? {
  after = written.tokens()
  words = after[..(after.find_where(token => token.symbol is not :word) else after.size)]
  if words.is_empty() or not continues(before, after, index) { return none }

  begins_name = words.size > 1
    and (is_known(words, index)
      or (before.last()?.symbol == :with_ and words[1].is_exception_noun()))
  if begins_name or resumes(before, after, index) or written.follows_mark { after[0] } else { none }
}

// License lines are joined with AND, so an "or" before the second one's tag can't be ignored.
fn rest_before_tag(before: [Token], lead_in: Passage, mark: [u8], index: Index) -> Token? {
  after = lead_in.without_odd_mark(mark).tokens()
  if resumes(before, after, index) { after[0] } else { none }
}

// A passage that seems to be code or prose may be the rest of the expression, with no comment mark
// or a strange one. If it reads that way, this returns where that rest begins.
fn stranded_rest(before: [Token], passage: Passage, index: Index) -> Token? {
  for reading in [passage, passage.without_lead()] {
    after = reading.tokens()
    if resumes(before, after, index) and adds_known_name(after, index) { return after[0] }

    // In "MIT or ISC, at your option", the first word is no mark.
    if is_known(after.first_items(1), index) { break }
  }

  none
}

// The same, if these passages would go on from the expression once their marks were put right, and
// then parse or lead to another license line. Code and prose seldom do, so it takes no known name.
fn unmarked_rest(before: [Token], passages: [Passage], mark: [u8], index: Index) -> Token? {
  var all_tokens = copy before
  for passage in passages {
    if tag_in(passage.text) is not none { return all_tokens.get(before.size) }

    more = passage.without_odd_mark(mark).tokens()
    if not continues(all_tokens, more, index) { break }
    all_tokens.append(more)
  }

  rest = try all_tokens.get(before.size)
  _ = parser.parse(all_tokens, rest.place, index) catch e {
    if e.kind is not :or_later { return none }
  }

  rest
}

// The same, for a comment that adds a known name but doesn't begin with an operator. It either has
// nothing but known names, or may be the rest of an unknown name of several words.
fn misjoined_rest(before: [Token], passage: Passage, index: Index) -> Token? {
  if passage.is_code or before.is_empty() { return none }
  after = passage.without_odd_mark([]).tokens()

  last_name = before[last_name_start(before)..]
  is_rest_of_name = not last_name.is_empty()
    and adds_known_name(after, index)
    and meaning_of(last_name, index) is none
  if is_rest_of_name or lists_new_name(before, after, index) { after[0] } else { none }
}

fn lists_new_name(before: [Token], after: [Token], index: Index) -> Bool {
  if after.any(token => token.symbol is :stray) { return false }
  listed = meanings_in(after, index)
  if listed.has(none) { return false }

  earlier = Set.of(meanings_in(before, index))
  listed.any(meaning => not earlier.has(meaning))
}

// This tells "WITH LLVM-exception" from Ada's "with Zlib;" and BSD's "Redistribution and use".
fn adds_known_name(after: [Token], index: Index) -> Bool {
  operator = after.find_where(token => token.is_operator()) else return false
  runs = after[operator..].split_where(token => token.symbol is not :word)
  words = runs.first_where(run => not run.is_empty()) else return false

  after.all(token => token.symbol is not :stray) and is_known(words, index)
}

fn meanings_in(all_tokens: [Token], index: Index) -> List<Meaning?> {
  var found = List<Meaning?>()
  for words in all_tokens.split_where(token => token.symbol is not :word) {
    if not words.is_empty() { found.push(meaning_of(words, index)) }
  }

  found
}

fn meaning_of(words: [Token], index: Index) -> Meaning? {
  if index.look_up(name_of(words)) is some(meaning) { return meaning }
  last = try words.last()
  if last.is_exception_noun() { index.look_up(name_of(words[..words.size - 1])) } else { none }
}

fn is_known(words: [Token], index: Index) -> Bool {
  meaning_of(words, index) is not none or index.begins_alias(name_of(words))
}
