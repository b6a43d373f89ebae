// Strips comment marks. The file's language isn't known, so this knows the marks of most of them.

import ./tags { awaits_colon }
import ./tokens { Place, Token, blank, word_part, word_start }

// Some of a line's text, and the place of its first byte.
pub data Passage { text: [u8], place: Place }

// A line, or the part of one up to a comment's closer.
pub data Piece {
  // It has lost the marks on its left, but not any border on its right.
  passage: Passage,

  // How the comment before it ended. This is `:open` if the piece is in a comment itself.
  ending_before: Ending = :open,

  // A listed mark and a space come before it, so it needs no other mark.
  follows_mark: Bool = false,
}

// Whether a comment has ended, which is a guess. Its two readers err on opposite sides, so as not
// to lose a license. An expression stops at any closer, since the code after it is still checked
// for an unclear wrap. No operator is looked for after a pointer's prose, so that only stops where
// the comment really seems to end.
pub table Ending | stops_expression: Bool | stops_prose: Bool {
  open           | false                  | false
  closed         | true                   | true

  // A closer that ends no comment, as in "// see a/*/b" and "(see COPYING*)".
  false_closer   | true                   | false

  // The end of a line comment that went on past such a closer, or a lone "*)" whose star was taken
  // for the margin.
  hidden_end     | false                  | true
}

// A parenthesis isn't one of these, since an expression may begin or end with one.
const marks = ascii_set_where(c => c.is_space() or `/*#;%!-<>{}[]'"=|.:@\~`.has(c))
const byte_order_mark = "\u{feff}"
const long_marks: List<Text> = ["(*", byte_order_mark]
const word_marks: List<Text> = ["rem", "dnl"]
const line_comments: List<Text> = ["//", "#", "--", ";", "%", "!", "'", `"`]
const openers: List<Text> = ["/*", "(*", "<!--"]
const block_lookalikes: List<Text> = ["--[", "#|", "#=", "#[", "###", `%{`, `"""`, "'''"]

const closers: List<Text> = [
  "*/",
  "*)",
  "-->",
  "--%>",
  "%>",
  "?>",
  "--}}",
  "-}",
  "#}",
  "*}",
  "#>",
  "=#",
  "|#",
  "*@",
  "]]",
  `"""`,
  "'''",
]

const closer_start = ascii_set_where(c => closers.any(closer => closer[0] == c))
const line_break = ascii_set("\r\n")
const sign_end = ascii_set_where(c => word_start.has(c) or " \t(),".has(c))

// The header needn't be UTF-8, and its lines may end with LF, CR LF or CR.
pub fn pieces(header: [u8], file: Size) -> List<Piece> {
  var splitter = Splitter {}, start = 0, number = 1
  while start < header.size {
    end = start + (header[start..].find_in(line_break) else header.size - start)
    place = Place { source: :file(file), line: number, column: 1 }
    splitter.add_line(Passage { text: header[start..end], place })
    start = end + if header[end..].starts_with("\r\n") { 2 } else { 1 }
    number += 1
  }

  splitter.found
}

// `margin` has the last line's leading marks, and `ending` is how the text so far ends.
type Splitter { found: List<Piece> = [], margin: [u8] = [], ending: Ending = :open }

// Only a line that has nothing but marks gives an empty piece, since that ends an expression.
fn Splitter.add_line(edit self, line: Passage) {
  from line

  margin_end = line.text.skip(0, marks)
  margin = line.text[..margin_end].trim()
  is_repeated = not margin.is_empty() and margin == @margin
  @margin = margin

  // A margin that's repeated goes on with its comment. It closes nothing, even if it has a closer
  // in it, as MATLAB's "%>" does.
  if is_repeated { @ending = :open }
  count = @found.size
  @split_at_closers(line, if is_repeated { margin_end } else { 0 })
  if @found.size == count { @found.push(Piece { passage: line.up_to(0) }) }
}

fn Splitter.split_at_closers(edit self, line: Passage, closers_from: Size) {
  from line

  text = line.text
  var start = 0, is_in_line_comment = false
  while start < text.size {
    (end, closer_end) = find_closer(text, max(start, closers_from)) else (text.size, text.size)
    whole = text[start..end]
    text_start = start + skip_marks(whole)
    before = ending_before(whole, @ending)
    if text_start < end {
      @found.push(Piece {
        passage: Passage { text: text[text_start..end], place: line.place_at(text_start) },
        ending_before: before,
        follows_mark: is_mark_and_space(text[start..text_start]),
      })
    }

    // Code may open a comment in a way that isn't known here, but not the "}}" after a closer.
    is_tail = before.stops_expression and start > 0 and text_start == end
    begins_line_comment = is_line_comment(whole)
    is_in_line_comment = is_in_line_comment or begins_line_comment
    start = text.skip(closer_end, blank)
    @ending = if closer_end > end {
      ending_at_closer(text[text_start..closer_end], is_in_line_comment, start == text.size)
    } else {
      ending_at_line_break(begins_line_comment, is_in_line_comment, is_tail, before)
    }
  }
}

// The ending that a piece follows. `whole` has its marks, and the text before it had this `ending`.
fn ending_before(whole: [u8], ending: Ending) -> Ending {
  if whole.trim() == "*)" { return :hidden_end }
  if ending is :open or begins_comment(whole) { :open } else { ending }
}

// `text` is a piece's, and has the closer at its end.
fn ending_at_closer(text: [u8], is_in_line_comment: Bool, ends_line: Bool) -> Ending {
  is_real = if is_in_line_comment { ends_line } else { not closes_parenthesis(text) }
  if is_real { :closed } else { :false_closer }
}

// This goes by the line's last piece, which has no closer and follows the ending `before`.
fn ending_at_line_break(
  begins_line_comment: Bool,
  is_in_line_comment: Bool,
  is_tail: Bool,
  before: Ending,
) -> Ending {
  if not is_in_line_comment {
    return if is_tail { before } else { :open }
  }

  if begins_line_comment or is_tail { :closed } else { :hidden_end }
}

fn is_mark_and_space(margin: [u8]) -> Bool {
  not margin.trim().is_empty() and margin[margin.size - 1].is_space()
}

// With a `count`, only that many tokens are read.
pub fn Passage.tokens(self, count: Int? = none) -> List<Token> {
  tokens.split(@text, @place, count)
}

// The first word or run of signs, in a form that's the same on each line if it's really a comment
// mark that isn't listed here, such as Fortran's "C" or COBOL's line number.
pub fn Passage.lead(self) -> List<u8> {
  lead = @text[..@lead_size()].trim_chars(marks)
  if lead.all(byte => byte.is_digit()) {
    List.filled(lead.size, u8('0'))
  } else {
    lead.lower_ascii()
  }
}

// The passage as it would be if its lead were a comment mark.
pub fn Passage.without_lead(self) -> Passage { @without_mark(@lead_size()) }

// Removes a lead of signs, or else `own_mark`, even if that's joined to a word as in "CWITH".
pub fn Passage.without_odd_mark(self, own_mark: [u8]) -> Passage {
  if not @starts_with_word() { return @without_lead() }
  if @starts_with_mark(own_mark) { @without_mark(own_mark.size) } else { self }
}

// `mark` is in the form that `lead` gives.
pub fn Passage.starts_with_mark(self, mark: [u8]) -> Bool {
  not mark.is_empty() and @up_to(mark.size).lead() == mark
}

pub fn Passage.up_to(self, size: Size) -> Passage {
  Passage { ..self, text: @text.first_items(size) }
}

// The rest of the passage, from a place that's in it.
pub fn Passage.starting_at(self, place: Place) -> Passage {
  Passage { text: @text[place.column - @place.column..], place }
}

pub fn Passage.ending_at(self, place: Place) -> Passage { @up_to(place.column - @place.column) }

pub fn Passage.place_at(self, offset: Size) -> Place {
  Place { ..@place, column: @place.column + offset }
}

// The place just after the passage.
pub fn Passage.end(self) -> Place { @place_at(@text.size) }

fn Passage.starts_with_word(self) -> Bool { @text.first() is some(first) and word_start.has(first) }

pub fn Passage.without_mark(self, size: Size) -> Passage {
  start = size + skip_marks(@text[size..])
  Passage { text: @text[start..], place: Place { ..@place, column: @place.column + start } }
}

fn Passage.lead_size(self) -> Size {
  if @starts_with_word() { return @text.skip(0, word_part) }
  @text.find_in(sign_end) else @text.size
}

fn begins_comment(whole: [u8]) -> Bool {
  starts_with_any(whole, openers)
    or starts_with_any(whole, block_lookalikes)
    or is_line_comment(whole)
}

fn is_line_comment(whole: [u8]) -> Bool {
  if starts_with_any(whole, line_comments) { return not starts_with_any(whole, block_lookalikes) }
  word_mark_size(whole.trim_start().trim_chars("@")) is not none
}

fn starts_with_any(whole: [u8], beginnings: [Text]) -> Bool {
  text = (whole.strip_prefix(byte_order_mark) else whole).trim_start()
  beginnings.any(beginning => text.starts_with(beginning))
}

// Returns where the next closer starts and ends.
fn find_closer(line: [u8], from: Size) -> (Size, Size)? {
  for at in from..line.size {
    if not closer_start.has(line[at]) { continue }
    if closers.first_where(closer => line[at..].starts_with(closer)) is some(found) {
      return (at, at + found.size)
    }
  }

  none
}

// Whether the text ends with a ")" that matches a "(" of its own.
fn closes_parenthesis(text: [u8]) -> Bool {
  text.ends_with(")") and text.count(byte => byte == '(') >= text.count(byte => byte == ')')
}

fn skip_marks(text: [u8]) -> Size {
  var at = text.skip(0, marks)
  while long_mark_size(text[at..]) is some(size) { at = text.skip(at + size, marks) }
  at
}

fn long_mark_size(text: [u8]) -> Size? {
  if long_marks.first_where(mark => text.starts_with(mark)) is some(found) { return found.size }
  word_mark_size(text)
}

fn word_mark_size(text: [u8]) -> Size? {
  found = try word_marks.first_where(mark => text.first_items(mark.size).equals_no_case_ascii(mark))
  if found.size == text.size or blank.has(text[found.size]) { found.size } else { none }
}

// Removes the right side of a box that's drawn around a comment. Marks that touch the last word
// stay, so that "GPL-2.*" is a mistake and not a license. So does the colon of "License :".
pub fn Passage.without_border(self) -> Passage {
  last_word_end = (@text.find_last_where(byte => not marks.has(byte)) else return @up_to(0)) + 1
  next = @text.skip(last_word_end, blank)
  has_tag_colon = @text.skip(next, ":") == next + 1 and awaits_colon(@text[..last_word_end])
  end = if has_tag_colon { next + 1 } else { last_word_end }
  gap = @text[end..].find_where(byte => byte.is_space()) else return self
  @up_to(end + gap)
}
