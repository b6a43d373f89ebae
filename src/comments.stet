// Strips comment marks. The file's language isn't known, so this knows the marks of most of them.

import ./tags { awaits_colon }
import ./tokens { Place, Token, blank, word_part, word_start }

// Some of a line's text, and the place of its first byte.
pub data Passage { text: [u8], place: Place }

// A line, or the part of one up to a comment's closer.
pub data Piece {
  // It has lost the marks on its left, but not any border on its right.
  passage: Passage,

  // It follows the end of a comment, and doesn't begin another.
  is_code: Bool = false,

  // A pointer's prose stops here. That's as for `is_code`, except that no comment ends in
  // "// see a/*/b" or "(see COPYING*)", and one does at a lone "*)" in a margin of stars.
  is_past_comment: Bool = false,

  // A listed mark and a space come before it, so it needs no other mark.
  follows_mark: Bool = false,
}

// A parenthesis isn't one of these, since an expression may begin or end with one.
const marks = ascii_set_where(c => c.is_space() or `/*#;%!-<>{}[]'"=|.:@\~`.has(c))
const byte_order_mark = "\u{feff}"
const long_marks: List<Text> = ["(*", byte_order_mark]
const word_marks: List<Text> = ["rem", "dnl"]
const line_comments: List<Text> = ["//", "#", "--", ";", "%", "!", "'", `"`]
const openers: List<Text> = ["/*", "(*", "<!--"]
const block_lookalikes: List<Text> = ["--[", "#|", "#=", "#[", "###", `%{`, `"""`, "'''"]

const closers: List<Text> = [
  "*/",
  "*)",
  "-->",
  "--%>",
  "%>",
  "?>",
  "--}}",
  "-}",
  "#}",
  "*}",
  "#>",
  "=#",
  "|#",
  "*@",
  "]]",
  `"""`,
  "'''",
]

const closer_start = ascii_set_where(c => closers.any(closer => closer[0] == c))
const line_break = ascii_set("\r\n")
const sign_end = ascii_set_where(c => word_start.has(c) or " \t(),".has(c))

// What the text so far says about the next passage.
type Context {
  // The last line's leading marks.
  margin: List<u8> = [],

  // The last passage's comment has ended, because it was closed or was a line comment.
  is_closed: Bool = false,

  // The same, but not counting a closer that's inside a line comment or ends a parenthesis.
  is_surely_closed: Bool = false,
}

// The header needn't be UTF-8, and its lines may end with LF, CR LF or CR.
pub fn pieces(header: [u8], file: Size) -> List<Piece> {
  var found = List<Piece>(), context = Context {}, start = 0, number = 1
  while start < header.size {
    end = start + (header[start..].find_in(line_break) else header.size - start)
    place = Place { source: :file(file), line: number, column: 1 }
    found.append(split_line(header[start..end], place, edit context))
    start = end + if header[end..].starts_with("\r\n") { 2 } else { 1 }
    number += 1
  }

  found
}

// Only a line that has nothing but marks gives an empty passage, since that ends an expression.
fn split_line(line: [u8], place: Place, edit context: Context) -> List<Piece> {
  // A margin that's repeated closes nothing, even if it has a closer in it, as MATLAB's "%>" does.
  margin_end = line.skip(0, marks)
  margin = line[..margin_end].trim()
  is_repeated = not margin.is_empty() and margin == context.margin
  closers_from = if is_repeated { margin_end } else { 0 }
  context.margin = copy margin

  var found = List<Piece>(), start = 0, is_in_line_comment = false
  while start < line.size {
    (end, next) = find_closer(line, max(start, closers_from)) else (line.size, line.size)
    marked = line[start..end]
    text_start = skip_marks(marked)
    is_bare = (context.is_closed or context.is_surely_closed)
      and not (is_repeated and start == 0)
      and not begins_comment(marked)
    is_code = context.is_closed and is_bare
    is_past_comment = (context.is_surely_closed and is_bare) or marked.trim() == "*)"
    if text_start < marked.size {
      found.push(Piece {
        passage: Passage {
          text: marked[text_start..],
          place: Place { ..place, column: start + text_start + 1 },
        },
        is_code,
        is_past_comment,
        follows_mark: not marked[..text_start].trim().is_empty()
          and marked[text_start - 1].is_space(),
      })
    }

    // Code may open a comment in a way that isn't known here, but not the "}}" after a closer.
    is_tail = is_code and start > 0 and text_start == marked.size
    begins_line_comment = is_line_comment(marked)
    context.is_closed = next > end or begins_line_comment or is_tail

    is_in_line_comment = is_in_line_comment or begins_line_comment
    is_block_end = next > end and not closes_parenthesis(line[start + text_start..next])
    start = line.skip(next, blank)
    context.is_surely_closed = if is_in_line_comment {
      start == line.size
    } else {
      is_block_end or (is_tail and is_past_comment)
    }
  }

  if found.is_empty() { found.push(Piece { passage: Passage { text: [], place } }) }
  found
}

// With a `count`, only that many tokens are read.
pub fn Passage.tokens(self, count: Int? = none) -> List<Token> {
  tokens.split(@text, @place, count)
}

// The first word or run of signs, in a form that's the same on each line if it's really a comment
// mark that isn't listed here, such as Fortran's "C" or COBOL's line number.
pub fn Passage.lead(self) -> List<u8> {
  lead = @text[..@lead_size()].trim_chars(marks)
  if lead.all(byte => byte.is_digit()) {
    List.filled(lead.size, u8('0'))
  } else {
    lead.lower_ascii()
  }
}

// The passage as it would be if its lead were a comment mark.
pub fn Passage.without_lead(self) -> Passage { @without_mark(@lead_size()) }

// Removes a lead of signs, or else `own_mark`, even if that's joined to a word as in "CWITH".
pub fn Passage.without_odd_mark(self, own_mark: [u8]) -> Passage {
  if not @starts_with_word() { return @without_lead() }
  if @starts_with_mark(own_mark) { @without_mark(own_mark.size) } else { self }
}

// `mark` is in the form that `lead` gives.
pub fn Passage.starts_with_mark(self, mark: [u8]) -> Bool {
  not mark.is_empty() and @up_to(mark.size).lead() == mark
}

pub fn Passage.up_to(self, size: Size) -> Passage {
  Passage { ..self, text: @text.first_items(size) }
}

// The rest of the passage, from a place that's in it.
pub fn Passage.starting_at(self, place: Place) -> Passage {
  Passage { text: @text[place.column - @place.column..], place }
}

pub fn Passage.ending_at(self, place: Place) -> Passage { @up_to(place.column - @place.column) }

pub fn Passage.place_at(self, offset: Size) -> Place {
  Place { ..@place, column: @place.column + offset }
}

// The place just after the passage.
pub fn Passage.end(self) -> Place { @place_at(@text.size) }

fn Passage.starts_with_word(self) -> Bool { @text.first() is some(first) and word_start.has(first) }

pub fn Passage.without_mark(self, size: Size) -> Passage {
  start = size + skip_marks(@text[size..])
  Passage { text: @text[start..], place: Place { ..@place, column: @place.column + start } }
}

fn Passage.lead_size(self) -> Size {
  if @starts_with_word() { return @text.skip(0, word_part) }
  @text.find_in(sign_end) else @text.size
}

fn begins_comment(marked: [u8]) -> Bool {
  starts_with_any(marked, openers)
    or starts_with_any(marked, block_lookalikes)
    or is_line_comment(marked)
}

fn is_line_comment(marked: [u8]) -> Bool {
  if starts_with_any(marked, line_comments) { return not starts_with_any(marked, block_lookalikes) }
  word_mark_size(marked.trim_start().trim_chars("@")) is not none
}

fn starts_with_any(marked: [u8], beginnings: [Text]) -> Bool {
  text = (marked.strip_prefix(byte_order_mark) else marked).trim_start()
  beginnings.any(beginning => text.starts_with(beginning))
}

// Returns where the next closer starts and ends.
fn find_closer(line: [u8], from: Size) -> (Size, Size)? {
  for at in from..line.size {
    if not closer_start.has(line[at]) { continue }
    if closers.first_where(closer => line[at..].starts_with(closer)) is some(found) {
      return (at, at + found.size)
    }
  }

  none
}

// Whether the text ends with a ")" that matches a "(" of its own.
fn closes_parenthesis(text: [u8]) -> Bool {
  text.ends_with(")") and text.count(byte => byte == '(') >= text.count(byte => byte == ')')
}

fn skip_marks(text: [u8]) -> Size {
  var at = text.skip(0, marks)
  while long_mark_size(text[at..]) is some(size) { at = text.skip(at + size, marks) }
  at
}

fn long_mark_size(text: [u8]) -> Size? {
  if long_marks.first_where(mark => text.starts_with(mark)) is some(found) { return found.size }
  word_mark_size(text)
}

fn word_mark_size(text: [u8]) -> Size? {
  found = try word_marks.first_where(mark => text.first_items(mark.size).equals_no_case_ascii(mark))
  if found.size == text.size or blank.has(text[found.size]) { found.size } else { none }
}

// Removes the right side of a box that's drawn around a comment. Marks that touch the last word
// stay, so that "GPL-2.*" is a mistake and not a license. So does the colon of "License :".
pub fn Passage.without_border(self) -> Passage {
  last_word_end = (@text.find_last_where(byte => not marks.has(byte)) else return @up_to(0)) + 1
  next = @text.skip(last_word_end, blank)
  has_tag_colon = @text.skip(next, ":") == next + 1 and awaits_colon(@text[..last_word_end])
  end = if has_tag_colon { next + 1 } else { last_word_end }
  gap = @text[end..].find_where(byte => byte.is_space()) else return self
  @up_to(end + gap)
}
