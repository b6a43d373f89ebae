// Splits a header where its comments end. The file's language isn't known, so this knows the
// comments of most of them.

import ./marks { byte_order_mark, mark_signs, skip_marks, word_mark_size }
import ./passages { Passage }
import ./tokens { Place, blank }

// A line, or the part of one up to a comment's closer.
pub data Piece {
  // It has lost the marks on its left, but not any border on its right.
  passage: Passage,

  // How the comment before it ended. This is `:open` if the piece is in a comment itself.
  ending_before: Ending = :open,

  // A listed mark and a space come before it, so it needs no other mark.
  follows_mark: Bool = false,
}

// Whether a comment has ended, which is a guess. Its two readers err on opposite sides, so as not
// to lose a license. An expression stops at any closer, since the code after it is still checked
// for an unclear wrap. No operator is looked for after a pointer's prose, so that only stops where
// the comment really seems to end.
pub table Ending | stops_expression: Bool | stops_prose: Bool {
  open           | false                  | false
  closed         | true                   | true

  // A closer that ends no comment, as in "// see a/*/b" and "(see COPYING*)".
  false_closer   | true                   | false

  // The end of a line comment that went on past such a closer, or a lone "*)" whose star was taken
  // for the margin.
  hidden_end     | false                  | true
}

const line_comments: List<Text> = ["//", "#", "--", ";", "%", "!", "'", `"`]
const openers: List<Text> = ["/*", "(*", "<!--"]
const block_lookalikes: List<Text> = ["--[", "#|", "#=", "#[", "###", `%{`, `"""`, "'''"]

const closers: List<Text> = [
  "*/",
  "*)",
  "-->",
  "--%>",
  "%>",
  "?>",
  "--}}",
  "-}",
  "#}",
  "*}",
  "#>",
  "=#",
  "|#",
  "*@",
  "]]",
  `"""`,
  "'''",
]

const closer_start = ascii_set_where(c => closers.any(closer => closer[0] == c))
const line_break = ascii_set("\r\n")

// The header needn't be UTF-8, and its lines may end with LF, CR LF or CR.
pub fn pieces(header: [u8], file: Size) -> List<Piece> {
  var splitter = Splitter {}, start = 0, number = 1
  while start < header.size {
    end = start + (header[start..].find_in(line_break) else header.size - start)
    place = Place { source: :file(file), line: number, column: 1 }
    splitter.add_line(Passage { text: header[start..end], place })
    start = end + if header[end..].starts_with("\r\n") { 2 } else { 1 }
    number += 1
  }

  splitter.found
}

// `margin` has the last line's leading marks, and `ending` is how the text so far ends.
type Splitter { found: List<Piece> = [], margin: [u8] = [], ending: Ending = :open }

// Only a line that has nothing but marks gives an empty piece, since that ends an expression.
fn Splitter.add_line(edit self, line: Passage) {
  from line

  margin_end = line.text.skip(0, mark_signs)
  margin = line.text[..margin_end].trim()
  is_repeated = not margin.is_empty() and margin == @margin
  @margin = margin

  // A margin that's repeated goes on with its comment. It closes nothing, even if it has a closer
  // in it, as MATLAB's "%>" does.
  if is_repeated { @ending = :open }
  count = @found.size
  @split_at_closers(line, if is_repeated { margin_end } else { 0 })
  if @found.size == count { @found.push(Piece { passage: line.up_to(0) }) }
}

fn Splitter.split_at_closers(edit self, line: Passage, closers_from: Size) {
  from line

  text = line.text
  var start = 0, is_in_line_comment = false
  while start < text.size {
    (end, closer_end) = find_closer(text, max(start, closers_from)) else (text.size, text.size)
    whole = text[start..end]
    text_start = start + skip_marks(whole)
    before = ending_before(whole, @ending)
    if text_start < end {
      @found.push(Piece {
        passage: Passage { text: text[text_start..end], place: line.place_at(text_start) },
        ending_before: before,
        follows_mark: is_mark_and_space(text[start..text_start]),
      })
    }

    // Code may open a comment in a way that isn't known here, but not the "}}" after a closer.
    is_tail = before.stops_expression and start > 0 and text_start == end
    begins_line_comment = is_line_comment(whole)
    is_in_line_comment = is_in_line_comment or begins_line_comment
    start = text.skip(closer_end, blank)
    @ending = if closer_end > end {
      ending_at_closer(text[text_start..closer_end], is_in_line_comment, start == text.size)
    } else {
      ending_at_line_break(begins_line_comment, is_in_line_comment, is_tail, before)
    }
  }
}

// The ending that a piece follows. `whole` has its marks, and the text before it had this `ending`.
fn ending_before(whole: [u8], ending: Ending) -> Ending {
  if whole.trim() == "*)" { return :hidden_end }
  if ending is :open or begins_comment(whole) { :open } else { ending }
}

// `text` is a piece's, and has the closer at its end.
fn ending_at_closer(text: [u8], is_in_line_comment: Bool, ends_line: Bool) -> Ending {
  is_real = if is_in_line_comment { ends_line } else { not closes_parenthesis(text) }
  if is_real { :closed } else { :false_closer }
}

// This goes by the line's last piece, which has no closer and follows the ending `before`.
fn ending_at_line_break(
  begins_line_comment: Bool,
  is_in_line_comment: Bool,
  is_tail: Bool,
  before: Ending,
) -> Ending {
  if not is_in_line_comment {
    return if is_tail { before } else { :open }
  }

  if begins_line_comment or is_tail { :closed } else { :hidden_end }
}

fn is_mark_and_space(margin: [u8]) -> Bool {
  not margin.trim().is_empty() and margin[margin.size - 1].is_space()
}

fn begins_comment(whole: [u8]) -> Bool {
  starts_with_any(whole, openers)
    or starts_with_any(whole, block_lookalikes)
    or is_line_comment(whole)
}

fn is_line_comment(whole: [u8]) -> Bool {
  if starts_with_any(whole, line_comments) { return not starts_with_any(whole, block_lookalikes) }
  word_mark_size(whole.trim_start().trim_chars("@")) is not none
}

fn starts_with_any(whole: [u8], beginnings: [Text]) -> Bool {
  text = (whole.strip_prefix(byte_order_mark) else whole).trim_start()
  beginnings.any(beginning => text.starts_with(beginning))
}

// Returns where the next closer starts and ends.
fn find_closer(line: [u8], from: Size) -> (Size, Size)? {
  for at in from..line.size {
    if not closer_start.has(line[at]) { continue }
    if closers.first_where(closer => line[at..].starts_with(closer)) is some(found) {
      return (at, at + found.size)
    }
  }

  none
}

// Whether the text ends with a ")" that matches a "(" of its own.
fn closes_parenthesis(text: [u8]) -> Bool {
  text.ends_with(")") and text.count(byte => byte == '(') >= text.count(byte => byte == ')')
}
