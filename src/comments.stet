// Strips comment marks. The file's language isn't known, so this knows the marks of most of them.

import ./tokens { Place, blank, word_part, word_start }

// A line, or the part of one up to the end of a comment, without the marks around it.
pub data Passage {
  text: [u8],
  place: Place,

  // It has no mark and no indent, so it's code unless a block comment is open.
  is_bare: Bool,

  // Its comment ends with it, because it's closed there or is a line comment.
  ends_comment: Bool,
}

// A parenthesis isn't one of these, since an expression may begin or end with one.
const marks = ascii_set_where(c => c.is_space() or `/*#;%!-<>{}[]'"=|.:@\~`.has(c))
const long_marks: List<Text> = ["(*", "\u{feff}"]
const word_marks: List<Text> = ["rem", "dnl"]
const line_comments: List<Text> = ["//", "#", "--", ";", "%"]

const block_lookalikes: List<Text> = ["--[", "#|", "#=", "#[", "###", `%{`]

const closers: List<Text> = [
  "*/",
  "*)",
  "-->",
  "--%>",
  "%>",
  "?>",
  "--}}",
  "-}",
  "#}",
  "*}",
  "#>",
  "=#",
  "|#",
  "*@",
  "]]",
  `"""`,
  "'''",
]

// At the start of a line, each of these may be a comment's margin, as `'''` is in Visual Basic.
const margin_closers: List<Text> = ["%>", "#>", `"""`, "'''"]

const closer_start = ascii_set_where(c => closers.any(closer => closer[0] == c))
const line_break = ascii_set("\r\n")
const sign_end = ascii_set_where(c => word_start.has(c) or " \t(),".has(c))

// The header needn't be UTF-8, and its lines may end with LF, CR LF or CR.
pub fn passages(header: [u8], file: Size) -> List<Passage> {
  var found = List<Passage>(), start = 0, number = 1
  while start < header.size {
    end = start + (header[start..].find_in(line_break) else header.size - start)
    found.append(split_line(header[start..end], Place { file, line: number, column: 1 }))
    start = end + if header[end..].starts_with("\r\n") { 2 } else { 1 }
    number += 1
  }

  found
}

// A blank line is an empty passage, but the nothing that follows a line's last closer isn't one.
fn split_line(line: [u8], place: Place) -> List<Passage> {
  var found = List<Passage>(), start = 0
  loop {
    (end, next) = find_closer(line, if start == 0 { margin_end(line) } else { start })
      else (line.size, line.size)
    marked = line[start..end]
    text_start = skip_marks(marked)
    found.push(Passage {
      text: without_border(marked[text_start..]),
      place: Place { ..place, column: start + text_start + 1 },
      is_bare: text_start == 0,
      ends_comment: next > end or is_line_comment(marked.trim()),
    })

    start = line.skip(next, blank)
    if start == line.size { return found }
  }
}

fn margin_end(line: [u8]) -> Size {
  indent = line.skip(0, blank)
  margin = margin_closers.first_where(mark => line[indent..].starts_with(mark)) else return 0
  indent + margin.size
}

// The first word or run of signs, in a form that's the same on each line if it's really a comment
// mark that isn't listed here, such as Fortran's "C" or COBOL's line number.
pub fn Passage.lead(self) -> List<u8> {
  lead = @text[..lead_size(@text)].trim_chars(marks)
  if lead.all(byte => byte.is_digit()) {
    List.filled(lead.size, u8('0'))
  } else {
    lead.lower_ascii()
  }
}

// The passage as it would be if its lead were a comment mark.
pub fn Passage.without_lead(self) -> Passage {
  size = lead_size(@text)
  start = size + skip_marks(@text[size..])
  Passage {
    text: @text[start..],
    place: Place { ..@place, column: @place.column + start },
    is_bare: false,
    ends_comment: @ends_comment,
  }
}

fn lead_size(text: [u8]) -> Size {
  if text.first() is some(first) and word_start.has(first) { return text.skip(0, word_part) }
  text.find_in(sign_end) else text.size
}

fn is_line_comment(marked: [u8]) -> Bool {
  line_comments.any(mark => marked.starts_with(mark))
    and not block_lookalikes.any(mark => marked.starts_with(mark))
}

// Returns where the next closer starts and ends.
fn find_closer(line: [u8], from: Size) -> (Size, Size)? {
  for at in from..line.size {
    if not closer_start.has(line[at]) { continue }
    if closers.first_where(closer => line[at..].starts_with(closer)) is some(found) {
      return (at, at + found.size)
    }
  }

  none
}

fn skip_marks(text: [u8]) -> Size {
  var at = text.skip(0, marks)
  while long_mark_size(text[at..]) is some(size) { at = text.skip(at + size, marks) }
  at
}

fn long_mark_size(text: [u8]) -> Size? {
  if long_marks.first_where(mark => text.starts_with(mark)) is some(found) { return found.size }

  found = try word_marks.first_where(mark => text.first_items(mark.size).equals_no_case_ascii(mark))
  if found.size == text.size or blank.has(text[found.size]) { found.size } else { none }
}

// Removes the right side of a box that's drawn around a comment. Marks that touch the last word
// stay, so that "GPL-2.*" is a mistake and not a license.
fn without_border(text: [u8]) -> [u8] {
  last_word_end = (text.find_last_where(byte => not marks.has(byte)) else return []) + 1
  gap = text[last_word_end..].find_where(byte => byte.is_space()) else return text
  text[..last_word_end + gap]
}
