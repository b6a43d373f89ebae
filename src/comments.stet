// Strips comment marks. The file's language isn't known, so this knows the marks of most of them.

import ./tokens { Place, blank }

// A line, or the part of one up to the end of a comment, without the marks around it.
pub data Passage {
  text: [u8],
  place: Place,

  // It has no mark and no indent, so it's code unless a block comment is open.
  is_bare: Bool,

  // Its comment ends with it, because it's closed there or is a line comment.
  ends_comment: Bool,
}

// A parenthesis isn't one of these, since an expression may begin or end with one.
const marks = ascii_set_where(c => c.is_space() or `/*#;%!-<>{}[]'"=|.:@\~`.has(c))
const word_marks: List<Text> = ["(*", "\u{feff}", "REM ", "rem ", "dnl "]
const line_comments: List<Text> = ["//", "#", "--", ";", "%"]

const block_lookalikes: List<Text> = ["--[", "#|", "#=", "#[", "###", `%{`]

const closers: List<Text> = [
  "*/",
  "*)",
  "-->",
  "--%>",
  "%>",
  "?>",
  "--}}",
  "-}",
  "#}",
  "*}",
  "#>",
  "=#",
  "|#",
  "*@",
  "]]",
  `"""`,
  "'''",
]

const closer_start = ascii_set_where(c => closers.any(closer => closer[0] == c))
const line_break = ascii_set("\r\n")

// The header needn't be UTF-8, and its lines may end with LF, CR LF or CR.
pub fn passages(header: [u8], file: Size) -> List<Passage> {
  var found = List<Passage>(), start = 0, number = 1
  while start < header.size {
    end = start + (header[start..].find_in(line_break) else header.size - start)
    found.append(split_line(header[start..end], Place { file, line: number, column: 1 }))
    start = end + if header[end..].starts_with("\r\n") { 2 } else { 1 }
    number += 1
  }

  found
}

// A blank line is an empty passage, but the nothing that follows a line's last closer isn't one.
fn split_line(line: [u8], place: Place) -> List<Passage> {
  var found = List<Passage>(), start = 0
  loop {
    (end, next) = find_closer(line, start) else (line.size, line.size)
    marked = line[start..end]
    text_start = skip_marks(marked)
    found.push(Passage {
      text: without_border(marked[text_start..]),
      place: Place { ..place, column: start + text_start + 1 },
      is_bare: text_start == 0,
      ends_comment: next > end or is_line_comment(marked.trim()),
    })

    start = line.skip(next, blank)
    if start == line.size { return found }
  }
}

fn is_line_comment(marked: [u8]) -> Bool {
  line_comments.any(mark => marked.starts_with(mark))
    and not block_lookalikes.any(mark => marked.starts_with(mark))
}

// Returns where the next closer starts and ends.
fn find_closer(line: [u8], from: Size) -> (Size, Size)? {
  for at in from..line.size {
    if not closer_start.has(line[at]) { continue }
    if closers.first_where(closer => line[at..].starts_with(closer)) is some(found) {
      return (at, at + found.size)
    }
  }

  none
}

fn skip_marks(text: [u8]) -> Size {
  var at = text.skip(0, marks)
  while word_marks.first_where(mark => text[at..].starts_with(mark)) is some(found) {
    at = text.skip(at + found.size, marks)
  }

  at
}

// Removes the right side of a box that's drawn around a comment. Marks that touch the last word
// stay, so that "GPL-2.*" is a mistake and not a license.
fn without_border(text: [u8]) -> [u8] {
  last_word_end = (text.find_last_where(byte => not marks.has(byte)) else return []) + 1
  gap = text[last_word_end..].find_where(byte => byte.is_space()) else return text
  text[..last_word_end + gap]
}
