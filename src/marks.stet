// Strips comment marks: those that are listed here, and those that can only be guessed at.

import ./passages { Passage }
import ./tags { awaits_colon }
import ./tokens { blank, word_part, word_start }

// A parenthesis isn't one of these, since an expression may begin or end with one.
pub const mark_signs = ascii_set_where(c => c.is_space() or `/*#;%!-<>{}[]'"=|.:@\~`.has(c))
pub const byte_order_mark = "\u{feff}"
const long_marks: List<Text> = ["(*", byte_order_mark]
const word_marks: List<Text> = ["rem", "dnl"]
const sign_end = ascii_set_where(c => word_start.has(c) or " \t(),".has(c))

// Returns where the text begins, after any listed marks and spaces.
pub fn skip_marks(text: [u8]) -> Size {
  var at = text.skip(0, mark_signs)
  while long_mark_size(text[at..]) is some(size) { at = text.skip(at + size, mark_signs) }
  at
}

fn long_mark_size(text: [u8]) -> Size? {
  if long_marks.first_where(mark => text.starts_with(mark)) is some(found) { return found.size }
  word_mark_size(text)
}

pub fn word_mark_size(text: [u8]) -> Size? {
  found = try word_marks.first_where(mark => text.first_items(mark.size).equals_no_case_ascii(mark))
  if found.size == text.size or blank.has(text[found.size]) { found.size } else { none }
}

// Removes the right side of a box that's drawn around a comment. Marks that touch the last word
// stay, so that "GPL-2.*" is a mistake and not a license. So does the colon of "License :".
pub fn without_border(passage: Passage) -> Passage {
  text = passage.text
  last_word_end =
    (text.find_last_where(byte => not mark_signs.has(byte)) else return passage.up_to(0)) + 1
  next = text.skip(last_word_end, blank)
  has_tag_colon = text.skip(next, ":") == next + 1 and awaits_colon(text[..last_word_end])
  end = if has_tag_colon { next + 1 } else { last_word_end }
  gap = text[end..].find_where(byte => byte.is_space()) else return passage
  passage.up_to(end + gap)
}

// A passage's lead is its first word or run of signs, which may be a mark that isn't listed, such
// as Fortran's "C" or COBOL's line number. This gives it in a form that would then be the same on
// each line. Every `mark` below is in that form, and an empty one matches nothing.
pub fn lead_of(passage: Passage) -> List<u8> {
  lead = passage.text[..lead_size(passage.text)].trim_chars(mark_signs)
  if lead.all(byte => byte.is_digit()) {
    List.filled(lead.size, u8('0'))
  } else {
    lead.lower_ascii()
  }
}

// The mark may be glued to a word, as in "CWITH".
pub fn starts_with_mark(passage: Passage, mark: [u8]) -> Bool {
  not mark.is_empty() and lead_of(passage.up_to(mark.size)) == mark
}

// For when the lead is taken to be a mark, whatever it is. It strips "Z" from "Z or ISC".
pub fn without_any_lead(passage: Passage) -> Passage {
  after_mark(passage, lead_size(passage.text))
}

// For when just one mark is suspected. Given "c", it strips that from "C or ISC" and "Cor ISC".
pub fn without_given_mark(passage: Passage, mark: [u8]) -> Passage {
  from passage

  if starts_with_mark(passage, mark) { after_mark(passage, mark.size) } else { passage }
}

// For when strange signs can only be a mark too, like the "⍝" in "⍝ or ISC".
pub fn without_signs_or_given_mark(passage: Passage, mark: [u8]) -> Passage {
  from passage

  if starts_with_word(passage.text) {
    without_given_mark(passage, mark)
  } else {
    without_any_lead(passage)
  }
}

// What follows a mark of this size, and any listed marks after it.
fn after_mark(passage: Passage, size: Size) -> Passage {
  passage.starting_at(passage.place_at(size + skip_marks(passage.text[size..])))
}

fn lead_size(text: [u8]) -> Size {
  if starts_with_word(text) { return text.skip(0, word_part) }
  text.find_in(sign_end) else text.size
}

fn starts_with_word(text: [u8]) -> Bool { text.first() is some(first) and word_start.has(first) }
