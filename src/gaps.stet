// License lines are joined with AND, so the text between two of them mustn't offer a choice.

import ./identifiers { Index }
import ./lines { Line, parse_line }
import ./marks { lead_of, without_signs_or_given_mark }
import ./prose { next_word }
import ./rows { Row }
import ./tokens { Place, sentence_end }

// The text after a license line.
pub data Gap {
  // Where its prose begins: at the line's pointer, or else after its last wrap.
  start: Place,

  // Where the line ends in its tag's own row. What was taken for a wrap, from here up to `start`,
  // may have been meant as prose.
  unwrapped_end: Place,

  // A guess at the prose's comment mark, which may be empty.
  mark: List<u8>,
}

// The gap after the license line that has its tag in `row`, behind `lead_in`, and stops at `end`.
pub fn Gap.after(row: Row, lead_in: Row, end: Place, previous: Gap?) -> Gap {
  mark = if not row.own_mark.is_empty() {
    row.own_mark
  } else if previous is some(gap) and gap.unwrapped_end == lead_in.marked.place {
    // This tag follows a pointer in another tag's row, so it has that one's mark.
    gap.mark
  } else {
    lead_of(lead_in.marked)
  }

  row_end = row.bare.end()
  Gap { start: end, unwrapped_end: if end.is_before(row_end) { end } else { row_end }, mark }
}

// Whether the gap offers a choice, and has no other mistake. It ends with `lead_in`, which is the
// text before the next tag in its row, and `above` has all of the rows before that. `last` is the
// last thing that was found, which is the gap's license line or a mistake after it.
pub fn Gap.is_unclear_choice(self, above: [Row], lead_in: Row, last: Line, index: Index) -> Bool {
  first = above.find_last_where(row => not @start.is_before(row.marked.place)) else 0
  is_offered = @offers_choice(above[first..], lead_in)
  parsed = parse_line(last, index) catch e {
    return is_offered and not @unwrapped_end.is_before(e.place)
  }

  // A line that only says "or alternatively:" has been read as more of the expression.
  is_offered
    or parsed.unknowns.any(
      unknown => is_alternatively(unknown.name) and @unwrapped_end.is_before(unknown.place)
    )
}

// The gap's mark is only a guess, so its prose is read both with that and without it.
fn Gap.offers_choice(self, earlier: [Row], lead_in: Row) -> Bool {
  @has_choice_word(earlier, lead_in, row => words_in(row.marked.text))
    or @has_choice_word(earlier, lead_in, row => unmarked_words(row, @mark))
}

// Whether the prose has the word "alternatively", or begins with "or".
fn Gap.has_choice_word(
  self,
  earlier: [Row],
  lead_in: Row,
  words_of: fn(Row) -> List<Text>,
) -> Bool {
  var words = List<Text>()
  for row in earlier {
    if row.part_from(@start) is some(prose) { words.append(words_of(prose)) }
  }

  words.append(words_of(lead_in))
  words.first() == "or" or words.any(word => is_alternatively(word))
}

fn unmarked_words(row: Row, mark: [u8]) -> List<Text> {
  if row.follows_mark { return words_in(row.marked.text) }
  words_in(without_signs_or_given_mark(row.marked, mark).text)
}

fn is_alternatively(word: Str) -> Bool {
  word.trim_chars(sentence_end).equals_no_case_ascii("alternatively")
}

// The words are in lower case, and have no punctuation.
fn words_in(text: [u8]) -> List<Text> {
  var words = List<Text>(), at = 0
  while next_word(text, at) is some((start, end)) {
    words.push(text[start..end].utf8_lossy().lower_ascii())
    at = end
  }

  words
}
