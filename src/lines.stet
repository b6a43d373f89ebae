// Finds the license lines in a file's header, and where each one's expression ends.

import ./aliases { with_whole_aliases }
import ./comments { Passage }
import ./encodings { has_wide_tag }
import ./identifiers { Index }
import ./mistakes { Mistake }
import ./parser { Parsed }
import ./pointers { Pointer, misplaced_pointer, pointer_before_tag, pointer_of }
import ./prose { is_alternatively, misplaced_tags, mistake_at_tag, offers_choice }
import ./rows { Row, row_at, rows_of }
import ./spelling { has_licenses_of }
import ./tags { lacks_colon, tag_in }
import ./tokens { Place, Token }
import ./wraps { follow_wraps }

// An expression has its tokens, including any that were wrapped, and the place where it should
// start.
pub type Line = expression(List<Token>, Place) | unreadable(Mistake)

pub fn parse_line(line: Line, index: Index) -> Parsed fails Mistake {
  claim if succeeds {
    line is :expression(spelled, start)
      and result == parser.parse(spelled, start, index)
      and has_licenses_of(result.expression, spelled, index.entries)
  }

  match line {
    :expression(all_tokens, start) => parser.parse(all_tokens, start, index)
    :unreadable(mistake) => fail mistake
  }
}

// The text after a license line.
type Gap {
  // The end of the tag's own passage, or the start of a pointer that's in it.
  line_end: Place,
  pointer: Place?,

  // The position of the passage that has the pointer, or else of the first after the expression.
  prose_start: Size,

  // The license line's own comment mark, which may be empty.
  mark: List<u8>,
}

pub fn license_lines(header: [u8], file: Size, index: Index) -> List<Line> {
  if has_wide_tag(header) {
    place = Place { source: :file(file), line: 1, column: 1 }
    return [:unreadable(Mistake { kind: :bad_encoding, place })]
  }

  var found = List<Line>(), last_gap: Gap? = none
  text = tokens.with_plain_spaces(header)
  var rows = rows_of(text, file), at = 0
  while at < rows.size {
    passage = rows[at].bare
    if lacks_colon(passage.text) {
      found.push(:unreadable(Mistake { kind: :missing_colon, place: passage.place }))
    } else if last_gap?.pointer is some(pointer) and passage.surrounds(pointer) {
      // From its pointer on, a passage is read like any other prose, so it may have more tags.
      rows[at].bare = passage.starting_at(pointer)
      rows[at].marked = rows[at].bare
      continue
    } else if tag_in(passage.text) is some(tag) {
      lead_in = rows[at].marked.ending_at(passage.up_to(tag.start).end())
      refuse_misplaced_tags(edit found, lead_in, index)

      is_choice = last_gap is some(gap)
        and is_unclear_choice(found[found.size - 1], gap, rows[..at], lead_in, index)
      if is_choice {
        found.push(:unreadable(mistake_at_tag(passage, tag, :unclear_choice)))
      }

      // A license line gives one mistake at most, but an unclear wrap is that of a later line.
      whole = whole_line(rows[at..], tag.end, index)
      if not is_choice or whole.line is :unreadable(_) { found.push(whole.line) }

      mark = if rows[at].own_mark.is_empty() {
        mark_before(lead_in, last_gap)
      } else {
        rows[at].own_mark
      }

      if whole.pointer is some(pointer)
          and misplaced_pointer(pointer, rows[at..], mark, index) is some(mistake) {
        found.push(:unreadable(mistake))
      }

      pointer = whole.pointer?.place
      line_end = if whole.size == 0 and pointer is some(end) { end } else { passage.end() }
      last_gap = Gap { line_end, pointer, prose_start: at + whole.size, mark }

      if whole.size == 0 { continue }
    } else if at >= (last_gap?.prose_start else 0) {
      refuse_misplaced_tags(edit found, rows[at].marked, index)
    }

    at += 1
  }

  found
}

// A tag that follows a pointer in another tag's passage has that one's comment mark.
fn mark_before(lead_in: Passage, last_gap: Gap?) -> List<u8> {
  if last_gap is some(gap) and gap.line_end == lead_in.place { gap.mark } else { lead_in.lead() }
}

// Whether the text between two license lines offers a choice, and has no other mistake. `last` is
// the last thing that was found, which is the first of those lines or a mistake after it.
// `earlier` and `lead_in` are all of the header before the second tag.
fn is_unclear_choice(last: Line, gap: Gap, earlier: [Row], lead_in: Passage, index: Index) -> Bool {
  is_offered =
    offers_choice(earlier[gap.prose_start..].map(row => row.marked) + [lead_in], gap.mark)
  parsed = parse_line(last, index) catch e {
    return is_offered and not gap.line_end.is_before(e.place)
  }

  // A line that only says "or alternatively:" has been read as more of the expression.
  is_offered
    or parsed.unknowns.any(
      unknown => is_alternatively(unknown.name) and gap.line_end.is_before(unknown.place)
    )
}

fn refuse_misplaced_tags(edit found: List<Line>, passage: Passage, index: Index) {
  for mistake in misplaced_tags(passage, index) { found.push(:unreadable(mistake)) }
}

// `size` counts the passages before the prose, which begins at the pointer if there's one.
type WholeLine { line: Line, size: Size, pointer: Pointer? = none }

// Reads the license line whose tag ends at `offset` in the first row.
fn whole_line(rows: [Row], offset: Size, index: Index) -> WholeLine {
  start = rows[0].bare.up_to(offset).end()
  if pointer_before_tag(rows[0], start, index) is some(pointer) {
    return ended_by(pointer, start, rows)
  }

  wrapped = follow_wraps(rows[0], start, rows[1..], index)
  if pointer_of(wrapped, rows, index) is some(pointer) { return ended_by(pointer, start, rows) }

  size = rows.size - wrapped.later.size
  if wrapped.unclear_rest(index) is some(token) {
    return WholeLine { line: unclear_wrap(token), size }
  }

  WholeLine { line: :expression(with_whole_aliases(wrapped.tokens, index), start), size }
}

fn ended_by(pointer: Pointer, start: Place, rows: [Row]) -> WholeLine {
  WholeLine {
    line: :expression(pointer.expression, start),
    size: row_at(rows, pointer.place),
    pointer,
  }
}

fn unclear_wrap(token: Token) -> Line {
  :unreadable(Mistake { kind: :unclear_wrap, place: token.place, found: token.text })
}
