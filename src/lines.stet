// Finds the license lines in a file's header, and where each one's expression ends.

import ./aliases { with_whole_aliases }
import ./encodings { encoding_mistake }
import ./gaps { Gap }
import ./identifiers { Index }
import ./mistakes { Mistake }
import ./parser { Parsed }
import ./pointers { Pointer, misplaced_pointer, pointer_before_tag, pointer_of }
import ./prose { misplaced_tags, mistake_at_tag }
import ./rows { Row, rows_of }
import ./spelling { has_licenses_of }
import ./tags { Tag, lacks_colon, tag_in }
import ./tokens { Place, Token }
import ./wraps { follow_wraps }

// An expression has its tokens, including any that were wrapped, and the place where it should
// start.
pub type Line = expression(List<Token>, Place) | unreadable(Mistake)

pub fn parse_line(line: Line, index: Index) -> Parsed fails Mistake {
  claim if succeeds {
    line is :expression(spelled, start)
      and result == parser.parse(spelled, start, index)
      and has_licenses_of(result.expression, spelled, index.entries)
  }

  match line {
    :expression(all_tokens, start) => parser.parse(all_tokens, start, index)
    :unreadable(mistake) => fail mistake
  }
}

// The header's license lines and the mistakes around them, in order.
pub fn license_lines(header: [u8], file: Size, index: Index) -> List<Line> {
  if encoding_mistake(header, file) is some(mistake) { return [:unreadable(mistake)] }

  text = tokens.with_plain_spaces(header)
  rows = rows_of(text, file)
  var reader = Reader { rows, index }
  for at, row in rows { reader.read_row(row, rows[at + 1..]) }

  reader.found
}

// Goes through a header's rows once, from the top.
type Reader {
  rows: [Row],
  index: read Index,
  found: List<Line> = [],

  // The text after the last license line. All that's before its start has been read.
  gap: Gap? = none,
}

fn Reader.read_row(edit self, row: Row, later: [Row]) {
  if lacks_colon(row.bare.text) {
    @refuse(Mistake { kind: :missing_colon, place: row.bare.place })
    return
  }

  // From a pointer on, a row is prose again, so it may have more tags.
  while row.part_from(@gap?.start else row.bare.place) is some(unread) {
    tag = tag_in(unread.bare.text) else {
      @refuse_misplaced_tags(unread)
      return
    }

    @read_license_line(unread, tag, later)
  }
}

// Checks the prose before the tag, reads the line, and checks the prose after its pointer.
fn Reader.read_license_line(edit self, row: Row, tag: Tag, later: [Row]) {
  lead_in = row.ending_at(row.bare.place_at(tag.start))
  @refuse_misplaced_tags(lead_in)
  above = @rows[..@rows.size - later.size - 1]
  is_choice =
    @gap is some(gap) and gap.is_unclear_choice(above, lead_in, @found[@found.size - 1], @index)
  if is_choice { @refuse(mistake_at_tag(row.bare, tag, :unclear_choice)) }

  // A license line gives one mistake at most, but an unclear wrap is that of a later line.
  WholeLine { line, end, pointer } = @whole_line(row, row.bare.place_at(tag.end), later)
  if not is_choice or line is :unreadable(_) { @found.push(line) }

  next = Gap.after(row, lead_in, end, @gap)
  if pointer is some(found)
      and misplaced_pointer(found, @rows, next.mark, @index) is some(mistake) {
    @refuse(mistake)
  }

  @gap = next
}

// `end` is where the prose after the line begins, which is at its pointer if it has one.
type WholeLine { line: Line, end: Place, pointer: Pointer? = none }

// Reads the license line whose tag ends at `start`.
fn Reader.whole_line(self, row: Row, start: Place, later: [Row]) -> WholeLine {
  if pointer_before_tag(row, start, @index) is some(pointer) { return ended_by(pointer, start) }

  wrapped = follow_wraps(row, start, later, @index)
  if pointer_of(wrapped, @rows, @index) is some(pointer) { return ended_by(pointer, start) }

  line: Line = match wrapped.unclear_wrap(@index) {
    some(mistake) => :unreadable(mistake)
    none => :expression(with_whole_aliases(wrapped.tokens, @index), start)
  }

  WholeLine { line, end: wrapped.end }
}

fn ended_by(pointer: Pointer, start: Place) -> WholeLine {
  WholeLine { line: :expression(pointer.expression, start), end: pointer.place, pointer }
}

fn Reader.refuse_misplaced_tags(edit self, prose: Row) {
  for mistake in misplaced_tags(prose.marked, @index) { @refuse(mistake) }
}

fn Reader.refuse(edit self, take mistake: Mistake) { @found.push(:unreadable(mistake)) }
