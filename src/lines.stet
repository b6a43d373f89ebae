// Finds the license lines in a file's header, and where each one's expression ends.

import ./aliases { with_whole_aliases }
import ./comments { Passage, passage_at }
import ./encodings { has_wide_tag }
import ./identifiers { Index }
import ./mistakes { Mistake }
import ./operators { misplaced_operator }
import ./parser { Parsed }
import ./pointers { Pointer, pointer_before_tag, pointer_in }
import ./prose { is_alternatively, misplaced_tags, mistake_at_tag, offers_choice }
import ./spelling { has_licenses_of }
import ./tags { lacks_colon, plain_tags, tag_in }
import ./tokens { Place, Token }
import ./wraps {
  continues, doubtful_mark, is_known, may_be_in_alias, possible_rest, rest_before_tag,
}

// An expression has its tokens, including any that were wrapped, and the place where it should
// start.
pub type Line = expression(List<Token>, Place) | unreadable(Mistake)

pub fn parse_line(line: Line, index: Index) -> Parsed fails Mistake {
  claim if succeeds {
    line is :expression(spelled, start)
      and result == parser.parse(spelled, start, index)
      and has_licenses_of(result.expression, spelled, index.entries)
  }

  match line {
    :expression(all_tokens, start) => parser.parse(all_tokens, start, index)
    :unreadable(mistake) => fail mistake
  }
}

// The text after a license line.
type Gap {
  // The end of the tag's own passage, or the start of a pointer that's in it.
  line_end: Place,
  pointer: Place?,

  // The position of the passage that has the pointer, or else of the first after the expression.
  prose_start: Size,

  // The license line's own comment mark, which may be empty.
  mark: List<u8>,
}

pub fn license_lines(header: [u8], file: Size, index: Index) -> List<Line> {
  if has_wide_tag(header) {
    place = Place { source: :file(file), line: 1, column: 1 }
    return [:unreadable(Mistake { kind: :bad_encoding, place })]
  }

  var found = List<Line>(), last_gap: Gap? = none
  text = tokens.with_plain_spaces(header)
  var written = comments.passages(text, file)
  marks = written.map(passage => own_mark(passage))
  var passages = without_own_marks(written, marks), at = 0
  while at < passages.size {
    passage = passages[at]
    if lacks_colon(passage.text) {
      found.push(:unreadable(Mistake { kind: :missing_colon, place: passage.place }))
    } else if last_gap?.pointer is some(pointer) and passage.surrounds(pointer) {
      // From its pointer on, a passage is read like any other prose, so it may have more tags.
      passages[at] = passage.starting_at(pointer)
      written[at] = passages[at]
      continue
    } else if tag_in(passage.text) is some(tag) {
      lead_in = written[at].ending_at(passage.up_to(tag.start).end())
      refuse_misplaced_tags(edit found, lead_in, index)

      is_choice = last_gap is some(gap)
        and is_unclear_choice(found[found.size - 1], gap, written[..at], lead_in, index)
      if is_choice {
        found.push(:unreadable(mistake_at_tag(passage, tag, :unclear_choice)))
      }

      // A license line gives one mistake at most, but an unclear wrap is that of a later line.
      whole = whole_line(passages[at..], written[at..], tag.end, marks[at] else [], index)
      if not is_choice or whole.line is :unreadable(_) { found.push(whole.line) }

      mark = marks[at] else mark_before(lead_in, last_gap)
      if whole.pointer is some(pointer)
          and misplaced_operator(pointer, passages[at..], written[at..], mark, index)
            is some(mistake) {
        found.push(:unreadable(mistake))
      }

      pointer = whole.pointer?.place
      line_end = if whole.size == 0 and pointer is some(end) { end } else { passage.end() }
      last_gap = Gap { line_end, pointer, prose_start: at + whole.size, mark }

      if whole.size == 0 { continue }
    } else if at >= (last_gap?.prose_start else 0) {
      refuse_misplaced_tags(edit found, written[at], index)
    }

    at += 1
  }

  found
}

// A tag that follows a pointer in another tag's passage has that one's comment mark.
fn mark_before(lead_in: Passage, last_gap: Gap?) -> List<u8> {
  if last_gap is some(gap) and gap.line_end == lead_in.place { gap.mark } else { lead_in.lead() }
}

// Whether the text between two license lines offers a choice, and has no other mistake. `last` is
// the last thing that was found, which is the first of those lines or a mistake after it.
// `earlier` and `lead_in` are all of the header before the second tag.
fn is_unclear_choice(
  last: Line,
  gap: Gap,
  earlier: [Passage],
  lead_in: Passage,
  index: Index,
) -> Bool {
  is_offered = offers_choice(earlier[gap.prose_start..] + [lead_in], gap.mark)
  parsed = parse_line(last, index) catch e {
    return is_offered and not gap.line_end.is_before(e.place)
  }

  // A line that only says "or alternatively:" has been read as more of the expression.
  is_offered
    or parsed.unknowns.any(
      unknown => is_alternatively(unknown.name) and gap.line_end.is_before(unknown.place)
    )
}

fn refuse_misplaced_tags(edit found: List<Line>, passage: Passage, index: Index) {
  for mistake in misplaced_tags(passage, index) { found.push(:unreadable(mistake)) }
}

// Whatever leads a line that has SPDX's tag further on is taken to be this header's comment mark,
// and is stripped from its other lines. No list of marks has every language's.
fn without_own_marks(take passages: List<Passage>, marks: [List<u8>?]) -> List<Passage> {
  own_marks = Set.of(marks.filter_map(mark => mark))
  if own_marks.is_empty() { return passages }

  passages.map(passage => {
    is_marked = own_marks.has(passage.lead()) and tag_in(passage.text) is none
    if is_marked { passage.without_own_mark() } else { passage }
  })
}

fn own_mark(passage: Passage) -> List<u8>? {
  tag = try tag_in(passage.text)
  lead = passage.up_to(tag.start).lead()
  if tokens.split(lead, passage.place).any(token => token.is_operator()) { return none }
  if lead.is_empty() or plain_tags.any(word => lead.starts_with(word)) { none } else { lead }
}

// `size` counts the passages before the prose, which begins at the pointer if there's one.
type WholeLine { line: Line, size: Size, pointer: Pointer? = none }

// Reads from `offset` in the first passage, and goes on to the lines that it was wrapped onto.
// Stopping too soon could leave behind an exception or a choice, and still parse.
// `written` has the same passages, with the header's own marks still on.
fn whole_line(
  passages: [Passage],
  written: [Passage],
  offset: Size,
  mark: [u8],
  index: Index,
) -> WholeLine {
  start = Place { ..passages[0].place, column: passages[0].place.column + offset }
  first = passages[0].starting_at(start)
  if pointer_before_tag(first, index) is some(pointer) { return ended_by(pointer, start, written) }

  // `next` has the tokens of a comment's line that the expression didn't go on to.
  var all_tokens = first.tokens(), at = 1, unclear: Token? = none, next = List<Token>()
  while at < passages.size {
    passage = passages[at]
    if tag_in(passage.text) is some(tag) {
      lead_in = passage.up_to(tag.start)
      unclear = rest_before_tag(all_tokens, lead_in, mark, index)
      if not passage.is_code { next = lead_in.without_odd_mark(mark).tokens() }
      break
    }

    if written[at] != passage and doubtful_mark(all_tokens, written[at], index) is some(word) {
      unclear = word
      if not written[at].is_code { next = written[at].tokens() }
      break
    }

    more = passage.tokens()
    if passage.is_code or not continues(all_tokens, more, index) {
      unclear = possible_rest(all_tokens, passages[at..], mark, index)
      if not passage.is_code { next = with_word_below(more, passages[at + 1..]) }
      break
    }

    // Right under the mark "C", "CMIT" may be an unknown name, or the mark and MIT.
    is_glued = passage.place.column == passages[0].place.column and passage.starts_with_mark(mark)
    if is_glued and not is_known(more.first_items(1), index) {
      unclear = more[0]
      next = more
      break
    }

    all_tokens.append(more)
    at += 1
  }

  // Only now is it known whether a ", see" is inside an alias that was wrapped.
  if pointer_in(all_tokens, next, written, index) is some(pointer)
      and not may_be_in_alias(
        all_tokens,
        pointer.expression.size,
        passages[at..],
        written[at..],
        mark,
        index,
      ) {
    return ended_by(pointer, start, written)
  }

  if unclear is some(token) { return WholeLine { line: unclear_wrap(token), size: at } }
  WholeLine { line: :expression(with_whole_aliases(all_tokens, index), start), size: at }
}

// A pointer's parenthesis may have a line to itself.
fn with_word_below(take line: List<Token>, later: [Passage]) -> List<Token> {
  if line is [only]
      and only.symbol is :open
      and later.first() is some(below)
      and not below.is_code {
    line.append(tokens.split(below.text, below.place, 1))
  }

  line
}

fn ended_by(pointer: Pointer, start: Place, written: [Passage]) -> WholeLine {
  WholeLine {
    line: :expression(pointer.expression, start),
    size: passage_at(written, pointer.place),
    pointer,
  }
}

fn unclear_wrap(token: Token) -> Line {
  :unreadable(Mistake { kind: :unclear_wrap, place: token.place, found: token.text })
}
