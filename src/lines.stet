// Finds the license lines in a file's header, and where each one's expression ends.

import ./aliases { with_whole_aliases }
import ./comments { Passage }
import ./identifiers { Index }
import ./mistakes { Mistake }
import ./parser { Parsed }
import ./prose { is_alternatively, misplaced_tags, mistake_at_tag, offers_choice }
import ./spelling { has_licenses_of }
import ./tags { lacks_colon, plain_tags, tag_in }
import ./tokens { Place, Token }
import ./wraps { continues, doubtful_mark, is_known, possible_rest, rest_before_tag }

// An expression has its tokens, including any that were wrapped, and the place where it should
// start.
pub type Line = expression(List<Token>, Place) | unreadable(Mistake)

pub fn parse_line(line: Line, index: Index) -> Parsed fails Mistake {
  claim if succeeds {
    line is :expression(spelled, start)
      and result == parser.parse(spelled, start, index)
      and has_licenses_of(result.expression, spelled, index.entries)
  }

  match line {
    :expression(all_tokens, start) => parser.parse(all_tokens, start, index)
    :unreadable(mistake) => fail mistake
  }
}

// The text after a license line's tag, as positions in the header's passages.
type Gap {
  // The first passage after the tag's own, and the first after any that the expression was wrapped
  // onto.
  start: Size,
  prose_start: Size,

  // The license line's own comment mark, which may be empty.
  mark: List<u8>,
}

pub fn license_lines(header: [u8], file: Size, index: Index) -> List<Line> {
  var found = List<Line>(), last_gap: Gap? = none
  written = comments.passages(header, file)
  passages = without_own_marks(written)
  for at, passage in passages {
    if lacks_colon(passage.text) {
      found.push(:unreadable(Mistake { kind: :missing_colon, place: passage.place }))
    } else if tag_in(passage.text) is some(tag) {
      lead_in = written[at].up_to(written[at].text.size - passage.text.size + tag.start)
      refuse_misplaced_tags(edit found, lead_in, index)

      is_choice = last_gap is some(gap)
        and is_unclear_choice(found[found.size - 1], gap, written[gap.start..at] + [lead_in], index)
      if is_choice {
        found.push(:unreadable(mistake_at_tag(passage, tag, :unclear_choice)))
      }

      // A license line gives one mistake at most, but an unclear wrap is that of a later line.
      (line, size) = whole_line(passages[at..], written[at..], tag.end, index)
      if not is_choice or line is :unreadable(_) { found.push(line) }
      last_gap = Gap { start: at + 1, prose_start: at + size, mark: lead_in.lead() }
    } else if at >= (last_gap?.prose_start else 0) {
      refuse_misplaced_tags(edit found, written[at], index)
    }
  }

  found
}

// Whether the text between two license lines offers a choice, and has no other mistake. `last` is
// the last thing that was found, which is the first of those lines or a mistake after it.
fn is_unclear_choice(last: Line, gap: Gap, between: [Passage], index: Index) -> Bool {
  is_offered = offers_choice(between[gap.prose_start - gap.start..], gap.mark)
  parsed = parse_line(last, index) catch e {
    return is_offered and e.place.is_before(between[0].place)
  }

  // A line that only says "or alternatively:" has been read as more of the expression.
  is_offered
    or parsed.unknowns.any(
      unknown => is_alternatively(unknown.name) and not unknown.place.is_before(between[0].place)
    )
}

fn refuse_misplaced_tags(edit found: List<Line>, passage: Passage, index: Index) {
  for mistake in misplaced_tags(passage, index) { found.push(:unreadable(mistake)) }
}

// Whatever leads a line that has SPDX's tag further on is taken to be this header's comment mark,
// and is stripped from its other lines. No list of marks has every language's.
fn without_own_marks(take passages: List<Passage>) -> List<Passage> {
  own_marks = Set.of(passages.filter_map(passage => own_mark(passage)))
  if own_marks.is_empty() { return passages }

  passages.map(passage => {
    is_marked = own_marks.has(passage.lead()) and tag_in(passage.text) is none
    if is_marked { passage.without_lead() } else { passage }
  })
}

fn own_mark(passage: Passage) -> List<u8>? {
  tag = try tag_in(passage.text)
  lead = passage.up_to(tag.start).lead()
  if tokens.split(lead, passage.place).any(token => token.is_operator()) { return none }
  if lead.is_empty() or plain_tags.any(word => lead.starts_with(word)) { none } else { lead }
}

// Reads from `offset` in the first passage, and goes on to the lines that it was wrapped onto.
// Stopping too soon could leave behind an exception or a choice, and still parse.
// `written` has the same passages, with the header's own marks still on.
// It also returns how many passages it read.
fn whole_line(passages: [Passage], written: [Passage], offset: Size, index: Index) -> (Line, Size) {
  start = Place { ..passages[0].place, column: passages[0].place.column + offset }
  mark = own_mark(passages[0]) else []
  var all_tokens = tokens.split(passages[0].text[offset..], start), at = 1
  while at < passages.size {
    passage = passages[at]
    if tag_in(passage.text) is some(tag) {
      rest = rest_before_tag(all_tokens, passage.up_to(tag.start), mark, index) else break
      return (unclear_wrap(rest), at)
    }

    if written[at] != passage and doubtful_mark(all_tokens, written[at], index) is some(word) {
      return (unclear_wrap(word), at)
    }

    more = passage.tokens()
    if passage.is_code or not continues(all_tokens, more, index) {
      rest = possible_rest(all_tokens, passages[at..], mark, index) else break
      return (unclear_wrap(rest), at)
    }

    // Right under the mark "C", "CMIT" may be an unknown name, or the mark and MIT.
    is_glued = passage.place.column == passages[0].place.column and passage.starts_with_mark(mark)
    if is_glued and not is_known(more.first_items(1), index) { return (unclear_wrap(more[0]), at) }

    all_tokens.append(more)
    at += 1
  }

  (:expression(with_whole_aliases(all_tokens, index), start), at)
}

fn unclear_wrap(token: Token) -> Line {
  :unreadable(Mistake { kind: :unclear_wrap, place: token.place, found: token.text })
}
