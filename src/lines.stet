// Finds the license lines in a file's header, and where each one's expression ends.

import ./comments { Passage }
import ./identifiers { Index }
import ./mistakes { Mistake }
import ./prose { misplaced_tags }
import ./tags { lacks_colon, plain_tags, tag_in }
import ./tokens { Place, Token }
import ./wraps { continues, doubtful_mark, is_known, possible_rest, rest_before_tag }

// An expression has its tokens, including any that were wrapped, and the place where it should
// start.
pub type Line = expression(List<Token>, Place) | unreadable(Mistake)

pub fn license_lines(header: [u8], file: Size, index: Index) -> List<Line> {
  var found = List<Line>(), prose_start = 0
  written = comments.passages(header, file)
  passages = without_own_marks(written)
  for at, passage in passages {
    if lacks_colon(passage.text) {
      found.push(:unreadable(Mistake { kind: :missing_colon, place: passage.place }))
    } else if tag_in(passage.text) is some(tag) {
      refuse_misplaced_tags(edit found, passage.up_to(tag.start), index)
      (line, size) = whole_line(passages[at..], written[at..], tag.end, index)
      found.push(line)
      prose_start = at + size
    } else if at >= prose_start {
      refuse_misplaced_tags(edit found, written[at], index)
    }
  }

  found
}

fn refuse_misplaced_tags(edit found: List<Line>, passage: Passage, index: Index) {
  for mistake in misplaced_tags(passage, index) { found.push(:unreadable(mistake)) }
}

// Whatever leads a line that has SPDX's tag further on is taken to be this header's comment mark,
// and is stripped from its other lines. No list of marks has every language's.
fn without_own_marks(take passages: List<Passage>) -> List<Passage> {
  own_marks = Set.of(passages.filter_map(passage => own_mark(passage)))
  if own_marks.is_empty() { return passages }

  passages.map(passage => {
    is_marked = own_marks.has(passage.lead()) and tag_in(passage.text) is none
    if is_marked { passage.without_lead() } else { passage }
  })
}

fn own_mark(passage: Passage) -> List<u8>? {
  tag = try tag_in(passage.text)
  lead = passage.up_to(tag.start).lead()
  if tokens.split(lead, passage.place).any(token => token.is_operator()) { return none }
  if lead.is_empty() or plain_tags.any(word => lead.starts_with(word)) { none } else { lead }
}

// Reads from `offset` in the first passage, and goes on to the lines that it was wrapped onto.
// Stopping too soon could leave behind an exception or a choice, and still parse.
// `written` has the same passages, with the header's own marks still on.
// It also returns how many passages it read.
fn whole_line(passages: [Passage], written: [Passage], offset: Size, index: Index) -> (Line, Size) {
  start = Place { ..passages[0].place, column: passages[0].place.column + offset }
  mark = own_mark(passages[0]) else []
  var all_tokens = tokens.split(passages[0].text[offset..], start), at = 1
  while at < passages.size {
    passage = passages[at]
    if tag_in(passage.text) is some(tag) {
      rest = rest_before_tag(all_tokens, passage.up_to(tag.start), mark, index) else break
      return (unclear_wrap(rest), at)
    }

    if written[at] != passage and doubtful_mark(all_tokens, written[at], index) is some(word) {
      return (unclear_wrap(word), at)
    }

    more = passage.tokens()
    if passage.is_code or not continues(all_tokens, more, index) {
      rest = possible_rest(all_tokens, passages[at..], mark, index) else break
      return (unclear_wrap(rest), at)
    }

    // Right under the mark "C", "CMIT" may be an unknown name, or the mark and MIT.
    is_glued = passage.place.column == passages[0].place.column and passage.starts_with_mark(mark)
    if is_glued and not is_known(more.first_items(1), index) { return (unclear_wrap(more[0]), at) }

    all_tokens.append(more)
    at += 1
  }

  (:expression(all_tokens, start), at)
}

fn unclear_wrap(token: Token) -> Line {
  :unreadable(Mistake { kind: :unclear_wrap, place: token.place, found: token.text })
}
