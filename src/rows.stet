// Cuts a header into rows, and learns its own comment marks.
//
// No list of marks has every language's. So whatever leads a line that has SPDX's tag further on,
// like Fortran's "C", is taken to be a mark on the header's other lines too. That's only a guess,
// so a row has its text both with that mark and without it.

import ./comments { Ending, Piece }
import ./marks { lead_of, without_any_lead, without_border }
import ./passages { Passage }
import ./tags { plain_tags, tag_in }
import ./tokens { Place }

// A line, or the part of one up to the end of a comment, without the listed marks around it.
pub data Row {
  marked: Passage,

  // The same, without the header's own mark. A row keeps that if its tag can be seen behind it.
  bare: Passage,

  // The mark that was learned from this row, as `lead_of` gives it. It's usually empty.
  own_mark: List<u8>,

  // These are its piece's, and take no account of a learned mark.
  ending_before: Ending,
  follows_mark: Bool,
}

pub fn rows_of(header: [u8], file: Size) -> List<Row> {
  pieces = comments.pieces(header, file)
  var rows = pieces.map(piece => Row.new(piece))
  var learned = Set<List<u8>>()
  for row in rows {
    if not row.own_mark.is_empty() { learned.add(row.own_mark) }
  }

  if learned.is_empty() { return rows }

  // The border comes off last. In "C License :", the colon looks like one until the "C" has gone.
  for at, piece in pieces {
    marked = rows[at].marked
    if tag_in(marked.text) is none and learned.has(lead_of(marked)) {
      rows[at].bare = without_border(piece.passage.starting_at(without_any_lead(marked).place))
    }
  }

  rows
}

fn Row.new(piece: Piece) -> Row {
  marked = without_border(piece.passage)
  Row {
    marked,
    bare: marked,
    own_mark: own_mark_in(marked),
    ending_before: piece.ending_before,
    follows_mark: piece.follows_mark,
  }
}

fn own_mark_in(passage: Passage) -> List<u8> {
  tag = tag_in(passage.text) else return []
  lead = lead_of(passage.up_to(tag.start))
  is_operator = tokens.split(lead, passage.place).any(token => token.is_operator())
  if is_operator or plain_tags.any(word => lead.starts_with(word)) { [] } else { lead }
}

// Whether a learned mark was stripped from it.
pub fn Row.has_learned_mark(self) -> Bool { @bare.place != @marked.place }

// A learned mark begins a comment, just as a listed one does.
pub fn Row.is_code(self) -> Bool { @ending_before.stops_expression and not @has_learned_mark() }

// What's left of the row once all of the header before the place has been read.
pub fn Row.part_from(self, place: Place) -> Row? {
  if not @bare.place.is_before(place) { return self }
  if not place.is_before(@bare.end()) { return none }

  rest = @bare.starting_at(place)
  Row { ..self, marked: rest, bare: rest }
}

// The place has to be in the bare text, or at its end.
pub fn Row.ending_at(self, place: Place) -> Row {
  Row { ..self, marked: @marked.ending_at(place), bare: @bare.ending_at(place) }
}

// The position of the row that the place is in.
pub fn row_at(rows: [Row], place: Place) -> Size {
  rows.partition_point(row => not place.is_before(row.marked.place)) - 1
}
