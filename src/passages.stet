// Text that knows where it is in its header, however it's cut.

import ./tokens { Place, Token }

// Some of a line's text, and the place of its first byte.
pub data Passage { text: [u8], place: Place }

// With a `count`, only that many tokens are read.
pub fn Passage.tokens(self, count: Int? = none) -> List<Token> {
  tokens.split(@text, @place, count)
}

pub fn Passage.place_at(self, offset: Size) -> Place {
  Place { ..@place, column: @place.column + offset }
}

// The place just after the passage.
pub fn Passage.end(self) -> Place { @place_at(@text.size) }

pub fn Passage.up_to(self, size: Size) -> Passage {
  Passage { ..self, text: @text.first_items(size) }
}

// The rest of the passage, from a place that's in it.
pub fn Passage.starting_at(self, place: Place) -> Passage {
  Passage { text: @text[place.column - @place.column..], place }
}

pub fn Passage.ending_at(self, place: Place) -> Passage { @up_to(place.column - @place.column) }
