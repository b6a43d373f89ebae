// The patterns that say which files a declaration is about. Names and patterns needn't be UTF-8.

// `prefix` is the text before the first star, which is enough to rule out most names.
pub type Pattern { prefix: List<u8>, pieces: List<Piece> }

// `folders` is a `**/` at the start of a pattern or after a slash.
type Piece = byte(u8) | star | double_star | folders

// Returns none if the pattern is empty, or has three stars in a row.
pub fn Pattern.parse(written: [u8]) -> Pattern? {
  text = without_dot_slash(written)
  if text.is_empty() or text.contains("***") { return none }

  prefix = text[..text.find_or_end('*')]
  var pieces = List<Piece>(), at = prefix.size
  while at < text.size {
    (piece, size) = piece_at(text, at)
    pieces.push(piece)
    at += size
  }

  Pattern { prefix, pieces }
}

// Also returns how many bytes spell the piece.
fn piece_at(text: [u8], at: Size) -> (Piece, Size) {
  if text[at..].starts_with("**/") and (at == 0 or text[at - 1] == '/') { return (:folders, 3) }
  if text[at..].starts_with("**") { return (:double_star, 2) }
  if text[at] == '*' { (:star, 1) } else { (:byte(text[at]), 1) }
}

// Whether the pattern matches the whole name.
pub fn Pattern.matches(self, name: [u8]) -> Bool {
  claim result == @describes(name)

  rest = without_dot_slash(name).strip_prefix(@prefix) else return false
  covers(@pieces, rest)
}

fn without_dot_slash(path: [u8]) -> [u8] { path.strip_prefix("./") else path }

// This never backtracks, so it passes over the name at most once for each piece.
fn covers(pieces: [Piece], name: [u8]) -> Bool {
  claim result == reaches(pieces, pieces.size, name, name.size)

  // Whether the pieces so far match the name's first bytes, for each number of bytes.
  var can_end = List.filled(name.size + 1, false)
  can_end[0] = true
  for done, piece in pieces {
    invariant every end in 0..=name.size { can_end[end] == reaches(pieces, done, name, end) }

    if not can_end.has(true) {
      proof dead_end(pieces, done, pieces.size, name)
      return false
    }

    advance(edit can_end, piece, name)
  }

  can_end[name.size]
}

// Turns the places where the piece could start into those where it could end.
fn advance(edit can_end: [Bool], piece: Piece, name: [u8]) {
  require can_end.size == name.size + 1
  claim every end in 0..=name.size {
    can_end[end] == any start in 0..=end { (old can_end)[start] and takes(piece, name, start, end) }
  }

  // Whether a run that began earlier may take the byte before `end`.
  var is_open = false
  for end in 0..can_end.size {
    invariant is_open == any start in 0..end {
      (old can_end)[start] and may_go_on(piece, name, start, end - 1)
    }

    can_start = can_end[end]
    match piece {
      :byte(byte) => {
        can_end[end] = is_open and name[end - 1] == byte
        is_open = can_start
      }
      :star => {
        is_open = can_start or (is_open and name[end - 1] != '/')
        can_end[end] = is_open
      }
      :double_star => {
        is_open = can_start or is_open
        can_end[end] = is_open
      }
      :folders => {
        can_end[end] = can_start or (is_open and name[end - 1] == '/')
        is_open = can_start or is_open
      }
    }
  }
}

// What a pattern means, for the claims above.

pub spec fn Pattern.describes(self, name: [u8]) -> Bool {
  rest = (name.strip_prefix("./") else name).strip_prefix(@prefix) else return false
  reaches(@pieces, @pieces.size, rest, rest.size)
}

// Whether the name up to `end` can be cut into one run for each of the first `count` pieces.
spec fn reaches(pieces: [Piece], count: Int, name: [u8], end: Int) -> Bool {
  decreases max(count, 0)

  last = pieces.get(count - 1) else return end == 0
  any start in 0..=end {
    reaches(pieces, count - 1, name, start) and takes(last, name, start, end)
  }
}

spec fn takes(piece: Piece, name: [u8], start: Int, end: Int) -> Bool {
  match piece {
    :byte(byte) => end == start + 1 and name.get(start) == byte
    :star => every at in start..end { name.get(at) != '/' }
    :double_star => true
    :folders => end == start or name.get(end - 1) == '/'
  }
}

// Whether the piece could take a longer run that begins with this one.
spec fn may_go_on(piece: Piece, name: [u8], start: Int, end: Int) -> Bool {
  match piece {
    :byte(_) => end == start
    :star => takes(piece, name, start, end)
    :double_star | :folders => true
  }
}

// If the first pieces can't end anywhere, then more of them can't either.
proof fn dead_end(pieces: [Piece], first: Int, more: Int, name: [u8]) {
  require 0 <= first <= more <= pieces.size
  require every end in 0..=name.size { not reaches(pieces, first, name, end) }
  claim every end in 0..=name.size { not reaches(pieces, more, name, end) }

  if first < more { dead_end(pieces, first, more - 1, name) }
}
