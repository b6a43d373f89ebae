// The patterns that say which files a declaration is about. Names and patterns needn't be UTF-8.

// `prefix` is the text before the first star, which is enough to rule out most names.
pub type Pattern { prefix: List<u8>, pieces: List<Piece> }

// `folders` is a `**/` at the start of a pattern or after a slash.
type Piece = byte(u8) | star | double_star | folders

// Returns none if the pattern is empty, or has three stars in a row.
pub fn Pattern.parse(written: [u8]) -> Pattern? {
  text = without_dot_slash(written)
  if text.is_empty() or text.contains("***") { return none }

  prefix = text[..text.find_or_end('*')]
  var pieces = List<Piece>(), at = prefix.size
  while at < text.size {
    (piece, size) = piece_at(text, at)
    pieces.push(piece)
    at += size
  }

  Pattern { prefix, pieces }
}

// Also returns how many bytes spell the piece.
fn piece_at(text: [u8], at: Size) -> (Piece, Size) {
  if text[at..].starts_with("**/") and (at == 0 or text[at - 1] == '/') { return (:folders, 3) }
  if text[at..].starts_with("**") { return (:double_star, 2) }
  if text[at] == '*' { (:star, 1) } else { (:byte(text[at]), 1) }
}

// Whether the pattern matches the whole name.
pub fn Pattern.matches(self, name: [u8]) -> Bool {
  rest = without_dot_slash(name).strip_prefix(@prefix) else return false
  covers(@pieces, rest)
}

fn without_dot_slash(path: [u8]) -> [u8] { path.strip_prefix("./") else path }

// This never backtracks, so it passes over the name at most once for each piece.
fn covers(pieces: [Piece], name: [u8]) -> Bool {
  // Whether the pieces so far match the name's first bytes, for each number of bytes.
  var can_end = List.filled(name.size + 1, false)
  can_end[0] = true
  for piece in pieces {
    advance(edit can_end, piece, name)
    if not can_end.has(true) { return false }
  }

  can_end[name.size]
}

// Turns the places where the piece could start into those where it could end.
fn advance(edit can_end: [Bool], piece: Piece, name: [u8]) {
  require can_end.size == name.size + 1

  // Whether a run that began earlier may take the byte before `end`.
  var is_open = false
  for end in 0..can_end.size {
    can_start = can_end[end]
    match piece {
      :byte(byte) => {
        can_end[end] = is_open and name[end - 1] == byte
        is_open = can_start
      }
      :star => {
        is_open = can_start or (is_open and name[end - 1] != '/')
        can_end[end] = is_open
      }
      :double_star => {
        is_open = can_start or is_open
        can_end[end] = is_open
      }
      :folders => {
        can_end[end] = can_start or (is_open and name[end - 1] == '/')
        is_open = can_start or is_open
      }
    }
  }
}
