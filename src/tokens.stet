// Splits the text of an expression into words and punctuation.

import unicode

// Where something is. Lines and columns count from 1, and a column counts bytes.
pub data Place { source: Source, line: Size, column: Size }

// A position in the caller's list of files or of declarations, which counts from 0.
pub type Source = file(Size) | declaration(Size)

// A `stray` is a byte that no expression has. It's left for the parser to report, so that the first
// mistake in a line is the one that's reported.
pub type Symbol = word | and_ | or_ | with_ | open | close | comma | stray

// A token's text is always printable ASCII.
pub data Token { symbol: Symbol, text: Text, place: Place }

pub const blank = ascii_set(" \t")
pub const word_start = ascii_set_where(c => c.is_letter() or c.is_digit())
pub const word_part = ascii_set_where(c => word_start.has(c) or c is '.' | '-' | '_' | ':')

// The punctuation that a word may have in it, and so takes with it at the end of a sentence.
pub const sentence_end = ascii_set(".:")

// The first two bytes of every space separator that isn't ASCII, in UTF-8.
const space_beginnings: List<[u8; 2]> = [
  [0xc2, 0xa0],
  [0xe1, 0x9a],
  [0xe2, 0x80],
  [0xe2, 0x81],
  [0xe3, 0x80],
]

// Each byte of each of Unicode's space separators becomes a plain space, so that no column moves.
pub fn with_plain_spaces(text: [u8]) -> List<u8> {
  var plain = copy text
  if text.is_ascii() { return plain }

  for beginning in space_beginnings {
    for at in text.find_all_bytes(beginning) {
      if text.decode_char(at) is some((c, size)) and unicode.category(c) is :space_separator {
        for inside in at..at + size { plain[inside] = ' ' }
      }
    }
  }

  plain
}

// `start` is the place of the text's first byte. With a `count`, only that many tokens are read.
pub fn split(text: [u8], start: Place, count: Int? = none) -> List<Token> {
  var tokens = List<Token>(), at = text.skip(0, blank)
  while at < text.size and count != tokens.size {
    end = token_end(text, at)
    spelling = printable(text[at..end])
    place = Place { ..start, column: start.column + at }
    tokens.push(Token { symbol: symbol_of(text[at..end]), text: spelling, place })
    at = text.skip(end, blank)
  }

  tokens
}

// A name in the table isn't in any file, so these tokens' places are dummies, not to be reported.
pub fn split_name(name: Str) -> List<Token> { split(name, Place.start_of(:file(0))) }

// Whether a header could use this text as a one-word name.
pub fn is_word(text: Str) -> Bool {
  not text.is_empty() and token_end(text.bytes, 0) == text.size and symbol_of(text.bytes) is :word
}

// Whether a header could use this text as an alias. It has to begin and end with a word, and have
// only single spaces.
pub fn is_name(text: Str) -> Bool {
  parts = split_name(text)
  parts.first()?.symbol == :word
    and parts.last()?.symbol == :word
    and parts.all(part => part.symbol is :word | :comma or part.is_operator())
    and text == text.words().list().join(" ")
}

pub fn Token.is_operator(self) -> Bool { @symbol is :and_ | :or_ | :with_ }

// Whether it's the last word of Debian's "with OpenSSL exception".
pub fn Token.is_exception_noun(self) -> Bool { @text.equals_no_case_ascii("exception") }

pub fn name_of(words: [Token]) -> Text { words.map(word => word.text).join(" ") }

// Spaces a name's text as `name_of` would its tokens.
pub fn respaced(name: Str) -> Text { name.replace(",", " , ").words().list().join(" ") }

pub fn Place.start_of(source: Source) -> Place { Place { source, line: 1, column: 1 } }

// Both places have to be in one file.
pub fn Place.is_before(self, other: Place) -> Bool { (@line, @column) < (other.line, other.column) }

// The place just after the token.
pub fn Token.end(self) -> Place { Place { ..@place, column: @place.column + @text.size } }

fn token_end(text: [u8], start: Size) -> Size {
  require start < text.size
  claim start < result <= text.size

  if not word_start.has(text[start]) { return start + 1 }
  end = text.skip(start + 1, word_part)

  // A plus belongs to a word only as its last character.
  is_plus = text.get(end) == '+' and text.skip(end + 1, word_part) == end + 1
  if is_plus { end + 1 } else { end }
}

pub fn symbol_of(token: [u8]) -> Symbol {
  if token.equals_no_case_ascii("and") { return :and_ }
  if token.equals_no_case_ascii("or") { return :or_ }
  if token.equals_no_case_ascii("with") { return :with_ }

  match token[0] {
    '(' => :open
    ')' => :close
    ',' => :comma
    first if word_start.has(first) => :word
    else => :stray
  }
}

// Escapes the bytes that would be invisible in a message, or would act on a terminal.
fn printable(bytes: [u8]) -> Text {
  var text = ""
  for byte in bytes {
    if byte is '!'..='~' { text.push(byte) } else { text.add("\\x{Int(byte).hex(2)}") }
  }

  text
}
