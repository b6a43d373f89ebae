// Random text that several tests draw.

import random
import ./demo { tagged }

pub fn one_of(edit rng: random.Rng, texts: [Text]) -> Text { texts[rng.below(texts.size)] }

// All of Unicode's space separators.
pub const separators: List<Text> = (
  " \u{a0}\u{1680}\u{2000}\u{2001}\u{2002}\u{2003}\u{2004}\u{2005}"
    + "\u{2006}\u{2007}\u{2008}\u{2009}\u{200a}\u{202f}\u{205f}\u{3000}"
).char_list().map(c => "{c}")

// A header that may be right or wrong, or have no tag. Its only colons are those of tags.
pub fn random_header(edit rng: random.Rng) -> Text {
  tags: List<Text> = ["", "", "TAG", "License:", "licence:", "By Ann. TAG", "By Ann. License:"]
  words: List<Text> = [
    "ISC", "ISC", "Apache License 2.0", "with Classpath", "or", "Foo", "(see it)",
  ]
  opener = one_of(edit rng, ["// ", " * ", "/* ", "REM ", "C ", "⍝ ", "%> ", ""])
  closer = one_of(edit rng, ["", "", " ", " *", " */"])
  rows = List.filled_by(1 + rng.below(3), _ => {
    rest = List.filled_by(rng.below(3), _ => " {one_of(edit rng, words)}").join("")
    opener + one_of(edit rng, tags) + rest + closer
  })

  tagged(rows.join("\n"))
}

pub fn with_odd_spaces(text: Str, edit rng: random.Rng) -> Text {
  text.char_list().map(c => if c == ' ' { one_of(edit rng, separators) } else { "{c}" }).join("")
}
