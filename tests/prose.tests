// What the prose around license lines may say, and what it may not.

import random
import ./demo { answer }
import ./generators { one_of }

// How each line of a header begins and ends. The last three marks have to be learned.
const styles: List<(Text, Text)> = [
  ("// ", ""),
  ("#", "\r"),
  ("/* ", " */"),
  (" * ", "  *"),
  ("", ""),
  ("C     ", ""),
  ("000100* ", ""),
  ("⍝ ", ""),
]

data Drawn { header: Text, place: Text }

// Puts the lines in a comment. `place` is the line and column of their one "^", which is taken out.
fn commented(edit rng: random.Rng, lines: [Text]) -> Drawn {
  (opener, closer) = styles[rng.below(styles.size)]
  row = lines.find_where(line => line.has('^')) else panic("no line has a ^")
  Drawn {
    header: lines.map(line => "{opener}{line.replace("^", "")}{closer}").join("\n"),
    place: "{row + 1}:{opener.size + lines[row].find_or_end('^') + 1}",
  }
}

test "a known license after a License: in the middle of a line is refused" {
  expect answer("// TAG MIT\n// Portions copyright 2019. License: GPL-2.0{each("", ".")}")
    == "misplaced_tag 2:29"
  expect answer("<?php // License: (MIT or ISC)\n// TAG Apache-2.0") == "misplaced_tag 1:10"
}

expect answer("// TAG MIT\n// Full text of the license: https://example.org/mit") == "MIT"

// A header that's under ISC, and has this text on some line after "License:".
fn with_plain_tag(edit rng: random.Rng, lead_in: Str, text: Str) -> Drawn {
  tag = one_of(edit rng, ["License:", "licence:", "LICENSE :"])
  line = "{lead_in}^{tag}{one_of(edit rng, ["", " ", "\t ", " (", "( ("])}{text}"
  layouts: List<List<Text>> = [
    ["TAG ISC", line],
    ["TAG ISC", "or ISC", line],
    ["TAG ISC", "", line, "Thanks."],
    [line, "TAG ISC"],
    ["{line} TAG ISC"],
  ]
  layout = rng.below(layouts.size)
  commented(edit rng, layouts[layout])
}

const lead_ins: List<Text> = [
  "Copyright Ann. ",
  "Copyright 2019.",
  "Parser (",
  "<?php // ",
  "X-",
  "Ann\u{a0}",
  "The license: see below. ",
  "Sublicense: MIT, ",
]

test "a known name after a License: that isn't read is always located" (seed: Int) {
  var rng = random.new(seed)
  names: List<Text> = [
    "MIT",
    "expat",
    "MIT+",
    "GPL-2+",
    "Apache License 2.0",
    "apache \t LICENSE 2.0",
    "Classpath",
  ]
  endings: List<Text> = [
    "", ".", "...", ". Thanks", ")", ".)", ", mostly", " or Foo", " only", "/X11",
  ]
  for _ in 0..20 {
    lead_in = one_of(edit rng, lead_ins)
    text = one_of(edit rng, names) + one_of(edit rng, endings)
    drawn = with_plain_tag(edit rng, lead_in, text)
    expect answer(drawn.header) == "misplaced_tag {drawn.place}"
  }
}

test "with anything else after it, a License: in the middle of a line is prose" (seed: Int) {
  var rng = random.new(seed)
  others: List<Text> = [
    "",
    "see MIT",
    "MIT-like",
    "MIT.txt",
    "GPL-2.0.1",
    "Apache",
    "Apache License 3.0",
    `"MIT"`,
  ]
  for _ in 0..20 {
    (lead_in, text) = (one_of(edit rng, lead_ins), one_of(edit rng, others))
    expect answer(with_plain_tag(edit rng, lead_in, text).header) == "ISC"
  }
}

test "each misplaced tag is located, even if the header has no license line" {
  expect answer("// Ours. Licence: MIT. Theirs. License: ISC")
    == "misplaced_tag 1:10, misplaced_tag 1:32"
}

test "a tag isn't hidden by being taken for a comment mark" {
  expect answer("X-License: TAG MIT\nX-License: Expat") == "misplaced_tag 2:3"
}

test "a License: that's read as part of an expression only gives that line's mistake" {
  expect answer("// TAG MIT; License: ISC") == "bad_character 1:32"
  expect answer("// TAG MIT\n// or License: ISC") == "expected_operator 2:16"
}

test "prose that offers a choice between two license lines is refused" {
  expect answer("// TAG MIT\n// Alternatively, you may use this file under:\n// TAG GPL-2.0")
    == "unclear_choice 3:4"
  expect answer("// TAG MIT\n//\n// or\n//\n// TAG GPL-2.0") == "unclear_choice 5:4"
}

test "other prose, and prose after the last license line, offer no choice" {
  expect answer(
    "// TAG MIT\n//\n// The parser below, with or without changes, is under:\n// TAG ISC"
  ) == "ISC AND MIT"
  expect answer("// TAG MIT OR ISC\n//\n// Alternatively, ask the authors.") == "ISC OR MIT"
}

// A header that has MIT, these words and ISC. The last few words may be on the second tag's line.
fn with_words_between(edit rng: random.Rng, words: [Text]) -> Drawn {
  var text = one_of(edit rng, ["TAG MIT\n\n", "Alternatively:\nTAG MIT\nor Expat\n\n"])
  for word in words { text.add(word + one_of(edit rng, [" ", " ", "\n", "\n\n"])) }
  text.add(if text.ends_with("\n") { one_of(edit rng, ["^TAG", "^License:"]) } else { "^TAG" })
  text.add(one_of(edit rng, [" ISC", " ISC\n\nOr, alternatively, ask."]))
  lines = text.lines().map(line => "{line}")
  commented(edit rng, lines)
}

test "two license lines are joined with AND just if the words between them offer no choice" (
  seed: Int,
) {
  var rng = random.new(seed)
  ors: List<Text> = ["or", "OR", "Or,", "or:", "(or)", "-- or --", "—or—"]
  alternatives: List<Text> = [
    "alternatively", "Alternatively,", "(ALTERNATIVELY)", "alternatively...",
  ]
  others: List<Text> = [
    "under:", "this", "For", "Original", "Orçamento", "or_else", "alternative", "2019",
  ]
  for _ in 0..20 {
    words = List.filled_by(1 + rng.below(4), _ => one_of(edit rng, ors + alternatives + others))
    drawn = with_words_between(edit rng, words)
    is_choice = ors.has(words[0]) or words.any(word => alternatives.has(word))
    expect answer(drawn.header)
      == if is_choice { "unclear_choice {drawn.place}" } else { "ISC AND MIT" }
  }
}

test "a choice is seen on one line, outside a comment, and behind a learned mark" {
  expect answer("/* TAG MIT */ /* Alternatively: */ /* TAG ISC */") == "unclear_choice 1:60"
  expect answer("<!-- TAG MIT -->\nAlternatively:\n<!-- TAG ISC -->") == "unclear_choice 3:6"
  expect answer("C License: MIT\nC\nC or\nC TAG ISC") == "unclear_choice 4:3"
  expect answer("CTAG MIT\nCAlternatively\nCTAG ISC") == "unclear_choice 3:2"
  expect answer("A file. TAG MIT\nAlternatively:\nTAG ISC") == "unclear_choice 3:1"
}

test "an \"or\" in a wrapped expression, or later in the prose, isn't the prose's first word" {
  expect answer("// TAG MIT\n// or ISC\n// TAG Apache-2.0") == "Apache-2.0 AND (ISC OR MIT)"
  expect answer("// TAG MIT\n// Ann or Bob. TAG ISC") == "ISC AND MIT"
  expect answer("// Ann. TAG MIT\n//\n// Ann or Bob. TAG ISC") == "ISC AND MIT"
}

test "\"or alternatively\" between two license lines isn't an unknown license" {
  expect answer("// TAG MIT\n// or alternatively{each("", ":")}\n// TAG ISC")
    == "unclear_choice 3:4"
}

test "a mistake in the text between two license lines stands alone" {
  expect answer("// TAG MIT\n// or TAG ISC") == "unclear_wrap 2:4"
  expect answer("// TAG MIT\n// or\n// TAG ISC") == "expected_license 2:6"
  expect answer("// TAG MIT\n// or you may\n// alternatively use\n// TAG ISC")
    == "expected_operator 2:11"
  expect answer("// TAG MIT\n// Alternatively, License: Expat\n// TAG ISC") == "misplaced_tag 2:19"
}

test "an unclear choice is its line's one mistake, and hides none on the lines around it" {
  expect answer("// TAG (MIT\n// Alternatively:\n// TAG (ISC")
    == "unclosed_parenthesis 1:29, unclear_choice 3:4"
  expect answer("// TAG MIT\n// Alternatively:\n// TAG ISC\n// or TAG Expat")
    == "unclear_choice 3:4, unclear_wrap 4:4"
}
