// Compares `normalize` with a model that shares no code with it. The model writes headers as people
// do, knows what it meant by each, and has its own reader for the answer.

import random
import ../licexpr { File, Problem, Release, normalize }
import ../src/declarations { Declaration }
import ../src/identifiers { Alias, Table }
import ../src/tokens { Source }
import ./generators { one_of }

const entries = Table {
  licenses: ["MIT", "MIT-0", "Apache-2.0", "GPL-2.0-only"],
  exceptions: ["Classpath-exception-2.0"],
  aliases: [
    Alias { old: "Expat", current: "MIT" },
    Alias { old: "MIT No Attribution", current: "MIT-0" },
    Alias { old: "Apache License 2.0", current: "Apache-2.0" },
    Alias { old: "Apache License, Version 2.0", current: "Apache-2.0" },
    Alias { old: "Apache License, Version 2.0 or later", current: "Apache-2.0+" },
    Alias { old: "Apache-2.0 or any later version", current: "Apache-2.0+" },
    Alias { old: "Expat with no credit", current: "MIT-0" },
    Alias { old: "Expat, see the waiver", current: "MIT-0" },
    Alias { old: "Class and Library Path", current: "Classpath-exception-2.0" },
    Alias { old: "GPL-2", current: "GPL-2.0-only" },
    Alias { old: "Classpath", current: "Classpath-exception-2.0" },
    Alias { old: "GNU Classpath", current: "Classpath-exception-2.0" },
    Alias { old: "GPL-2 CE", current: "GPL-2.0-only WITH Classpath-exception-2.0" },
  ],
}

// Each row has the ways to spell one license, and begins with the one that a release has to use.
const spellings: List<List<Text>> = [
  ["MIT", "mit", "Expat"],
  ["MIT-0", "MIT No Attribution", "Expat WITH no credit", "Expat, See the waiver"],
  ["Apache-2.0", "Apache License 2.0", "APACHE license 2.0", "Apache License , version 2.0"],
  [
    "Apache-2.0+",
    "apache-2.0+",
    "Apache License,Version 2.0 OR later",
    "Apache-2.0 or any later version",
  ],
  ["GPL-2.0-only", "GPL-2"],
  [
    "GPL-2.0-only WITH Classpath-exception-2.0",
    "GPL-2 with Classpath exception",
    "gpl-2 With GNU Classpath Exception",
    "GPL-2 with Class and Library Path exception",
    "GPL-2 CE",
  ],
  ["GPL-2.0-only WITH Claspath", "GPL-2 with Claspath exception"],
  ["Expat+"],
]

const unknown_names: List<Text> = ["Claspath", "Expat+"]

// For each set of those licenses, whether it satisfies an expression.
type Truth = List<Bool>

fn truth_of_row(row: Int) -> Truth {
  List.filled_by(1 << spellings.size, set => ((set >> row) & 1) == 1)
}

fn joined_truth(is_and: Bool, parts: [Truth]) -> Truth {
  List.filled_by(parts[0].size, set => {
    if is_and { parts.all(part => part[set]) } else { parts.any(part => part[set]) }
  })
}

data Phrase { text: Text, truth: Truth }

// From the loosest to the tightest.
const operators: List<List<Text>> = [[", and", ", or", " , AND"], [" or", " OR"], [" and", " AND"]]

// `level` is a position in `operators`, and `depth` is how many more parentheses may be nested.
fn random_phrase(edit rng: random.Rng, level: Int, depth: Int) -> Phrase {
  if level == operators.size { return random_operand(edit rng, depth) }

  count = if rng.below(3) == 0 { 2 + rng.below(2) } else { 1 }
  parts = List.filled_by(count, _ => random_phrase(edit rng, level + 1, depth))
  operator = one_of(edit rng, operators[level])
  Phrase {
    text: parts.map(part => part.text).join("{operator} "),
    truth: joined_truth(operator.lower_ascii().ends_with("and"), parts.map(part => part.truth)),
  }
}

fn random_operand(edit rng: random.Rng, depth: Int) -> Phrase {
  if depth > 0 and rng.below(5) == 0 {
    inner = random_phrase(edit rng, 0, depth - 1)
    gap = one_of(edit rng, ["", " "])
    return Phrase { text: "({gap}{inner.text}{gap})", truth: inner.truth }
  }

  row = rng.below(spellings.size)
  Phrase { text: one_of(edit rng, spellings[row]), truth: truth_of_row(row) }
}

// How a comment opens, goes on to another line, and closes.
const styles: List<(Text, Text, Text)> = [
  ("// ", "\n// ", ""),
  ("# ", "\r\n#\t", ""),
  ("/* ", "\n * ", " */"),
  ("/* ", " */\n/* ", " */"),
  ("(* ", "  *\r * ", "\n *)"),
  ("<!-- ", "\n", " -->"),
  ("REM ", "\nREM ", ""),
  ("Rem ", "\nrem\t", ""),
  ("C     ", "\nc     ", ""),
  ("000100* ", "\n000200* ", ""),
  ("@c ", "\n@c ", ""),
  ("NB. ", "\nNB. ", ""),
  ("⍝", "\n⍝", ""),
  ("''' ", "\n''' ", ""),
  ("%> ", "\n%> ", ""),
]

// Any gap between two words may become a line break.
fn with_breaks(text: Str, edit rng: random.Rng) -> Text {
  var broken = ""
  for c in text.chars {
    broken.push_char(if c == ' ' and rng.below(3) == 0 { '\n' } else { c })
  }

  broken
}

// Its words may begin an alias, but never finish one. A "^" marks its first misplaced operator.
fn random_pointer(edit rng: random.Rng) -> Text {
  choices: List<Text> = [
    "the", "LICENSE.", "or", "AND", "With", "MIT-0", "Classpath", "exception", "(", ")", ", see",
    "a/b#©", ",", "—", "Apache License 2.0", "Orçamento", "MIT.txt",
  ]
  opener = with_breaks(one_of(edit rng, [",", ", ", " , ", "(", " (", " ( "]), edit rng)
  prose = List.filled_by(rng.below(8), _ => " {one_of(edit rng, choices)}").join("")
  var pieces = with_breaks(prose, edit rng).replace("\n", " \n ").split(' ').map(piece => "{piece}")
  if misplaced_operator(pieces, opener.has('(')) is some(at) { pieces[at] = "^{pieces[at]}" }

  opener + one_of(edit rng, ["see", "See", "SEE:"]) + pieces.join(" ").replace(" \n ", "\n")
}

// Each piece after a pointer's "see" is a word, a sign or a line break.
fn misplaced_operator(pieces: [Text], has_parenthesis: Bool) -> Size? {
  positions = List.filled_by(pieces.size, at => at)
  matching = positions.find_where(at => {
    has_parenthesis
      and pieces[..at + 1].count(piece => piece == ")") > pieces[..at].count(piece => piece == "(")
  })

  end = matching else pieces.find_where(piece => piece == "," or piece == "\n") else pieces.size
  positions.find_where(at => {
    is_first = end < at
      and not pieces[end..at].join("").bytes.any(byte => byte.is_letter() or byte.is_digit())
    later = pieces[at + 1..].filter(piece => piece != "\n" and piece != "(")
    next = later.get(if later.first() == "the" { 1 } else { 0 }) else ""
    pieces[at] is "or" | "AND" | "With" and (is_first or next is "MIT-0" | "Classpath" | "Apache")
  })
}

// Half of these have a pointer, with no misplaced operator.
fn as_header(phrase: Str, edit rng: random.Rng) -> Text {
  var pointer = if rng.below(2) == 0 { "" } else { random_pointer(edit rng) }
  while pointer.has('^') { pointer = random_pointer(edit rng) }

  with_pointer(phrase, pointer, edit rng)
}

fn with_pointer(phrase: Str, pointer: Str, edit rng: random.Rng) -> Text {
  (opener, line_break, closer) = styles[rng.below(styles.size)]
  line = "SPDX-License-Identifier: {with_breaks(phrase, edit rng)}{pointer}"
  text = "Copyright Ann\n{line}\nRedistribution and use are allowed."
  "{opener}{text.replace("\n", line_break)}{closer}\nint main;\n"
}

// Reads only what a release may write: current identifiers, and parentheses around inner groups.
fn truth_of(written: Str) -> Truth {
  if spellings.find_where(row => row[0] == written) is some(row) { return truth_of_row(row) }

  needs = outer_parts(written, " AND ")
  options = outer_parts(written, " OR ")
  if (needs.size > 1) == (options.size > 1) { panic("this isn't a license or one kind of group") }
  parts = if needs.size > 1 { needs } else { options }
  joined_truth(needs.size > 1, parts.map(part => truth_of(without_parentheses(part))))
}

fn without_parentheses(part: Str) -> Str {
  if part.starts_with("(") and part.ends_with(")") { part[1..part.size - 1] } else { part }
}

// Splits the text at each separator that's outside all parentheses.
fn outer_parts(text: Str, separator: Str) -> List<Text> {
  var parts = List<Text>(), pending = ""
  for piece in text.split_text(separator) {
    pending.add(piece)
    if pending.count("(") == pending.count(")") {
      parts.push(replace(edit pending, ""))
    } else {
      pending.add(separator)
    }
  }

  if not pending.is_empty() { panic("the parentheses don't match") }
  parts
}

// Each use of an unknown name, with its file, line and column.
fn unknowns_in(headers: [Text]) -> List<(Text, Source, Int, Int)> {
  var found = List<(Text, Source, Int, Int)>()
  for file, header in headers {
    for row, line in header.replace("\r\n", "\n").replace("\r", "\n").lines() {
      for at in 0..line.size {
        name = unknown_names.first_where(name => line.bytes[at..].starts_with(name)) else continue
        found.push((name, :file(file), row + 1, at + 1))
      }
    }
  }

  found
}

fn flags_of(release: Release) -> List<(Text, Source, Int, Int)> {
  release.unknowns.map(
    use => (use.name, use.place.source, Int(use.place.line), Int(use.place.column))
  )
}

fn release_of(headers: [Text]) -> Release {
  normalize(headers.map(header => File { header: header.bytes }), entries)
}

data Project { headers: List<Text>, truths: List<Truth> }

fn random_projects(seed: Int) -> List<Project> {
  var rng = random.new(seed)
  List.filled_by(5, _ => {
    phrases = List.filled_by(1 + rng.below(4), _ => random_phrase(edit rng, 0, 2))
    Project {
      headers: phrases.map(phrase => as_header(phrase.text, edit rng)),
      truths: phrases.map(phrase => phrase.truth),
    }
  })
}

test "a release means what the headers' authors did" (seed: Int) {
  for project in random_projects(seed) {
    expect truth_of(release_of(project.headers).expression) == joined_truth(true, project.truths)

    // Among other files, a part that was misread might be absorbed.
    for file, header in project.headers {
      expect truth_of(release_of([header]).expression) == project.truths[file]
    }
  }
}

test "the terms make up the expression, and name just the files that need them" (seed: Int) {
  for project in random_projects(seed) {
    release = release_of(project.headers)
    parts = outer_parts(release.expression, " AND ")
    expect release.terms.map(term => term.expression)
      == if parts.size == 1 { parts } else { parts.map(part => "{without_parentheses(part)}") }

    for term in release.terms {
      truth = truth_of(term.expression)
      needing = List
        .filled_by(project.truths.size, file => file)
        .filter(file => joined_truth(true, [project.truths[file], truth]) == project.truths[file])
      expect not term.files.is_empty()
      expect term.files.map(file => Int(file)) == needing
    }
  }
}

test "the account has each file as a release of that file alone would be written" (seed: Int) {
  for project in random_projects(seed) {
    written = release_of(project.headers).account.map(entry => entry.expression)
    expect written.map(text => truth_of(text)) == project.truths
    expect written == project.headers.map(header => release_of([header]).expression)
  }
}

test "just the unknown names are flagged, each at its place" (seed: Int) {
  for project in random_projects(seed) {
    expect flags_of(release_of(project.headers)) == unknowns_in(project.headers)
  }
}

test "the order of the files doesn't change the expression" (seed: Int) {
  var rng = random.new(seed)
  for project in random_projects(seed) {
    var shuffled = copy project.headers
    rng.shuffle(edit shuffled)
    expect release_of(shuffled).expression == release_of(project.headers).expression
  }
}

test "a header is refused just if an operator is misplaced after its pointer" (seed: Int) {
  var rng = random.new(seed)
  for _ in 0..20 {
    phrase = random_phrase(edit rng, 0, 1)
    pointer = random_pointer(edit rng)
    (before, after) = with_pointer(phrase.text, pointer, edit rng).cut('^')
    release = release_of(["{before}{after else ""}"]) catch :bad_headers(found) {
      rows = before.replace("\r\n", "\n").replace("\r", "\n").split('\n').map(row => Int(row.size))
      expect after is not none
      expect found.map(one => ("{one.kind.name}", Int(one.place.line), Int(one.place.column)))
        == [("misplaced_pointer", rows.size, rows[rows.size - 1] + 1)]
      continue
    }

    expect after is none
    expect truth_of(release.expression) == phrase.truth
  }
}

// An odd header may be refused, but it must never be given another meaning.
fn is_misread(header: Text, meant: Truth) -> Bool {
  release = release_of([header]) catch Problem(problem) { return problem is not :bad_headers(_) }
  truth_of(release.expression) != meant
}

// Each way to cut the phrase in two at a gap between words.
fn halves(phrase: Phrase) -> List<(Text, Text)> {
  words = phrase.text.words().list()
  List.filled_by(words.size - 1, at => (words[..at + 1].join(" "), words[at + 1..].join(" ")))
}

test "no margin of comment signs changes what a wrapped expression means" (seed: Int) {
  var rng = random.new(seed)
  signs: List<Text> = ["/", "*", "#", "%", "-", "--", ">", "|", "=", "@", "]]", "'''", " "]
  phrase = random_phrase(edit rng, 0, 1)
  for (first, rest) in halves(phrase) {
    margin = List.filled_by(1 + rng.below(4), _ => one_of(edit rng, signs)).join("")
    expect not is_misread("{margin} License: {first}\n{margin} {rest}", phrase.truth)
  }
}

test "no missing, glued or foreign mark changes what a wrapped expression means" (seed: Int) {
  var rng = random.new(seed)
  margins: List<(Text, Text)> = [
    ("# ", ""),
    ("-- ", "    "),
    ("// ", "//\u{a0}"),
    ("// ", "//\u{200b}"),
    ("# ", "⍝ "),
    ("C", "C"),
    ("C ", "c"),
    ("NB. ", "NB."),
    ("000100 ", "000200"),
  ]
  phrase = random_phrase(edit rng, 0, 1)
  for (first, rest) in halves(phrase) {
    (mark, next) = margins[rng.below(margins.size)]
    wrapped = rest.replace(" ", one_of(edit rng, [" ", "\n{next}"]))
    header = "{mark}SPDX-License-Identifier: {first}\n{next}{wrapped}"
    expect not is_misread(header, phrase.truth)
  }
}

test "repeating the tag after an operator doesn't change what an expression means" (seed: Int) {
  var rng = random.new(seed)
  tag = "SPDX-License-Identifier:"
  phrase = random_phrase(edit rng, 0, 1)
  for (first, rest) in halves(phrase) {
    (opener, line_break, closer) = styles[rng.below(styles.size)]
    operator = one_of(edit rng, ["or ", "OR ", "and ", "AND "])
    tagged = rest.replace(operator, "{operator}{tag} ")
    expect not is_misread("{opener}{tag} {first}{line_break}{tagged}{closer}", phrase.truth)
  }
}

test "prose before the tag doesn't change what an expression means, whatever its first word" (
  seed: Int,
) {
  var rng = random.new(seed)
  phrase = random_phrase(edit rng, 0, 1)
  for (first, rest) in halves(phrase) {
    margin = one_of(edit rng, [" * ", "// ", "#", "  ", ""])
    (word, _) = rest.cut(' ')
    for stop in ["", ":", ".", "--"] {
      prose = "{word}{stop} by Ann."
      header = "/*\n{margin}{prose} SPDX-License-Identifier: {first}\n{margin}{rest}\n*/"
      expect not is_misread(header, phrase.truth)
    }
  }
}

const file_names: List<Text> = ["a.c", "./x/a.c", "x/b.h", "x/y/a.c"]

// Each pattern, and the positions of the names that it matches.
const patterns: List<(Text, List<Int>)> = [
  ("**", [0, 1, 2, 3]),
  ("**/*.c", [0, 1, 3]),
  ("x/*", [1, 2]),
  ("./x/**/a.c", [1, 3]),
  ("a.c", [0]),
  ("*.h", []),
]

data Declared { declaration: Declaration, matched: List<Int>, phrase: Phrase }
data Drawn { header: Text, phrase: Phrase, mistakes: List<Text> = [] }

fn random_declaration(edit rng: random.Rng) -> Declared {
  (pattern, matched) = patterns[rng.below(patterns.size)]
  phrase = random_phrase(edit rng, 0, 1)
  declaration = Declaration {
    pattern: pattern.bytes,
    expression: phrase.text.bytes,
    is_override: rng.below(3) == 0,
  }

  Declared { declaration, matched, phrase }
}

fn random_file(edit rng: random.Rng) -> Drawn {
  phrase = random_phrase(edit rng, 0, 1)
  header = as_header(phrase.text, edit rng)
  match rng.below(10) {
    0..=3 => Drawn { header: "// Copyright Ann", phrase, mistakes: ["no_license"] }
    4 => Drawn {
      header: "{header}\n// By Ann. License: MIT\n// License: MIT or",
      phrase,
      mistakes: ["misplaced_tag", "expected_license"],
    }
    else => Drawn { header, phrase }
  }
}

// The position of the declaration that applies to a file.
fn supplier(file: Int, drawn: Drawn, declared: [Declared]) -> Size? {
  var last_override: Size? = none, last_fallback: Size? = none
  for at, one in declared {
    if not one.matched.has(file) { continue }
    if one.declaration.is_override { last_override = at } else { last_fallback = at }
  }

  if last_override is none and drawn.mistakes == ["no_license"] {
    last_fallback
  } else {
    last_override
  }
}

test "a release is made of what applies to each file, and accounts for it" (seed: Int) {
  var rng = random.new(seed)
  for _ in 0..5 {
    drawn = List.filled_by(file_names.size, _ => random_file(edit rng))
    declared = List.filled_by(rng.below(6), _ => random_declaration(edit rng))
    files = List.filled_by(drawn.size, at => File {
      name: file_names[at].bytes,
      header: drawn[at].header.bytes,
    })

    suppliers = List.filled_by(drawn.size, at => supplier(at, drawn[at], declared))

    var stops = List<(Source, Text)>()
    for at, file in drawn {
      if suppliers[at] is none {
        stops.append(file.mistakes.map(code => (Source.file(at), code)))
      }
    }

    release = normalize(
      files,
      entries,
      declared.map(one => one.declaration),
    ) catch :bad_headers(found) {
      expect not stops.is_empty()
      expect found.map(mistake => (mistake.place.source, "{mistake.kind.name}")) == stops
      continue
    }

    expect stops == []
    check_account(release, drawn, declared, suppliers)
  }
}

fn check_account(release: Release, drawn: [Drawn], declared: [Declared], suppliers: [Size?]) {
  var forged = List<Text>(), kept_headers = List<Text>()
  expect release.account.map(entry => entry.origin.declaration()) == suppliers
  for at, entry in release.account {
    applied = suppliers[at].map(position => declared[position])
    phrase = applied?.phrase else drawn[at].phrase
    forged.push("License: {phrase.text}")
    kept_headers.push(if applied is none { drawn[at].header } else { "" })
    expect truth_of(entry.expression) == phrase.truth
    expect (entry.origin is :overridden(_)) == (applied?.declaration.is_override == true)

    :overridden(overridden) = entry.origin else continue
    match overridden.header {
      :expression(text) => expect text == release_of([drawn[at].header]).expression
      :mistakes(found) => expect found.map(mistake => "{mistake.kind.name}") == drawn[at].mistakes
    }
  }

  // Declaring a license comes to the same as writing it in the headers.
  expect release.terms == release_of(forged).terms
  expect truth_of(release.expression)
    == joined_truth(true, release.account.map(entry => truth_of(entry.expression)))

  var flags = unknowns_in(kept_headers), unused = List<Size>()
  for at, one in declared {
    for (name, _, line, column) in unknowns_in([one.phrase.text]) {
      flags.push((name, :declaration(at), line, column))
    }

    if not suppliers.has(at) { unused.push(at) }
  }

  expect flags_of(release) == flags
  expect release.unused == unused
}
