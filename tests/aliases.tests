// Aliases that have commas and operators in them.

import random
import ../licexpr { normalize }
import ../src/identifiers { Alias, Table }
import ./demo { answer_by, demo_table, files_with }
import ./generators { one_of }

fn everyday_table(more: [Alias] = []) -> Table {
  var entries = demo_table(
    [
      Alias { old: "Apache License, Version 2.0", current: "Apache-2.0" },
      Alias { old: "GPL-2.0 or later", current: "GPL-2.0-or-later" },
      Alias { old: "Common Development and Distribution License", current: "CDDL-1.0" },
    ] + more
  )
  entries.licenses.push("CDDL-1.0")
  entries
}

fn says(expression: Str, more: [Alias] = []) -> Text {
  answer_by(everyday_table(more), "# License: {expression}")
}

fn check_alias(name: Str, current: Str) {
  _ = normalize(files_with(["License: MIT"]), everyday_table([Alias { old: name, current }]))
}

fn two_meanings(name: Str) -> Text { "the table gives \"{name}\" two meanings" }

test "an alias may have commas and operators, and be wrapped anywhere" {
  line = "Apache License, Version 2.0 or MIT, and GPL-2.0 or later with Classpath exception"
  meant = "GPL-2.0-or-later WITH Classpath-exception-2.0 AND (Apache-2.0 OR MIT)"
  expect says(line) == meant
  for at in line.find_all_bytes(" ") { expect says("{line[..at]}\n#{line[at..]}") == meant }
}

test "an operator is only part of a name where all of an alias is spelled" {
  expect says("common development AND distribution license and MIT") == "CDDL-1.0 AND MIT"
  expect says("GPL-2.0 or MIT") == "GPL-2.0-only OR MIT"
  expect says("MIT or later") == "or_later 1:19"
}

test "an alias can't be an expression, or have a comma or an operator at either end" {
  expect check_alias("Expat or ISC", "MIT") fails :bad_table(:two_meanings("Expat or ISC"))
  expect check_alias("GPL-2.0 with Classpath exception", "GPL-2.0-only") fails :bad_table(
    :two_meanings("GPL-2.0 with Classpath exception")
  )
  expect check_alias("MIT or", "MIT") fails :bad_table(:not_a_name("MIT or"))
  expect check_alias(", MIT", "MIT") fails :bad_table(:not_a_name(", MIT"))
}

test "the space around an alias's comma doesn't matter" {
  name = each("Apache License,Version 2.0", "Apache License , Version 2.0")
  expect says(name) == "Apache-2.0"
  expect check_alias(name, "MIT") fails :bad_table(:two_meanings(_))
}

test "an exception's alias can't hide a choice that follows an exception" {
  name = each("Classpath or MIT", "Classpath exception, and Expat")
  expect check_alias(name, "LLVM-exception") fails :bad_table(:two_meanings(_))
  expect check_alias("Classpath or similar", "LLVM-exception") succeeds
}

test "an alias can't be an expression of other aliases that have operators" {
  expect check_alias("MIT or GPL-2.0 or later", "MIT") fails :bad_table(
    :two_meanings("MIT or GPL-2.0 or later")
  )

  name = "GPL-2.0 or later with Classpath exception"
  expect says("MIT", [Alias { old: name, current: "GPL-2.0-or-later" }]) == two_meanings(name)
  expect check_alias("Apache License, Version 2.0 or later", "Apache-2.0+") succeeds
  expect check_alias("gpl-2.0 OR LATER", "GPL-2.0-or-later") succeeds
}

test "a longer alias at its start doesn't excuse an alias that's an expression" {
  name = each("MIT or Apache License 2.0", "MIT or Apache License, Version 2.0")
  more = [Alias { old: "MIT or Apache", current: "MIT" }, Alias { old: name, current: "MIT" }]
  expect says("MIT", more) == two_meanings(name)
}

test "an exception's alias may add the noun to another one, but not a choice" {
  short = Alias { old: "Class and Path", current: "Classpath-exception-2.0" }
  expect says("MIT", [short, Alias { ..short, old: "Class and Path exception" }]) == "MIT"
  expect says("MIT", [short, Alias { ..short, old: "Class and Path or MIT" }])
    == two_meanings("Class and Path or MIT")
}

test "a name that isn't quite an alias is a mistake, or is flagged" {
  expect says("Apache License, Version 2.01") == "expected_operator 1:19"
  expect says("GPL-2.0 or later.") == "or_later 1:23"
  expect says("(GPL-2.0) or later") == "or_later 1:25"
  expect says("GPL-2.0 or later version") == "expected_operator 1:29"
  expect says("GPL-2.0 or laterally") == "GPL-2.0-only OR laterally, flagging laterally"
}

test "the line after an expression is judged with whole aliases" {
  name = each("Apache License, Version 2.0", "GPL-2.0 or later")
  expect says("MIT /\n# {name}") == "unclear_wrap 2:3"
  expect says("MIT\nZ or {name}") == "unclear_wrap 2:3"
  expect says("MIT\nor Foo or {name}") == "unclear_wrap 2:1"
  expect says("{name}\n# ({name})") == says(name)
  expect says("{name}\n# It was under ISC or MIT") == says(name)
}

const names: List<Text> = ["MIT", "Expat", "Foo", "Bar"]
const joints: List<Text> = ["or", "or", "and", "and", "with", ", and", ",", ""]
const targets: List<Text> = ["ISC", "Apache-2.0", "BSD-3-Clause"]

fn random_words(edit rng: random.Rng) -> List<Text> {
  var text = one_of(edit rng, names)
  for _ in 0..1 + rng.below(4) {
    text.add(" {one_of(edit rng, joints)} {one_of(edit rng, names)}")
  }

  text.words().map(word => "{word}")
}

// Each is a stretch of the words, so they overlap. Some go on, so that only their beginning
// matches.
fn random_aliases(edit rng: random.Rng, words: [Text]) -> List<Alias> {
  var aliases = List<Alias>()
  for current in targets {
    var stretch = copy words[rng.below(words.size)..].first_items(2 + rng.below(5))
    if rng.below(3) == 0 { stretch.push(one_of(edit rng, names)) }

    is_name = names.has(stretch[0]) and names.has(stretch[stretch.size - 1])
    is_new = aliases.all(alias => alias.old != stretch.join(" "))
    if is_name and is_new and stretch.any(word => not names.has(word)) {
      aliases.push(Alias { old: stretch.join(" "), current })
    }
  }

  aliases
}

// The model: from the left, the longest alias that's there in full is replaced by its target.
fn with_targets(words: [Text], aliases: [Alias]) -> Text {
  if words.is_empty() { return "" }
  for size in reverse 1..=words.size {
    alias = aliases.first_where(alias => alias.old == words[..size].join(" ")) else continue
    return "{alias.current} {with_targets(words[size..], aliases)}"
  }

  "{words[0]} {with_targets(words[1..], aliases)}"
}

// The expression and the names that are flagged, or none if the line has a mistake.
fn reading(line: Str, aliases: [Alias] = []) -> (Text, List<Text>)? {
  files = files_with(["License: {line}"])
  release = normalize(files, everyday_table(aliases)) catch :bad_headers(_) { return none }

  (release.expression, release.unknowns.map(unknown => unknown.name))
}

// The demo has a one-word alias for this, which unlike the three words takes no noun after it.
const with_classpath = "GPL-2.0-only WITH Classpath-exception-2.0"

// The model: each text that comes of replacing any of the aliases in the words by their targets.
fn replacements(words: [Text], aliases: [Alias]) -> List<Text> {
  if words.is_empty() { return [""] }

  var found = replacements(words[1..], aliases).map(rest => "{words[0]} {rest}")
  for size in 1..=words.size {
    alias = aliases.first_where(alias => alias.old == words[..size].join(" ")) else continue
    name = alias.current.replace(with_classpath, "GPL-2.0-with-classpath-exception")
    found.append(replacements(words[size..], aliases).map(rest => "{name} {rest}"))
  }

  found
}

fn is_expression(alias: Alias, aliases: [Alias]) -> Bool {
  is_exception = alias.current == "LLVM-exception"
  replacements(alias.old.words().map(word => "{word}"), aliases.filter(other => other != alias))
    .any(text => is_all_known(text) or (is_exception and is_all_known("MIT with {text}")))
}

fn is_all_known(line: Str) -> Bool { reading(line) is some((_, [])) }

test "an alias is refused just if the parser takes some reading of it" (seed: Int) {
  var rng = random.new(seed)
  others: List<Alias> = [
    Alias { old: "MIT or Foo", current: "ISC" },
    Alias { old: "Foo or Bar", current: "ISC" },
    Alias { old: "Foo , and Bar", current: "ISC" },
    Alias { old: "MIT with Foo", current: with_classpath },
    Alias { old: "Foo and Bar", current: "LLVM-exception" },
  ]
  parts = others.map(other => other.old) + ["MIT", "Expat", "ISC+", "Classpath"]
  for _ in 0..20 {
    var name = one_of(edit rng, parts)
    for _ in 0..1 + rng.below(3) {
      joint = one_of(edit rng, ["or", "and", "with", "with", ", and", ", or", ","])
      name.add(" {joint} {one_of(edit rng, parts)}")
      if rng.below(6) == 0 { name.add(" exception") }
    }

    alias = Alias { old: name, current: one_of(edit rng, ["MIT", "LLVM-exception"]) }
    expect says("MIT", others + [alias])
      == if is_expression(alias, others) { two_meanings(name) } else { "MIT" }
  }
}

test "a line reads as if the longest aliases were replaced, unless one is an expression" (
  seed: Int,
) {
  var rng = random.new(seed)
  for _ in 0..20 {
    words = random_words(edit rng)
    aliases = random_aliases(edit rng, words)
    line = words.map(word => word + one_of(edit rng, [" ", " \t "])).join("")
    if aliases.any(alias => is_expression(alias, aliases)) {
      expect reading(line, aliases) fails :bad_table(:two_meanings(_))
    } else {
      expect reading(line, aliases) == reading(with_targets(words, aliases))
    }
  }
}
