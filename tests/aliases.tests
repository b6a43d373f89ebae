// Aliases that have commas and operators in them.

import random
import ../licexpr { normalize }
import ../src/identifiers { Alias, Table }
import ./demo { answer_by, demo_table, one_of }

fn everyday_table(more: [Alias] = []) -> Table {
  var entries = demo_table()
  entries.licenses.push("CDDL-1.0")
  entries.aliases.extend([
    Alias { old: "Apache License, Version 2.0", current: "Apache-2.0" },
    Alias { old: "GPL-2.0 or later", current: "GPL-2.0-or-later" },
    Alias { old: "Common Development and Distribution License", current: "CDDL-1.0" },
  ])
  entries.aliases.extend(more)
  entries
}

fn says(expression: Str, more: [Alias] = []) -> Text {
  answer_by(everyday_table(more), "# License: {expression}")
}

fn check_alias(name: Str, current: Str) {
  _ = normalize([copy "License: MIT".bytes], everyday_table([Alias { old: name, current }]))
}

test "an alias may have commas and operators, and be wrapped anywhere" {
  line = "Apache License, Version 2.0 or MIT, and GPL-2.0 or later with Classpath exception"
  meant = "GPL-2.0-or-later WITH Classpath-exception-2.0 AND (Apache-2.0 OR MIT)"
  expect says(line) == meant
  for at in line.find_all_bytes(" ") { expect says("{line[..at]}\n#{line[at..]}") == meant }
}

test "an operator is only part of a name where all of an alias is spelled" {
  expect says("common development AND distribution license and MIT") == "CDDL-1.0 AND MIT"
  expect says("GPL-2.0 or MIT") == "GPL-2.0-only OR MIT"
  expect says("MIT or later") == "or_later 1:19"
}

test "an alias can't be an expression, or have a comma or an operator at either end" {
  expect check_alias("Expat or ISC", "MIT") fails :bad_table(:two_meanings("Expat or ISC"))
  expect check_alias("GPL-2.0 with Classpath exception", "GPL-2.0-only") fails :bad_table(
    :two_meanings("GPL-2.0 with Classpath exception")
  )
  expect check_alias("MIT or", "MIT") fails :bad_table(:not_a_name("MIT or"))
  expect check_alias(", MIT", "MIT") fails :bad_table(:not_a_name(", MIT"))
}

test "the space around an alias's comma doesn't matter" {
  name = each("Apache License,Version 2.0", "Apache License , Version 2.0")
  expect says(name) == "Apache-2.0"
  expect check_alias(name, "MIT") fails :bad_table(:two_meanings(_))
}

test "an exception's alias can't hide a choice that follows an exception" {
  name = each("Classpath or MIT", "Classpath exception, and Expat")
  expect check_alias(name, "LLVM-exception") fails :bad_table(:two_meanings(_))
  expect check_alias("Classpath or similar", "LLVM-exception") succeeds
}

test "a name that isn't quite an alias is a mistake, or is flagged" {
  expect says("Apache License, Version 2.01") == "expected_operator 1:19"
  expect says("GPL-2.0 or later.") == "or_later 1:23"
  expect says("(GPL-2.0) or later") == "or_later 1:25"
  expect says("GPL-2.0 or later version") == "expected_operator 1:29"
  expect says("GPL-2.0 or laterally") == "GPL-2.0-only OR laterally, flagging laterally"
}

test "the line after an expression is judged with whole aliases" {
  name = each("Apache License, Version 2.0", "GPL-2.0 or later")
  expect says("MIT /\n# {name}") == "unclear_wrap 2:3"
  expect says("MIT\nZ or {name}") == "unclear_wrap 2:3"
  expect says("MIT\nor Foo or {name}") == "unclear_wrap 2:1"
  expect says("{name}\n# ({name})") == says(name)
  expect says("{name}\n# It was under ISC or MIT") == says(name)
}

const names: List<Text> = ["MIT", "Expat", "Foo", "Bar"]
const joints: List<Text> = ["or", "or", "and", "and", "with", ", and", ",", ""]
const targets: List<Text> = ["ISC", "Apache-2.0", "BSD-3-Clause"]

fn random_words(edit rng: random.Rng) -> List<Text> {
  var text = one_of(edit rng, names)
  for _ in 0..1 + rng.below(4) {
    text.add(" {one_of(edit rng, joints)} {one_of(edit rng, names)}")
  }

  text.words().map(word => "{word}")
}

// Each is a stretch of the words, so they overlap. Some go on, so that only their beginning
// matches.
fn random_aliases(edit rng: random.Rng, words: [Text]) -> List<Alias> {
  var aliases = List<Alias>()
  for current in targets {
    var stretch = copy words[rng.below(words.size)..].first_items(2 + rng.below(5))
    if rng.below(3) == 0 { stretch.push(one_of(edit rng, names)) }

    is_name = names.has(stretch[0]) and names.has(stretch[stretch.size - 1])
    is_new = aliases.all(alias => alias.old != stretch.join(" "))
    if is_name and is_new and stretch.any(word => not names.has(word)) {
      aliases.push(Alias { old: stretch.join(" "), current })
    }
  }

  aliases
}

// The model: from the left, the longest alias that's there in full is replaced by its target.
fn with_targets(words: [Text], aliases: [Alias]) -> Text {
  if words.is_empty() { return "" }
  for size in reverse 1..=words.size {
    alias = aliases.first_where(alias => alias.old == words[..size].join(" ")) else continue
    return "{alias.current} {with_targets(words[size..], aliases)}"
  }

  "{words[0]} {with_targets(words[1..], aliases)}"
}

// The expression and the names that are flagged, or none if the line has a mistake.
fn reading(line: Str, aliases: [Alias] = []) -> (Text, List<Text>)? {
  header = concat(["License: ", line])
  release = normalize([header], everyday_table(aliases)) catch :bad_headers(_) { return none }
  (release.expression, release.unknowns.map(unknown => unknown.name))
}

test "a line reads as if the longest aliases were replaced, unless one is an expression" (
  seed: Int,
) {
  var rng = random.new(seed)
  for _ in 0..20 {
    words = random_words(edit rng)
    aliases = random_aliases(edit rng, words)
    line = words.map(word => word + one_of(edit rng, [" ", " \t "])).join("")
    if aliases.any(alias => reading(alias.old) is some((_, []))) {
      expect reading(line, aliases) fails :bad_table(:two_meanings(_))
    } else {
      expect reading(line, aliases) == reading(with_targets(words, aliases))
    }
  }
}
