// Aliases that have commas and operators in them.

import ../licexpr { normalize }
import ../src/identifiers { Alias, Table }
import ./demo { answer_by, demo_table }

fn everyday_table(more: [Alias] = []) -> Table {
  var entries = demo_table()
  entries.licenses.push("CDDL-1.0")
  entries.aliases.extend([
    Alias { old: "Apache License, Version 2.0", current: "Apache-2.0" },
    Alias { old: "GPL-2.0 or later", current: "GPL-2.0-or-later" },
    Alias { old: "Common Development and Distribution License", current: "CDDL-1.0" },
  ])
  entries.aliases.extend(more)
  entries
}

fn says(expression: Str, more: [Alias] = []) -> Text {
  answer_by(everyday_table(more), "# License: {expression}")
}

fn check_alias(name: Str, current: Str) {
  _ = normalize([copy "License: MIT".bytes], everyday_table([Alias { old: name, current }]))
}

test "an alias may have commas and operators, and be wrapped anywhere" {
  line = "Apache License, Version 2.0 or MIT, and GPL-2.0 or later with Classpath exception"
  meant = "GPL-2.0-or-later WITH Classpath-exception-2.0 AND (Apache-2.0 OR MIT)"
  expect says(line) == meant
  for at in line.find_all_bytes(" ") { expect says("{line[..at]}\n#{line[at..]}") == meant }
}

test "an operator is only part of a name where all of an alias is spelled" {
  expect says("common development AND distribution license and MIT") == "CDDL-1.0 AND MIT"
  expect says("GPL-2.0 or MIT") == "GPL-2.0-only OR MIT"
  expect says("MIT or later") == "or_later 1:19"
}

test "an alias can't be an expression, or have a comma or an operator at either end" {
  expect check_alias("Expat or ISC", "MIT") fails :bad_table(:two_meanings("Expat or ISC"))
  expect check_alias("GPL-2.0 with Classpath exception", "GPL-2.0-only") fails :bad_table(
    :two_meanings("GPL-2.0 with Classpath exception")
  )
  expect check_alias("MIT or", "MIT") fails :bad_table(:not_a_name("MIT or"))
  expect check_alias(", MIT", "MIT") fails :bad_table(:not_a_name(", MIT"))
}
