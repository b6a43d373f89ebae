// The demo's table, and what `normalize` says of one header, for the tests beside this file.

import random
import ../licexpr { File, Problem, mistake_code, normalize }
import ../src/declarations { Declaration }
import ../src/identifiers { Alias, Table }

pub fn demo_table() -> Table {
  Table {
    licenses: ["Apache-2.0", "BSD-3-Clause", "GPL-2.0-only", "GPL-2.0-or-later", "ISC", "MIT"],
    exceptions: ["Classpath-exception-2.0", "LLVM-exception"],
    aliases: [
      Alias { old: "Apache License 2.0", current: "Apache-2.0" },
      Alias { old: "Classpath", current: "Classpath-exception-2.0" },
      Alias { old: "Expat", current: "MIT" },
      Alias { old: "GPL-2+", current: "GPL-2.0-or-later" },
      Alias { old: "GPL-2.0", current: "GPL-2.0-only" },
      Alias { old: "GPL-2.0+", current: "GPL-2.0-or-later" },
      Alias {
        old: "GPL-2.0-with-classpath-exception",
        current: "GPL-2.0-only WITH Classpath-exception-2.0",
      },
    ],
  }
}

// Gives the expression and any names that are flagged, or else each mistake with its line and
// column.
pub fn answer_for(header: [u8], entries: Table, declared: [Declaration]) -> Text {
  release = normalize([File { header }], entries, declared) catch Problem(problem) {
    :bad_headers(mistakes) = problem else return problem.text()
    return mistakes
      .map(mistake => "{mistake_code(mistake)} {mistake.place.line}:{mistake.place.column}")
      .join(", ")
  }

  release.expression + release.unknowns.map(unknown => ", flagging {unknown.name}").join("")
}

// In a test's header, TAG stands for SPDX's tag.
pub fn tagged(header: Str) -> Text { header.replace("TAG", "SPDX-License-Identifier:") }

pub fn answer_by(entries: Table, header: Str) -> Text { answer_for(tagged(header), entries, []) }

pub fn answer(header: Str) -> Text { answer_by(demo_table(), header) }

pub fn answer_with_fallback(header: [u8]) -> Text {
  answer_for(header, demo_table(), [Declaration { pattern: "**".bytes, expression: "MIT".bytes }])
}

pub fn one_of(edit rng: random.Rng, texts: [Text]) -> Text { texts[rng.below(texts.size)] }
