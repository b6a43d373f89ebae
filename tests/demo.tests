// What the tests of `normalize` share: the demo's table, and short ways to call it and to show what
// it says.

import ../licexpr { File, Problem, Release, mistake_code, normalize }
import ../src/declarations { Declaration }
import ../src/identifiers { Alias, Table }
import ../src/tokens { Place }

pub fn demo_table(more_aliases: [Alias] = []) -> Table {
  var entries = Table {
    licenses: ["Apache-2.0", "BSD-3-Clause", "GPL-2.0-only", "GPL-2.0-or-later", "ISC", "MIT"],
    exceptions: ["Classpath-exception-2.0", "LLVM-exception"],
    aliases: [
      Alias { old: "Apache License 2.0", current: "Apache-2.0" },
      Alias { old: "Classpath", current: "Classpath-exception-2.0" },
      Alias { old: "Expat", current: "MIT" },
      Alias { old: "GPL-2+", current: "GPL-2.0-or-later" },
      Alias { old: "GPL-2.0", current: "GPL-2.0-only" },
      Alias { old: "GPL-2.0+", current: "GPL-2.0-or-later" },
      Alias {
        old: "GPL-2.0-with-classpath-exception",
        current: "GPL-2.0-only WITH Classpath-exception-2.0",
      },
    ],
  }

  entries.aliases.extend(more_aliases)
  entries
}

// In a test's header, TAG stands for SPDX's tag.
pub fn tagged(header: Str) -> Text { header.replace("TAG", "SPDX-License-Identifier:") }

pub fn file(name: Str, header: Str = "") -> File {
  File { name: name.bytes, header: tagged(header).into_bytes() }
}

// These have no names.
pub fn files_with(headers: [Text]) -> List<File> { headers.map(header => file("", header)) }

pub fn fallback(pattern: Str, expression: Str) -> Declaration {
  Declaration { pattern: pattern.bytes, expression: expression.bytes }
}

pub fn override(pattern: Str, expression: Str) -> Declaration {
  Declaration { ..fallback(pattern, expression), is_override: true }
}

pub fn release_of(files: [File], declared: [Declaration] = []) -> Release {
  normalize(files, demo_table(), declared)
}

// Declarations are numbered from 1 here, as they are for a user.
pub fn shown_place(place: Place) -> Text {
  match place.source {
    :file(at) => "files[{at}] {place.line}:{place.column}"
    :declaration(at) => "declaration {at + 1}:{place.column}"
  }
}

pub fn flags_of(release: Release) -> List<Text> {
  release.unknowns.map(flag => "{flag.name} in {shown_place(flag.place)}")
}

// Gives the expression and any names that are flagged, or else each mistake with its line and
// column.
pub fn answer_for(header: [u8], entries: Table, declared: [Declaration]) -> Text {
  release = normalize([File { header }], entries, declared) catch Problem(problem) {
    :bad_headers(mistakes) = problem else return problem.text()
    return mistakes
      .map(mistake => "{mistake_code(mistake)} {mistake.place.line}:{mistake.place.column}")
      .join(", ")
  }

  release.expression + release.unknowns.map(unknown => ", flagging {unknown.name}").join("")
}

pub fn answer_by(entries: Table, header: Str) -> Text { answer_for(tagged(header), entries, []) }

pub fn answer(header: Str) -> Text { answer_by(demo_table(), header) }

pub fn answer_with_fallback(header: [u8]) -> Text {
  answer_for(header, demo_table(), [fallback("**", "MIT")])
}
