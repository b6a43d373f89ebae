import random
import ./src/samples { expression_of, random_expression, sample_table, truth_table }
import ./src/tokens { Place }
import ./tests/demo { files_with }

test "a release has one expression, and the files behind each term" {
  files = files_with([
    "// SPDX-License-Identifier: MIT OR Apache-2.0",
    "# License: Apache License 2.0 or Expat, and GPL-2.0+ with Classpath exception",
    "/* SPDX-License-Identifier: A OR MIT OR Apache-2.0 */",
  ])
  expect normalize(files, sample_table()) == Release {
    expression: "GPL-2.0-or-later WITH Classpath-exception-2.0 AND (Apache-2.0 OR MIT)",
    terms: [
      Term { expression: "GPL-2.0-or-later WITH Classpath-exception-2.0", files: [1] },
      Term { expression: "Apache-2.0 OR MIT", files: [0, 1] },
    ],
    unknowns: [],
    account: [
      Entry { expression: "Apache-2.0 OR MIT", origin: :header },
      Entry {
        expression: "GPL-2.0-or-later WITH Classpath-exception-2.0 AND (Apache-2.0 OR MIT)",
        origin: :header,
      },
      Entry { expression: "A OR Apache-2.0 OR MIT", origin: :header },
    ],
    unused: [],
  }
}

test "an unknown identifier is kept and flagged" {
  release = normalize(files_with(["// License: MIT", "\n// License: MIT-0"]), sample_table())
  expect release.expression == "MIT AND MIT-0"
  expect release.unknowns
    == [Unknown { name: "MIT-0", place: Place { source: :file(1), line: 2, column: 13 } }]
}

test "an unknown identifier is still flagged when it's absorbed" {
  release = normalize(files_with(["// License: MIT", "// License: MIT OR Foo"]), sample_table())
  expect release.expression == "MIT"
  expect release.unknowns.map(unknown => unknown.name) == ["Foo"]
}

test "bad headers give every mistake, and no expression" {
  files = files_with(["// License: A AND X", "// License: A", "// Ann"])
  _ = normalize(files, sample_table()) catch Problem(problem) {
    :bad_headers(mistakes) = problem else panic("the headers are at fault")
    expect mistakes.map(mistake => (mistake.place.source, mistake_code(mistake)))
      == [(:file(0), "detached_exception"), (:file(2), "no_license")]
    expect mistake_message(mistakes[0]) == `an exception has to follow its license and WITH, at "X"`
    expect problem_message(problem) == "the headers have 2 mistakes"
    return
  }

  panic("there was an expression")
}

expect normalize(files_with([]), sample_table()) fails :no_headers
expect normalize([], Table { licenses: ["A B"] }) fails :bad_table(:not_a_name("A B"))

test "the expression that's written means what the headers that were read do" {
  var rng = random.new(each(0..20))
  for _ in 0..30 {
    originals = List.filled_by(1 + rng.below(5), _ => random_expression(edit rng, 3))
    headers = originals.map(original => as_header(original, edit rng))
    release = normalize(files_with(headers), sample_table())
    expect truth_table(expression_of(release.expression))
      == truth_table(:group(:all, Frozen.of(originals)))
    expect release.unknowns.size == originals.sum(original => original.spdx().count("Mystery"))
  }
}

// Writes the expression in one of several styles of comment, wrapped at some of its operators.
fn as_header(original: Expression, edit rng: random.Rng) -> Text {
  styles = [("// ", "// ", ""), ("/* ", " * ", " */"), ("<!-- ", "", " -->"), ("# ", "#\t", "")]
  (opener, margin, closer) = styles[rng.below(styles.size)]
  var text = "{opener}SPDX-License-Identifier:"
  for word in original.spdx().words() {
    is_operator = word is "AND" | "OR" | "WITH"
    spelling = if is_operator and rng.below(2) == 0 { word.lower_ascii() } else { "{word}" }
    text.add(if is_operator and rng.below(4) == 0 { "\n{margin}" } else { " " })
    text.add(spelling)
    if is_operator and rng.below(4) == 0 { text.add("\r\n{margin}") }
  }

  "{text}{closer}\nint main;\n"
}
