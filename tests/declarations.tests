// Licenses that the caller declares for files, with the demo's table.

import ../licexpr { File, Problem, Release, mistake_code, normalize }
import ../src/declarations { Declaration }
import ../src/identifiers { Table }
import ../src/mistakes { Mistake }
import ../src/tokens { Place }
import ./demo { demo_table }

fn fallback(pattern: Str, expression: Str) -> Declaration {
  Declaration { pattern: pattern.bytes, expression: expression.bytes }
}

// In the header, TAG stands for SPDX's tag.
fn file(name: Str, header: Str = "") -> File {
  File { name: name.bytes, header: header.replace("TAG", "SPDX-License-Identifier:").into_bytes() }
}

fn release_of(files: [File], declared: [Declaration]) -> Release {
  normalize(files, demo_table(), declared)
}

// Declarations are numbered from 1 here, as they are for a user.
fn shown_place(place: Place) -> Text {
  match place.source {
    :file(at) => "files[{at}] {place.line}:{place.column}"
    :declaration(at) => "declaration {at + 1}:{place.column}"
  }
}

fn shown_mistakes(mistakes: [Mistake]) -> List<Text> {
  mistakes.map(mistake => "{mistake_code(mistake)} in {shown_place(mistake.place)}")
}

fn mistakes_of(files: [File], declared: [Declaration]) -> List<Text> {
  _ = release_of(files, declared) catch Problem(problem) {
    match problem {
      :bad_headers(mistakes) | :bad_declarations(mistakes) => return shown_mistakes(mistakes)
      else => fail problem
    }
  }

  []
}

fn flags_of(release: Release) -> List<Text> {
  release.unknowns.map(flag => "{flag.name} in {shown_place(flag.place)}")
}

test "all bad declarations are reported, and no header's mistakes" {
  declared = [
    fallback("none/*", "(MIT OR ISC) WITH Classpath"),
    fallback("x/***", "MIT OR"),
    fallback("*.h", "ISC"),
    fallback("*.png", ""),
  ]
  expect mistakes_of([file("a.c")], declared) == [
    "exception_on_group in declaration 1:14",
    "bad_pattern in declaration 2:1",
    "expected_license in declaration 4:1",
  ]
}

test "only a bad table comes before a bad declaration" {
  declared = [fallback("", "MIT")]
  expect mistakes_of([], declared) == ["bad_pattern in declaration 1:1"]
  expect normalize([], Table { licenses: ["A B"] }, declared) fails :bad_table(_)
  expect release_of([], [fallback("**", "MIT")]) fails :no_headers
}

test "a declaration's expression is one line, with no tag or comment marks" {
  (expression, mistake) = each(
    ("MIT\nOR ISC", "bad_character in declaration 1:4"),
    ("MIT\n", "bad_character in declaration 1:4"),
    ("// MIT", "bad_character in declaration 1:1"),
    ("MIT */", "bad_character in declaration 1:5"),
    ("License: MIT", "expected_operator in declaration 1:10"),
  )
  expect mistakes_of([file("a.c")], [fallback("**", expression)]) == [mistake]
}

test "a declaration's unknown names are flagged even if it matches no file" {
  release = release_of([file("a.c", "// TAG Foo")], [fallback("*.h", "Bar or (Bar with Baz)")])
  expect release.expression == "Foo"
  expect flags_of(release) == [
    "Foo in files[0] 1:29",
    "Bar in declaration 1:1",
    "Bar in declaration 1:9",
    "Baz in declaration 1:18",
  ]
}
