// Licenses that the caller declares for files, with the demo's table.

import ../licexpr { File, Problem, Release, mistake_code, normalize }
import ../src/declarations { Declaration }
import ../src/identifiers { Alias, Table }
import ../src/mistakes { Mistake }
import ./demo { demo_table, fallback, file, flags_of, override, release_of, shown_place }

fn shown_mistakes(mistakes: [Mistake]) -> List<Text> {
  mistakes.map(mistake => "{mistake_code(mistake)} in {shown_place(mistake.place)}")
}

fn mistakes_of(files: [File], declared: [Declaration]) -> List<Text> {
  _ = release_of(files, declared) catch Problem(problem) {
    match problem {
      :bad_headers(mistakes) | :bad_declarations(mistakes) => return shown_mistakes(mistakes)
      else => fail problem
    }
  }

  []
}

fn account_of(release: Release) -> List<Text> {
  release.account.map(entry => match entry.origin {
    :header => entry.expression
    :fallback(at) => "{entry.expression} by {at + 1}"
    :overridden(overridden) => {
      gave = match overridden.header {
        :expression(text) => text
        :mistakes(mistakes) => shown_mistakes(mistakes).join(", ")
      }

      "{entry.expression} by {overridden.declaration + 1}, over {gave}"
    }
  })
}

test "all bad declarations are reported, and no header's mistakes" {
  declared = [
    fallback("none/*", "(MIT OR ISC) WITH Classpath"),
    fallback("x/***", "MIT OR"),
    fallback("*.h", "ISC"),
    fallback("*.png", ""),
  ]
  expect mistakes_of([file("a.c")], declared) == [
    "exception_on_group in declaration 1:14",
    "bad_pattern in declaration 2:1",
    "expected_license in declaration 4:1",
  ]
}

test "only a bad table comes before a bad declaration" {
  declared = [fallback("", "MIT")]
  expect mistakes_of([], declared) == ["bad_pattern in declaration 1:1"]
  expect normalize([], Table { licenses: ["A B"] }, declared) fails :bad_table(_)
  expect release_of([], [fallback("**", "MIT")]) fails :no_headers
}

test "a declaration's expression is one line, with no tag or comment marks" {
  (expression, mistake) = each(
    ("MIT\nOR ISC", "bad_character in declaration 1:4"),
    ("MIT\n", "bad_character in declaration 1:4"),
    ("// MIT", "bad_character in declaration 1:1"),
    ("MIT */", "bad_character in declaration 1:5"),
    ("License: MIT", "expected_operator in declaration 1:10"),
  )
  expect mistakes_of([file("a.c")], [fallback("**", expression)]) == [mistake]
}

test "a declaration's unknown names are flagged even if it matches no file" {
  release = release_of([file("a.c", "// TAG Foo")], [fallback("*.h", "Bar or (Bar with Baz)")])
  expect release.expression == "Foo"
  expect flags_of(release) == [
    "Foo in files[0] 1:29",
    "Bar in declaration 1:1",
    "Bar in declaration 1:9",
    "Baz in declaration 1:18",
  ]
}

test "a file with no license line gets the last fallback that matches it" {
  files = [
    file("a.c", "// TAG MIT OR ISC"),
    file("logo.png"),
    file("./vendor/x/b.c", "// Copyright Ann"),
    file("vendor/c.c", "// TAG ISC"),
  ]
  declared = [fallback("**", "Expat"), fallback("vendor/**", "GPL-2+ with Classpath exception")]
  gpl = "GPL-2.0-or-later WITH Classpath-exception-2.0"
  release = release_of(files, declared)
  expect release.expression == "{gpl} AND ISC AND MIT"
  expect release.terms.map(term => term.files) == [[2], [3], [1]]
  expect account_of(release) == ["ISC OR MIT", "MIT by 1", "{gpl} by 2", "ISC"]
  expect release.unused == []

  swapped = release_of(files, declared.reversed())
  expect swapped.expression == "ISC AND MIT"
  expect swapped.unused == [0]
}

test "a fallback hides no mistake in a header" {
  (header, mistake) = each(
    ("// TAG MIT OR", "expected_license in files[0] 1:35"),
    ("// By Ann. License: ISC", "misplaced_tag in files[0] 1:12"),
    ("// SPDX-License-Identifier ISC", "missing_colon in files[0] 1:4"),
  )
  expect mistakes_of([file("a.c", header)], [fallback("**", "MIT")]) == [mistake]
}

expect mistakes_of([file("a.c")], [fallback("*.png", "MIT")]) == ["no_license in files[0] 1:1"]

test "an override applies whatever a header says, and the account has what that was" {
  files = [
    file("old/a.c", "// TAG GPL-2.0\n// License: see COPYING"),
    file("old/b.c", "// TAG Zlib OR Expat"),
    file("old/c.c"),
    file("old/x/d.c"),
  ]
  release = release_of(files, [override("old/*", "GPL-2.0"), fallback("**", "MIT")])
  expect release.expression == "GPL-2.0-only AND MIT"
  expect release.unknowns == []
  expect account_of(release) == [
    "GPL-2.0-only by 1, over expected_operator in files[0] 2:17",
    "GPL-2.0-only by 1, over MIT OR Zlib",
    "GPL-2.0-only by 1, over no_license in files[2] 1:1",
    "MIT by 2",
  ]
}

test "a declaration's unknown name is flagged once, however many files it applies to" {
  files = [file("a.c"), file("b.c"), file("c.c"), file("d.c", "// TAG Foo")]
  release = release_of(files, [fallback("**", "MIT or Zlib")])
  expect release.expression == "Foo AND (MIT OR Zlib)"
  expect flags_of(release) == ["Foo in files[3] 1:29", "Zlib in declaration 1:8"]
}

test "a declaration may use an alias that has an operator" {
  entries = demo_table([Alias { old: "GPL-2.0 or later", current: "GPL-2.0-or-later" }])
  release = normalize([file("a.c")], entries, [fallback("a.c", " gpl-2.0 OR later, and Expat ")])
  expect release.expression == "GPL-2.0-or-later AND MIT"
}

test "a line whose \"see\" is no pointer is a mistake, and a fallback doesn't hide it" {
  (line, code, column) = each(
    ("(see COPYING)", "expected_operator", 18),
    ("MIT OR, see COPYING", "expected_license", 19),
    ("(MIT, see COPYING)", "bad_comma", 19),
    ("MIT, seen in COPYING", "bad_comma", 18),
  )
  expect mistakes_of([file("a.c", "// License: {line}")], [fallback("**", "MIT")])
    == ["{code} in files[0] 1:{column}"]
}

test "a declaration takes no pointer" {
  expect mistakes_of([file("a.c")], [fallback("**", "MIT, see LICENSE")])
    == ["bad_comma in declaration 1:6"]
}

test "a file's name is matched byte for byte" {
  declared = [fallback("x/a\u{a0}b.c", "MIT")]
  expect release_of([file("x/a\u{a0}b.c")], declared).expression == "MIT"

  name = each("x/a b.c", "x//a\u{a0}b.c", "y/../x/a\u{a0}b.c")
  expect mistakes_of([file(name)], declared) == ["no_license in files[0] 1:1"]
}
