import ./samples { sample_table }
import ./tokens

fn parsed(text: Str) -> Parsed {
  start = Place.start_of(:file(0))
  parse(tokens.split(text, start), start, Index.new(sample_table()))
}

fn read_as(text: Str) -> Text { parsed(text).expression.spdx() }

// The kind of the text's mistake, and its column.
fn mistake_in(text: Str) -> (MistakeKind, Int)? {
  _ = parsed(text) catch Mistake(mistake) { return (mistake.kind, mistake.place.column) }
  none
}

test "WITH binds tighter than AND, AND than OR, and OR than a comma" {
  expect read_as("A or B and C with X") == "A OR (B AND C WITH X)"
  expect read_as("A or B, and C with X") == "(A OR B) AND C WITH X"
  expect read_as("A and B, or C, or D") == "(A AND B) OR C OR D"
  expect read_as("(A, and B), or C") == "(A AND B) OR C"
  expect read_as("((A)OR(B))AND(C)") == "(A OR B) AND C"
}

test "aliases become current identifiers" {
  expect read_as("expat OR Apache  License 2.0") == "MIT OR Apache-2.0"
  expect read_as("GPL-2.0+ with Classpath exception")
    == "GPL-2.0-or-later WITH Classpath-exception-2.0"
}

test "an alias's exception stays with its license" {
  expect read_as("A OR GPL-2.0-with-classpath") == "A OR GPL-2.0-only WITH Classpath-exception-2.0"
  expect mistake_in("GPL-2.0-with-classpath WITH X") == (:second_exception, 24)
}

test "unknown names are kept as they're spelled, and flagged" {
  result = parsed("apache-2 OR A with OpenSSL exception OR GPL-2+")
  expect result.expression.spdx() == "apache-2 OR A WITH OpenSSL OR GPL-2+"
  expect result.unknowns.map(unknown => (unknown.name, unknown.place.column))
    == [("apache-2", 1), ("OpenSSL", 20), ("GPL-2+", 41)]
  expect parsed("MIT OR Expat WITH X").unknowns.is_empty()
}

test "mistakes in the syntax are located" {
  expect mistake_in("") == (:expected_license, 1)
  expect mistake_in("A OR ") == (:expected_license, 5)
  expect mistake_in("A OR AND B") == (:expected_license, 6)
  expect mistake_in("()") == (:expected_license, 2)
  expect mistake_in("A B") == (:expected_operator, 3)
  expect mistake_in("(A (B))") == (:expected_operator, 4)
  expect mistake_in("(A) B") == (:expected_operator, 5)
  expect mistake_in("A AND (B OR (C)") == (:unclosed_parenthesis, 7)
  expect mistake_in("A OR B)") == (:unopened_parenthesis, 7)
  expect mistake_in("MIT/Apache-2.0") == (:bad_character, 4)
  expect mistake_in("A, B, and C") == (:bad_comma, 4)
  expect mistake_in("A, and B, or C") == (:mixed_commas, 11)
  expect mistake_in("GPL-2.0 or later") == (:or_later, 12)
}

test "an exception that isn't on exactly one license is a mistake" {
  expect mistake_in("A AND X") == (:detached_exception, 7)
  expect mistake_in("WITH X") == (:expected_license, 1)
  expect mistake_in("A WITH") == (:expected_exception, 7)
  expect mistake_in("A WITH (X OR Y)") == (:expected_exception, 8)
  expect mistake_in("A WITH B") == (:not_an_exception, 8)
  expect mistake_in("(A OR B) WITH X") == (:exception_on_group, 10)
  expect mistake_in("A WITH X WITH Y") == (:second_exception, 10)
}

test "nesting is limited" {
  expect read_as("(".repeat(100) + "A" + ")".repeat(100)) == "A"
  expect mistake_in("(".repeat(100_000)) == (:too_deep, 101)
}

test "\"or later\" is a mistake at the end of a sentence too" {
  later = each("later", "Later") + each("", ".", "...", ":")
  expect mistake_in("GPL-2.0 or {later}") == (:or_later, 12)
}
