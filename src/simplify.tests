import random
import ./samples { expression_of, random_expression, truth_table }

fn simplified(text: Str) -> Text { simplify(expression_of(text)).spdx() }

test "repeats go, however they're ordered or spelled" {
  expect simplified("MIT AND mit AND Expat") == "MIT"
  expect simplified("(B OR A) AND (A OR B OR A)") == "A OR B"
}

test "absorbed terms go" {
  expect simplified("A AND (A OR B)") == "A"
  expect simplified("A OR (A AND B)") == "A"
  expect simplified("(A OR B OR C) AND (C OR A)") == "A OR C"
  expect simplified("A AND B AND ((A AND B) OR C)") == "A AND B"
  expect simplified("(A OR B) AND (A OR C) AND (A OR (B AND C))") == "A OR (B AND C)"
}

test "a repeat goes from inside a choice" {
  expect simplified("A AND (B OR (A AND C))") == "A AND (B OR C)"
  expect simplified("A OR (B AND (A OR C))") == "A OR (B AND C)"
  expect simplified("A AND ((A AND B) OR (A AND C))") == "A AND (B OR C)"
}

test "choices are neither multiplied out nor factored" {
  text = each("(A OR B) AND (A OR C)", "(A AND B) OR (A AND C)", "C AND (A OR B)")
  expect simplified(text) == text
}

test "a license isn't absorbed by itself with an exception or a plus" {
  text = each("A AND A WITH X", "A OR A WITH X", "A WITH X OR A WITH Y", "A AND (A+ OR B)")
  expect simplified(text) == text
  expect simplified("A WITH X AND (B OR A WITH X)") == "A WITH X"
}

test "unknown names are the same only if they're spelled the same" {
  expect simplified("foo AND Foo AND foo") == "Foo AND foo"
}

test "the result means the same, is no longer, and can't be simplified again" {
  var rng = random.new(each(0..20))
  for _ in 0..100 {
    original = random_expression(edit rng, 4)
    result = simplify(original)
    expect truth_table(result) == truth_table(original)
    expect result.license_count() <= original.license_count()
    expect simplify(result) == result
    expect expression_of(result.spdx()) == result
  }
}

test "nothing more could be removed from a result of two levels" {
  var rng = random.new(each(0..20))
  for _ in 0..100 {
    result = simplify(random_expression(edit rng, 2))
    expect with_one_part_removed(result).all(other => truth_table(other) != truth_table(result))
  }
}

fn with_one_part_removed(whole: Expression) -> List<Expression> {
  :group(joint, parts) = whole else return []
  var found = List<Expression>()
  for at, part in parts {
    found.push(:group(joint, Frozen.of(parts[..at] + parts[at + 1..])))
    for shorter in with_one_part_removed(part) {
      found.push(:group(joint, Frozen.of(parts[..at] + [shorter] + parts[at + 1..])))
    }
  }

  found
}
