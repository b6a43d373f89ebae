import random
import ./samples { expression_of, random_expression, truth_table }

test "the answer is the one that trying every set of licenses gives" (seed: Int) {
  var rng = random.new(seed)
  for _ in 0..20 {
    premise = random_expression(edit rng, 4)
    term = random_expression(edit rng, 4)
    expected = (truth_table(premise) & ~truth_table(term)) == 0
    expect needs(premise, term, licenses_in(term)) == expected
    expect search(Question { premise, term }, max_effort / 100) == expected
  }
}

test "a search that reaches its limit gives no answer" {
  premise = expression_of("(A OR B) AND (A OR C)")
  term = expression_of("A OR (B AND C)")
  expect needs(premise, term, licenses_in(term), limit: 100) == true
  expect needs(premise, term, licenses_in(term), limit: 10) is none
}

test "a plain term takes no search" {
  term = expression_of(each("A", "B OR C"))
  expect needs(expression_of("(A AND B) OR (A AND C)"), term, licenses_in(term), limit: 0) == true
}
