import random
import ./samples { expression_of, random_expression, truth_table }

fn combined(texts: [Str]) -> List<Text> {
  combine(texts.map(text => expression_of(text))).terms
    .map(term => "{term.expression.spdx()} from {term.files}")
}

test "a term lists every file that needs it" {
  expect combined(["B OR C", "A", "A AND (C OR B)"]) == ["A from [1, 2]", "B OR C from [0, 2]"]
}

test "a file that only offers a license isn't responsible for it" {
  expect combined(["A OR B", "A"]) == ["A from [1]"]
}

test "a file that needs a license in each of its choices is responsible for it" {
  expect combined(["(A AND B) OR (A AND C)", "A", "B"]) == ["A from [0, 1]", "B from [2]"]
}

test "what's left of a choice belongs to the file that offered it" {
  expect combined(["A", "B OR (A AND C)"]) == ["A from [0]", "B OR C from [1]"]
}

test "a file is responsible for a term that only its demands together need" {
  expect combined(["A OR (B AND C)", "(A OR B) AND (A OR C)", "A OR B"])
    == ["A OR (B AND C) from [0, 1]"]
}

fn random_expressions(edit rng: random.Rng, depth: Int) -> List<Expression> {
  List.filled_by(1 + rng.below(5), _ => random_expression(edit rng, depth))
}

test "the terms mean what the expressions do, and name the right files" {
  var rng = random.new(each(0..20))
  for _ in 0..50 {
    expressions = random_expressions(edit rng, 1 + rng.below(4))
    terms = combine(expressions).terms
    expect truth_table(:group(:all, Frozen.of(terms.map(term => term.expression))))
      == truth_table(:group(:all, Frozen.of(expressions)))

    tables = expressions.map(expression => truth_table(expression))
    for term in terms {
      refused = ~truth_table(term.expression)
      needing =
        List.filled_by(expressions.size, file => file).filter(file => (tables[file] & refused) == 0)
      expect not term.files.is_empty()
      expect term.files.map(file => Int(file)) == needing
    }
  }
}

test "the order of the files, and repeating one, don't change the terms" {
  var rng = random.new(each(0..20))
  for _ in 0..50 {
    expressions = random_expressions(edit rng, 3)
    var shuffled = expressions + [expressions[0]]
    rng.shuffle(edit shuffled)
    expect combine(shuffled).terms.map(term => term.expression)
      == combine(expressions).terms.map(term => term.expression)
  }
}
