fn named(id: Str) -> Expression { :license(License { id }) }

test "inner groups are written in parentheses, and an exception beside its license" {
  choice = join(:any, [named("A"), named("B")])
  excepted = Expression.license(License { id: "C", exception: "X" })
  expect join(:all, [choice, excepted]).spdx() == "(A OR B) AND C WITH X"
}

test "joining merges groups of the same kind" {
  pair = join(:all, [named("A"), named("B")])
  expect join(:all, [pair, named("C")]).spdx() == "A AND B AND C"
  expect join(:any, [pair, named("C")]).spdx() == "(A AND B) OR C"
}

expect join(:any, [named("A")]) == named("A")
