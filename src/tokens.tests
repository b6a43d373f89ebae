fn tokens_of(text: Str) -> List<Token> {
  split(text, Place { source: :file(0), line: 1, column: 10 })
}

test "operators are recognized in any case, and only as whole words" {
  symbols = tokens_of("(a OR Orange), and b With x").map(token => token.symbol)
  expect symbols == [:open, :word, :or_, :word, :close, :comma, :and_, :word, :with_, :word]
}

test "a token knows its column" {
  expect tokens_of(" \tMIT  or(").map(token => token.place.column) == [12, 17, 19]
}

test "a plus can only end a word" {
  expect tokens_of("GPL-2.0+ a+b c++").map(token => token.text)
    == ["GPL-2.0+", "a", "+", "b", "c+", "+"]
}

test "a byte that can't be printed is escaped" {
  expect tokens_of("a\u{a0}").map(token => token.text) == ["a", `\xc2`, `\xa0`]
}

expect is_word(each("MIT", "0BSD", "GPL-2.0+", "DocumentRef-a:LicenseRef-b_c"))
expect not is_word(each("", " MIT", "MIT ", "a b", "or", "-x", "+", "(", "a/b"))
