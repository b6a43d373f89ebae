import ./marks { without_border }

fn stripped(header: Str) -> List<Text> {
  pieces(header, 0)
    .map(piece => without_border(piece.passage).text.utf8_lossy())
    .filter(text => not text.is_empty())
}

test "the marks of many languages are stripped" {
  (opener, closer) = each(
    ("", ""),
    ("//", ""),
    ("\u{feff}///", ""),
    ("#", ""),
    (";;", ""),
    ("--", ""),
    ("%", ""),
    ("!", ""),
    ("'", ""),
    ("..", ""),
    (`.\"`, ""),
    ("@REM ", ""),
    ("Rem\t", ""),
    ("dnl ", ""),
    ("/*", "*/"),
    ("/**", " **/"),
    (" *", "    *"),
    ("##", " ##"),
    ("(*", "*)"),
    (`{-`, `-}`),
    (`{#`, `#}`),
    ("<!--", "-->"),
    ("<%--", "--%>"),
    ("--[[", "]]"),
    (`"""`, `"""`),
  )
  space = each("", " ", "\t")
  expect stripped("{opener}{space}(A OR B) AND C{space}{closer}") == ["(A OR B) AND C"]
}

test "marks that touch the last word are kept" { expect stripped("// GPL-2.* //") == ["GPL-2.*"] }

test "a line is split where a comment closes" {
  expect stripped("/* a */ /* b */ int c") == ["a", "b", "int c"]
}

test "places count every kind of line ending, and bytes" {
  found = pieces("\u{feff}# a\r\n\r\n * b\rc\n/* d */ e", 7).map(piece => piece.passage)
  expect found.map(passage => (passage.place.line, passage.place.column))
    == [(1, 6), (2, 1), (3, 4), (4, 1), (5, 4), (5, 9)]
  expect found.all(passage => passage.place.source == :file(7))
}
