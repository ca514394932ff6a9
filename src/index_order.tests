import ./testing/samples { cast_of }

test "the index is in alphabetical order" {
  cast = cast_of(["Zed", "The Courier", "émile", "Theo", "\"Dob\"", "Fay", "“Bo”"])
  expect in_index_order(cast.names).map(id => copy cast.names[id].text)
    == ["“Bo”", "The Courier", "\"Dob\"", "émile", "Fay", "Theo", "Zed"]
}

test "a quoted name after The is indexed by its first letter" {
  cast = cast_of(["Zed", "The “Rat”", "Al"])
  expect in_index_order(cast.names).map(id => copy cast.names[id].text)
    == ["Al", "The “Rat”", "Zed"]
}

test "no mix of opening punctuation and The moves a name in the index" {
  marks = ["", "\"", "“", "‘", "(", "¿", "…"]
  (outer, inner) = (marks[each(0..marks.size)], marks[each(0..marks.size)])
  name = each("Rat", "Émile", "Theo", "7th")
  expect index_key("{outer}{each("", "The ", "the ")}{inner}{name}") == index_key(name)
}
