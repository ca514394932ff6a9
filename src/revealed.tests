import ./examples { revealed_at }

test "facts are in reading order, and end at the stop" {
  revealed = revealed_at("2.1", "", [
    "2.2 meet [Later]: x",
    "2.1 meet [D]: x",
    "1.10 meet [C]: x",
    "1.10 meet [B]: x",
    "1.9 meet [A]: x",
  ])
  expect revealed.facts.map(fact => copy fact.statement.mentions()[0].handle)
    == ["A", "C", "B", "D"]
}

test "a later book's title is a spoiler too" {
  revealed = revealed_at("2.0", "", ["book 3: The King Returns", "book 2: Two", "book 1: One"])
  expect revealed.books.map(book => copy book.title) == ["One", "Two"]
}
