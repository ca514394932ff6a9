import ./testing/samples { revealed_at }

test "facts are in reading order, and end at the stop" {
  revealed = revealed_at("2.1", "", [
    "2.2 meet [Later]: x",
    "2.1 meet [D]: x",
    "1.10 meet [C]: x",
    "1.10 meet [B]: x",
    "1.9 meet [A]: x",
  ])
  expect revealed.facts.map(fact => copy fact.statement.mentions()[0].handle)
    == ["A", "C", "B", "D"]
}

test "a later book's title is a spoiler too" {
  revealed = revealed_at("2.0", "", ["book 3: The King Returns", "book 2: Two", "book 1: One"])
  expect revealed.books.map(book => copy book.title) == ["One", "Two"]
}

test "a belief is held, corrected and restored, each in its own chapter" {
  lines = ["1.5 right #dead", "1.2 #dead [Al]: Drowned.", "1.3 wrong #dead: He swam."]
  beliefs =
    ["1.2", "1.3", "1.4", "1.5"].map(stop => revealed_at(stop, "Al", lines).facts[1].is_current())
  expect beliefs == [true, false, false, true]
}

test "of two verdicts in one chapter, the lower line decides" {
  lines = ["1.2 #dead [Al]: Drowned.", "1.2 right #dead", "1.2 wrong #dead"]
  expect not revealed_at("1.2", "Al", lines).facts[1].is_current()
}
