// Returns the mistakes in these lines. The title and a stop come after them.
fn mistakes_in(lines: [Str]) -> List<Text> {
  _ = parse(lines.join("\n") + "\nseries: S\nstop 9.9\n") catch e {
    return e.remarks.map(remark => "{remark.line else 0}: {remark.message}")
  }

  []
}

test "lines may come in any order, with a byte-order mark and Windows line endings" {
  Reading { series, .. } = parse(
    "\u{feff}stop 2.1\r\n1.2 [ann]: Tall.\r\nstop 1.end\r\n1.2 meet [Ann]: A pilot.\r\nseries: S"
  )
  expect series.title == "S" and series.facts.size == 2
  expect series.stops.map(stop => stop.folder_name()) == ["book-1-end", "book-2-chapter-1"]
}

test "a file needs a title and a stop" {
  expect parse("") fails Mistakes {
    remarks: [
      Remark { line: none, message: "there's no title: add `series: Title`" },
      Remark { line: none, message: "there's no stopping point: add `stop 1.end`" },
    ],
  }
}

test "titles and stops aren't repeated" {
  expect mistakes_in(["series: T", "book 1: A", "book 1: B", "stop 9.09"]) == [
    "3: book 1 already has a title",
    "5: the series already has a title",
    "6: this stop is already listed",
  ]
}

test "a name is met once, and before it's used" {
  expect mistakes_in([
    "1.1 meet [Ann]: Loves [Bo].",
    "1.2 meet [Bo]: A baker.",
    "1.3 [Anne]: Tall.",
    "1.4 meet [ann]: Again.",
  ])
    == [
      "1: [Bo] isn't met until 1.2",
      "3: [Anne] has no `meet` line",
      "4: [ann] is already met on line 1",
    ]
}

test "a line that can't be read doesn't get others blamed" {
  expect mistakes_in(["1.1 meet [Ann]", "1.2 [Ann]: Tall."])
    == ["1: expected `meet [Name]: who they seem to be`"]
}

test "a verdict is on one fact, which the reader already has" {
  expect mistakes_in([
    "1.2 #a meet [Ann]: A pilot.",
    "1.2 #a [Ann]: Tall.",
    "1.1 wrong #a",
    "1.3 wrong #b",
    "1.3 wrong #a: She's [Bo].",
    "1.4 meet [Bo]: A baker.",
    "1.4 right #a: Says [Bo].",
  ])
    == [
      "2: #a is already used on line 1",
      "3: #a isn't revealed until 1.2",
      "4: no fact has the label #b",
      "5: [Bo] isn't met until 1.4",
    ]
}

test "a `meet` line or a merge can't end, even if that's overruled" {
  expect mistakes_in([
    "1.1 #a meet [Ann]: A pilot.",
    "1.1 meet [Bo]: A baker.",
    "1.1 #b [Bo] is really [Ann]",
    "1.2 ended #a",
    "1.2 ended #b",
    "1.2 right #b",
  ])
    == [
      "4: #a can't end, since it introduces or merges a name",
      "5: #b can't end, since it introduces or merges a name",
    ]
}

test "a name that's never met is refused wherever it's used" {
  line = each(
    "1.1 meet [Bo]: Knows [Nobody].",
    "1.1 [Nobody]: Tall.",
    "1.1 dead [Nobody]",
    "1.1 dead [Al]: Killed by [Nobody].",
    "1.1 now [Nobody]: Tall.",
    "1.1 now [Al]: Serves [Nobody].",
    "1.1 [Nobody] is [Al]",
    "1.1 [Al] is [Nobody]",
    "1.1 [Nobody] fears [Al]",
    "1.1 [Al] fears [Nobody]",
    "1.1 right #a: Says [Nobody].",
  )
  expect mistakes_in([line, "1.1 #a meet [Al]: x"]) == ["1: [Nobody] has no `meet` line"]
}
