import ../testing/samples { revealed_at }

test "a chain of merges ends under its last name, in any order" {
  first = Merge { alias: 0, main: 1, fact: 0 }
  second = Merge { alias: 1, main: 3, fact: 1 }
  expect main_names(4, each([first, second], [second, first])) == [3, 3, 2, 3]
}

test "a merge that's repeated or reversed changes nothing" {
  merges = [Merge { alias: 0, main: 1, fact: 0 }, Merge { alias: 1, main: 0, fact: 1 }]
  expect main_names(2, merges) == [1, 1]
}

test "two names are shown to be one by the fewest merges" {
  merges = ["[A] is [B]", "[A] is [C]", "[C] is [D]", "[D] is [E]", "[B] is [E]"]
  cast = Cast.of(revealed_at("1.1", "A B C D E", ["1.1 " + merges.join("\n1.1 ")]))
  expect cast.facts_merging(0, 4) == [5, 9]
}
