import ./testing/samples { cast_of, revealed_at }

test "a handle with a wording is never shown" {
  cast = cast_of(["Tom the traitor|Tom"])
  expect cast.names == [Name { text: "Tom", file_name: "tom.html", introduction: 0 }]
  expect cast.wording_of(Mention { handle: "x", key: "tom the traitor", wording: none }) == "Tom"
}

test "two names are shown to be one by the fewest merges" {
  merges = ["[A] is [B]", "[A] is [C]", "[C] is [D]", "[D] is [E]", "[B] is [E]"]
  cast = Cast.of(revealed_at("1.1", "A B C D E", ["1.1 " + merges.join("\n1.1 ")]))
  expect cast.facts_merging(0, 4) == [5, 9]
}
