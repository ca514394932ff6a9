import ./testing/samples { cast_of }

test "a handle with a wording is never shown" {
  cast = cast_of(["Tom the traitor|Tom"])
  expect cast.names == [Name { text: "Tom", file_name: "tom.html", introduction: 0 }]
  expect cast.wording_of(Mention { handle: "x", key: "tom the traitor", wording: none }) == "Tom"
}
