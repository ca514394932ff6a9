import ./examples { revealed_at }

fn cast_of(names: [Str]) -> Cast {
  lines = names.map(name => "1.1 meet [{name}]: x").join("\n")
  Cast.of(revealed_at("1.1", "", [lines]))
}

fn file_names(names: [Str]) -> List<Text> { cast_of(names).names.map(name => copy name.file_name) }

test "a file is named for its entry" {
  expect file_names(["Émile d'Or", "../../etc", "Иван", "Ольга"])
    == ["emile-d-or.html", "etc.html", "entry.html", "entry_2.html"]
  expect file_names(["a".repeat(300)]) == ["{"a".repeat(60)}.html"]
}

test "names that would share a file are numbered" {
  expect file_names(["Ann Lee", "Ann-Lee", "Ann Lee 2", "Index", "Con", "COM1"]) == [
    "ann-lee.html",
    "ann-lee_2.html",
    "ann-lee-2.html",
    "index_1.html",
    "con_1.html",
    "com1_1.html",
  ]
}

test "a namesake who's met later doesn't take the plain name, even from higher in the file" {
  cast = Cast.of(revealed_at("2.1", "", ["2.1 meet [Ann-Lee]: x", "1.1 meet [Ann Lee]: x"]))
  expect cast.names[0] == Name { text: "Ann Lee", file_name: "ann-lee.html", introduction: 0 }
}

test "a handle with a wording is never shown" {
  cast = cast_of(["Tom the traitor|Tom"])
  expect cast.names == [Name { text: "Tom", file_name: "tom.html", introduction: 0 }]
  expect cast.wording_of(Mention { handle: "x", key: "tom the traitor", wording: none }) == "Tom"
}

test "the index is in alphabetical order" {
  cast = cast_of(["Zed", "The Courier", "émile", "Theo", "\"Dob\"", "Fay", "“Bo”"])
  expect cast.in_index_order().map(id => copy cast.names[id].text)
    == ["“Bo”", "The Courier", "\"Dob\"", "émile", "Fay", "Theo", "Zed"]
}

test "a quoted name after The is indexed by its first letter" {
  cast = cast_of(["Zed", "The “Rat”", "Al"])
  expect cast.in_index_order().map(id => copy cast.names[id].text) == ["Al", "The “Rat”", "Zed"]
}

test "no mix of opening punctuation and The moves a name in the index" {
  marks = ["", "\"", "“", "‘", "(", "¿", "…"]
  (outer, inner) = (marks[each(0..marks.size)], marks[each(0..marks.size)])
  name = each("Rat", "Émile", "Theo", "7th")
  expect index_key("{outer}{each("", "The ", "the ")}{inner}{name}") == index_key(name)
}

test "no file takes a name that a guide or Windows keeps for itself" {
  stem = each("index", "chapters", "con", "prn", "aux", "nul", "com9", "lpt1")
  expect file_names([stem, "{stem}!"]) == ["{stem}_1.html", "{stem}_2.html"]
}

test "two names are shown to be one by the fewest joins" {
  joins = ["[A] is [B]", "[A] is [C]", "[C] is [D]", "[D] is [E]", "[B] is [E]"]
  cast = Cast.of(revealed_at("1.1", "A B C D E", ["1.1 " + joins.join("\n1.1 ")]))
  expect cast.facts_joining(0, 4) == [5, 9]
}
