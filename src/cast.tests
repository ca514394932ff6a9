import ./testing/samples { revealed_at }

fn cast_of(names: [Str]) -> Cast {
  lines = names.map(name => "1.1 meet [{name}]: x").join("\n")
  Cast.of(revealed_at("1.1", "", [lines]))
}

fn files_for(names: [Str]) -> List<Text> { cast_of(names).names.map(name => copy name.file_name) }

test "a file is named for its entry" {
  expect files_for(["Émile d'Or", "../../etc", "Иван", "Ольга"])
    == ["emile-d-or.html", "etc.html", "entry.html", "entry_2.html"]
  expect files_for(["a".repeat(300)]) == ["{"a".repeat(60)}.html"]
}

test "names that would share a file are numbered" {
  expect files_for(["Ann Lee", "Ann-Lee", "Ann Lee 2", "Index", "Con", "COM1"]) == [
    "ann-lee.html",
    "ann-lee_2.html",
    "ann-lee-2.html",
    "index_1.html",
    "con_1.html",
    "com1_1.html",
  ]
}

test "a namesake who's met later doesn't take the plain name, even from higher in the file" {
  cast = Cast.of(revealed_at("2.1", "", ["2.1 meet [Ann-Lee]: x", "1.1 meet [Ann Lee]: x"]))
  expect cast.names[0] == Name { text: "Ann Lee", file_name: "ann-lee.html", introduction: 0 }
}

test "a handle with a wording is never shown" {
  cast = cast_of(["Tom the traitor|Tom"])
  expect cast.names == [Name { text: "Tom", file_name: "tom.html", introduction: 0 }]
  expect cast.wording_of(Mention { handle: "x", key: "tom the traitor", wording: none }) == "Tom"
}

test "the index is in alphabetical order" {
  cast = cast_of(["Zed", "The Courier", "émile", "Theo", "\"Dob\"", "Fay", "“Bo”"])
  expect cast.in_index_order().map(id => copy cast.names[id].text)
    == ["“Bo”", "The Courier", "\"Dob\"", "émile", "Fay", "Theo", "Zed"]
}

test "a quoted name after The is indexed by its first letter" {
  cast = cast_of(["Zed", "The “Rat”", "Al"])
  expect cast.in_index_order().map(id => copy cast.names[id].text) == ["Al", "The “Rat”", "Zed"]
}

test "no mix of opening punctuation and The moves a name in the index" {
  marks = ["", "\"", "“", "‘", "(", "¿", "…"]
  (outer, inner) = (marks[each(0..marks.size)], marks[each(0..marks.size)])
  name = each("Rat", "Émile", "Theo", "7th")
  expect index_key("{outer}{each("", "The ", "the ")}{inner}{name}") == index_key(name)
}

test "no file takes a name that a guide or Windows keeps for itself" {
  stem = each("index", "chapters", "con", "prn", "aux", "nul", "com9", "lpt1")
  expect files_for([stem, "{stem}!"]) == ["{stem}_1.html", "{stem}_2.html"]
}

test "two names are shown to be one by the fewest merges" {
  merges = ["[A] is [B]", "[A] is [C]", "[C] is [D]", "[D] is [E]", "[B] is [E]"]
  cast = Cast.of(revealed_at("1.1", "A B C D E", ["1.1 " + merges.join("\n1.1 ")]))
  expect cast.facts_merging(0, 4) == [5, 9]
}

// What Al has been called by chapters 1.1, 1.2 and 1.3.
fn genders_of_al(lines: [Str]) -> List<Gender?> {
  ["1.1", "1.2", "1.3"].map(stop => Cast.of(revealed_at(stop, "Al Bo Mask", lines)).gender_of(0))
}

test "a word counts from its own chapter, and words of both kinds count for neither" {
  expect genders_of_al(["1.3 [Al] is the aunt of [Bo]", "1.2 [Al] is the Elder Son of [Mask]"])
    == [none, :man, none]
}

test "a word under another name counts while the two are merged" {
  expect genders_of_al([
    "1.1 [Mask] is the niece of [Bo]",
    each("1.2 #mask [Mask] is [Al]", "1.2 #mask [Al] is [Mask]"),
    "1.3 wrong #mask",
  ]) == [none, :woman, none]
}

test "a word doesn't count while its line is marked wrong or ended" {
  lines = ["1.1 #b [Al] is the brother of [Bo]", each("1.2 wrong #b", "1.2 ended #b")]
  expect genders_of_al(lines + ["1.3 right #b"]) == [:man, none, :man]
  expect genders_of_al(lines + ["1.3 [Al] is the sister of [Bo]"]) == [:man, none, :woman]
}

test "a wife is still a woman after a death" {
  expect genders_of_al(["1.1 [Al] is the wife of [Bo]", "1.2 dead [{each("Al", "Bo")}]"])
    == [:woman, :woman, :woman]
}

test "nothing else makes anyone a man or a woman, or stops them being one" {
  line = each(
    "1.1 [Bo] is the husband of [Al]",
    "1.1 [Bo] is the sister of [Al]",
    "1.1 [Al]: She is the mother of [Bo].",
    "1.1 now [Al]: is the mother of [Bo]",
    "1.1 [Al|Mrs Al] is a parent of [Bo]",
    "1.1 [Al] is an aunt or uncle of [Bo]",
    "1.1 [Al] is the foster mother of [Bo]",
    "1.1 [Al] wed [Bo]\n1.1 rule [A] is the wife of [B] if [A] wed [B]",
  )
  expect genders_of_al([line, "1.3 [Al] is the son of [Mask]"]) == [none, none, :man]
}
