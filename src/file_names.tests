import ./cast { Cast, Name }
import ./testing/samples { cast_of, revealed_at }

fn files_for(names: [Str]) -> List<Text> { cast_of(names).names.map(name => copy name.file_name) }

test "a file is named for its entry" {
  expect files_for(["Émile d'Or", "../../etc", "Иван", "Ольга"])
    == ["emile-d-or.html", "etc.html", "entry.html", "entry_2.html"]
  expect files_for(["a".repeat(300)]) == ["{"a".repeat(60)}.html"]
}

test "names that would share a file are numbered" {
  expect files_for(["Ann Lee", "Ann-Lee", "Ann Lee 2", "Index", "Con", "COM1"]) == [
    "ann-lee.html",
    "ann-lee_2.html",
    "ann-lee-2.html",
    "index_1.html",
    "con_1.html",
    "com1_1.html",
  ]
}

test "a namesake who's met later doesn't take the plain name, even from higher in the file" {
  cast = Cast.of(revealed_at("2.1", "", ["2.1 meet [Ann-Lee]: x", "1.1 meet [Ann Lee]: x"]))
  expect cast.names[0] == Name { text: "Ann Lee", file_name: "ann-lee.html", introduction: 0 }
}

test "no file takes a name that a guide or Windows keeps for itself" {
  stem = each("index", "chapters", "con", "prn", "aux", "nul", "com9", "lpt1")
  expect files_for([stem, "{stem}!"]) == ["{stem}_1.html", "{stem}_2.html"]
}
