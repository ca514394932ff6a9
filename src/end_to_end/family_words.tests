// What's inferred from family words, and how a guide words it.
import server/scenarios { CommandResult }
import ../testing/command { all_worked_out, build, one_guide, page_at, with_tool, worked_out }

test "a younger sister is a sister, and an only child is a child" with scenarios {
  with_tool(() => {
    expect build([
      "stop 1.end",
      "1.1 meet [Edgar]: The heir of the Grange.",
      "1.1 meet [Isabella]: A spoiled girl.",
      "1.1 meet [Heathcliff]: A foundling.",
      "1.1 meet [Linton]: A sickly boy.",
      "1.2 [Isabella] is the younger sister of [Edgar]",
      "1.3 [Isabella] is married to [Heathcliff]",
      "1.4 [Linton] is the only child of [Isabella]",
    ]) == CommandResult { stdout: one_guide }
    expect worked_out("book-1-end/edgar.html").sorted()
      == ["Edgar is a sibling-in-law of Heathcliff", "Edgar is an aunt or uncle of Linton"]
    expect page_at("book-1-end/edgar.html")
      .has("Isabella is the younger sister of Edgar. Book 1, chapter 2")
  })
}

test "her rules tell the eldest son from a son, and a twin sister from a twin daughter"
    with scenarios {
  with_tool(() => {
    expect build([
      "stop 1.end",
      "1.1 meet [King]: A king.",
      "1.1 meet [Al]: A prince.",
      "1.1 meet [Bo]: A prince.",
      "1.1 meet [Cy]: A princess.",
      "1.1 meet [Di]: A princess.",
      "1.1 meet [Ed]: A ward.",
      "1.2 [Al] is the eldest son of [King]",
      "1.2 [Bo] is a son of [King]",
      "1.2 [Cy] is a twin daughter of [King]",
      "1.2 [Di] is the Younger Twin Sister of [Cy]",
      "1.2 [Ed] is the foster son of [King]",
      "1.3 rule [A] is the heir of [B] if [A] is the eldest son of [B]",
      "1.3 rule [A] serves [B] if [A] is a son of [B]",
      "1.3 rule [A] trusts [B] if [A] is the twin of [B]",
    ]) == CommandResult { stdout: one_guide }
    names = ["king", "al", "bo", "cy", "di", "ed"]
    expect Set.of(names.flat_map(name => worked_out("book-1-end/{name}.html"))).keys().sorted() == [
      "Al is a brother of Bo",
      "Al is a brother of Cy",
      "Al is the heir of King",
      "Al serves King",
      "Bo is a brother of Cy",
      "Bo serves King",
      "Cy trusts Di",
      "Di trusts Cy",
    ]
  })
}

test "someone who is only a son serves the king, and isn't his heir" with scenarios {
  with_tool(() => {
    expect build([
      "stop 1.end",
      "1.1 meet [King]: A king.",
      "1.1 meet [Bo]: A prince.",
      "1.2 [Bo] is only a son of [King]",
      "1.3 rule [A] is the heir of [B] if [A] is the only son of [B]",
      "1.3 rule [A] serves [B] if [A] is a son of [B]",
    ]) == CommandResult { stdout: one_guide }
    expect all_worked_out("book-1-end") == ["Bo serves King"]
  })
}

test "her mother's brother is an uncle, and a cousin is still a cousin" with scenarios {
  with_tool(() => {
    expect build([
      "stop 1.end",
      "1.1 meet [Earnshaw]: The old master.",
      "1.1 meet [Hindley]: A tyrant.",
      "1.1 meet [Catherine]: A wild girl.",
      "1.1 meet [Frances]: A newcomer.",
      "1.1 meet [Hareton]: A baby.",
      "1.1 meet [Cathy]: Another baby.",
      "1.2 [Earnshaw] is the father of [Hindley]",
      "1.2 [Earnshaw] is the father of [Catherine]",
      "1.2 [Hindley] is the elder brother of [Catherine]",
      "1.3 [Frances] is the wife of [Hindley]",
      "1.3 [Hareton] is the son of [Hindley]",
      "1.4 [Catherine] is the mother of [Cathy]",
    ]) == CommandResult { stdout: one_guide }
    expect all_worked_out("book-1-end") == [
      "Catherine is a sister-in-law of Frances",
      "Catherine is an aunt of Hareton",
      "Earnshaw is a father-in-law of Frances",
      "Earnshaw is a grandfather of Cathy",
      "Earnshaw is a grandfather of Hareton",
      "Hareton is a cousin of Cathy",
      "Hindley is an uncle of Cathy",
    ]
  })
}

test "an eldest son is a brother, and a twin daughter is a sister" with scenarios {
  with_tool(() => {
    expect build([
      "stop 1.end",
      "1.1 meet [King]: A king.",
      "1.1 meet [Duke]: A duke.",
      "1.1 meet [Al]: A prince.",
      "1.1 meet [Bo]: A prince.",
      "1.1 meet [Cy]: An heiress.",
      "1.1 meet [Di]: An heiress.",
      "1.2 [Al] is the eldest son of [King]",
      "1.2 [Bo] is a son of [King]",
      "1.2 [Cy] is a twin daughter of [Duke]",
      "1.2 [Di] is a Daughter of [Duke]",
    ]) == CommandResult { stdout: one_guide }
    expect all_worked_out("book-1-end") == ["Al is a brother of Bo", "Cy is a sister of Di"]
  })
}

test "a niece under one name is a grandmother under another" with scenarios {
  with_tool(() => {
    expect build([
      "stop 1.end",
      "1.1 meet [Di]: A weaver.",
      "1.1 meet [The Stranger]: A hooded figure.",
      "1.1 meet [Abbot]: An abbot.",
      "1.1 meet [Eve]: A dyer.",
      "1.1 meet [Flo]: A child.",
      "1.1 meet [Gil]: A carter.",
      "1.1 [The Stranger] is the niece of [Abbot]",
      "1.1 [The Stranger] is [Di]",
      "1.2 [Di] is a parent of [Eve]",
      "1.2 [Flo] is a child of [Eve]",
      "1.2 [Gil] is married to [Eve]",
    ]) == CommandResult { stdout: one_guide }
    expect all_worked_out("book-1-end")
      == ["Di is a grandmother of Flo", "Di is a mother-in-law of Gil"]
  })
}

test "words of both kinds, or of neither, make a grandparent" with scenarios {
  with_tool(() => {
    expect build([
      "stop 1.end",
      "1.1 meet [Pat]: She keeps bees.",
      "1.1 meet [Lee]: A shape-changer.",
      "1.1 meet [Max]: A miller.",
      "1.1 meet [Kit]: A child.",
      "1.1 meet [Jo]: A ward.",
      "1.2 [Pat] is a parent of [Max]",
      "1.2 [Kit] is a child of [Max]",
      "1.2 [Pat] is the foster mother of [Jo]",
      "1.2 [Pat] was the wife of [Lee]",
      "1.2 [Lee] is the father of [Max]",
      "1.2 [Lee] is the aunt of [Jo]",
    ]) == CommandResult { stdout: one_guide }
    expect all_worked_out("book-1-end")
      == ["Lee is a grandparent of Kit", "Pat is a grandparent of Kit"]
  })
}

test "her rules keep her words, and being worded as an uncle meets no condition" with scenarios {
  with_tool(() => {
    expect build([
      "stop 1.end",
      "1.1 meet [Al]: A knight.",
      "1.1 meet [Bo]: A farmer.",
      "1.1 meet [Cy]: A child.",
      "1.1 meet [Ed]: A squire.",
      "1.2 [Al] is the brother of [Bo]",
      "1.2 [Cy] is a child of [Bo]",
      "1.2 [Al] swore an oath to [Ed]",
      "1.3 rule [A] is the guardian of [B] if [A] is the uncle of [B]",
      "1.3 rule [A] visits [B] if [A] is an aunt or uncle of [B]",
      "1.3 rule [A] is a sibling of [B] if [A] swore an oath to [B]",
    ]) == CommandResult { stdout: one_guide }
    expect all_worked_out("book-1-end")
      == ["Al is a sibling of Ed", "Al is an uncle of Cy", "Al visits Cy"]
  })
}
