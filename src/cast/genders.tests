import ../testing/samples { revealed_at }

// What Al has been called by chapters 1.1, 1.2 and 1.3.
fn genders_of_al(lines: [Str]) -> List<Gender?> {
  ["1.1", "1.2", "1.3"].map(stop => Cast.of(revealed_at(stop, "Al Bo Mask", lines)).gender_of(0))
}

test "a word counts from its own chapter, and words of both kinds count for neither" {
  expect genders_of_al(["1.3 [Al] is the aunt of [Bo]", "1.2 [Al] is the Elder Son of [Mask]"])
    == [none, :man, none]
}

test "a word under another name counts while the two are merged" {
  expect genders_of_al([
    "1.1 [Mask] is the niece of [Bo]",
    each("1.2 #mask [Mask] is [Al]", "1.2 #mask [Al] is [Mask]"),
    "1.3 wrong #mask",
  ]) == [none, :woman, none]
}

test "a word doesn't count while its line is marked wrong or ended" {
  lines = ["1.1 #b [Al] is the brother of [Bo]", each("1.2 wrong #b", "1.2 ended #b")]
  expect genders_of_al(lines + ["1.3 right #b"]) == [:man, none, :man]
  expect genders_of_al(lines + ["1.3 [Al] is the sister of [Bo]"]) == [:man, none, :woman]
}

test "a wife is still a woman after a death" {
  expect genders_of_al(["1.1 [Al] is the wife of [Bo]", "1.2 dead [{each("Al", "Bo")}]"])
    == [:woman, :woman, :woman]
}

test "nothing else makes anyone a man or a woman, or stops them being one" {
  line = each(
    "1.1 [Bo] is the husband of [Al]",
    "1.1 [Bo] is the sister of [Al]",
    "1.1 [Al]: She is the mother of [Bo].",
    "1.1 now [Al]: is the mother of [Bo]",
    "1.1 [Al|Mrs Al] is a parent of [Bo]",
    "1.1 [Al] is an aunt or uncle of [Bo]",
    "1.1 [Al] is the foster mother of [Bo]",
    "1.1 [Al] wed [Bo]\n1.1 rule [A] is the wife of [B] if [A] wed [B]",
  )
  expect genders_of_al([line, "1.3 [Al] is the son of [Mask]"]) == [none, none, :man]
}
