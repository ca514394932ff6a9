import ./cast { Cast }
import ./english { Meaning, dictionary }
import ./examples { revealed_at }
import ./inference { infer }

// What a guide takes the phrase to mean. A rule for each general word brings that to light.
fn readings_of(phrase: Str) -> List<Text> {
  probes = dictionary.map(
    it => "1.1 rule [A] counts as {it.general} to [B] if [A] is a {it.general} of [B]"
  )
  revealed = revealed_at("1.1", "Al Bo", [probes.join("\n"), "1.1 [Al] {phrase} [Bo]"])
  cast = Cast.of(revealed)
  infer(revealed, cast)
    .map(it => "{cast.names[it.relation.from].text} {it.relation.phrase.key.trim_suffix(" to")}")
    .sorted()
}

test "each family word means what it does in English, both ways round" {
  for Meaning { general, converse, words } in dictionary {
    for word in words {
      expect (word, readings_of("is the {word} of"))
        == (word, ["Al counts as {general}", "Bo counts as {converse}"])
    }
  }
}

test "no family word is known that isn't tried above" {
  known = Kin.all.flat_map(kin => kin.kinds.words().map(word => copy word) + [kin.word])
  expect known.sorted() == dictionary.flat_map(it => it.words).sorted()
}

test "a family word is known in any case, and after any article or none" {
  expect readings_of(each("IS A Half-Sister OF", "is an half-sister of", "is half-sister of"))
    == ["Al counts as sibling", "Bo counts as sibling"]
  expect readings_of("is married to") == ["Al counts as spouse", "Bo counts as spouse"]
}

test "other words say nothing about family" {
  expect readings_of(
    each(
      "was the wife of",
      "was married to",
      "is not the son of",
      "is the stepmother of",
      "is the great-aunt of",
      "is the half of",
      "is the father figure of",
    )
  ).is_empty()
}
