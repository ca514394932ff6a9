import ./cast { Cast }
import ./inference { infer }
import ./testing/english { Meaning, dictionary }
import ./testing/samples { revealed_at }

// For each of the `stated` phrases, the `conditions` that "[Al] phrase [Bo]" meets, sorted. Each is
// given as whoever comes first and the condition's key, as in "Bo is child of". A rule for each
// condition brings them to light.
fn conditions_met(stated: [Text], conditions: [Text]) -> List<List<Text>> {
  names = List.filled_by(stated.size, at => "Al{at} Bo{at}").join(" ")
  probes = conditions.map(phrase => "1.1 rule [A] surely {phrase} [B] if [A] {phrase} [B]")
  facts = List.filled_by(stated.size, at => "1.1 [Al{at}] {stated[at]} [Bo{at}]")
  revealed = revealed_at("1.1", names, [probes.join("\n"), facts.join("\n")])
  var met = List.filled(stated.size, List<Text>())
  for inference in infer(revealed, Cast.of(revealed)) {
    from = inference.relation.from
    first = if from % 2 == 0 { "Al" } else { "Bo" }
    met[from / 2].push("{first} {inference.relation.phrase.key.trim_prefix("surely ")}")
  }

  met.map(it => it.sorted())
}

// What a guide takes the phrase to mean, in the dictionary's general words.
fn readings_of(phrase: Text) -> List<Text> {
  conditions_met([phrase], dictionary.map(it => "is a {it.general} of"))[0]
}

test "each family word means what it does in English, both ways round" {
  for word in dictionary.flat_map(it => it.words) {
    var expected = List<Text>()
    for Meaning { general, converse, .. } in dictionary.filter(it => it.words.has(word)) {
      expected.extend(["Al is {general} of", "Bo is {converse} of"])
    }

    expect (word, readings_of("is the {word} of")) == (word, expected.sorted())
  }
}

test "no family word is known that isn't tried above" {
  var known = List<Text>()
  for kin in Kin.all {
    known.extend(kin.others.words().map(word => copy word) + [kin.word])
    known.extend([kin.man, kin.woman].filter_map(word => word.map(it => copy it)))
  }

  expect known.sorted() == dictionary.flat_map(it => it.words).sorted()
}

test "a family word is known in any case, and after any article or none" {
  expect readings_of(each("IS A Half-Sister OF", "is an half-sister of", "is half-sister of"))
    == ["Al is half-sibling of", "Al is sibling of", "Bo is half-sibling of", "Bo is sibling of"]
  expect readings_of("is married to") == ["Al is spouse of", "Bo is spouse of"]
}

test "just a spouse, a husband, a wife and \"is married to\" are marriages, after any adjective" {
  for word in dictionary.flat_map(it => it.words) {
    for before in english.adjectives.map(it => "{it} ") + ["", "only a "] {
      expect is_marriage("is {before}{word} of") == (word is "spouse" | "husband" | "wife")
    }
  }

  expect is_marriage("is married to")
  expect not is_marriage(each("was married to", "is late wife of", "is engaged to"))
}

test "other words say nothing about family" {
  expect readings_of(
    each(
      "was the wife of",
      "was married to",
      "is not the son of",
      "is the stepmother of",
      "is the great-aunt of",
      "is the half of",
      "is the father figure of",
      "is the foster father of",
      "is the half-aunt of",
      "is the elder of",
      "is the elder foster son of",
      "is the foster elder son of",
      "is the only elder son of",
      "is the twin elder sister of",
      "is the twin twin of",
      "is the twin cousin of",
      "is the twin child of",
      "is the twin sibling of",
      "is the twin grandson of",
      "is the bigson of",
      "is only married to",
      "was the elder sister of",
    )
  ).is_empty()
}

test "each form of a man's or a woman's word says which, and no other family word does" {
  words = dictionary.flat_map(it => it.words) + english.twinnable.map(word => "twin {word}")
  for word in words {
    for before in english.adjectives.map(it => "{it} ") + ["", "only a "] {
      key = "is {before}{word} of"
      expect (key, gender_said_by(key).map(it => "{it.name}")) == (key, english.gender_in(key))
    }
  }

  expect gender_said_by(each("is grandson of", "is elder twin brother of")) == :man
  expect gender_said_by(each("is half-sister of", "is daughter-in-law of")) == :woman
}

test "a phrase that isn't understood calls nobody a man or a woman" {
  expect gender_said_by(
    each(
      "is foster mother of",
      "was wife of",
      "is not son of",
      "is stepson of",
      "is great-aunt of",
      "is half-aunt of",
      "is twin grandson of",
      "is father figure of",
      "is queen of",
      "is married to",
      "loves sister of",
    )
  ) is none
}

// How two people can stand to each other, and how that looks from the other side.
const bonds = [
  ("parent", "child"),
  ("parent-of-twin", "twin-child"),
  ("grandparent", "grandchild"),
  ("aunt", "niece"),
  ("parent-in-law", "child-in-law"),
  ("full", "full"),
  ("twin", "twin"),
  ("half", "half"),
  ("spouse", "spouse"),
  ("cousin", "cousin"),
  ("sibling-in-law", "sibling-in-law"),
]

// The bonds that some words cover: one for anybody, one for a man and one for a woman.
const words_for_bonds = [
  ("parent parent-of-twin", ["parent", "father", "mother"]),
  ("child twin-child", ["child", "son", "daughter"]),
  ("twin-child", ["", "twin son", "twin daughter"]),
  ("grandparent", ["grandparent", "grandfather", "grandmother"]),
  ("grandchild", ["grandchild", "grandson", "granddaughter"]),
  ("aunt", ["aunt or uncle", "uncle", "aunt"]),
  ("niece", ["niece or nephew", "nephew", "niece"]),
  ("parent-in-law", ["parent-in-law", "father-in-law", "mother-in-law"]),
  ("child-in-law", ["child-in-law", "son-in-law", "daughter-in-law"]),
  ("full twin half", ["sibling", "", ""]),
  ("full twin", ["", "brother", "sister"]),
  ("twin", ["twin", "twin brother", "twin sister"]),
  ("half", ["half-sibling", "half-brother", "half-sister"]),
  ("spouse", ["spouse", "husband", "wife"]),
  ("spouse", ["married", "", ""]),
  ("cousin", ["cousin", "", ""]),
  ("sibling-in-law", ["sibling-in-law", "brother-in-law", "sister-in-law"]),
]

// A bond, whether the first person is a man, and whether the second is.
type Situation = (Text, Bool, Bool)

// Each family phrase, and all the situations in which it's true.
fn situations_by_phrase() -> Map<Text, List<Situation>> {
  var situations = Map<Text, List<Situation>>()
  for (covered, [anybody, man, woman]) in words_for_bonds {
    for (word, is_man) in [(anybody, true), (anybody, false), (man, true), (woman, false)] {
      if word.is_empty() { continue }
      phrase = if word == "married" { "is married to" } else { "is {word} of" }
      for bond in covered.words() {
        situations.get_or_insert(phrase, []).extend([(bond, is_man, true), (bond, is_man, false)])
      }
    }
  }

  situations
}

fn from_other_side(situation: Situation) -> Situation {
  (bond, first, second) = situation
  (a, b) = bonds.first_where(((a, b)) => a == bond or b == bond) else panic("not a bond")
  (if a == bond { b } else { a }, second, first)
}

test "a family phrase meets a rule's condition just when it can't be true without it" {
  situations = situations_by_phrase()
  for stated, cases in situations {
    var expected = List<Text>()
    for phrase, allowed in situations {
      if cases.all(it => allowed.has(it)) { expected.push("Al {phrase}") }
      if cases.all(it => allowed.has(from_other_side(it))) { expected.push("Bo {phrase}") }
    }

    expect (stated, conditions_met([stated], situations.keys())[0]) == (stated, expected.sorted())
  }

  expect dictionary.all(it => it.words.all(word => situations.has("is {word} of")))
}

test "an adjective loses nothing that a phrase says, and makes nobody else the eldest" {
  plain = situations_by_phrase().keys().filter(phrase => phrase != "is married to")
  described = english.adjectives.flat_map(
    word => plain.map(phrase => "is {word} {phrase.trim_prefix("is ")}")
  )
  met = conditions_met(plain + described, plain + described + ["is married to"])
  for at, phrase in plain {
    expect (phrase, described.count(it => met[at].has("Al {it}") or met[at].has("Bo {it}")))
      == (phrase, 0)
  }

  for at, phrase in described {
    expected = met[at % plain.size] + ["Al {phrase}"]
    expect (phrase, met[plain.size + at]) == (phrase, expected.sorted())
  }
}

test "\"only\" before an article makes nobody an only child, or an only anything" {
  words = situations_by_phrase().keys().filter_map(phrase => family_word(phrase).map(it => copy it))
  article = each("a", "an", "The")
  only = words.map(word => "is the only {word} of")
  plain = words.map(word => "is {word} of")
  met = conditions_met(words.map(word => "is Only {article} {word} of"), plain + only)
  expect met == conditions_met(plain, plain + only)

  // As a condition, it's met only by the same phrase, though with any article.
  merely = words.map(word => "is only a {word} of")
  expect conditions_met(plain + only, merely).all(it => it.is_empty())
  expect conditions_met(words.map(word => "is only {article} {word} of"), merely)
    .all(it => it.size == 1)
}
