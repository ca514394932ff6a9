// What the words between two names mean. Only family phrases are understood, so any other phrase
// just has a key, which says what it's the same as.
import ./series { Phrase }

// `word` is the general word, `converse` is what the other person then is, and the rest are
// narrower. A word may be in several rows.
table Kin        | word: Str         | converse: Str     | man: Str?        | woman: Str?       | others: Str {
  parent         | "parent"          | "child"           | "father"         | "mother"          | ""
  child          | "child"           | "parent"          | "son"            | "daughter"        | ""
  sibling        | "sibling"         | "sibling"         | "brother"        | "sister"          | "twin half-brother half-sister half-sibling"
  twin           | "twin"            | "twin"            | none             | none              | ""
  half_sibling   | "half-sibling"    | "half-sibling"    | "half-brother"   | "half-sister"     | ""
  spouse         | "spouse"          | "spouse"          | "husband"        | "wife"            | ""
  grandparent    | "grandparent"     | "grandchild"      | "grandfather"    | "grandmother"     | ""
  grandchild     | "grandchild"      | "grandparent"     | "grandson"       | "granddaughter"   | ""
  aunt           | "aunt or uncle"   | "niece or nephew" | "uncle"          | "aunt"            | ""
  niece          | "niece or nephew" | "aunt or uncle"   | "nephew"         | "niece"           | ""
  cousin         | "cousin"          | "cousin"          | none             | none              | ""
  parent_in_law  | "parent-in-law"   | "child-in-law"    | "father-in-law"  | "mother-in-law"   | ""
  child_in_law   | "child-in-law"    | "parent-in-law"   | "son-in-law"     | "daughter-in-law" | ""
  sibling_in_law | "sibling-in-law"  | "sibling-in-law"  | "brother-in-law" | "sister-in-law"   | ""
}

fn Kin.covers(self, word: Str) -> Bool {
  @word == word or @man == word or @woman == word or @others.words().has(word)
}

// One of these may come before a family word. "Only a" is here because someone who's only a son
// needn't be the only son. It has to be tried before "only".
const qualifiers = [
  "elder", "older", "eldest", "oldest", "younger", "youngest", "big", "little", "only a", "only",
]

// `folded` is a phrase in lower case. Its key has no articles, except in the qualifier "only a".
pub fn phrase_key(folded: Str) -> Text {
  words = folded.words().list()
  if words is ["is", "only", next, ..] and is_article(next) {
    key = "is only a {without_articles(words[3..])}"
    if not rewordings(key).is_empty() { return key }
  }

  without_articles(words)
}

fn without_articles(words: [Str]) -> Text { words.filter(word => not is_article(word)).join(" ") }

fn is_article(word: Str) -> Bool { word is "a" | "an" | "the" }

// The key of a phrase that says no more than another does. It may say it the other way round.
pub data Rewording { key: Text, is_reversed: Bool = false }

// Who comes first and who second in the new words, given who did in the old.
pub fn Rewording.ends<T>(self, take from: T, take to: T) -> (T, T) {
  if @is_reversed { (to, from) } else { (from, to) }
}

// "A is the father of B" also says that A is a parent of B, and that B is a child of A. It doesn't
// go the other way, so a rule about sons never applies to a daughter.
pub fn rewordings(key: Str) -> List<Rewording> {
  written = family_word(key) else return []
  var found = List<Rewording>()
  for word in words_said_by(written) {
    if word != written { found.push(Rewording { key: "is {word} of" }) }

    for kin in Kin.all {
      if not kin.covers(word) { continue }
      found.push(Rewording { key: "is {kin.word} of" })
      found.push(Rewording { key: "is {kin.converse} of", is_reversed: true })
      if kin is :spouse {
        found.push(Rewording { key: married })
        found.push(Rewording { key: married, is_reversed: true })
      }
    }
  }

  found
}

// The family words that are said by one such as "elder twin sister". None keeps the qualifier,
// since the eldest son, or the eldest twin son, needn't be the eldest child.
fn words_said_by(written: Str) -> List<Str> {
  word = without_qualifier(written)
  match word {
    "twin brother" | "twin sister" => [word, word.trim_prefix("twin "), "twin"]
    "twin son" | "twin daughter" => [word, word.trim_prefix("twin ")]
    else => if Kin.all.any(kin => kin.covers(word)) { [word] } else { [] }
  }
}

fn without_qualifier(written: Str) -> Str {
  for qualifier in qualifiers {
    if written.strip_prefix(qualifier) is some(rest) and rest.starts_with(" ") { return rest[1..] }
  }

  written
}

// The one family phrase that isn't of the form "is … of".
const married = "is married to"

pub fn is_marriage(key: Str) -> Bool { rewordings(key).any(words => words.key == married) }

pub type Gender = man | woman

// What a phrase calls the person who comes before it. "Aunt or uncle" doesn't say which.
pub fn gender_said_by(key: Str) -> Gender? {
  for word in words_said_by(try family_word(key)) {
    if Kin.all.any(kin => kin.man == word) { return :man }
    if Kin.all.any(kin => kin.woman == word) { return :woman }
  }

  none
}

// A family rule's conclusion, as it reads of a man or a woman. It keeps its key, so it says no more
// than it did. Each word takes the same article as the one that it replaces.
pub fn worded_for(gender: Gender, phrase: Phrase) -> Phrase {
  claim result.key == phrase.key

  general = family_word(phrase.key)
  kin = Kin.all.first_where(kin => general == kin.word) else panic("it has a general family word")
  word = (if gender is :man { kin.man } else { kin.woman }) else return phrase
  Phrase { ..phrase, text: phrase.text.replace(kin.word, word) }
}

fn family_word(key: Str) -> Str? {
  if key == married { "spouse" } else { (try key.strip_prefix("is ")).strip_suffix(" of") }
}

test "each converse leads back" {
  kin = each(Kin.all)
  expect rewordings("is {kin.converse} of")
    .has(Rewording { key: "is {kin.word} of", is_reversed: true })
}

test "only a whole family word counts" {
  expect rewordings("is mother of")
    == [Rewording { key: "is parent of" }, Rewording { key: "is child of", is_reversed: true }]
  expect rewordings(
    each("is not mother of", "is foster mother of", "is big fan of", "is of", "was wife of")
  ).is_empty()
}
