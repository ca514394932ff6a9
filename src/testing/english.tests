// The family words and what they imply, written out apart from family.stet so that a slip there
// isn't repeated here.

// If Al is any of the `words` to Bo, then Al is Bo's `general`, and Bo is Al's `converse`.
pub data Meaning { general: Text, converse: Text, words: List<Text> }

fn meaning(general: Str, converse: Str, narrower: Str) -> Meaning {
  Meaning { general, converse, words: narrower.words().map(word => copy word) + [general] }
}

pub const dictionary: List<Meaning> = [
  meaning("parent", "child", "father mother"),
  meaning("child", "parent", "son daughter"),
  meaning("sibling", "sibling", "brother sister twin half-brother half-sister half-sibling"),
  meaning("spouse", "spouse", "husband wife"),
  meaning("grandparent", "grandchild", "grandfather grandmother"),
  meaning("grandchild", "grandparent", "grandson granddaughter"),
  meaning("aunt or uncle", "niece or nephew", "aunt uncle"),
  meaning("niece or nephew", "aunt or uncle", "niece nephew"),
  meaning("cousin", "cousin", ""),
  meaning("parent-in-law", "child-in-law", "father-in-law mother-in-law"),
  meaning("child-in-law", "parent-in-law", "son-in-law daughter-in-law"),
  meaning("sibling-in-law", "sibling-in-law", "brother-in-law sister-in-law"),
  meaning("twin", "twin", ""),
  meaning("half-sibling", "half-sibling", "half-brother half-sister"),
]

// One of these may come before a family word, or before "twin" and its word.
pub const adjectives = [
  "elder", "older", "eldest", "oldest", "younger", "youngest", "big", "little", "only",
]

// The words that "twin" may come before.
pub const twinnable = ["brother", "sister", "son", "daughter"]

// "man", "woman" or none, for a phrase that's understood. Each form ends with its root, or with
// that and "-in-law".
pub fn gender_in(phrase: Str) -> Text? {
  if phrase.contains(" or ") { return none }
  word = phrase.trim_suffix(" of").trim_suffix("-in-law")
  for (gender, roots) in [
    ("man", "father son brother husband uncle nephew"),
    ("woman", "mother daughter sister wife aunt niece"),
  ] {
    if roots.words().any(root => word.ends_with(root)) { return gender }
  }

  none
}

// A phrase without its article, and the numbers of its two ends.
pub type Tie = (Text, Int, Int)

// The tie itself, and what the dictionary makes of it.
pub fn implied_by(tie: Tie) -> List<Tie> {
  (phrase, a, b) = tie
  word = if phrase == "is married to" {
    "spouse"
  } else {
    phrase.trim_prefix("is ").trim_suffix(" of")
  }

  var ties: List<Tie> = [tie]
  if word.cut(' ') is (first, some(rest)) {
    if adjectives.has(first) or (first == "twin" and twinnable.has(rest)) {
      ties.extend(implied_by(("is {rest} of", a, b)))
    }

    if word is "twin brother" | "twin sister" { ties.extend(implied_by(("is twin of", a, b))) }
  }

  for meaning in dictionary.filter(meaning => meaning.words.has(word)) {
    ties.extend([("is {meaning.general} of", a, b), ("is {meaning.converse} of", b, a)])
    if meaning.general == "spouse" {
      ties.extend([("is married to", a, b), ("is married to", b, a)])
    }
  }

  ties
}

pub fn is_marriage(phrase: Str) -> Bool {
  phrase == "is married to" or phrase.words().any(word => word is "spouse" | "husband" | "wife")
}
