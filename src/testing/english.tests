// The family words, written out apart from family.Kin so that a slip there isn't repeated here.

// If Al is any of the `words` to Bo, then Al is Bo's `general`, and Bo is Al's `converse`.
pub data Meaning { general: Text, converse: Text, words: List<Text> }

fn meaning(general: Str, converse: Str, narrower: Str) -> Meaning {
  Meaning { general, converse, words: narrower.words().map(word => copy word) + [general] }
}

pub const dictionary: List<Meaning> = [
  meaning("parent", "child", "father mother"),
  meaning("child", "parent", "son daughter"),
  meaning("sibling", "sibling", "brother sister twin half-brother half-sister half-sibling"),
  meaning("spouse", "spouse", "husband wife"),
  meaning("grandparent", "grandchild", "grandfather grandmother"),
  meaning("grandchild", "grandparent", "grandson granddaughter"),
  meaning("aunt or uncle", "niece or nephew", "aunt uncle"),
  meaning("niece or nephew", "aunt or uncle", "niece nephew"),
  meaning("cousin", "cousin", ""),
  meaning("parent-in-law", "child-in-law", "father-in-law mother-in-law"),
  meaning("child-in-law", "parent-in-law", "son-in-law daughter-in-law"),
  meaning("sibling-in-law", "sibling-in-law", "brother-in-law sister-in-law"),
  meaning("twin", "twin", ""),
  meaning("half-sibling", "half-sibling", "half-brother half-sister"),
]

// One of these may come before a family word, or before "twin" and its word.
pub const adjectives = [
  "elder", "older", "eldest", "oldest", "younger", "youngest", "big", "little", "only",
]

// The words that "twin" may come before.
pub const twinnable = ["brother", "sister", "son", "daughter"]

// "man", "woman" or none, for a phrase that's understood. Each form ends with its root, or with
// that and "-in-law".
pub fn gender_in(phrase: Str) -> Text? {
  if phrase.contains(" or ") { return none }
  word = phrase.trim_suffix(" of").trim_suffix("-in-law")
  for (gender, roots) in [
    ("man", "father son brother husband uncle nephew"),
    ("woman", "mother daughter sister wife aunt niece"),
  ] {
    if roots.words().any(root => word.ends_with(root)) { return gender }
  }

  none
}
