import random
import ./testing/samples { revealed_at }

// Each inference, and the chapters of the facts behind it.
fn inferred_at(stop: Str, lines: [Str]) -> List<Text> {
  revealed = revealed_at(stop, "Al Bo Cy Di Mask Hood", lines)
  cast = Cast.of(revealed)
  infer(revealed, cast)
    .map(inference => {
      Relation { from, phrase, to } = inference.relation
      chapters = inference.facts.map(fact => revealed.facts[fact].chapter.short_name()).join(" ")
      "{cast.names[from].text}{phrase.text}{cast.names[to].text}: {chapters}"
    })
    .sorted()
}

const chain = "1.1 rule [A] serves [C] if [A] serves [B] and [B] serves [C]"

test "an inference waits for the last fact behind it, which may be its rule" {
  facts = [
    "rule [A] fears [C] if [A] serves [B] and [C] hunts [B]",
    "[Al] serves [Bo]",
    "[Cy] hunts [Bo]",
  ]
  late = each(0..3)
  lines = List.filled_by(3, at => "{if at == late { "1.3" } else { "1.2" }} {facts[at]}").join("\n")
  expect inferred_at("1.2", [lines]).is_empty()
  expect inferred_at("1.3", [lines]) == ["Al fears Cy: 1.2 1.2 1.3"]
}

test "an inference goes when a fact behind it is corrected or ended" {
  lines = [
    "1.1 #rule rule [A] serves [C] if [A] serves [B] and [B] serves [C]",
    "1.2 #fact [Al] serves [Bo]",
    "1.3 [Bo] serves [Cy]",
    each("1.4 wrong #fact", "1.4 wrong #rule", "1.4 ended #fact", "1.4 ended #rule"),
  ]
  expect inferred_at("1.3", lines) == ["Al serves Cy: 1.1 1.2 1.3"]
  expect inferred_at("1.4", lines).is_empty()
}

test "inferences build on each other" {
  expect inferred_at("1.4", [
    chain,
    "1.2 [Al] serves [Bo]",
    "1.3 [Bo] serves [Cy]",
    "1.4 [Cy] serves [Di]",
  ]) == ["Al serves Cy: 1.1 1.2 1.3", "Al serves Di: 1.1 1.2 1.3 1.4", "Bo serves Di: 1.1 1.3 1.4"]
}

test "what's stated isn't inferred, and nobody is related to themselves" {
  expect inferred_at("1.2", [chain, "1.2 [Al] serves [Bo]", "1.2 [Bo] serves [Al]"]).is_empty()
  expect inferred_at("1.2", [
    chain,
    "1.2 [Al] serves [Bo]",
    "1.2 [Bo] serves [Cy]",
    "1.2 [Al] serves [Cy]",
  ]).is_empty()
}

test "an inference through an alias waits for each merge, and cites them" {
  lines = [
    chain,
    "1.2 [Al] serves [Mask]",
    "1.3 [Bo] serves [Cy]",
    "1.4 [Hood] is [Bo]",
    "1.5 [Mask] is [Hood]",
  ]
  expect inferred_at("1.4", lines).is_empty()
  expect inferred_at("1.5", lines) == ["Al serves Cy: 1.1 1.2 1.3 1.4 1.5"]
}

test "a merge is cited only if the inference needs it" {
  lines = [
    chain,
    "1.2 [Al] serves [Mask]",
    "1.3 [Mask] serves [Hood]",
    "1.4 [Mask] is [Bo]",
    "1.5 [Hood] is [Cy]",
  ]
  expect inferred_at("1.5", lines) == ["Al serves Cy: 1.1 1.2 1.3 1.5"]
}

test "conditions needn't form a chain" {
  expect inferred_at("1.2", [
    "1.1 rule [A] weds [B] if [A] loves [B] and [B] loves [A]",
    "1.1 rule [A] envies [B] if [A] hunts [C] and [B] weds [D]",
    "1.2 [Al] loves [Bo]",
    "1.2 [Bo] loves [Al]",
    "1.2 [Cy] loves [Al]",
    "1.2 [Cy] hunts [Di]",
  ]).map(it => copy it.cut(':').0) == ["Al weds Bo", "Bo weds Al", "Cy envies Al", "Cy envies Bo"]
}

test "three generations, however she words them" {
  (line, grandparent, sibling, aunt) = each(
    ("1.2 [Al] is the mother of [Bo]", "grandmother", "sibling", "aunt or uncle"),
    ("1.2 [Bo] is a son of [Al]", "grandparent", "brother", "uncle"),
  )
  expect inferred_at("1.4", [
    line,
    "1.3 [Al] is a parent of [Cy]",
    "1.4 [Di] is the daughter of [Cy]",
  ])
    == [
      "Al is a {grandparent} of Di: 1.3 1.4",
      "Bo is a {sibling} of Cy: 1.2 1.3",
      "Bo is an {aunt} of Di: 1.2 1.3 1.4",
    ]
}

test "cousins and in-laws" {
  expect inferred_at("1.5", [
    "1.2 [Al] is the sister of [Bo]",
    "1.3 [Al] is the mother of [Cy]",
    "1.4 [Bo] is the father of [Di]",
    each("1.5 [Mask] is married to [Bo]", "1.5 [Bo] is the husband of [Mask]"),
  ])
    == [
      "Al is a sister-in-law of Mask: 1.2 1.5",
      "Al is an aunt of Di: 1.2 1.4",
      "Bo is an uncle of Cy: 1.2 1.3",
      "Cy is a cousin of Di: 1.2 1.3 1.4",
    ]
  expect inferred_at("1.3", ["1.2 [Al] is the father of [Bo]", "1.3 [Cy] is the wife of [Bo]"])
    == ["Al is a father-in-law of Cy: 1.2 1.3"]
}

test "the children of two names become siblings when those are merged" {
  lines = [
    "1.2 [Al] is the father of [Bo]",
    "1.3 [Mask] is the father of [Cy]",
    "1.4 [Mask] is [Al]",
  ]
  expect inferred_at("1.3", lines).is_empty()
  expect inferred_at("1.4", lines) == ["Bo is a sibling of Cy: 1.2 1.3 1.4"]
}

test "a child with two names isn't their own sibling" {
  lines = [
    "1.2 [Al] is the father of [Bo]",
    "1.2 [Al] is the father of [Mask]",
    "1.3 [Mask] is [Bo]",
  ]
  expect inferred_at("1.2", lines).size == 1 and inferred_at("1.3", lines).is_empty()
}

test "what she has stated in other words isn't inferred" {
  expect inferred_at("1.3", [
    "1.2 [Al] is the father of [Bo]",
    "1.2 [Al] is the father of [Cy]",
    "1.3 [Cy] is the sister of [Bo]",
  ]).is_empty()
}

test "a rule about children covers a daughter, and a rule about sons doesn't" {
  expect inferred_at("1.2", [
    "1.1 rule [A] is the heir of [B] if [A] is the son of [B]",
    "1.1 rule [A] mourns [B] if [A] is a child of [B]",
    "1.2 [Bo] is the daughter of [Al]",
  ]) == ["Bo mourns Al: 1.1 1.2"]
}

test "a rule about marriage covers both spouses, however she words it" {
  expect inferred_at("1.2", [
    "1.1 rule [A] is the queen of [R] if [A] is married to [K] and [K] rules [R]",
    "1.2 [Al] rules [Cy]",
    each("1.2 [Al] is married to [Bo]", "1.2 [Bo] is the wife of [Al]"),
  ]) == ["Bo is the queen of Cy: 1.1 1.2 1.2"]
}

test "a rule about twins or half-siblings covers both of them, and no other sibling" {
  (general, stated) = each(("twin", "twin"), ("half-sibling", "half-brother"))
  expect inferred_at("1.2", [
    "1.1 rule [A] envies [B] if [A] is the {general} of [B]",
    "1.2 [Al] is the {stated} of [Bo]",
    "1.2 [Cy] is the brother of [Di]",
  ]) == ["Al envies Bo: 1.1 1.2", "Bo envies Al: 1.1 1.2"]
}

test "a marriage that she has stated in other words isn't inferred" {
  expect inferred_at("1.2", [
    "1.1 rule [A] is married to [B] if [A] drinks from the cup of [B]",
    "1.2 [Al] drinks from the cup of [Bo]",
    "1.2 [Al] is the husband of [Bo]",
  ]).is_empty()
}

test "someone who is only a son isn't the only son" {
  expect inferred_at("1.2", [
    "1.1 rule [A] is the heir of [B] if [A] is the only son of [B]",
    "1.1 rule [A] serves [B] if [A] is a son of [B]",
    "1.2 [Bo] is only a son of [Al]",
  ]) == ["Bo serves Al: 1.1 1.2"]
}

test "a marriage meets no condition while a spouse is dead, however either is worded" {
  (stated, condition) = each(
    ("is married to", "is married to"),
    ("is the wife of", "is the wife of"),
    ("is the only wife of", "is the only wife of"),
    ("is the only wife of", "is the spouse of"),
    ("wed", "is married to"),
  )
  lines = [
    "1.1 rule [A] is the wife of [B] if [A] wed [B]",
    "1.1 rule [A] is the queen of [R] if [K] rules [R] and [A] {condition} [K]",
    "1.1 [Al] rules [Cy]",
    "1.1 [Bo] {stated} [Al]",
    "1.1 [Mask] is [Al]",
    "1.2 #fell dead [{each("Al", "Bo", "Mask")}]",
    each("1.3 wrong #fell", "1.3 ended #fell"),
  ]
  expect ["1.1", "1.2", "1.3"].map(stop => inferred_at(stop, lines).any(it => it.contains("queen")))
    == [true, false, true]
}

test "a death ends no in-law and no other tie, and those still meet her rules" {
  lines = [
    "1.1 rule [A] is married to [B] if [A] wed [B]",
    "1.1 rule [A] houses [B] if [A] is a parent-in-law of [B]",
    "1.1 rule [A] is the heir of [B] if [A] is a child of [B]",
    "1.1 [Al] is the father of [Bo]",
    "1.1 [Di] is the sister of [Bo]",
    each("1.1 [Cy] is the wife of [Bo]", "1.1 [Cy] wed [Bo]"),
    "1.2 dead [{each("Al", "Bo", "Cy")}]",
  ]
  expect inferred_at("1.2", lines) == inferred_at("1.1", lines)
  expect inferred_at("1.2", lines)
      .map(it => copy it.cut(':').0)
      .filter(it => not it.contains("married"))
    == [
      "Al houses Cy",
      "Al is a father-in-law of Cy",
      "Bo is the heir of Al",
      "Di is a sister-in-law of Cy",
    ]
}

test "a family rule's word is natural even if her rule gave a step, and its line isn't cited" {
  expect inferred_at("1.4", [
    "1.1 rule [A] is a sibling of [B] if [A] swore to [B]",
    "1.2 [Al] swore to [Bo]",
    "1.3 [Bo] is a parent of [Cy]",
    "1.4 [Al] is the nephew of [Di]",
  ]) == ["Al is a sibling of Bo: 1.1 1.2", "Al is an uncle of Cy: 1.1 1.2 1.3"]
}

// Seven names, of which two are one person, with some ties between them and some rules of up to six
// conditions. `order` shuffles each rule's conditions.
fn tangle(seed: u64, order: u64 = 0) -> Revealed {
  var rng = random.new(seed), shuffler = random.new(order)
  names = ["Al", "Bo", "Cy", "Di", "Ed", "Mask", "Hood"]
  var lines: List<Text> = ["1.1 [Mask] is [Al]", "1.1 dead [Di]"]
  for _ in 0..40 { lines.push("1.1 {any_tie(edit rng, names)}") }
  for _ in 0..4 {
    letters = ["A", "B", "C", "D", "E"]
    var conditions = List.filled_by(2 + rng.below(5), _ => any_tie(edit rng, letters))
    conclusion = any_tie(edit rng, letters.filter(it => conditions.join("").contains("[{it}]")))
    shuffler.shuffle(edit conditions)
    lines.push("1.1 rule {conclusion} if {conditions.join(" and ")}")
  }

  revealed_at("1.1", names.join(" "), [lines.join("\n")])
}

fn any_tie(edit rng: random.Rng, ends: [Str]) -> Text {
  phrases = ["serves", "fears", "is the wife of", "is a parent of"]
  from = rng.below(ends.size)
  to = (from + 1 + rng.below(ends.size - 1)) % ends.size
  "[{ends[from]}] {phrases[rng.below(phrases.size)]} [{ends[to]}]"
}

// A web of the stated relationships and these inferences, with her rules and the family rules.
fn web_of(revealed: Revealed, cast: Cast, inferences: [Inference] = []) -> Web {
  var web = Web { cast }
  for rule in family_rules.rules { web.add_rule(rule, []) }
  for position, fact in revealed.facts {
    if fact.statement is :rule(rule) { web.add_rule(rule, [position]) }
    if fact.statement is :relationship(Relation { from, phrase, to }) {
      web.add(Link {
        key: phrase.key,
        from: cast.id_of(from),
        to: cast.id_of(to),
        facts: [position],
      })
    }
  }

  for Inference { relation, facts } in inferences {
    web.add(Link { key: relation.phrase.key, from: relation.from, to: relation.to, facts })
  }

  web
}

test "the order of a rule's conditions never changes which relationships it infers" (
  seed: u64,
  order: u64,
) {
  known = [tangle(seed), tangle(seed, order)].map(revealed => {
    cast = Cast.of(revealed)
    Set.of(web_of(revealed, cast, infer(revealed, cast)).index.keys())
  })

  expect known[0] == known[1]
}

// Tries every link for each condition in turn.
fn Web.plain_matches(self, rule: Rule, first_link: Size) -> List<Match> {
  var matches: List<Match> = [@extend(Match {}, rule.conditions[0], first_link) else return []]
  for condition in rule.conditions[1..] {
    links = List
      .filled_by(@links.size, link => Size(link))
      .filter(link => @links[link].key == condition.phrase.key)
    matches = matches.flat_map(found => links.filter_map(link => @extend(found, condition, link)))
  }

  matches
}

// Checks what each stated link leads to, and returns how many conditions each such argument met.
fn check_arguments(seed: u64) -> List<Size> {
  revealed = tangle(seed)
  cast = Cast.of(revealed)
  web = web_of(revealed, cast)
  var sizes = List<Size>()
  for position, link in web.links {
    for trigger in web.triggers.get(link.key) else [] {
      actual = web.matches(trigger.rule, position).filter_map(it => web.conclude(trigger, it))
      expect actual
        == web.plain_matches(trigger.rule, position).filter_map(it => web.conclude(trigger, it))
      sizes.extend(actual.map(_ => trigger.rule.conditions.size))
    }
  }

  sizes
}

// That order decides the order of the inferences on a page, and what each one's "Why?" lists.
test "a rule's arguments are those of a plain search, in the same order" (seed: u64) {
  _ = check_arguments(seed)
}

test "rules of every length are met in these tangles" {
  sizes = List.filled_by(30, seed => check_arguments(u64(seed))).flat_map(it => it)
  for size in 2..=6 { expect sizes.count(it => it == size) >= 10 }
}
