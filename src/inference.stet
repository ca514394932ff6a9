// Works out the relationships that follow from what the reader believes.
import ./cast { Cast }
import ./family
import ./identities { NameId }
import ./revealed { Revealed }
import ./series { Placeholder, Relation, Rule }

// A relationship between two entries that no fact states. `facts` are the positions of the revealed
// facts that it follows from, in reading order. If it follows in several ways, they're one of them.
pub data Inference { relation: Relation<NameId>, facts: List<Size> }

// A stated or inferred relationship, between names that may be aliases.
data Link { key: Text, from: NameId, to: NameId, facts: List<Size> }

// A rule whose first condition is tried on each new link. `facts` has the one that states the rule,
// unless it's a family rule.
data Trigger { rule: Rule, facts: List<Size> }

// The links that meet some of a rule's conditions, and the name that each gave to each placeholder.
data Match { links: List<Size> = [], uses: List<(Placeholder, NameId)> = [] }

type Web {
  cast: read Cast,
  links: List<Link> = [],
  // Finds links by their key and the entries at their ends, where none stands for any entry.
  index: Map<(Text, NameId?, NameId?), List<Size>> = Map(),
  triggers: Map<Text, List<Trigger>> = Map(),
}

pub fn infer(revealed: Revealed, cast: Cast) -> List<Inference> {
  var web = Web { cast }
  for rule in family.rules() { web.add_rule(rule, []) }
  for position, fact in revealed.facts {
    if not fact.is_believed() { continue }
    match fact.statement {
      :relationship(Relation { from, phrase, to }) => web.add(Link {
        key: phrase.key,
        from: cast.id_of(from),
        to: cast.id_of(to),
        facts: [position],
      })
      :rule(rule) => web.add_rule(rule, [position])
      :introduction(_, _) | :note(_, _) | :identity(_, _) => {}
    }
  }

  // This ends because a phrase links two entries at most once.
  var inferences = List<Inference>(), next = 0
  while next < web.links.size {
    for trigger in copy web.triggers.get(web.links[next].key) else [] {
      for found in web.matches(trigger.rule, next) {
        inference = web.conclude(trigger, found) else continue
        Relation { from, phrase, to } = inference.relation
        web.add(Link { key: phrase.key, from, to, facts: inference.facts })
        inferences.push(inference)
      }
    }

    next += 1
  }

  inferences
}

fn Web.has(self, key: Str, from: NameId, to: NameId) -> Bool {
  @index.has((key, @cast.entry_of(from), @cast.entry_of(to)))
}

// A rewording is known at once, so it's never presented as something that had to be worked out.
fn Web.add(edit self, link: Link) {
  @insert(link)
  if family.rewording(link.key) is some(words) {
    @insert(Link { ..link, key: words.forward })
    @insert(Link { ..link, key: words.backward, from: link.to, to: link.from })
  }
}

fn Web.insert(edit self, take link: Link) {
  if @has(link.key, link.from, link.to) { return }

  froms: [NameId?; 2] = [@cast.entry_of(link.from), none]
  tos: [NameId?; 2] = [@cast.entry_of(link.to), none]
  for from in froms {
    for to in tos {
      @index.get_or_insert((link.key, from, to), []).push(@links.size)
    }
  }

  @links.push(link)
}

fn Web.add_rule(edit self, rule: Rule, facts: [Size]) {
  for first, condition in rule.conditions {
    trigger = Trigger { rule: starting_from(first, rule), facts: copy facts }
    @triggers.get_or_insert(condition.phrase.key, []).push(trigger)
  }
}

// Reorders the conditions so that, where it can, each shares a placeholder with one before it. The
// index then finds just the links that fit.
fn starting_from(first: Size, rule: Rule) -> Rule {
  var left = copy rule.conditions
  var conditions: List<Relation<Placeholder>> = [left.remove(first)]
  while not left.is_empty() {
    next =
      left.find_where(it => conditions.any(done => has_end(done, it.from) or has_end(done, it.to)))
    conditions.push(left.remove(next else 0))
  }

  Rule { ..rule, conditions }
}

fn has_end(pattern: Relation<Placeholder>, letter: Placeholder) -> Bool {
  pattern.from == letter or pattern.to == letter
}

// Every way to meet the rule's conditions in which `first_link` meets the first.
fn Web.matches(self, rule: Rule, first_link: Size) -> List<Match> {
  var matches: List<Match> = [@extend(Match {}, rule.conditions[0], first_link) else return []]
  for condition in rule.conditions[1..] {
    var longer = List<Match>()
    for found in matches {
      from = found.name_for(condition.from).map(name => @cast.entry_of(name))
      to = found.name_for(condition.to).map(name => @cast.entry_of(name))
      links = @index.get((condition.phrase.key, from, to)) else continue
      longer.append(links.filter_map(link => @extend(found, condition, link)))
    }

    matches = longer
  }

  matches
}

fn Match.name_for(self, letter: Placeholder) -> NameId? {
  @uses.first_where(used => used.0 == letter)?.1
}

// Returns none unless the same letter stays the same person, and different letters different
// people.
fn Web.extend(self, found: Match, condition: Relation<Placeholder>, link: Size) -> Match? {
  var longer = copy found
  for (letter, name) in [(condition.from, @links[link].from), (condition.to, @links[link].to)] {
    entry = @cast.entry_of(name)
    if longer.uses.any(used => (used.0 == letter) != (@cast.entry_of(used.1) == entry)) {
      return none
    }

    longer.uses.push((letter, name))
  }

  longer.links.push(link)
  longer
}

// Returns none if the conclusion is already known.
fn Web.conclude(self, trigger: Trigger, found: Match) -> Inference? {
  conclusion = trigger.rule.conclusion
  from = @name_in(conclusion, found, conclusion.from)
  to = @name_in(conclusion, found, conclusion.to)
  if @has(conclusion.phrase.key, from, to) { return none }

  var facts = copy trigger.facts
  for link in found.links { facts.extend(@links[link].facts) }

  // Where one person goes by two names in the argument, it also rests on their being the same.
  for (letter, name) in found.uses {
    facts.extend(@cast.facts_joining(name, @name_in(conclusion, found, letter)))
  }

  facts.sort()
  facts.dedup()
  Inference { relation: Relation { from, phrase: conclusion.phrase, to }, facts }
}

// The name that an argument settles on for a placeholder. A conclusion uses main names.
fn Web.name_in(
  self,
  conclusion: Relation<Placeholder>,
  found: Match,
  letter: Placeholder,
) -> NameId {
  name = found.name_for(letter) else panic("syntax refuses a placeholder that's in no condition")
  if has_end(conclusion, letter) { @cast.entry_of(name) } else { name }
}
