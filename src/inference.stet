// Works out the relationships that follow from what the reader believes.
part inference/search, inference/check, proofs/inference

import ./cast { Cast, NameId }
import ./entailment { World, are_current, follows, is_in_force }
import ./family
import ./family_rules
import ./revealed { Revealed }
import ./series { Phrase, Placeholder, Relation, Rule }

// A relationship between two entries that no fact states. `facts` are the positions of the revealed
// facts that it follows from, in reading order. If it follows in several ways, they're one of them.
pub data Inference { relation: Relation<NameId>, facts: List<Size> }

// A stated or inferred relationship, between names that may be aliases.
data Link { key: Text, from: NameId, to: NameId, facts: List<Size> }

// A rule whose first condition is tried on each new link, and whose others are in ranking order.
// `facts` has the one that states the rule, unless it's a family rule.
data Trigger { rule: Rule, facts: List<Size> }

fn Trigger.is_hers(self) -> Bool { not @facts.is_empty() }

type Web {
  cast: read Cast,
  links: List<Link> = [],
  // Finds links by their key and the entries at their ends, where none stands for any entry.
  index: Map<(Text, NameId?, NameId?), List<Size>> = Map(),
  triggers: Map<Text, List<Trigger>> = Map(),
}
  claim every link in @links { link.is_sound(@cast) }
  claim every key, links in @index {
    every link in links { link < @links.size and @links[link].key == key.0 }
  }
  claim every key, triggers in @triggers {
    every trigger in triggers { trigger.is_sound(@cast, key) }
  }

// The facts that it lists are revealed and current, and it follows from them alone.
pub spec fn Inference.is_sound(self, cast: Cast) -> Bool {
  follows(cast, @facts, @relation.phrase.key, @relation.from, @relation.to)
}

pub fn infer(revealed: Revealed, cast: Cast) -> List<Inference> {
  proved require cast.facts == revealed.facts

  claim every inference in result { inference.is_sound(cast) }

  // Whatever "follows" means, no inference rests on a spoiler, or on a fact that has been
  // corrected or ended.
  claim every inference in result {
    every position in inference.facts {
      position < revealed.facts.size
        and revealed.stop.has_read(revealed.facts[position].chapter)
        and revealed.facts[position].is_current()
    }
  }

  var web = Web { cast }
  for rule in family_rules.rules { web.add_rule(rule, []) }

  for position, fact in revealed.facts {
    if not fact.is_current() { continue }
    proof what_is_stated_follows(cast, position)
    match fact.statement {
      :relationship(Relation { from, phrase, to }) => web.add(Link {
        key: phrase.key,
        from: cast.id_of(from),
        to: cast.id_of(to),
        facts: [position],
      })
      :rule(rule) => web.add_rule(rule, [position])
      :introduction(_, _) | :note(_, _) | :death(_, _) | :description(_, _) | :merge(_, _) => {}
    }
  }

  // This ends because a phrase links two entries at most once.
  var inferences = List<Inference>(), next = 0
  while next < web.links.size {
    for trigger in copy web.triggers.get(web.links[next].key) else [] {
      spec known = web.links
      for found in web.matches(trigger.rule, next) {
        proof match_lasts(cast, known, web.links, found, trigger.rule.conditions)
        inference = web.conclude(trigger, found) else continue
        Relation { from, phrase, to } = inference.relation
        web.add(Link { key: phrase.key, from, to, facts: inference.facts })
        inferences.push(inference)
      }
    }

    next += 1
  }

  inferences
}

fn Web.has(self, key: Str, from: NameId, to: NameId) -> Bool {
  @index.has((key, @cast.entry_of(from), @cast.entry_of(to)))
}

fn Web.is_ended_by_death(self, link: Link) -> Bool {
  not @cast.ending_deaths(link.key, link.from, link.to).is_empty()
}

// A rewording is known at once, so it's never presented as something that had to be worked out.
fn Web.add(edit self, link: Link) {
  proved require link.is_sound(@cast)
  claim identical(@cast, old @cast) and (old @links).is_prefix_of(@links)

  @insert(link)
  for words in family.rewordings(link.key) {
    proof rewording_follows(@cast, link, words)
    (from, to) = words.ends(link.from, link.to)
    @insert(Link { key: words.key, from, to, facts: link.facts })
  }
}

fn Web.insert(edit self, take link: Link) {
  proved require link.is_sound(@cast)
  claim identical(@cast, old @cast) and (old @links).is_prefix_of(@links)

  if @has(link.key, link.from, link.to) { return }

  froms: [NameId?; 2] = [@cast.entry_of(link.from), none]
  tos: [NameId?; 2] = [@cast.entry_of(link.to), none]
  for from in froms {
    for to in tos {
      @index.get_or_insert((link.key, from, to), []).push(@links.size)
    }
  }

  @links.push(link)
}

fn Web.add_rule(edit self, rule: Rule, facts: [Size]) {
  proved require is_in_force(@cast, facts, rule)
  claim identical(@cast, old @cast)

  for first, condition in rule.conditions {
    trigger = Trigger { rule: in_ranking_order(first, rule), facts: copy facts }
    proof order_is_ignored(@cast, facts, rule, trigger.rule)
    @triggers.get_or_insert(condition.phrase.key, []).push(trigger)
  }
}

// Puts the condition at `first` first, and the rest in the order by which `matches` ranks a rule's
// matches. Where it can, each shares a placeholder with one before it. The search doesn't go by
// this order, but a change to it would change pages.
fn in_ranking_order(first: Size, rule: Rule) -> Rule {
  claim result.conclusion == rule.conclusion
  claim result.conditions.size > 0 and result.conditions[0] == rule.conditions[first]
  claim every condition in rule.conditions { result.conditions.has(condition) }

  var left = copy rule.conditions
  var conditions: List<Relation<Placeholder>> = [left.remove(first)]
  while not left.is_empty() {
    invariant is_permutation(conditions + left, rule.conditions)

    next =
      left.find_where(it => conditions.any(done => has_end(done, it.from) or has_end(done, it.to)))
    conditions.push(left.remove(next else 0))
  }

  Rule { ..rule, conditions }
}

// The search's answers, checked. They're ranked by their links, which decides the order of the
// inferences, and which argument each one cites.
fn Web.matches(self, rule: Rule, first_link: Size) -> List<Match> {
  proved require first_link < @links.size
    and rule.conditions.size > 0
    and @links[first_link].key == rule.conditions[0].phrase.key
  claim every found in result { found.meets(rule.conditions, @cast, @links) }

  var matches = @search(rule, first_link).map(links => @check(rule.conditions, links))
  matches.sort_by(found => found.links[..])
  matches
}

// Returns none if the conclusion is already known, or if her rule is met by a marriage that a death
// has ended. The family rules still use such a marriage, to make in-laws.
fn Web.conclude(self, trigger: Trigger, found: Match) -> Inference? {
  proved require is_in_force(@cast, trigger.facts, trigger.rule)
  proved require found.meets(trigger.rule.conditions, @cast, @links)
  claim if result is some(inference) { inference.is_sound(@cast) }
  claim if result is some(inference) {
    inference.relation.phrase == @wording(trigger, inference.relation.from)
  }

  conclusion = trigger.rule.conclusion
  from = @name_in(conclusion, found, conclusion.from)
  to = @name_in(conclusion, found, conclusion.to)
  if @has(conclusion.phrase.key, from, to) { return none }
  if trigger.is_hers() and found.links.any(link => @is_ended_by_death(@links[link])) { return none }

  var facts = copy trigger.facts
  for done, link in found.links {
    invariant every cited in found.links[..done] { includes(facts, @links[cited].facts) }

    facts.extend(@links[link].facts)
  }

  // Where one person goes by two names in the argument, it also rests on their being the same.
  for done, (letter, name) in found.uses {
    invariant are_current(@cast, facts) and includes(facts, trigger.facts)
    invariant every used in found.uses[..done] { found.is_settled(used, conclusion, @cast, facts) }

    merging = @cast.facts_merging(name, @name_in(conclusion, found, letter))
    facts.extend(merging)
  }

  spec gathered = facts
  facts.sort()
  facts.dedup()
  proof more_facts_settle(@cast, found, conclusion, gathered, facts)
  proof conclusion_follows(@cast, @links, trigger, found, facts, from, to)
  Inference { relation: Relation { from, phrase: @wording(trigger, from), to }, facts }
}

// How the rule's conclusion reads when `from` comes first in it.
fn Web.wording(self, trigger: Trigger, from: NameId) -> Phrase {
  // Only the words can differ, so it meets the same conditions.
  claim result.key == trigger.rule.conclusion.phrase.key

  // Her words are kept, and nobody is called a man or a woman by a guess.
  claim if result != trigger.rule.conclusion.phrase {
    not trigger.is_hers() and @cast.is_called(from, :man) != @cast.is_called(from, :woman)
  }

  phrase = trigger.rule.conclusion.phrase
  if trigger.is_hers() { return phrase }
  family.worded_for(@cast.gender_of(from) else return phrase, phrase)
}

// The name that an argument settles on for a placeholder. A conclusion uses main names.
fn Web.name_in(
  self,
  conclusion: Relation<Placeholder>,
  found: Match,
  letter: Placeholder,
) -> NameId {
  claim found.settled_name(letter, conclusion, @cast) == result

  name = found.name_for(letter) else panic("syntax refuses a placeholder that's in no condition")
  if has_end(conclusion, letter) { @cast.entry_of(name) } else { name }
}

fn Match.name_for(self, letter: Placeholder) -> NameId? {
  @uses.first_where(used => used.0 == letter)?.1
}

fn has_end(pattern: Relation<Placeholder>, letter: Placeholder) -> Bool {
  pattern.from == letter or pattern.to == letter
}
