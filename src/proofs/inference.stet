// Why each inference follows from the facts that it lists.
part of inference

spec fn Link.is_sound(self, cast: Cast) -> Bool { follows(cast, @facts, @key, @from, @to) }

// `key` is what it's filed under.
spec fn Trigger.is_sound(self, cast: Cast, key: Str) -> Bool {
  is_in_force(cast, @facts, @rule)
    and @rule.conditions.size > 0
    and @rule.conditions[0].phrase.key == key
}

spec fn Match.meets(self, conditions: [Relation<Placeholder>], cast: Cast, links: [Link]) -> Bool {
  @is_one_to_one(cast)
    and (every link in @links { link < links.size })
    and every condition in conditions { @has_link_for(condition, links) }
}

spec fn Match.has_link_for(self, condition: Relation<Placeholder>, links: [Link]) -> Bool {
  any link in @links {
    link < links.size
      and links[link].key == condition.phrase.key
      and @uses.has((condition.from, links[link].from))
      and @uses.has((condition.to, links[link].to))
  }
}

spec fn Match.is_one_to_one(self, cast: Cast) -> Bool {
  (every used in @uses { used.1 < cast.names.size }) and every a in @uses {
    every b in @uses { (a.0 == b.0) == (cast.entry_of(a.1) == cast.entry_of(b.1)) }
  }
}

spec fn Match.settled_name(
  self,
  letter: Placeholder,
  conclusion: Relation<Placeholder>,
  cast: Cast,
) -> NameId? {
  name = try @name_for(letter)
  if not has_end(conclusion, letter) { return name }
  if name < cast.names.size { cast.entry_of(name) } else { none }
}

// The facts show that this use of a letter is of the person whom the argument settles on.
spec fn Match.is_settled(
  self,
  used: (Placeholder, NameId),
  conclusion: Relation<Placeholder>,
  cast: Cast,
  facts: [Size],
) -> Bool {
  @settled_name(used.0, conclusion, cast) is some(name) and cast.shows_same(facts, used.1, name)
}

spec fn includes(all: [Size], part: [Size]) -> Bool {
  every position in part { all.has(position) }
}

proof fn what_is_stated_follows(cast: Cast, position: Size) {
  require position < cast.facts.size, cast.facts[position].is_current()

  claim if cast.facts[position].statement is :rule(rule) { is_in_force(cast, [position], rule) }
  claim if cast.facts[position].statement is :relationship(relation)
      and cast.named(relation.from) is some(from)
      and cast.named(relation.to) is some(to) {
    follows(cast, [position], relation.phrase.key, from, to)
  }
}

proof fn rewording_follows(cast: Cast, link: Link, words: family.Rewording) {
  require link.is_sound(cast), family.rewordings(link.key).has(words)

  claim if not words.is_reversed { follows(cast, link.facts, words.key, link.from, link.to) }
  claim if words.is_reversed { follows(cast, link.facts, words.key, link.to, link.from) }
}

proof fn order_is_ignored(cast: Cast, facts: [Size], rule: Rule, reordered: Rule) {
  require is_in_force(cast, facts, rule), reordered.conclusion == rule.conclusion
  require every condition in rule.conditions { reordered.conditions.has(condition) }

  claim is_in_force(cast, facts, reordered)
}

proof fn match_lasts(
  cast: Cast,
  earlier: [Link],
  later: [Link],
  found: Match,
  conditions: [Relation<Placeholder>],
) {
  require found.meets(conditions, cast, earlier), earlier.is_prefix_of(later)
  claim found.meets(conditions, cast, later)
}

proof fn more_facts_settle(
  cast: Cast,
  found: Match,
  conclusion: Relation<Placeholder>,
  fewer: [Size],
  more: [Size],
) {
  require includes(more, fewer), are_current(cast, more)

  claim every used in found.uses {
    if found.is_settled(used, conclusion, cast, fewer) {
      found.is_settled(used, conclusion, cast, more)
    }
  }
}

proof fn conclusion_follows(
  cast: Cast,
  links: [Link],
  trigger: Trigger,
  found: Match,
  facts: [Size],
  from: NameId,
  to: NameId,
) {
  require every link in links { link.is_sound(cast) }
  require is_in_force(cast, trigger.facts, trigger.rule),
    found.meets(trigger.rule.conditions, cast, links)
  require not trigger.is_hers() or every link in found.links {
    not cast.is_ended_by_death(links[link].key, links[link].from, links[link].to)
  }

  require are_current(cast, facts), includes(facts, trigger.facts)
  require every link in found.links { includes(facts, links[link].facts) }
  require every used in found.uses { found.is_settled(used, trigger.rule.conclusion, cast, facts) }
  require found.settled_name(trigger.rule.conclusion.from, trigger.rule.conclusion, cast) == from
  require found.settled_name(trigger.rule.conclusion.to, trigger.rule.conclusion, cast) == to

  claim follows(cast, facts, trigger.rule.conclusion.phrase.key, from, to)

  spec rule = trigger.rule
  spec is_hers = not trigger.facts.is_empty()
  prove every world: World {
    if world.fits(cast, facts) { world.relates(rule.conclusion.phrase.key, from, to) }
  } by {
    // A world that fits all the facts has the rule, each link, and each merge that the match needs.
    prove world.fits(cast, trigger.facts)
    prove world.obeys(rule, cast, is_hers)
    prove every link in found.links { world.fits(cast, links[link].facts) }
    prove every link in found.links {
      world.relates(links[link].key, links[link].from, links[link].to)
    }

    prove every position in facts { cast.agrees(cast.facts[position], world.people) }
    prove every used in found.uses {
      found.settled_name(used.0, rule.conclusion, cast) is some(name)
        and world.is_same(used.1, name)
    }

    // So the match gives the rule's letters to people in that world, and the rule applies to them.
    prove world.is_one_to_one(found.uses)
    prove every condition in rule.conditions { world.meets(condition, found.uses, cast, is_hers) }

    // Its conclusion holds under any of those people's names, including the settled ones.
    prove world.concludes(rule.conclusion, found.uses)
  }
}
