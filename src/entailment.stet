// What it means for a relationship to follow from some facts: it's true in every world in which
// they are. Nothing here runs, and it doesn't say how to find what follows. That's inference.stet's
// job, and these are the terms of its claims.
import ./cast { Cast, NameId }
import ./family
import ./family_rules
import ./series { Fact, Placeholder, Relation, Rule }

// One way that things could stand. `people` says who each name belongs to, and each of the `ties`
// is a phrase's key and two people.
pub data World { people: List<Int>, ties: Set<(Text, Int, Int)> }

// Which name stands for which of a rule's letters. A letter may be listed with several names.
type Roles = List<(Placeholder, NameId)>

// The facts at these positions are all revealed and current, and they're enough, with no others,
// to show the relationship.
pub spec fn follows(cast: Cast, cited: [Size], key: Text, from: NameId, to: NameId) -> Bool {
  opaque
  are_current(cast, cited) and every world: World {
    if world.fits(cast, cited) { world.relates(key, from, to) }
  }
}

// The same, for a rule. A family rule cites no fact.
pub spec fn is_in_force(cast: Cast, cited: [Size], rule: Rule) -> Bool {
  opaque
  are_current(cast, cited) and every world: World {
    if world.fits(cast, cited) { world.obeys(rule, cast, is_hers: not cited.is_empty()) }
  }
}

pub spec fn are_current(cast: Cast, cited: [Size]) -> Bool {
  every position in cited {
    position < cast.facts.size and cast.facts[position].is_current()
  }
}

pub spec fn World.fits(self, cast: Cast, cited: [Size]) -> Bool {
  @is_possible(cast) and every position in cited {
    position < cast.facts.size and @bears_out(cast.facts[position], cast)
  }
}

// All that a reader takes for granted: separate entries are different people, family words mean
// what they say, and the family rules hold.
pub spec fn World.is_possible(self, cast: Cast) -> Bool {
  @keeps_apart(cast)
    and @knows_family_words()
    and every rule in family_rules.rules { @obeys(rule, cast, is_hers: false) }
}

pub spec fn World.keeps_apart(self, cast: Cast) -> Bool {
  every a in 0..cast.names.size {
    every b in 0..cast.names.size {
      if @is_same(a, b) { cast.entry_of(a) == cast.entry_of(b) }
    }
  }
}

pub spec fn World.knows_family_words(self) -> Bool {
  every tie in @ties {
    every words in family.rewordings(tie.0) {
      if words.is_reversed {
        @ties.has((words.key, tie.2, tie.1))
      } else {
        @ties.has((words.key, tie.1, tie.2))
      }
    }
  }
}

pub spec fn World.bears_out(self, fact: Fact, cast: Cast) -> Bool {
  match fact.statement {
    :merge(_, _) => cast.agrees(fact, @people)
    :relationship(relation) => cast.named(relation.from) is some(from)
      and cast.named(relation.to) is some(to)
      and @relates(relation.phrase.key, from, to)
    :rule(rule) => @obeys(rule, cast, is_hers: true)
    :introduction(_, _) | :note(_, _) | :death(_, _) | :description(_, _) => true
  }
}

// Whoever its letters stand for, if the conditions hold, then so does the conclusion.
pub spec fn World.obeys(self, rule: Rule, cast: Cast, is_hers: Bool) -> Bool {
  every roles: Roles {
    if @is_one_to_one(roles)
        and (every condition in rule.conditions { @meets(condition, roles, cast, is_hers) }) {
      @concludes(rule.conclusion, roles)
    }
  }
}

// The same letter is the same person, and different letters are different people.
pub spec fn World.is_one_to_one(self, roles: [(Placeholder, NameId)]) -> Bool {
  every a in roles {
    every b in roles { (a.0 == b.0) == @is_same(a.1, b.1) }
  }
}

// A marriage that a death has ended meets a family rule's condition, but not one of hers.
pub spec fn World.meets(
  self,
  pattern: Relation<Placeholder>,
  roles: [(Placeholder, NameId)],
  cast: Cast,
  is_hers: Bool,
) -> Bool {
  any a in roles {
    any b in roles {
      a.0 == pattern.from
        and b.0 == pattern.to
        and @relates(pattern.phrase.key, a.1, b.1)
        and not (is_hers and cast.is_ended_by_death(pattern.phrase.key, a.1, b.1))
    }
  }
}

pub spec fn World.concludes(
  self,
  pattern: Relation<Placeholder>,
  roles: [(Placeholder, NameId)],
) -> Bool {
  every a in roles {
    every b in roles {
      if a.0 == pattern.from and b.0 == pattern.to { @relates(pattern.phrase.key, a.1, b.1) }
    }
  }
}

pub spec fn World.is_same(self, a: NameId, b: NameId) -> Bool { @person(a) == @person(b) }

pub spec fn World.relates(self, key: Text, from: NameId, to: NameId) -> Bool {
  @ties.has((key, @person(from), @person(to)))
}

pub spec fn World.person(self, name: NameId) -> Int { @people.get(name) else -1 }

// If no world were possible, then everything would follow. But with no facts, nothing does.
pub proof fn nothing_follows_from_nothing(cast: Cast, key: Text, from: NameId, to: NameId) {
  claim not follows(cast, [], key, from, to)

  spec strangers = World { people: range_list(0, cast.names.size), ties: Set() }
  prove strangers.fits(cast, [])
}
