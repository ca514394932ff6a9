// Who's dead, and which deaths have ended a marriage.
part of cast

fn deaths_in(facts: [Fact], ids: Map<Text, NameId>, mains: [NameId]) -> Map<NameId, Chapter> {
  claim are_first_deaths(result, facts, ids, mains)

  var deaths = Map<NameId, Chapter>()
  for fact in facts {
    if fact.statement is :death(subject, _) and fact.is_current() {
      edit first = deaths.get_or_insert(mains[look_up(ids, subject)], fact.chapter)
      if fact.chapter < first { first = fact.chapter }
    }
  }

  deaths
}

spec fn are_first_deaths(
  deaths: Map<NameId, Chapter>,
  facts: [Fact],
  ids: Map<Text, NameId>,
  mains: [NameId],
) -> Bool {
  (every entry, first in deaths {
    any fact in facts {
      who_dies(fact, ids, mains) == entry and fact.chapter == first
    }
  })
    and every fact in facts {
      if who_dies(fact, ids, mains) is some(entry) {
        deaths.get(entry) is some(first) and first <= fact.chapter
      }
    }
}

spec fn who_dies(fact: Fact, ids: Map<Text, NameId>, mains: [NameId]) -> NameId? {
  :death(subject, _) = fact.statement else return none
  if fact.is_current() { mains.get(try ids.get(subject.key)) } else { none }
}

// The earliest chapter with a current `dead` line under any name of this one's entry.
pub fn Cast.death_of(self, id: NameId) -> Chapter? {
  // Nobody is dead without such a line, and no such line is missed.
  claim if result is some(first) {
    any fact in @facts { @says_is_dead(fact, id) and fact.chapter == first }
  }

  claim every fact in @facts {
    if @says_is_dead(fact, id) { result is some(first) and first <= fact.chapter }
  }

  @deaths.get(@entry_of(id))
}

spec fn Cast.says_is_dead(self, fact: Fact, id: NameId) -> Bool {
  fact.is_current()
    and fact.statement is :death(subject, _)
    and @named(subject) is some(name)
    and @mains.get(name) == @mains.get(id)
}

pub fn Cast.is_dead(self, id: NameId) -> Bool { @death_of(id) is not none }

// The entries whose deaths have ended a relationship with this key. A death only ends a marriage.
pub fn Cast.ending_deaths(self, key: Str, from: NameId, to: NameId) -> List<NameId> {
  claim result.is_empty() == not @is_ended_by_death(key, from, to)

  // A marriage is ended by whoever died first, and never by someone who outlived it.
  claim every entry in result { entry == @entry_of(from) or entry == @entry_of(to) }
  claim if family.is_marriage(key) {
    result.has(@entry_of(from)) == @dies_no_later(from, to)
      and result.has(@entry_of(to)) == @dies_no_later(to, from)
  }

  var dead = List<NameId>()
  for (id, other) in [(from, to), (to, from)] {
    if @is_first_to_die(id, other) and family.is_marriage(key) { dead.push_unique(@entry_of(id)) }
  }

  dead
}

pub spec fn Cast.is_ended_by_death(self, key: Str, from: NameId, to: NameId) -> Bool {
  opaque
  family.is_marriage(key)
    and any fact in @facts { @says_is_dead(fact, from) or @says_is_dead(fact, to) }
}

// If they die in the same chapter, both are.
fn Cast.is_first_to_die(self, id: NameId, other: NameId) -> Bool {
  claim result == @dies_no_later(id, other)

  own = @death_of(id) else return false
  own <= (@death_of(other) else return true)
}

// A current line says that this one is dead, and none from an earlier chapter says so of the other.
spec fn Cast.dies_no_later(self, id: NameId, other: NameId) -> Bool {
  any death in @facts {
    @says_is_dead(death, id) and every fact in @facts {
      if @says_is_dead(fact, other) { death.chapter <= fact.chapter }
    }
  }
}
