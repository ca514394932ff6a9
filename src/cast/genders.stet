// Who has been called a man or a woman.
part of cast

fn genders_in(facts: [Fact], ids: Map<Text, NameId>, mains: [NameId]) -> Set<(NameId, Gender)> {
  claim are_all_said(result, facts, ids, mains)

  var genders = Set<(NameId, Gender)>()
  for fact in facts {
    if fact.statement is :relationship(relation)
        and fact.is_current()
        and family.gender_said_by(relation.phrase.key) is some(gender) {
      genders.add((mains[look_up(ids, relation.from)], gender))
    }
  }

  genders
}

// The facts say each of these, and no others.
spec fn are_all_said(
  genders: Set<(NameId, Gender)>,
  facts: [Fact],
  ids: Map<Text, NameId>,
  mains: [NameId],
) -> Bool {
  (every said in genders {
    any fact in facts { who_is_called(fact, ids, mains) == said }
  })
    and every fact in facts {
      if who_is_called(fact, ids, mains) is some(said) { genders.has(said) }
    }
}

spec fn who_is_called(fact: Fact, ids: Map<Text, NameId>, mains: [NameId]) -> (NameId, Gender)? {
  :relationship(relation) = fact.statement else return none
  if not fact.is_current() { return none }
  (try mains.get(try ids.get(relation.from.key)), try family.gender_said_by(relation.phrase.key))
}

// What the current relationships call this one's entry, under any name. It's none if they have
// words of both kinds, or of neither.
pub fn Cast.gender_of(self, id: NameId) -> Gender? {
  claim (result == :man) == (@is_called(id, :man) and not @is_called(id, :woman))
  claim (result == :woman) == (@is_called(id, :woman) and not @is_called(id, :man))

  entry = @entry_of(id)
  match (@genders.has((entry, :man)), @genders.has((entry, :woman))) {
    (true, false) => :man
    (false, true) => :woman
    else => none
  }
}

// A revealed, current relationship starts with a name of this one's entry, and has such a word.
pub spec fn Cast.is_called(self, id: NameId, gender: Gender) -> Bool {
  any fact in @facts {
    fact.is_current()
      and fact.statement is :relationship(relation)
      and family.gender_said_by(relation.phrase.key) == gender
      and @named(relation.from) is some(name)
      and @mains.get(name) == @mains.get(id)
  }
}
