// The names that a reader has met, and the entry that each belongs to.
part cast/deaths, cast/genders, cast/merges

import ./chapters { Chapter }
import ./family { Gender }
import ./file_names { is_taken, unused_file_name }
import ./revealed { Revealed }
import ./series { Fact, Mention }

// A position in the list of the names that a reader has met.
pub type NameId = Size

// `introduction` is the position of its `meet` line among the revealed facts.
pub data Name { text: Text, file_name: Text, introduction: Size }

// The names are in the order that the reader met them. An entry has the id of its main name.
pub type Cast {
  pub readonly facts: ProofOnly<List<Fact>>,  // the revealed facts that it was made from
  pub readonly names: List<Name>,
  ids: Map<Text, NameId>,
  mains: List<NameId>,
  merges_by_name: List<List<Merge>>,
  deaths: Map<NameId, Chapter>,    // by entry
  genders: Set<(NameId, Gender)>,  // by entry, which may have been called both
}
  claim @mains.size == @names.size and @merges_by_name.size == @names.size
  claim every main in @mains { main < @mains.size and @mains[main] == main }
  claim every key, id in @ids { id < @names.size and introduces(@facts, @names[id], key) }
  claim has_own_files(@names)
  claim every id, merges in @merges_by_name {
    every merge in merges {
      (merge.alias == id or merge.main == id)
        and merge.fact < @facts.size
        and is_stated(merge, @facts[merge.fact], @ids)
    }
  }
  claim are_first_deaths(@deaths, @facts, @ids, @mains)
  claim are_all_said(@genders, @facts, @ids, @mains)

// No page would be saved over another.
pub spec fn has_own_files(names: [Name]) -> Bool {
  every id, name in names {
    name.file_name != "index.html"
      and name.file_name != "chapters.html"
      and every other in 0..id { names[other].file_name != name.file_name }
  }
}

// The name comes from the `meet` line for this key.
pub spec fn introduces(facts: [Fact], name: Name, key: Str) -> Bool {
  fact = facts.get(name.introduction) else return false
  fact.statement is :introduction(mention, _)
    and mention.key == key
    and name.text == (mention.wording else mention.handle)
}

// Which name a mention is of, if the reader has met it.
pub spec fn Cast.named(self, mention: Mention) -> NameId? { @ids.get(mention.key) }

pub fn Cast.of(revealed: Revealed) -> Cast {
  claim result.facts == revealed.facts

  // Everyone who has been met has a name.
  claim every fact in revealed.facts {
    if fact.statement is :introduction(mention, _) { result.named(mention) is not none }
  }

  // Names that the reader believes to be one person have one entry.
  claim every fact in revealed.facts {
    if fact.statement is :merge(alias, main) and fact.is_current() {
      result.entry_for(alias) == result.entry_for(main)
    }
  }

  // No others do. However the names are put on two sides, if no believed merge crosses, then no
  // entry does.
  claim every sides: List<Bool> {
    if sides.size == result.names.size
        and every fact in revealed.facts { not fact.is_current() or result.agrees(fact, sides) } {
      every id in 0..sides.size { sides[result.entry_of(id)] == sides[id] }
    }
  }

  var names = List<Name>(), ids = Map<Text, NameId>(), stem_counts = Map<Text, Int>()
  for position, fact in revealed.facts {
    // Each new file name is unused, since all the earlier ones count as taken.
    invariant has_own_files(names)
    invariant every name in names { is_taken(name.file_name, stem_counts) }

    :introduction(mention, _) = fact.statement else continue
    text = mention.own_text()
    ids[mention.key] = names.size
    file_name = unused_file_name(text, edit stem_counts)
    names.push(Name { text, file_name, introduction: position })
  }

  merges = merges_in(revealed.facts, ids)
  var merges_by_name = List.filled(names.size, List<Merge>())
  for merge in merges {
    for id in [merge.alias, merge.main] { merges_by_name[id].push(merge) }
  }

  mains = main_names(names.size, merges)
  deaths = deaths_in(revealed.facts, ids, mains)
  genders = genders_in(revealed.facts, ids, mains)
  Cast { facts: proof_only(revealed.facts), names, ids, mains, merges_by_name, deaths, genders }
}

fn look_up(ids: Map<Text, NameId>, mention: Mention) -> NameId {
  ids.get(mention.key) else panic("series_file refuses a name that's used before it's met")
}

pub fn Cast.id_of(self, mention: Mention) -> NameId {
  claim @named(mention) == result
  claim result < @names.size and introduces(@facts, @names[result], mention.key)

  look_up(@ids, mention)
}

pub fn Cast.entry_of(self, id: NameId) -> NameId { @mains[id] }

pub fn Cast.entry_for(self, mention: Mention) -> NameId { @entry_of(@id_of(mention)) }

// The page that a name's facts are on, and that its links lead to.
pub fn Cast.file_of(self, id: NameId) -> Str {
  // Two names have the same page just when they have the same entry.
  claim every other in 0..@names.size {
    (result == @names[@entry_of(other)].file_name) == (@entry_of(other) == @entry_of(id))
  }

  @names[@entry_of(id)].file_name
}

// What a guide prints for a mention. A name reads as it did when it was met.
pub fn Cast.wording_of(self, mention: Mention) -> Text {
  mention.wording else @names[@id_of(mention)].text
}
