// Which names are one person, and which facts show it.
part of cast

// The revealed fact at position `fact` says that `alias` is `main`.
data Merge { alias: NameId, main: NameId, fact: Size }

fn merges_in(facts: [Fact], ids: Map<Text, NameId>) -> List<Merge> {
  // Each merge is one that the reader has been told and still believes, and none is missed.
  claim every merge in result {
    merge.fact < facts.size and is_stated(merge, facts[merge.fact], ids)
  }

  claim every position, fact in facts {
    if fact.statement is :merge(_, _) and fact.is_current() {
      any merge in result { merge.fact == position }
    }
  }

  var merges = List<Merge>()
  for position, fact in facts {
    if fact.statement is :merge(alias, main) and fact.is_current() {
      merges.push(Merge { alias: look_up(ids, alias), main: look_up(ids, main), fact: position })
    }
  }

  merges
}

spec fn is_stated(merge: Merge, fact: Fact, ids: Map<Text, NameId>) -> Bool {
  :merge(alias, main) = fact.statement else return false
  fact.is_current() and ids.get(alias.key) == merge.alias and ids.get(main.key) == merge.main
}

// Returns, for each name, the name that its entry goes under. A merge moves the whole of the
// alias's entry into the other's.
fn main_names(name_count: Size, merges: [Merge]) -> List<NameId> {
  require every merge in merges { merge.alias < name_count and merge.main < name_count }

  claim result.size == name_count
  claim every main in result { main < name_count and result[main] == main }

  // Names that are merged share an entry.
  claim every merge in merges { result[merge.alias] == result[merge.main] }

  // No others do. However the names are put on two sides, if no merge crosses, then no entry does.
  claim every sides: List<Bool> {
    if sides.size == name_count and is_uncrossed(sides, merges) {
      every id in 0..name_count { sides[result[id]] == sides[id] }
    }
  }

  var mains = List.filled_by(name_count, id => NameId(id))
  for merge in merges {
    invariant mains.size == name_count

    from = mains[merge.alias]
    to = mains[merge.main]
    mains = mains.map(main => if main == from { to } else { main })
  }

  mains
}

spec fn is_uncrossed(sides: [Bool], merges: [Merge]) -> Bool {
  every merge in merges { sides.get(merge.alias) == sides.get(merge.main) }
}

// The fewest revealed facts that show two names to be one person.
pub fn Cast.facts_merging(self, start: NameId, goal: NameId) -> List<Size> {
  require @entry_of(start) == @entry_of(goal)

  claim @shows_same(result, start, goal)

  if start == goal { return [] }
  var routes = Map<NameId, List<Size>>.of_pairs([(start, [])]), waiting = Deque<NameId>()
  waiting.push_back(start)
  loop {
    invariant every reached, route in routes { @shows_same(route, start, reached) }

    name = waiting.pop_front() else panic("the names in an entry are merged")
    if name == goal { return routes[name] }
    for merge in @merges_by_name[name] {
      other = if merge.alias == name { merge.main } else { merge.alias }
      if routes.has(other) { continue }
      routes[other] = routes[name] + [merge.fact]
      waiting.push_back(other)
    }
  }
}

// The facts at these positions are current, and whoever accepts them has to accept that the two
// names are one person.
pub spec fn Cast.shows_same(self, positions: [Size], a: NameId, b: NameId) -> Bool {
  (every position in positions { position < @facts.size and @facts[position].is_current() })
    and every people: List<Int> {
      if every position in positions { @agrees(@facts[position], people) } {
        people.get(a) == people.get(b)
      }
    }
}

// Whether the fact holds, if `people` says which person each name belongs to. Only a merge can
// fail to.
pub spec fn Cast.agrees<T: Exact>(self, fact: Fact, people: [T]) -> Bool {
  :merge(alias, main) = fact.statement else return true
  a = @named(alias) else return false
  b = @named(main) else return false
  a < people.size and b < people.size and people[a] == people[b]
}
