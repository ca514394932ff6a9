// Decides which names are one person.

// A position in the list of the names that a reader has met.
pub type NameId = Size

// The revealed fact at position `fact` says that `alias` is `main`.
pub data Merge { alias: NameId, main: NameId, fact: Size }

// Returns, for each name, the name that its entry goes under. A merge moves the whole of the
// alias's entry into the other's.
pub fn main_names(name_count: Size, merges: [Merge]) -> List<NameId> {
  require every merge in merges { merge.alias < name_count and merge.main < name_count }

  claim result.size == name_count
  claim every main in result { main < name_count and result[main] == main }

  // Names that are merged share an entry.
  claim every merge in merges { result[merge.alias] == result[merge.main] }

  // No others do. However the names are put on two sides, if no merge crosses, then no entry does.
  claim every sides: List<Bool> {
    if sides.size == name_count and is_uncrossed(sides, merges) {
      every id in 0..name_count { sides[result[id]] == sides[id] }
    }
  }

  var mains = List.filled_by(name_count, id => NameId(id))
  for merge in merges {
    invariant mains.size == name_count

    from = mains[merge.alias]
    to = mains[merge.main]
    mains = mains.map(main => if main == from { to } else { main })
  }

  mains
}

spec fn is_uncrossed(sides: [Bool], merges: [Merge]) -> Bool {
  every merge in merges { sides.get(merge.alias) == sides.get(merge.main) }
}

test "a chain of merges ends under its last name, in any order" {
  first = Merge { alias: 0, main: 1, fact: 0 }
  second = Merge { alias: 1, main: 3, fact: 1 }
  expect main_names(4, each([first, second], [second, first])) == [3, 3, 2, 3]
}

test "a merge that's repeated or reversed changes nothing" {
  merges = [Merge { alias: 0, main: 1, fact: 0 }, Merge { alias: 1, main: 0, fact: 1 }]
  expect main_names(2, merges) == [1, 1]
}
