// Decides which names are one person.

// A position in the list of the names that a reader has met.
pub type NameId = Size

// The revealed fact at position `fact` says that `alias` is `main`.
pub data Join { alias: NameId, main: NameId, fact: Size }

// Returns, for each name, the name that its entry goes under. A join moves the whole of the alias's
// entry into the other's.
pub fn main_names(name_count: Size, joins: [Join]) -> List<NameId> {
  require every join in joins { join.alias < name_count and join.main < name_count }

  claim result.size == name_count
  claim every main in result { main < name_count and result[main] == main }

  // Names that are joined share an entry.
  claim every join in joins { result[join.alias] == result[join.main] }

  // No others do. However the names are put on two sides, if no join crosses, then no entry does.
  claim every sides: List<Bool> {
    if sides.size == name_count and is_uncrossed(sides, joins) {
      every id in 0..name_count { sides[result[id]] == sides[id] }
    }
  }

  var mains = List.filled_by(name_count, id => NameId(id))
  for join in joins {
    invariant mains.size == name_count

    from = mains[join.alias]
    to = mains[join.main]
    mains = mains.map(main => if main == from { to } else { main })
  }

  mains
}

spec fn is_uncrossed(sides: [Bool], joins: [Join]) -> Bool {
  every join in joins { sides.get(join.alias) == sides.get(join.main) }
}

test "a chain of joins ends under its last name, in any order" {
  first = Join { alias: 0, main: 1, fact: 0 }
  second = Join { alias: 1, main: 3, fact: 1 }
  expect main_names(4, each([first, second], [second, first])) == [3, 3, 2, 3]
}

test "a join that's repeated or reversed changes nothing" {
  joins = [Join { alias: 0, main: 1, fact: 0 }, Join { alias: 1, main: 0, fact: 1 }]
  expect main_names(2, joins) == [1, 1]
}
