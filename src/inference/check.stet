// Checks each answer of the search, so that nothing about the search has to be proved. The check is
// proved, and uses none of the search's code.
part of inference

// The links that meet some of a rule's conditions, and the name that each gave to each placeholder.
data Match { links: List<Size> = [], uses: List<(Placeholder, NameId)> = [] }

// Stops the build unless each link meets the condition at the same position.
fn Web.check(self, conditions: [Relation<Placeholder>], links: [Size]) -> Match {
  claim result.meets(conditions, @cast, @links)

  var found = Match {}
  for done, condition in conditions {
    // The match so far meets every condition so far.
    invariant found.meets(conditions[..done], @cast, @links)

    link = links[done]
    if @links[link].key != condition.phrase.key { panic("a solution has each condition's phrase") }
    found = @extend(found, condition, link) else panic("a solution has one person for each letter")
  }

  found
}

// Returns none unless the same letter stays the same person, and different letters different
// people.
fn Web.extend(self, found: Match, condition: Relation<Placeholder>, link: Size) -> Match? {
  claim if result is some(longer) {
    longer.links == found.links + [link]
      and longer.uses
        == found.uses + [(condition.from, @links[link].from), (condition.to, @links[link].to)]
      and (not found.is_one_to_one(@cast) or longer.is_one_to_one(@cast))
  }

  var longer = copy found
  for (letter, name) in [(condition.from, @links[link].from), (condition.to, @links[link].to)] {
    entry = @cast.entry_of(name)
    if longer.uses.any(used => (used.0 == letter) != (@cast.entry_of(used.1) == entry)) {
      return none
    }

    longer.uses.push((letter, name))
  }

  longer.links.push(link)
  longer
}
