// Finds who can fill a rule's letters, without going by the order of its conditions.
part of inference

// Every way to add to the roles so that the conditions are met, in no special order. Each letter is
// listed once, with an entry.
fn Web.solutions(self, roles: Roles, conditions: [Relation<Placeholder>]) -> List<Roles> {
  chosen = @narrowest(conditions, roles) else return [copy roles]
  links = @links_for(conditions[chosen], roles)
  if links.is_empty() { return [] }

  // The two parts are solved apart. One may have very many solutions, so none is listed until both
  // are known to have some.
  (affected, others) = split_by_choice(chosen, conditions, roles)
  if not others.is_empty() and not @may_meet(roles, conditions) { return [] }

  var solutions = List<Roles>()
  for link in links {
    more = combined(roles, @roles_in(conditions[chosen], link)) else continue
    solutions.append(@solutions(more, affected))
  }

  if others.is_empty() { return solutions }
  rest = @solutions(roles, others)
  solutions.flat_map(solution => rest.filter_map(other => combined(solution, other)))
}

// If this is false, there's no solution. It stops at the first way to meet each part, and doesn't
// ask whether two parts need the same person.
fn Web.may_meet(self, roles: Roles, conditions: [Relation<Placeholder>]) -> Bool {
  chosen = @narrowest(conditions, roles) else return true
  links = @links_for(conditions[chosen], roles)
  if links.is_empty() { return false }

  (affected, others) = split_by_choice(chosen, conditions, roles)
  links.any(
    link => combined(roles, @roles_in(conditions[chosen], link)) is some(more)
      and @may_meet(more, affected)
  ) and @may_meet(roles, others)
}

// The condition that the fewest links fit leaves the least to try.
fn Web.narrowest(self, conditions: [Relation<Placeholder>], roles: Roles) -> Size? {
  conditions.find_min_by(condition => @links_for(condition, roles).size)
}

// The links that have the condition's phrase, and the right entry for each letter that has one.
fn Web.links_for(self, condition: Relation<Placeholder>, roles: Roles) -> [Size] {
  (from, to) = (entry_in(roles, condition.from), entry_in(roles, condition.to))
  @index.get((condition.phrase.key, from, to)) else []
}

fn entry_in(roles: Roles, letter: Placeholder) -> NameId? {
  roles.first_where(role => role.0 == letter)?.1
}

fn Web.roles_in(self, condition: Relation<Placeholder>, link: Size) -> [(Placeholder, NameId); 2] {
  Link { from, to, .. } = @links[link]
  [(condition.from, @cast.entry_of(from)), (condition.to, @cast.entry_of(to))]
}

// Returns none if a letter would be two people, or two letters one person.
fn combined(roles: [(Placeholder, NameId)], more: [(Placeholder, NameId)]) -> Roles? {
  var all = copy roles
  for (letter, entry) in more {
    if all.any(role => (role.0 == letter) != (role.1 == entry)) { return none }
    all.push_unique((letter, entry))
  }

  all
}

// Leaves out the chosen condition, and returns those that a chain of unfilled letters leads to from
// it, and then the others.
fn split_by_choice(
  chosen: Size,
  conditions: [Relation<Placeholder>],
  roles: Roles,
) -> (List<Relation<Placeholder>>, List<Relation<Placeholder>>) {
  var others = copy conditions
  var affected: List<Relation<Placeholder>> = [others.remove(chosen)]
  while others.find_where(it => affected.any(near => shares_unfilled_letter(it, near, roles)))
      is some(at) {
    affected.push(others.remove(at))
  }

  (affected.split_off(1), others)
}

fn shares_unfilled_letter(
  a: Relation<Placeholder>,
  b: Relation<Placeholder>,
  roles: Roles,
) -> Bool {
  [a.from, a.to].any(letter => has_end(b, letter) and entry_in(roles, letter) is none)
}
