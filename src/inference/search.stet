// Looks for the links that meet a rule's conditions, whatever their order. Nothing here is proved,
// so each answer goes through check.stet before it's used.
part of inference

// The entry that fills each of a rule's letters so far. No letter or entry is listed twice.
data Filling { entries: List<(Placeholder, NameId)> = [] }

// The condition to meet next, and the links to try for it. Of the conditions that are left, the
// choice of link bears on the `affected` ones, and not on the `others`.
data Step {
  condition: Relation<Placeholder>,
  links: [Size],
  affected: List<Relation<Placeholder>>,
  others: List<Relation<Placeholder>>,
}

// Every way to meet the rule's conditions in which `first_link` meets the first, unless its
// conclusion is already known. Each has a link for each condition. They're in no special order.
fn Web.search(self, rule: Rule, first_link: Size) -> List<List<Size>> {
  start = @fill(Filling {}, rule.conditions[0], first_link) else return []
  var answers = List<List<Size>>()
  for filling in @solutions(start, rule.conditions[1..]) {
    if not @links_for(rule.conclusion, filling).is_empty() { continue }
    answers.push(rule.conditions.map(condition => {
      [link] =
        @links_for(condition, filling) else panic("a solution has one link for each condition")
      link
    }))
  }

  answers
}

// Every way to add to the filling so that the conditions are met.
fn Web.solutions(self, filling: Filling, conditions: [Relation<Placeholder>]) -> List<Filling> {
  if conditions.is_empty() { return [copy filling] }
  step = @next_step(filling, conditions) else return []

  // The two parts are solved apart. One may have very many solutions, so none is listed until both
  // are known to have some.
  if not step.others.is_empty() and not @may_succeed(filling, step) { return [] }

  var solutions = List<Filling>()
  for link in step.links {
    more = @fill(filling, step.condition, link) else continue
    solutions.append(@solutions(more, step.affected))
  }

  if step.others.is_empty() { return solutions }
  rest = @solutions(filling, step.others)
  solutions.flat_map(solution => rest.filter_map(other => solution.plus(other.entries)))
}

// If this is false, the step leads to no solution. It stops at the first way to meet each part, and
// doesn't ask whether two parts need the same person.
fn Web.may_succeed(self, filling: Filling, step: Step) -> Bool {
  step.links.any(
    link => @fill(filling, step.condition, link) is some(more) and @may_meet(more, step.affected)
  ) and @may_meet(filling, step.others)
}

fn Web.may_meet(self, filling: Filling, conditions: [Relation<Placeholder>]) -> Bool {
  conditions.is_empty()
    or (@next_step(filling, conditions) is some(step) and @may_succeed(filling, step))
}

// Picks the condition that the fewest links fit, since that leaves the least to try. Returns none
// if no link fits it.
fn Web.next_step(self, filling: Filling, conditions: [Relation<Placeholder>]) -> Step? {
  narrowest = conditions.find_min_by(condition => @links_for(condition, filling).size)
    else panic("there's a condition left to meet")
  links = @links_for(conditions[narrowest], filling)
  if links.is_empty() { return none }

  // A condition is affected if a chain of unfilled letters leads to it from the one that's picked.
  var others = copy conditions
  var affected: List<Relation<Placeholder>> = [others.remove(narrowest)]
  while others.find_where(it => affected.any(near => shares_unfilled_letter(it, near, filling)))
      is some(at) {
    affected.push(others.remove(at))
  }

  condition = affected.remove(0)
  Step { condition, links, affected, others }
}

fn shares_unfilled_letter(
  a: Relation<Placeholder>,
  b: Relation<Placeholder>,
  filling: Filling,
) -> Bool {
  [a.from, a.to].any(letter => has_end(b, letter) and filling.entry_for(letter) is none)
}

// The links that have the condition's phrase, and the right entry for each letter that has one.
fn Web.links_for(self, condition: Relation<Placeholder>, filling: Filling) -> [Size] {
  (from, to) = (filling.entry_for(condition.from), filling.entry_for(condition.to))
  @index.get((condition.phrase.key, from, to)) else []
}

// Fills the condition's two letters with the entries at the link's ends, if they can be.
fn Web.fill(self, filling: Filling, condition: Relation<Placeholder>, link: Size) -> Filling? {
  Link { from, to, .. } = @links[link]
  filling.plus([(condition.from, @cast.entry_of(from)), (condition.to, @cast.entry_of(to))])
}

fn Filling.entry_for(self, letter: Placeholder) -> NameId? {
  @entries.first_where(filled => filled.0 == letter)?.1
}

// Returns none if a letter would be two people, or two letters one person.
fn Filling.plus(self, more: [(Placeholder, NameId)]) -> Filling? {
  var entries = List<(Placeholder, NameId)>()
  entries.reserve(@entries.size + more.size)
  entries.extend(@entries)
  for (letter, entry) in more {
    if entries.any(filled => (filled.0 == letter) != (filled.1 == entry)) { return none }
    entries.push_unique((letter, entry))
  }

  Filling { entries }
}
