// A slow, plain model of what follows from a made-up story. It uses none of the program's code.
import ./english { Tie, gender_in, implied_by, is_marriage }
import ./story_maker { Event, Law, people }

// What follows from some events. Each person is known by the lowest number among their names.
pub data Model { person: List<Int>, dead: Set<Int> = Set(), ties: Set<Tie> = Set() }

pub fn Model.of(events: [Event]) -> Model {
  var model = Model { person: List.filled_by(people.size, id => id) }
  for _ in people {
    for event in events.filter(event => event.kind is :same) {
      lowest = min(model.person[event.a], model.person[event.b])
      model.person[event.a] = lowest
      model.person[event.b] = lowest
    }
  }

  for event in events {
    if event.kind is :dead { model.dead.add(model.person[event.a]) }
    if event.kind is :bond(phrase) {
      model.tie(phrase, model.person[event.a], model.person[event.b])
    }
  }

  model
}

pub fn Model.is_over(self, tie: Tie) -> Bool {
  (@dead.has(tie.1) or @dead.has(tie.2)) and is_marriage(tie.0)
}

pub fn Model.tie(edit self, key: Str, a: Int, b: Int) {
  if not @ties.has((key, a, b)) { @ties.extend(implied_by((key, a, b))) }
}

// Every way to give people to the law's letters that meets its conditions.
fn solutions_of(law: Law, ties: Set<Tie>) -> List<Map<Int, Int>> {
  var solutions: List<Map<Int, Int>> = [Map()]
  for (phrase, from, to) in law.conditions {
    var longer = List<Map<Int, Int>>()
    for (key, a, b) in ties {
      if key != phrase { continue }
      for known in solutions {
        if (known.get(from) else a) != a or (known.get(to) else b) != b { continue }
        var next = copy known
        next[from] = a
        next[to] = b
        if Set.of(next.values()).size == next.size { longer.push(next) }
      }
    }

    solutions = longer
  }

  solutions
}

pub fn Model.closure(events: [Event]) -> Model {
  var model = Model.of(events)
  loop {
    before = copy model.ties
    lasting = Set.of(before.keys().filter(tie => not model.is_over(tie)))
    for event in events {
      :rule(law) = event.kind else continue
      (phrase, from, to) = law.conclusion
      for solution in solutions_of(law, lasting) { model.tie(phrase, solution[from], solution[to]) }
    }

    for (first, a, b) in before {
      if first is not "is parent of" | "is sibling of" { continue }
      for (second, c, d) in before {
        if a == b or c == d { continue }
        if a == c and b != d and first == "is parent of" and second == first {
          model.tie("is sibling of", b, d)
        }

        if b != c or a == d { continue }
        match (first[..], second[..]) {
          ("is parent of", "is parent of") => model.tie("is grandparent of", a, d)
          ("is parent of", "is spouse of") => model.tie("is parent-in-law of", a, d)
          ("is sibling of", "is spouse of") => model.tie("is sibling-in-law of", a, d)
          ("is sibling of", "is parent of") => {
            model.tie("is aunt or uncle of", a, d)
            for child in 0..people.size {
              if before.has(("is parent of", a, child)) and not [a, b, d].has(child) {
                model.tie("is cousin of", child, d)
              }
            }
          }
          else => {}
        }
      }
    }

    if model.ties.size == before.size { return model }
  }
}

// What the family rules conclude, and how that reads of anybody, of a man and of a woman.
pub const family_wordings = [
  ("sibling", ["a sibling", "a brother", "a sister"]),
  ("grandparent", ["a grandparent", "a grandfather", "a grandmother"]),
  ("aunt or uncle", ["an aunt or uncle", "an uncle", "an aunt"]),
  ("parent-in-law", ["a parent-in-law", "a father-in-law", "a mother-in-law"]),
  ("sibling-in-law", ["a sibling-in-law", "a brother-in-law", "a sister-in-law"]),
  ("cousin", ["a cousin", "a cousin", "a cousin"]),
]

pub fn family_wording(key: Str, name: Int, current: [Event]) -> Text? {
  (_, [anybody, man, woman]) = try family_wordings.first_where(row => key == "is {row.0} of")
  person = Model.of(current).person
  called = current
    .filter(event => person[event.a] == person[name])
    .filter_map(event => if event.kind is :bond(phrase) { gender_in(phrase) } else { none })
  word = match (called.has("man"), called.has("woman")) {
    (true, false) => man
    (false, true) => woman
    else => anybody
  }

  " is {word} of "
}
