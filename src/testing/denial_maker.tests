// Makes up stories in which she marks wrong, or ends, much that's still stated or can be worked
// out.
import random
import ./english { implied_by }
import ./samples { stop_at }
import ./story_maker {
  Event, Kind, Point, any_denial, any_phrase, chapters, file_of, people, points, story,
}
import ./story_model { Model }

// The stops are in reading order.
pub data Denials { events: List<Event>, stops: List<Point> }

pub fn Denials.of(seed: u64) -> Denials {
  var rng = random.new(seed), events = story(seed)
  current = events.filter(event => event.is_current())
  model = Model.closure(current)
  inferred = model.ties.difference(Model.of(current).ties).keys()
  stated = Model.of(current).ties.keys()
  for ties in [inferred, stated] {
    for _ in 0..min(ties.size, 5) {
      (key, from, to) = ties[rng.below(ties.size)]
      (a, b) = (any_name(edit rng, model, from), any_name(edit rng, model, to))

      // Other words for the tie may say more or less than it does, or see it from the other side.
      related = List
        .filled_by(20, _ => any_phrase(edit rng))
        .first_where(phrase => implied_by((phrase, 0, 1)).any(tie => tie.0 == key))
      phrase = if rng.below(3) == 0 { key } else { related else key }
      events.push(denied(edit rng, events, :bond(phrase), a, b))
    }
  }

  // These merge two names that are already one person, or a name and itself.
  for merge in current.filter(event => event.kind is :same) {
    alias = any_name(edit rng, model, model.person[merge.a])
    events.push(denied(edit rng, events, :same, alias, merge.b))
  }

  rng.shuffle(edit events)
  stops = points.filter(point => point.stop == "1.end" or rng.below(2) == 0)
  Denials { events, stops: stops.sorted_by(point => stop_at(point.stop).limit()) }
}

// Another event for the story, with verdicts that mostly go against it.
fn denied(edit rng: random.Rng, events: [Event], kind: Kind, a: Int, b: Int) -> Event {
  met = events.filter(event => event.kind is :meet and (event.a == a or event.a == b))
  chapter = met.map(event => event.chapter).max() else panic("everyone is met")
  verdicts: List<(Int, Text)> = List.filled_by(
    1 + rng.below(3),
    _ => (
      chapter + rng.below(chapters.size - chapter),
      if rng.below(4) == 0 { "right" } else { any_denial(edit rng, kind) },
    ),
  )
  Event { id: events.size, chapter, kind, a, b, verdicts }
}

fn any_name(edit rng: random.Rng, model: Model, person: Int) -> Int {
  names = List.filled_by(people.size, name => name).filter(name => model.person[name] == person)
  names[rng.below(names.size)]
}

pub fn Denials.text(self) -> Text {
  others = @stops.reversed().filter(point => point.stop != "1.end")
  file_of(@events) + others.map(point => "stop {point.stop}\n").join("")
}
