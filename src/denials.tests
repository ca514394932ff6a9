// Makes up stories in which she marks wrong, or ends, much that's still stated or can be worked
// out, and finds the warnings that each should get.
import random
import ./cast { Cast }
import ./inference { infer }
import ./revealed { Revealed }
import ./testing/english { Tie, implied_by }
import ./testing/samples { stop_at }
import ./testing/story_maker {
  Event, Kind, Point, any_denial, any_phrase, chapters, file_of, number_of, people, points,
  series_of, story, written_by,
}
import ./testing/story_model { Model }

// The stops are in reading order.
pub data Denials { events: List<Event>, stops: List<Point> }

pub fn Denials.of(seed: u64) -> Denials {
  var rng = random.new(seed), events = story(seed)
  current = events.filter(event => event.is_current())
  model = Model.closure(current)
  inferred = model.ties.difference(Model.of(current).ties).keys()
  stated = Model.of(current).ties.keys()
  for ties in [inferred, stated] {
    for _ in 0..min(ties.size, 5) {
      (key, from, to) = ties[rng.below(ties.size)]
      (a, b) = (any_name(edit rng, model, from), any_name(edit rng, model, to))

      // Other words for the tie may say more or less than it does, or see it from the other side.
      related = List
        .filled_by(20, _ => any_phrase(edit rng))
        .first_where(phrase => implied_by((phrase, 0, 1)).any(tie => tie.0 == key))
      phrase = if rng.below(3) == 0 { key } else { related else key }
      events.push(denied(edit rng, events, :bond(phrase), a, b))
    }
  }

  // These join two names that are already one person, or a name and itself.
  for merge in current.filter(event => event.kind is :same) {
    alias = any_name(edit rng, model, model.person[merge.a])
    events.push(denied(edit rng, events, :same, alias, merge.b))
  }

  rng.shuffle(edit events)
  stops = points.filter(point => point.stop == "1.end" or rng.below(2) == 0)
  Denials { events, stops: stops.sorted_by(point => stop_at(point.stop).limit()) }
}

// Another event for the story, with verdicts that mostly go against it.
fn denied(edit rng: random.Rng, events: [Event], kind: Kind, a: Int, b: Int) -> Event {
  met = events.filter(event => event.kind is :meet and (event.a == a or event.a == b))
  chapter = met.map(event => event.chapter).max() else panic("everyone is met")
  verdicts: List<(Int, Text)> = List.filled_by(
    1 + rng.below(3),
    _ => (
      chapter + rng.below(chapters.size - chapter),
      if rng.below(4) == 0 { "right" } else { any_denial(edit rng, kind) },
    ),
  )
  Event { id: events.size, chapter, kind, a, b, verdicts }
}

fn any_name(edit rng: random.Rng, model: Model, person: Int) -> Int {
  names = List.filled_by(people.size, name => name).filter(name => model.person[name] == person)
  names[rng.below(names.size)]
}

pub fn Denials.text(self) -> Text {
  others = @stops.reversed().filter(point => point.stop != "1.end")
  file_of(@events) + others.map(point => "stop {point.stop}\n").join("")
}

// Each warning's line and message, in the order of the lines. stories.tests checks the inferences
// themselves, and pages.tests that a guide lists them in this order and these words.
pub fn Denials.warnings(self) -> List<(Int, Text)> {
  var warnings = Map<Int, Text>()
  whole = series_of(@events)
  for point in @stops {
    revealed = Revealed.at(whole, stop_at(point.stop))
    cast = Cast.of(revealed)
    known = written_by(@events, point.chapter)
    current = known.filter(event => event.is_current())
    person = Model.of(current).person

    // All that the guide stands by, with the chapter of each line of hers, in the order in which a
    // warning prefers them.
    var upheld = List<(Tie, Int?, Text)>()
    for event in current {
      :bond(phrase) = event.kind else continue
      words = "goes by line {@line_of(event)}"
      for tie in implied_by((phrase, person[event.a], person[event.b])) {
        upheld.push((tie, event.chapter, words))
      }
    }

    for inference in infer(revealed, cast) {
      phrase = inference.relation.phrase
      (a, b) = (number_of(cast, inference.relation.from), number_of(cast, inference.relation.to))
      words = "works out that {people[a]}{phrase.text}{people[b]}"
      upheld.push(((phrase.key, person[a], person[b]), none, words))
    }

    for event in known.filter(event => not event.is_current()) {
      words = match event.kind {
        :bond(struck) => {
          said = implied_by((struck, person[event.a], person[event.b]))
          first = upheld.first_where(
            ((tie, chapter, _)) => said.has(tie) and (chapter else -1) < deciding_chapter(event)
          ) else continue
          first.2
        }
        :same if event.a != event.b and person[event.a] == person[event.b] =>
          "has {people[event.a]} and {people[event.b]} as one entry"
        else => continue
      }

      status = if event.ruling() == "ended" { "has ended" } else { "is marked wrong" }
      _ = warnings.get_or_insert(
        @deciding_line(event),
        "#e{event.id} {status}, but {revealed.stop.folder_name()} still {words}",
      )
    }
  }

  warnings.map((line, message) => (line, copy message)).sorted()
}

// An event is the last of its own lines.
fn Denials.line_of(self, event: Event) -> Int {
  at = @events.find_where(other => other.id == event.id) else panic("it's in the story")
  file_of(@events[..at + 1]).lines().size
}

fn deciding_chapter(event: Event) -> Int {
  event.verdicts.map(verdict => verdict.0).max() else panic("it has no verdict")
}

// The lowest line in the latest chapter to rule on the event.
fn Denials.deciding_line(self, event: Event) -> Int {
  text = @text()
  explanation = "Text {event.id} at {deciding_chapter(event)}."
  1 + (text.lines().find_last_where(line => line.contains(explanation)) else panic("it has a line"))
}
