// A slow model of the warnings about contradictions that a made-up story should get.
import ../cast { Cast }
import ../inference { infer }
import ../revealed { Revealed }
import ./denial_maker { Denials }
import ./english { Tie, implied_by }
import ./samples { stop_at }
import ./story_maker { Event, file_of, number_of, people, series_of, written_by }
import ./story_model { Model }

// Each warning's line and message, in the order of the lines. stories.tests checks the inferences
// themselves, and pages.tests that a guide lists them in this order and these words.
pub fn expected_warnings(story: Denials) -> List<(Int, Text)> {
  var warnings = Map<Int, Text>()
  whole = series_of(story.events)
  for point in story.stops {
    revealed = Revealed.at(whole, stop_at(point.stop))
    cast = Cast.of(revealed)
    known = written_by(story.events, point.chapter)
    current = known.filter(event => event.is_current())
    person = Model.of(current).person

    // All that the guide stands by, with the chapter of each line of hers, in the order in which a
    // warning prefers them.
    var upheld = List<(Tie, Int?, Text)>()
    for event in current {
      :bond(phrase) = event.kind else continue
      words = "goes by line {line_of(story, event)}"
      for tie in implied_by((phrase, person[event.a], person[event.b])) {
        upheld.push((tie, event.chapter, words))
      }
    }

    for inference in infer(revealed, cast) {
      phrase = inference.relation.phrase
      (a, b) = (number_of(cast, inference.relation.from), number_of(cast, inference.relation.to))
      words = "works out that {people[a]}{phrase.text}{people[b]}"
      upheld.push(((phrase.key, person[a], person[b]), none, words))
    }

    for event in known.filter(event => not event.is_current()) {
      words = match event.kind {
        :bond(struck) => {
          said = implied_by((struck, person[event.a], person[event.b]))
          first = upheld.first_where(
            ((tie, chapter, _)) => said.has(tie) and (chapter else -1) < deciding_chapter(event)
          ) else continue
          first.2
        }
        :same if event.a != event.b and person[event.a] == person[event.b] =>
          "has {people[event.a]} and {people[event.b]} as one entry"
        else => continue
      }

      status = if event.ruling() == "ended" { "has ended" } else { "is marked wrong" }
      _ = warnings.get_or_insert(
        deciding_line(story, event),
        "#e{event.id} {status}, but {revealed.stop.folder_name()} still {words}",
      )
    }
  }

  warnings.map((line, message) => (line, copy message)).sorted()
}

// An event is the last of its own lines.
fn line_of(story: Denials, event: Event) -> Int {
  at = story.events.find_where(other => other.id == event.id) else panic("it's in the story")
  file_of(story.events[..at + 1]).lines().size
}

fn deciding_chapter(event: Event) -> Int {
  event.verdicts.map(verdict => verdict.0).max() else panic("it has no verdict")
}

// The lowest line in the latest chapter to rule on the event.
fn deciding_line(story: Denials, event: Event) -> Int {
  text = story.text()
  explanation = "Text {event.id} at {deciding_chapter(event)}."
  1 + (text.lines().find_last_where(line => line.contains(explanation)) else panic("it has a line"))
}
