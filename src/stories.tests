// Makes up small, tangled stories, and checks their guides against a slow model of the spec.
import random
import ./cast { Cast }
import ./chapters { Stop }
import ./inference { infer }
import ./layout { File }
import ./revealed { Revealed }
import ./series_file
import ./site
import ./series

// Several of these want the same file name.
const people = ["Ann Lee", "Ann-Lee", "Bo", "Bó", "Index", "Иван", "Ольга"]
const last_chapter = 6

table Bond | words: Str {
  father   | "is the father of"
  daughter | "is a daughter of"
  sister   | "is the sister of"
  wife     | "is the wife of"
  serves   | "serves"
}

type Kind = meet | note | same | bond(Bond) | rule

// Each verdict is a chapter, and whether it says that the event was right.
data Event { id: Int, chapter: Int, kind: Kind, a: Int, b: Int, verdicts: List<(Int, Bool)> }

// The events are in the order of their lines, which isn't that of their chapters.
fn story(seed: u64) -> List<Event> {
  var rng = random.new(seed), events = List<Event>()
  met = List.filled_by(people.size, _ => rng.below(4))
  for id in 0..people.size + 14 {
    is_meet = id < people.size
    a = if is_meet { id } else { rng.below(people.size) }
    b = if is_meet { id } else { rng.below(people.size) }
    kind: Kind = if is_meet {
      :meet
    } else {
      match rng.below(12) {
        0 => :note
        1 | 2 => :same
        3 => :rule
        else => :bond(Bond.all[rng.below(Bond.all.size)])
      }
    }

    chapter = max(met[a], met[b]) + if is_meet { 0 } else { rng.below(3) }
    var verdicts = List<(Int, Bool)>()
    while rng.below(4) == 0 {
      verdicts.push((chapter + rng.below(last_chapter + 1 - chapter), rng.below(3) == 0))
    }

    events.push(Event { id, chapter, kind, a, b, verdicts })
  }

  rng.shuffle(edit events)
  events
}

fn Event.lines(self) -> Text {
  (a, b) = (people[@a], people[@b])
  statement = match @kind {
    :meet => "meet [{a}]: Text {@id}."
    :note => "[{a}]: Text {@id}. Knows [{b}]."
    :same => "[{a}] is [{b}]"
    :bond(bond) => "[{a}] {bond.words} [{b}]"
    :rule => "rule [A] serves [C] if [A] serves [B] and [C] is a child of [B]"
  }

  var text = ""
  for (chapter, is_right) in @verdicts {
    text.add(
      "1.{chapter} {if is_right { "right" } else { "wrong" }} #e{@id}: Text {@id} at {chapter}.\n"
    )
  }

  label = if @verdicts.is_empty() { "" } else { "#e{@id} " }
  "{text}1.{@chapter} {label}{statement}\n"
}

fn series_of(events: [Event]) -> series.Series {
  series_file.parse("series: S\nstop 1.end\n" + events.map(event => event.lines()).join("")).series
}

fn stop_at(chapter: Int) -> Stop { Stop { book: 1, last_chapter: chapter } }

fn guide_of(events: [Event], chapter: Int) -> List<File> {
  site.guide_at(series_of(events), stop_at(chapter))
}

// The story as it would be if she had written no more than this, in reading order.
fn written_by(events: [Event], chapter: Int) -> List<Event> {
  events
    .filter(event => event.chapter <= chapter)
    .map(event => Event {
      ..event,
      verdicts: event.verdicts.filter(verdict => verdict.0 <= chapter),
    })
    .sorted_by(event => event.chapter)
}

fn Event.is_believed(self) -> Bool {
  var latest = (0, true)
  for verdict in @verdicts {
    if verdict.0 >= latest.0 { latest = verdict }
  }

  latest.1
}

// What follows from some events. Each person is known by the lowest number among their names.
data Model { person: List<Int>, ties: Set<(Text, Int, Int)> = Set() }

fn Model.of(events: [Event]) -> Model {
  var model = Model { person: List.filled_by(people.size, id => id) }
  for _ in people {
    for event in events.filter(event => event.kind is :same) {
      lowest = min(model.person[event.a], model.person[event.b])
      model.person[event.a] = lowest
      model.person[event.b] = lowest
    }
  }

  for event in events {
    (a, b) = (model.person[event.a], model.person[event.b])
    match event.kind {
      :bond(:father) => model.tie("is parent of", a, b)
      :bond(:daughter) => model.tie("is parent of", b, a)
      :bond(:sister) => model.tie("is sibling of", a, b)
      :bond(:wife) => model.tie("is spouse of", a, b)
      :bond(:serves) => model.tie("serves", a, b)
      else => {}
    }
  }

  model
}

fn Model.tie(edit self, key: Str, a: Int, b: Int) {
  _ = @ties.add((key, a, b))
  if key is "is sibling of" | "is spouse of" | "is cousin of" | "is sibling-in-law of" {
    _ = @ties.add((key, b, a))
  }
}

fn Model.closure(events: [Event]) -> Model {
  var model = Model.of(events)
  has_rule = events.any(event => event.kind is :rule)
  loop {
    before = copy model.ties
    for (first, a, b) in before {
      for (second, c, d) in before {
        if a == b or c == d { continue }
        if a == c and b != d and first == "is parent of" and second == first {
          model.tie("is sibling of", b, d)
        }

        if b != c or a == d { continue }
        match (first[..], second[..]) {
          ("is parent of", "is parent of") => model.tie("is grandparent of", a, d)
          ("is parent of", "is spouse of") => model.tie("is parent-in-law of", a, d)
          ("is sibling of", "is spouse of") => model.tie("is sibling-in-law of", a, d)
          ("serves", "is parent of") if has_rule => model.tie("serves", a, d)
          ("is sibling of", "is parent of") => {
            model.tie("is aunt or uncle of", a, d)
            for child in 0..people.size {
              if before.has(("is parent of", a, child)) and not [a, b, d].has(child) {
                model.tie("is cousin of", child, d)
              }
            }
          }
          else => {}
        }
      }
    }

    if model.ties.size == before.size { return model }
  }
}

fn number_of(cast: Cast, id: Size) -> Int {
  people.find_where(name => name == cast.names[id].text) else panic("not in the story")
}

test "a guide is the same as if the rest had never been written" (seed: u64) {
  events = story(seed)
  for chapter in 0..last_chapter {
    expect guide_of(events, chapter) == guide_of(written_by(events, chapter), chapter)
  }
}

test "entries and inferences match the model" (seed: u64) {
  events = story(seed)
  for chapter in 0..=last_chapter {
    known = written_by(events, chapter)
    believed = known.filter(event => event.is_believed())
    expected = Model.closure(believed)
    revealed = Revealed.at(series_of(events), stop_at(chapter))
    cast = Cast.of(revealed)

    expect cast.names.size == known.count(event => event.kind is :meet)
    for a in 0..cast.names.size {
      for b in 0..cast.names.size {
        expect (cast.entry_of(a) == cast.entry_of(b))
          == (expected.person[number_of(cast, a)] == expected.person[number_of(cast, b)])
      }
    }

    var actual = Model.of(believed)
    for inference in infer(revealed, cast) {
      key = inference.relation.phrase.key
      (a, b) = (number_of(cast, inference.relation.from), number_of(cast, inference.relation.to))
      expect not actual.ties.has((key, actual.person[a], actual.person[b]))
      actual.tie(key, actual.person[a], actual.person[b])

      // The facts that it cites are believed, and are enough without any others.
      cited = inference.facts.map(position => copy known[position])
      expect cited.all(event => event.is_believed())
      argument = Model.closure(cited)
      expect argument.ties.has((key, argument.person[a], argument.person[b]))
    }

    expect actual == expected
  }
}

test "a guide has all that was revealed, and its links stay inside it" (seed: u64) {
  events = story(seed)
  for chapter in 0..=last_chapter {
    files = guide_of(events, chapter)
    names = Set.of(files.map(file => copy file.name))
    expect names.size == files.size
    for file in files {
      expect file.name == "index.html" or files[0].contents.contains("{file.name}\"")
      for link in file.contents.split_text("href=\"").list()[1..] {
        expect names.has(link.cut('"').0.trim_prefix("./"))
      }
    }

    for event in written_by(events, chapter).filter(event => event.kind is not :rule) {
      page = page_of(people[event.a], files)
      if event.kind is :meet | :note { expect page.contains("Text {event.id}.") }
      if event.kind is :bond(bond) { expect page.contains("{people[event.a]}</a> {bond.words} ") }
      if event.kind is :same { expect page.contains("{people[event.a]}</a> is <a") }
      for (at, _) in event.verdicts { expect page.contains("Text {event.id} at {at}.") }
    }
  }
}

// Follows the link in the index's line for this name.
fn page_of(name: Str, files: [File]) -> Text {
  line = files[0].contents.lines().first_where(
    line => line.starts_with("<li>{name}: ")
      or (line.starts_with("<li><a") and line.split('>').get(2) == "{name}</a")
  ) else panic("{name} isn't in the index")
  file =
    files.first_where(file => line.contains("./{file.name}\"")) else panic("the link is broken")
  file.contents
}

test "the stories are tangled enough to try every rule" {
  var keys = Set<Text>()
  for seed in 0..100 {
    revealed = Revealed.at(series_of(story(u64(seed))), stop_at(last_chapter))
    keys.extend(infer(revealed, Cast.of(revealed)).map(it => copy it.relation.phrase.key))
  }

  expect keys.size == 7
}
