// Makes up small, tangled stories, and writes them out as series files.
import random
import ../cast { Cast }
import ../series { Series }
import ../series_file
import ./english { Tie, adjectives, dictionary, implied_by, twinnable }

// Several of these want the same file name.
pub const people = ["Ann Lee", "Ann-Lee", "Bo", "Bó", "Index", "Иван", "Ольга"]

// In a story, a chapter is a position in this list of books and numbers. They'd be out of order if
// they were sorted as text, or by number alone.
pub const chapters = [(1, 0), (1, 2), (1, 10), (2, 1), (2, 2), (10, 0), (10, 1)]
pub const last_chapter = 6

// `chapter` is the last one that has been read.
pub data Point { stop: Text, book: Int, chapter: Int }

pub const points: List<Point> = List.filled_by(chapters.size, at => Point {
  stop: place(at),
  book: chapters[at].0,
  chapter: at,
})
  + [
    Point { stop: "1.9", book: 1, chapter: 1 },
    Point { stop: "1.end", book: 1, chapter: 2 },
    Point { stop: "3.0", book: 3, chapter: 4 },
  ]

fn place(chapter: Int) -> Text { "{chapters[chapter].0}.{chapters[chapter].1}" }

const letters = ["A", "B", "C", "D"]

// A rule of hers. The ends of its ties are positions in `letters`.
pub data Law { conclusion: Tie, conditions: List<Tie> }

pub type Kind = meet | note | dead | now | same | bond(Text) | rule(Law)

// Each verdict is a chapter, and "right", "wrong" or "ended".
pub data Event { id: Int, chapter: Int, kind: Kind, a: Int, b: Int, verdicts: List<(Int, Text)> }

// The events are in the order of their lines, which isn't that of their chapters.
pub fn story(seed: u64) -> List<Event> {
  var rng = random.new(seed), events = List<Event>()
  met = List.filled_by(people.size, _ => rng.below(4))
  phrases = List.filled_by(7, _ => any_phrase(edit rng))
  for id in 0..people.size + 23 {
    is_meet = id < people.size
    a = if is_meet { id } else { rng.below(people.size) }
    b = if is_meet { id } else { rng.below(people.size) }
    kind: Kind = if is_meet {
      :meet
    } else if id < people.size + 2 {
      :dead
    } else if id < people.size + 5 {
      :now
    } else {
      match rng.below(16) {
        0 => :note
        1 | 2 => :same
        3..=5 => :rule(any_law(edit rng, phrases))
        else => :bond(phrases[rng.below(phrases.size)])
      }
    }

    chapter = max(met[a], met[b]) + if is_meet { 0 } else { rng.below(3) }
    var verdicts = List<(Int, Text)>()
    while rng.below(4) == 0 {
      ruling = if rng.below(3) == 0 { "right" } else { any_denial(edit rng, kind) }
      verdicts.push((chapter + rng.below(last_chapter + 1 - chapter), ruling))
    }

    events.push(Event { id, chapter, kind, a, b, verdicts })
  }

  rng.shuffle(edit events)
  events
}

pub fn any_denial(edit rng: random.Rng, kind: Kind) -> Text {
  if kind is :meet | :same or rng.below(2) == 0 { "wrong" } else { "ended" }
}

// Close family is the likeliest, since the family rules start from it.
pub fn any_phrase(edit rng: random.Rng) -> Text {
  meaning = match rng.below(12) {
    0 => return "serves"
    1 => return "fears"
    2 => return "is married to"
    3..=5 => rng.below(dictionary.size)
    else => rng.below(4)
  }

  words = dictionary[meaning].words
  word = words[rng.below(words.size)]
  adjective = if rng.below(4) == 0 { "{adjectives[rng.below(adjectives.size)]} " } else { "" }
  twin = if twinnable.has(word) and rng.below(3) == 0 { "twin " } else { "" }
  "is {adjective}{twin}{word} of"
}

// The conditions use the story's own phrases, or what those imply, so that they're often met.
fn any_law(edit rng: random.Rng, phrases: [Text]) -> Law {
  var conditions = List<Tie>()
  for _ in 0..=rng.below(3) {
    from = rng.below(letters.size)
    to = (from + 1 + rng.below(letters.size - 1)) % letters.size
    readings = implied_by((phrases[rng.below(phrases.size)], from, to))
    conditions.push(readings[rng.below(readings.size)])
  }

  var ends = Set.of(conditions.flat_map(condition => [condition.1, condition.2])).keys()
  rng.shuffle(edit ends)
  phrase = if rng.below(2) == 0 { any_phrase(edit rng) } else { phrases[rng.below(phrases.size)] }
  Law { conclusion: (phrase, ends[0], ends[1]), conditions }
}

// A phrase as she'd write it.
pub fn spelled(phrase: Str) -> Text {
  if phrase.ends_with(" of") { "is the {phrase.trim_prefix("is ")}" } else { phrase }
}

pub fn Law.text(self) -> Text {
  parts = ([@conclusion] + @conditions).map(
    ((phrase, from, to)) => "[{letters[from]}] {spelled(phrase)} [{letters[to]}]"
  )
  "{parts[0]} if {parts[1..].join(" and ")}"
}

fn Event.lines(self) -> Text {
  (a, b) = (people[@a], people[@b])
  statement = match @kind {
    :meet => "meet [{a}]: Text {@id}."
    :note => "[{a}]: Text {@id}. Knows [{b}]."
    :dead => "dead [{a}]: Text {@id}. Knows [{b}]."
    :now => "now [{a}]: Text {@id}. Knows [{b}]."
    :same => "[{a}] is [{b}]"
    :bond(phrase) => "[{a}] {spelled(phrase)} [{b}]"
    :rule(law) => "rule {law.text()}"
  }

  var text = ""
  for (chapter, ruling) in @verdicts {
    text.add("{place(chapter)} {ruling} #e{@id}: Text {@id} at {chapter}. Ask [{b}].\n")
  }

  label = if @verdicts.is_empty() { "" } else { "#e{@id} " }
  "{text}{place(@chapter)} {label}{statement}\n"
}

pub fn file_of(events: [Event], last_book: Int = 10) -> Text {
  books = [10, 2, 1, 3].filter(book => book <= last_book).map(book => "book {book}: Title {book}\n")
  "series: S\nstop 1.end\n" + books.join("") + events.map(event => event.lines()).join("")
}

pub fn series_of(events: [Event], last_book: Int = 10) -> Series {
  series_file.parse(file_of(events, last_book)).series
}

// The story as it would be if she had written no more than this, in reading order.
pub fn written_by(events: [Event], chapter: Int) -> List<Event> {
  events
    .filter(event => event.chapter <= chapter)
    .map(event => Event {
      ..event,
      verdicts: event.verdicts.filter(verdict => verdict.0 <= chapter),
    })
    .sorted_by(event => event.chapter)
}

pub fn Event.is_current(self) -> Bool { @ruling() == "right" }

pub fn Event.ruling(self) -> Text {
  var latest: (Int, Text) = (0, "right")
  for verdict in @verdicts {
    if verdict.0 >= latest.0 { latest = verdict }
  }

  latest.1
}

// A story knows each name by its position in `people`.
pub fn number_named(name: Str) -> Int { people.find(name) else panic("not in the story") }

pub fn number_of(cast: Cast, id: Size) -> Int { number_named(cast.names[id].text) }
