// Makes up small, tangled stories, and checks their guides against a slow model of the spec.
import random
import ./cast { Cast }
import ./inference { infer }
import ./layout { File }
import ./revealed { Revealed }
import ./series
import ./series_file
import ./site
import ./testing/english { adjectives, dictionary, gender_in, twinnable }
import ./testing/samples { stop_at }

// Several of these want the same file name.
pub const people = ["Ann Lee", "Ann-Lee", "Bo", "Bó", "Index", "Иван", "Ольга"]

// In a story, a chapter is a position in this list of books and numbers. They'd be out of order if
// they were sorted as text, or by number alone.
pub const chapters = [(1, 0), (1, 2), (1, 10), (2, 1), (2, 2), (10, 0), (10, 1)]
const last_chapter = 6

// `chapter` is the last one that has been read.
pub data Point { stop: Text, book: Int, chapter: Int }

pub const points: List<Point> = List.filled_by(chapters.size, at => Point {
  stop: place(at),
  book: chapters[at].0,
  chapter: at,
})
  + [
    Point { stop: "1.9", book: 1, chapter: 1 },
    Point { stop: "1.end", book: 1, chapter: 2 },
    Point { stop: "3.0", book: 3, chapter: 4 },
  ]

fn place(chapter: Int) -> Text { "{chapters[chapter].0}.{chapters[chapter].1}" }

// A phrase without its article, and its two ends. In a rule, those are positions in `letters`.
pub type Tie = (Text, Int, Int)

const letters = ["A", "B", "C", "D"]

pub data Law { conclusion: Tie, conditions: List<Tie> }

pub type Kind = meet | note | dead | now | same | bond(Text) | rule(Law)

// Each verdict is a chapter, and "right", "wrong" or "ended".
pub data Event { id: Int, chapter: Int, kind: Kind, a: Int, b: Int, verdicts: List<(Int, Text)> }

// The events are in the order of their lines, which isn't that of their chapters.
pub fn story(seed: u64) -> List<Event> {
  var rng = random.new(seed), events = List<Event>()
  met = List.filled_by(people.size, _ => rng.below(4))
  phrases = List.filled_by(7, _ => any_phrase(edit rng))
  for id in 0..people.size + 23 {
    is_meet = id < people.size
    a = if is_meet { id } else { rng.below(people.size) }
    b = if is_meet { id } else { rng.below(people.size) }
    kind: Kind = if is_meet {
      :meet
    } else if id < people.size + 2 {
      :dead
    } else if id < people.size + 5 {
      :now
    } else {
      match rng.below(16) {
        0 => :note
        1 | 2 => :same
        3..=5 => :rule(any_law(edit rng, phrases))
        else => :bond(phrases[rng.below(phrases.size)])
      }
    }

    chapter = max(met[a], met[b]) + if is_meet { 0 } else { rng.below(3) }
    var verdicts = List<(Int, Text)>()
    while rng.below(4) == 0 {
      ruling = if rng.below(3) == 0 { "right" } else { any_denial(edit rng, kind) }
      verdicts.push((chapter + rng.below(last_chapter + 1 - chapter), ruling))
    }

    events.push(Event { id, chapter, kind, a, b, verdicts })
  }

  rng.shuffle(edit events)
  events
}

pub fn any_denial(edit rng: random.Rng, kind: Kind) -> Text {
  if kind is :meet | :same or rng.below(2) == 0 { "wrong" } else { "ended" }
}

// Close family is the likeliest, since the family rules start from it.
pub fn any_phrase(edit rng: random.Rng) -> Text {
  meaning = match rng.below(12) {
    0 => return "serves"
    1 => return "fears"
    2 => return "is married to"
    3..=5 => rng.below(dictionary.size)
    else => rng.below(4)
  }

  words = dictionary[meaning].words
  word = words[rng.below(words.size)]
  adjective = if rng.below(4) == 0 { "{adjectives[rng.below(adjectives.size)]} " } else { "" }
  twin = if twinnable.has(word) and rng.below(3) == 0 { "twin " } else { "" }
  "is {adjective}{twin}{word} of"
}

// The conditions use the story's own phrases, or what those imply, so that they're often met.
fn any_law(edit rng: random.Rng, phrases: [Text]) -> Law {
  var conditions = List<Tie>()
  for _ in 0..=rng.below(3) {
    from = rng.below(letters.size)
    to = (from + 1 + rng.below(letters.size - 1)) % letters.size
    readings = implied_by((phrases[rng.below(phrases.size)], from, to))
    conditions.push(readings[rng.below(readings.size)])
  }

  var ends = Set.of(conditions.flat_map(condition => [condition.1, condition.2])).keys()
  rng.shuffle(edit ends)
  phrase = if rng.below(2) == 0 { any_phrase(edit rng) } else { phrases[rng.below(phrases.size)] }
  Law { conclusion: (phrase, ends[0], ends[1]), conditions }
}

// A phrase as she'd write it.
pub fn spelled(phrase: Str) -> Text {
  if phrase.ends_with(" of") { "is the {phrase.trim_prefix("is ")}" } else { phrase }
}

pub fn Law.text(self) -> Text {
  parts = ([@conclusion] + @conditions).map(
    ((phrase, from, to)) => "[{letters[from]}] {spelled(phrase)} [{letters[to]}]"
  )
  "{parts[0]} if {parts[1..].join(" and ")}"
}

fn Event.lines(self) -> Text {
  (a, b) = (people[@a], people[@b])
  statement = match @kind {
    :meet => "meet [{a}]: Text {@id}."
    :note => "[{a}]: Text {@id}. Knows [{b}]."
    :dead => "dead [{a}]: Text {@id}. Knows [{b}]."
    :now => "now [{a}]: Text {@id}. Knows [{b}]."
    :same => "[{a}] is [{b}]"
    :bond(phrase) => "[{a}] {spelled(phrase)} [{b}]"
    :rule(law) => "rule {law.text()}"
  }

  var text = ""
  for (chapter, ruling) in @verdicts {
    text.add("{place(chapter)} {ruling} #e{@id}: Text {@id} at {chapter}. Ask [{b}].\n")
  }

  label = if @verdicts.is_empty() { "" } else { "#e{@id} " }
  "{text}{place(@chapter)} {label}{statement}\n"
}

pub fn file_of(events: [Event], last_book: Int = 10) -> Text {
  books = [10, 2, 1, 3].filter(book => book <= last_book).map(book => "book {book}: Title {book}\n")
  "series: S\nstop 1.end\n" + books.join("") + events.map(event => event.lines()).join("")
}

pub fn series_of(events: [Event], last_book: Int = 10) -> series.Series {
  series_file.parse(file_of(events, last_book)).series
}

// The story as it would be if she had written no more than this, in reading order.
pub fn written_by(events: [Event], chapter: Int) -> List<Event> {
  events
    .filter(event => event.chapter <= chapter)
    .map(event => Event {
      ..event,
      verdicts: event.verdicts.filter(verdict => verdict.0 <= chapter),
    })
    .sorted_by(event => event.chapter)
}

pub fn Event.is_current(self) -> Bool { @ruling() == "right" }

pub fn Event.ruling(self) -> Text {
  var latest: (Int, Text) = (0, "right")
  for verdict in @verdicts {
    if verdict.0 >= latest.0 { latest = verdict }
  }

  latest.1
}

// What follows from some events. Each person is known by the lowest number among their names.
pub data Model { person: List<Int>, dead: Set<Int> = Set(), ties: Set<Tie> = Set() }

pub fn Model.of(events: [Event]) -> Model {
  var model = Model { person: List.filled_by(people.size, id => id) }
  for _ in people {
    for event in events.filter(event => event.kind is :same) {
      lowest = min(model.person[event.a], model.person[event.b])
      model.person[event.a] = lowest
      model.person[event.b] = lowest
    }
  }

  for event in events {
    if event.kind is :dead { model.dead.add(model.person[event.a]) }
    if event.kind is :bond(phrase) {
      model.tie(phrase, model.person[event.a], model.person[event.b])
    }
  }

  model
}

// The tie itself, and what the dictionary makes of it.
pub fn implied_by(tie: Tie) -> List<Tie> {
  (phrase, a, b) = tie
  word = if phrase == "is married to" {
    "spouse"
  } else {
    phrase.trim_prefix("is ").trim_suffix(" of")
  }

  var ties: List<Tie> = [tie]
  if word.cut(' ') is (first, some(rest)) {
    if adjectives.has(first) or (first == "twin" and twinnable.has(rest)) {
      ties.extend(implied_by(("is {rest} of", a, b)))
    }

    if word is "twin brother" | "twin sister" { ties.extend(implied_by(("is twin of", a, b))) }
  }

  for meaning in dictionary.filter(meaning => meaning.words.has(word)) {
    ties.extend([("is {meaning.general} of", a, b), ("is {meaning.converse} of", b, a)])
    if meaning.general == "spouse" {
      ties.extend([("is married to", a, b), ("is married to", b, a)])
    }
  }

  ties
}

pub fn is_marriage(phrase: Str) -> Bool {
  phrase == "is married to" or phrase.words().any(word => word is "spouse" | "husband" | "wife")
}

fn Model.is_over(self, tie: Tie) -> Bool {
  (@dead.has(tie.1) or @dead.has(tie.2)) and is_marriage(tie.0)
}

fn Model.tie(edit self, key: Str, a: Int, b: Int) {
  if not @ties.has((key, a, b)) { @ties.extend(implied_by((key, a, b))) }
}

// Every way to give people to the law's letters that meets its conditions.
fn Law.solutions(self, ties: Set<Tie>) -> List<Map<Int, Int>> {
  var solutions: List<Map<Int, Int>> = [Map()]
  for (phrase, from, to) in @conditions {
    var longer = List<Map<Int, Int>>()
    for (key, a, b) in ties {
      if key != phrase { continue }
      for known in solutions {
        if (known.get(from) else a) != a or (known.get(to) else b) != b { continue }
        var next = copy known
        next[from] = a
        next[to] = b
        if Set.of(next.values()).size == next.size { longer.push(next) }
      }
    }

    solutions = longer
  }

  solutions
}

pub fn Model.closure(events: [Event]) -> Model {
  var model = Model.of(events)
  loop {
    before = copy model.ties
    lasting = Set.of(before.keys().filter(tie => not model.is_over(tie)))
    for event in events {
      :rule(law) = event.kind else continue
      (phrase, from, to) = law.conclusion
      for solution in law.solutions(lasting) { model.tie(phrase, solution[from], solution[to]) }
    }

    for (first, a, b) in before {
      if first is not "is parent of" | "is sibling of" { continue }
      for (second, c, d) in before {
        if a == b or c == d { continue }
        if a == c and b != d and first == "is parent of" and second == first {
          model.tie("is sibling of", b, d)
        }

        if b != c or a == d { continue }
        match (first[..], second[..]) {
          ("is parent of", "is parent of") => model.tie("is grandparent of", a, d)
          ("is parent of", "is spouse of") => model.tie("is parent-in-law of", a, d)
          ("is sibling of", "is spouse of") => model.tie("is sibling-in-law of", a, d)
          ("is sibling of", "is parent of") => {
            model.tie("is aunt or uncle of", a, d)
            for child in 0..people.size {
              if before.has(("is parent of", a, child)) and not [a, b, d].has(child) {
                model.tie("is cousin of", child, d)
              }
            }
          }
          else => {}
        }
      }
    }

    if model.ties.size == before.size { return model }
  }
}

pub fn number_of(cast: Cast, id: Size) -> Int {
  people.find_where(name => name == cast.names[id].text) else panic("not in the story")
}

test "a guide is the same as if the rest had never been written" (seed: u64) {
  events = story(seed)
  whole = series_of(events)
  for Point { stop, book, chapter } in points {
    so_far = series_of(written_by(events, chapter), book)
    expect site.guide_at(whole, stop_at(stop)) == site.guide_at(so_far, stop_at(stop))
  }
}

test "entries and inferences match the model" (seed: u64) {
  events = story(seed)
  whole = series_of(events)
  for Point { stop, chapter, .. } in points {
    known = written_by(events, chapter)
    current = known.filter(event => event.is_current())
    expected = Model.closure(current)
    revealed = Revealed.at(whole, stop_at(stop))
    cast = Cast.of(revealed)

    expect cast.names.size == known.count(event => event.kind is :meet)
    for a in 0..cast.names.size {
      for b in 0..cast.names.size {
        expect (cast.entry_of(a) == cast.entry_of(b))
          == (expected.person[number_of(cast, a)] == expected.person[number_of(cast, b)])
      }
    }

    // An argument needn't cite who's alive, but it has to hold given who's dead.
    deaths = known
      .filter(event => event.kind is :meet and expected.dead.has(expected.person[event.a]))
      .map(event => Event { ..event, kind: :dead })
    var actual = Model.of(current)
    for inference in infer(revealed, cast) {
      key = inference.relation.phrase.key
      (a, b) = (number_of(cast, inference.relation.from), number_of(cast, inference.relation.to))
      expect not actual.ties.has((key, actual.person[a], actual.person[b]))
      actual.tie(key, actual.person[a], actual.person[b])

      // The facts that it cites are current, and are enough without any others.
      cited = inference.facts.map(position => copy known[position])
      expect cited.all(event => event.is_current())
      argument = Model.closure(cited + deaths)
      expect argument.ties.has((key, argument.person[a], argument.person[b]))
    }

    expect actual == expected
  }
}

// What the family rules conclude, and how that reads of anybody, of a man and of a woman.
const family_wordings = [
  ("sibling", ["a sibling", "a brother", "a sister"]),
  ("grandparent", ["a grandparent", "a grandfather", "a grandmother"]),
  ("aunt or uncle", ["an aunt or uncle", "an uncle", "an aunt"]),
  ("parent-in-law", ["a parent-in-law", "a father-in-law", "a mother-in-law"]),
  ("sibling-in-law", ["a sibling-in-law", "a brother-in-law", "a sister-in-law"]),
  ("cousin", ["a cousin", "a cousin", "a cousin"]),
]

fn family_wording(key: Str, name: Int, current: [Event]) -> Text? {
  (_, [anybody, man, woman]) = try family_wordings.first_where(row => key == "is {row.0} of")
  person = Model.of(current).person
  called = current
    .filter(event => person[event.a] == person[name])
    .filter_map(event => if event.kind is :bond(phrase) { gender_in(phrase) } else { none })
  word = match (called.has("man"), called.has("woman")) {
    (true, false) => man
    (false, true) => woman
    else => anybody
  }

  " is {word} of "
}

// Checks the words of each inference at each stop, and returns those that the family rules gave.
fn check_wordings(events: [Event]) -> List<Text> {
  var wordings = List<Text>()
  whole = series_of(events)
  for Point { stop, chapter, .. } in points {
    known = written_by(events, chapter)
    current = known.filter(event => event.is_current())
    revealed = Revealed.at(whole, stop_at(stop))
    cast = Cast.of(revealed)
    for inference in infer(revealed, cast) {
      (key, text) = (inference.relation.phrase.key, inference.relation.phrase.text)

      // Her rules say "the" where the family rules say "a".
      if text == " {spelled(key)} " {
        expect inference.facts.any(at => known[at].kind is :rule(law) and law.conclusion.0 == key)
      } else {
        expect family_wording(key, number_of(cast, inference.relation.from), current) == text
        wordings.push(text)
      }
    }
  }

  wordings
}

test "an inference has her rule's words, or the family word for whoever comes first" (seed: u64) {
  _ = check_wordings(story(seed))
}

test "the stories use every family wording" {
  used = Set.of(List.filled_by(100, seed => check_wordings(story(u64(seed)))).flat_map(it => it))
  for (_, words) in family_wordings {
    for word in words { expect (word, used.has(" is {word} of ")) == (word, true) }
  }
}

test "a guide has all that was revealed, and its links stay inside it" (seed: u64) {
  events = story(seed)
  whole = series_of(events)
  for Point { stop, chapter, .. } in points {
    files = site.guide_at(whole, stop_at(stop))
    names = Set.of(files.map(file => copy file.name))
    expect names.size == files.size
    for file in files {
      expect file.name == "index.html" or files[0].contents.contains("{file.name}\"")
      for link in file.contents.split_text("href=\"").list()[1..] {
        expect names.has(link.cut('"').0.trim_prefix("./"))
      }
    }

    for event in written_by(events, chapter).filter(event => event.kind is not :rule(_)) {
      page = page_of(people[event.a], files)
      if event.kind is :meet | :note | :dead | :now { expect page.contains("Text {event.id}.") }
      if event.kind is :bond(phrase) {
        expect page.contains("{people[event.a]}</a> {spelled(phrase)} ")
      }

      if event.kind is :same { expect page.contains("{people[event.a]}</a> is <a") }
      for (at, _) in event.verdicts { expect page.contains("Text {event.id} at {at}.") }
    }
  }
}

// Follows the first link in the index's line for this name.
fn page_of(name: Str, files: [File]) -> Text {
  line = files[0].contents.lines().first_where(
    line => line.starts_with("<li>{name}: ")
      or (line.starts_with("<li><a") and line.split('>').get(2) == "{name}</a")
  ) else panic("{name} isn't in the index")
  target = line.split('"').get(1) else panic("{name} has no link")
  file = files.first_where(file => target == "./{file.name}") else panic("the link is broken")
  file.contents
}

test "the stories are tangled enough to try every rule, and every family word" {
  var family_rules = Set<Text>()
  var law_sizes = Set<Int>()
  var phrases = Set<Text>()
  var longest_chain = 0
  var most_books = 0
  for seed in 0..200 {
    events = written_by(story(u64(seed)), last_chapter)
    phrases.extend(events.filter_map(event => if event.kind is :bond(phrase) {
      phrase
    } else {
      none
    }))

    revealed = Revealed.at(series_of(events), stop_at("10.end"))
    for inference in infer(revealed, Cast.of(revealed)) {
      cited = inference.facts.map(position => copy events[position])
      laws = cited.filter_map(event => if event.kind is :rule(law) { law } else { none })
      if laws.is_empty() { _ = family_rules.add(inference.relation.phrase.key) }
      law_sizes.extend(laws.map(law => Int(law.conditions.size)))
      longest_chain = max(longest_chain, laws.size)
      most_books = max(most_books, Set.of(cited.map(event => chapters[event.chapter].0)).size)
    }
  }

  expect family_rules.size == 6 and law_sizes == Set.of([1, 2, 3])
  expect longest_chain >= 3 and most_books == 3
  expect dictionary.flat_map(it => it.words).filter(word => not phrases.has("is {word} of")) == []
  expect adjectives.all(word => phrases.any(phrase => phrase.starts_with("is {word} ")))
  expect twinnable.all(word => phrases.has("is twin {word} of"))
}

test "in these stories, deaths often end marriages that her rules would use, or that make in-laws" {
  var stopped = 0, in_laws = 0, inferred = 0
  for seed in 0..200 {
    current = story(u64(seed)).filter(event => event.is_current())
    model = Model.closure(current)
    if model.ties != Model.closure(current.filter(event => event.kind is not :dead)).ties {
      stopped += 1
    }

    over = model.ties.keys().filter(tie => model.is_over(tie))
    if over.any(tie => not Model.of(current).ties.has(tie)) { inferred += 1 }
    if over.any(
      ((_, a, b)) => model.ties.any(it => it.0 == "is parent of" and it.2 == a and it.1 != b)
    ) {
      in_laws += 1
    }
  }

  expect stopped >= 10 and in_laws >= 10 and inferred >= 10
}
