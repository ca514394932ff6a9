// Checks the guides of made-up stories against a slow model. The lines of their pages are checked
// in pages.tests.
import ./cast { Cast }
import ./inference { infer }
import ./layout { File }
import ./revealed { Revealed }
import ./site
import ./testing/english { adjectives, dictionary, twinnable }
import ./testing/samples { stop_at }
import ./testing/story_maker {
  Event, Point, chapters, last_chapter, number_of, people, points, series_of, spelled, story,
  written_by,
}
import ./testing/story_model { Model, family_wording, family_wordings }

test "a guide is the same as if the rest had never been written" (seed: u64) {
  events = story(seed)
  whole = series_of(events)
  for Point { stop, book, chapter } in points {
    so_far = series_of(written_by(events, chapter), book)
    expect site.guide_at(whole, stop_at(stop)) == site.guide_at(so_far, stop_at(stop))
  }
}

test "entries and inferences match the model" (seed: u64) {
  events = story(seed)
  whole = series_of(events)
  for Point { stop, chapter, .. } in points {
    known = written_by(events, chapter)
    current = known.filter(event => event.is_current())
    expected = Model.closure(current)
    revealed = Revealed.at(whole, stop_at(stop))
    cast = Cast.of(revealed)

    expect cast.names.size == known.count(event => event.kind is :meet)
    for a in 0..cast.names.size {
      for b in 0..cast.names.size {
        expect (cast.entry_of(a) == cast.entry_of(b))
          == (expected.person[number_of(cast, a)] == expected.person[number_of(cast, b)])
      }
    }

    // An argument needn't cite who's alive, but it has to hold given who's dead.
    deaths = known
      .filter(event => event.kind is :meet and expected.dead.has(expected.person[event.a]))
      .map(event => Event { ..event, kind: :dead })
    var actual = Model.of(current)
    for inference in infer(revealed, cast) {
      key = inference.relation.phrase.key
      (a, b) = (number_of(cast, inference.relation.from), number_of(cast, inference.relation.to))
      expect not actual.ties.has((key, actual.person[a], actual.person[b]))
      actual.tie(key, actual.person[a], actual.person[b])

      // The facts that it cites are current, and are enough without any others.
      cited = inference.facts.map(position => copy known[position])
      expect cited.all(event => event.is_current())
      argument = Model.closure(cited + deaths)
      expect argument.ties.has((key, argument.person[a], argument.person[b]))
    }

    expect actual == expected
  }
}

// Checks the words of each inference at each stop, and returns those that the family rules gave.
fn check_wordings(events: [Event]) -> List<Text> {
  var wordings = List<Text>()
  whole = series_of(events)
  for Point { stop, chapter, .. } in points {
    known = written_by(events, chapter)
    current = known.filter(event => event.is_current())
    revealed = Revealed.at(whole, stop_at(stop))
    cast = Cast.of(revealed)
    for inference in infer(revealed, cast) {
      (key, text) = (inference.relation.phrase.key, inference.relation.phrase.text)

      // Her rules say "the" where the family rules say "a".
      if text == " {spelled(key)} " {
        expect inference.facts.any(at => known[at].kind is :rule(law) and law.conclusion.0 == key)
      } else {
        expect family_wording(key, number_of(cast, inference.relation.from), current) == text
        wordings.push(text)
      }
    }
  }

  wordings
}

test "an inference has her rule's words, or the family word for whoever comes first" (seed: u64) {
  _ = check_wordings(story(seed))
}

test "a guide has all that was revealed, and its links stay inside it" (seed: u64) {
  events = story(seed)
  whole = series_of(events)
  for Point { stop, chapter, .. } in points {
    files = site.guide_at(whole, stop_at(stop))
    names = Set.of(files.map(file => copy file.name))
    expect names.size == files.size
    for file in files {
      expect file.name == "index.html" or files[0].contents.contains("{file.name}\"")
      for link in file.contents.split_text("href=\"").list()[1..] {
        expect names.has(link.cut('"').0.trim_prefix("./"))
      }
    }

    for event in written_by(events, chapter).filter(event => event.kind is not :rule(_)) {
      page = page_of(people[event.a], files)
      if event.kind is :meet | :note | :dead | :now { expect page.contains("Text {event.id}.") }
      if event.kind is :bond(phrase) {
        expect page.contains("{people[event.a]}</a> {spelled(phrase)} ")
      }

      if event.kind is :same { expect page.contains("{people[event.a]}</a> is <a") }
      for (at, _) in event.verdicts { expect page.contains("Text {event.id} at {at}.") }
    }
  }
}

// Follows the first link in the index's line for this name.
fn page_of(name: Str, files: [File]) -> Text {
  line = files[0].contents.lines().first_where(
    line => line.starts_with("<li>{name}: ")
      or (line.starts_with("<li><a") and line.split('>').get(2) == "{name}</a")
  ) else panic("{name} isn't in the index")
  target = line.split('"').get(1) else panic("{name} has no link")
  file = files.first_where(file => target == "./{file.name}") else panic("the link is broken")
  file.contents
}

// The tests above are only as good as the stories, so the rest check that those are varied enough.

test "the stories use every family wording" {
  used = Set.of(List.filled_by(100, seed => check_wordings(story(u64(seed)))).flat_map(it => it))
  for (_, words) in family_wordings {
    for word in words { expect (word, used.has(" is {word} of ")) == (word, true) }
  }
}

test "the stories are tangled enough to try every rule, and every family word" {
  var family_rules = Set<Text>()
  var law_sizes = Set<Int>()
  var phrases = Set<Text>()
  var longest_chain = 0
  var most_books = 0
  for seed in 0..200 {
    events = written_by(story(u64(seed)), last_chapter)
    phrases.extend(events.filter_map(event => if event.kind is :bond(phrase) {
      phrase
    } else {
      none
    }))

    revealed = Revealed.at(series_of(events), stop_at("10.end"))
    for inference in infer(revealed, Cast.of(revealed)) {
      cited = inference.facts.map(position => copy events[position])
      laws = cited.filter_map(event => if event.kind is :rule(law) { law } else { none })
      if laws.is_empty() { _ = family_rules.add(inference.relation.phrase.key) }
      law_sizes.extend(laws.map(law => Int(law.conditions.size)))
      longest_chain = max(longest_chain, laws.size)
      most_books = max(most_books, Set.of(cited.map(event => chapters[event.chapter].0)).size)
    }
  }

  expect family_rules.size == 6 and law_sizes == Set.of([1, 2, 3])
  expect longest_chain >= 3 and most_books == 3
  expect dictionary.flat_map(it => it.words).filter(word => not phrases.has("is {word} of")) == []
  expect adjectives.all(word => phrases.any(phrase => phrase.starts_with("is {word} ")))
  expect twinnable.all(word => phrases.has("is twin {word} of"))
}

test "in these stories, deaths often end marriages that her rules would use, or that make in-laws" {
  var stopped = 0, in_laws = 0, inferred = 0
  for seed in 0..200 {
    current = story(u64(seed)).filter(event => event.is_current())
    model = Model.closure(current)
    if model.ties != Model.closure(current.filter(event => event.kind is not :dead)).ties {
      stopped += 1
    }

    over = model.ties.keys().filter(tie => model.is_over(tie))
    if over.any(tie => not Model.of(current).ties.has(tie)) { inferred += 1 }
    if over.any(
      ((_, a, b)) => model.ties.any(it => it.0 == "is parent of" and it.2 == a and it.1 != b)
    ) {
      in_laws += 1
    }
  }

  expect stopped >= 10 and in_laws >= 10 and inferred >= 10
}
