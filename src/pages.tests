// Works out every line of a made-up story's pages, with where each link leads and what's struck
// out.
import ./cast { Cast }
import ./guide
import ./inference { infer }
import ./layout { File }
import ./revealed { Revealed }
import ./testing/english { is_marriage }
import ./testing/page_text { lines_of }
import ./testing/samples { stop_at }
import ./testing/story_maker {
  Event, chapters, number_named, number_of, people, points, series_of, spelled, story, written_by,
}
import ./testing/story_model { Model }

// A link reads as "Bo(bo.html)", and what's struck out is between tildes.
fn marked_lines(file: File) -> List<Text> {
  parts = file.contents
    .replace("<s>", "~")
    .replace("</s>", "~")
    .split_text(`<a href="./`)
    .list()
    .map(part => copy part)
  var page = copy parts[0]
  for part in parts[1..] {
    (target, some(rest)) = part.cut_text(`">`) else panic("a link has text")
    (text, some(after)) = rest.cut_text("</a>") else panic("a link ends")
    page.add("{text}({target}){after}")
  }

  lines_of(page)
}

// `known` is in reading order. `files` has the page that the index gives for each name that's met,
// and `heads` are the names that pages are under.
data Reader { known: List<Event>, files: Map<Int, Text>, heads: List<Int> }

fn Reader.of(known: [Event], pages: [File]) -> Reader {
  lines = marked_lines(pages[0])
  var files = Map<Int, Text>()
  for event in known.filter(event => event.kind is :meet) {
    name = people[event.a]
    [line] = lines.filter(line => line.starts_with("{name}(") or line.starts_with("{name}: see "))
      else panic("{name} isn't in the index just once")
    files[event.a] = (line.cut('(').1 else "").cut(')').0
  }

  heads = pages[2..].map(page => number_named(lines_of(page.contents)[0]))
  Reader { known: copy known, files, heads }
}

fn Reader.head(self, person: Int) -> Int {
  @heads.first_where(head => @files[head] == @files[person]) else panic("no page")
}

fn Reader.link(self, person: Int) -> Text { "{people[person]}({@files[person]})" }

// A note about the name at the top of the page doesn't repeat it.
fn Reader.sentence(self, event: Event, heading: Int? = none) -> Text {
  (a, b) = (@link(event.a), @link(event.b))
  subject = if event.a == heading { "" } else { "{a}: " }
  sentence = match event.kind {
    :meet => "{subject}Text {event.id}."
    :note | :now => "{subject}Text {event.id}. Knows {b}."
    :dead => "{subject}Dead. Text {event.id}. Knows {b}."
    :same => "{a} is {b}."
    :bond(phrase) => "{a} {spelled(phrase)} {b}."
    :rule(law) => "As a rule, {law.text().replace("[", "").replace("]", "")}."
  }

  if event.ruling() == "wrong" { "~{sentence}~" } else { sentence }
}

fn Reader.ruling(self, event: Event, verdict: (Int, Text)) -> Text {
  label = match verdict.1[..] {
    "right" => "True after all."
    "ended" => "Ended."
    else => "Not so."
  }

  "  {label} Text {event.id} at {verdict.0}. Ask {@link(event.b)}."
}

fn title(chapter: Int) -> Text { "Book {chapters[chapter].0}, chapter {chapters[chapter].1}" }

fn Reader.chapters_page(self) -> List<Text> {
  if @known.is_empty() { return ["Chapter by chapter", "Nothing has happened yet."] }

  var page: List<Text> = ["Chapter by chapter"]
  for chapter, (book, _) in chapters {
    var lines = @known.filter(event => event.chapter == chapter).map(event => @sentence(event))
    for event in @known {
      for verdict in event.verdicts.filter(verdict => verdict.0 == chapter) {
        lines.extend([@sentence(event), @ruling(event, verdict)])
      }
    }

    page.append(headed("{title(chapter)} (Title {book})", lines))
  }

  page
}

// guide.tests and index_order.tests check the order.
fn Reader.index_items(self) -> List<Text> {
  @known
    .filter(event => event.kind is :meet)
    .map(event => {
      head = @head(event.a)
      if head != event.a { return "{people[event.a]}: see {@link(head)}" }
      mark = if @death(head) is none { "" } else { " (dead)" }
      latest = @known.last_where(
        other => other.kind is :now and other.is_current() and @head(other.a) == head
      )
      summary = if latest is some(now) {
        ": {@sentence(now, now.a)}"
      } else if event.is_current() {
        ": {@sentence(event, head)}"
      } else {
        ""
      }

      "{@link(head)}{mark}{summary}"
    })
    .sorted()
}

// The first chapter in which the person is said to be dead, under any name, by a current line.
fn Reader.death(self, person: Int) -> Int? {
  @known
    .filter(
      event => event.kind is :dead and event.is_current() and @files[event.a] == @files[person]
    )
    .map(event => event.chapter)
    .min()
}

// What stands under a current or inferred relationship, if it's a marriage that a death has ended.
fn Reader.deaths(self, phrase: Str, a: Int, b: Int) -> List<Text> {
  if not is_marriage(phrase) { return [] }
  spouses = Set.of([@head(a), @head(b)]).keys()
  first = spouses.filter_map(head => @death(head)).min() else return []
  spouses
    .filter(head => @death(head) == first)
    .map(head => "  Ended by the death of {@link(head)}. {title(first)}")
}

fn Reader.deaths_under(self, event: Event) -> List<Text> {
  if event.kind is :bond(phrase) and event.is_current() {
    @deaths(phrase, event.a, event.b)
  } else {
    []
  }
}

fn headed(heading: Text, lines: List<Text>) -> List<Text> {
  if lines.is_empty() { [] } else { [heading] + lines }
}

// Where the event goes on the page with this file name, if anywhere.
fn Reader.heading_for(self, event: Event, file_name: Str) -> Str? {
  (is_a, is_b) = (@files[event.a] == file_name, @files[event.b] == file_name)
  heading = match event.kind {
    :meet | :note | :dead | :now if is_a => "What you know"
    :same if is_a or is_b => "One and the same"
    :bond(_) if is_a or is_b => "Relationships"
    else => {
      names_b = event.kind is :note | :dead | :now or not event.verdicts.is_empty()
      return if is_b and names_b { "Mentioned elsewhere" } else { none }
    }
  }

  match event.ruling()[..] {
    "right" => if @deaths_under(event).is_empty() { heading } else { "No longer so" }
    "ended" => "No longer so"
    else => "What turned out to be wrong"
  }
}

fn Reader.entry_page(self, person: Int, inferred: Map<Text, List<Text>>) -> List<Text> {
  var page: List<Text> = [people[person]]
  for heading in [
    "One and the same",
    "What you know",
    "Relationships",
    "What you can work out",
    "No longer so",
    "What turned out to be wrong",
    "Mentioned elsewhere",
  ] {
    var lines = List<Text>()
    for event in @known.filter(event => @heading_for(event, @files[person]) == heading) {
      lines.push("{@sentence(event, person)} {title(event.chapter)}")
      for verdict in event.verdicts.sorted_by(verdict => verdict.0) {
        lines.push("{@ruling(event, verdict)} {title(verdict.0)}")
      }

      lines.append(@deaths_under(event))
    }

    page.append(headed(heading, lines + (inferred.get(heading) else [])))
  }

  page
}

// stories.tests checks the inferences themselves. This is how those about one person should read,
// by their headings.
fn Reader.inferred(self, revealed: Revealed, person: Int) -> Map<Text, List<Text>> {
  cast = Cast.of(revealed)
  var by_heading = Map<Text, List<Text>>()
  for inference in infer(revealed, cast) {
    from = number_of(cast, inference.relation.from)
    to = number_of(cast, inference.relation.to)
    if @files[from] != @files[person] and @files[to] != @files[person] { continue }

    deaths = @deaths(inference.relation.phrase.key, from, to)
    heading = if deaths.is_empty() { "What you can work out" } else { "No longer so" }
    edit lines = by_heading.get_or_insert(heading, [])
    lines.push("{@link(from)}{inference.relation.phrase.text}{@link(to)}. Why?")
    for position in inference.facts {
      lines.push("  {@sentence(@known[position])} {title(@known[position].chapter)}")
    }

    lines.append(deaths)
  }

  by_heading
}

test "each page has just the lines that it should, and each link leads to the right person" (
  seed: u64,
) {
  events = story(seed)
  whole = series_of(events)
  for point in points {
    revealed = Revealed.at(whole, stop_at(point.stop))
    files = guide.files(revealed)
    reader = Reader.of(written_by(events, point.chapter), files)

    model = Model.of(reader.known.filter(event => event.is_current()))
    for a, file in reader.files {
      for b, other in reader.files {
        expect (file == other) == (model.person[a] == model.person[b])
      }
    }

    expect marked_lines(files[1]) == reader.chapters_page()
    expect Set.of(files[2..].map(file => copy file.name)) == Set.of(reader.files.values())
    expect marked_lines(files[0]).filter(line => line.contains("(")).sorted()
      == reader.index_items()
    for file in files[2..] {
      lines = marked_lines(file)
      person = number_named(lines[0])
      expect reader.files[person] == file.name
      expect lines == reader.entry_page(person, reader.inferred(revealed, person))
    }
  }
}
