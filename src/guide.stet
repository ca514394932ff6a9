// The pages of one guide. This module is never given the series, but only what has been revealed.
import markup
import ./cast { Cast, NameId }
import ./chapters { Chapter }
import ./index_order { in_index_order, initial }
import ./inference { Inference, infer }
import ./layout { File, section, sublist }
import ./revealed { Revealed }
import ./series { Fact, Mention, Piece, Placeholder, Relation, Rule, Statement, Verdict }

type Guide { revealed: read Revealed, cast: Cast, inferences: List<Inference> }
  claim @cast.facts == @revealed.facts
  claim every inference in @inferences { inference.is_sound(@cast) }

// The parts of an entry's page, in order.
table Part      | heading: Str {
  names         | "One and the same"
  about         | "What you know"
  relationships | "Relationships"
  inferred      | "What you can work out"
  ended         | "No longer so"
  corrected     | "What turned out to be wrong"
  mentions      | "Mentioned elsewhere"
}

// What goes on an entry's page, as positions among the revealed facts and among the inferences.
data Dossier { facts: List<Size> = [], inferences: List<Size> = [] }

pub fn files(revealed: Revealed) -> List<File> {
  cast = Cast.of(revealed)
  Guide { revealed, inferences: infer(revealed, cast), cast }.pages()
}

fn Guide.pages(self) -> List<File> {
  // Each entry has a page, which is made from its own dossier.
  claim every entry, dossier in @dossiers() {
    if @cast.entry_of(entry) == entry { result.has(@entry_page(entry, dossier)) }
  }

  // Wherever a link to a name leads, there's a page. An alias has none of its own.
  claim every id in 0..@cast.names.size {
    any page in result { page.name == @cast.file_of(id) }
  }

  claim every page in result[2..] { @is_page_below(page, @cast.names.size) }

  // No page is saved over another.
  claim result[0].name == "index.html" and result[1].name == "chapters.html"
  claim every at, page in result {
    every earlier in 0..at { result[earlier].name != page.name }
  }

  var pages: List<File> = [@index_page(), @chapters_page()]
  dossiers = @dossiers()
  for entry, dossier in dossiers {
    invariant every done in 0..entry {
      if @cast.entry_of(done) == done {
        any page in pages { page.name == @cast.names[done].file_name }
      }
    }

    invariant every at in 2..pages.size { @is_page_below(pages[at], entry) }

    if @cast.entry_of(entry) == entry { pages.push(@entry_page(entry, dossier)) }
  }

  pages
}

// The page is named for an entry whose id is below `end`.
spec fn Guide.is_page_below(self, page: File, end: Int) -> Bool {
  any entry in 0..min(end, @cast.names.size) {
    @cast.entry_of(entry) == entry and page.name == @cast.names[entry].file_name
  }
}

// There's one for each name, and an alias's is empty.
fn Guide.dossiers(self) -> List<Dossier> {
  claim result.size == @cast.names.size

  // An entry has every fact that mentions any of its names, and no other.
  claim every entry, dossier in result {
    every position in dossier.facts {
      position < @revealed.facts.size and any mention in @revealed.facts[position].mentions() {
        @cast.entry_for(mention) == entry
      }
    }
  }

  claim every position, fact in @revealed.facts {
    every mention in fact.mentions() { result[@cast.entry_for(mention)].facts.has(position) }
  }

  var dossiers = List.filled(@cast.names.size, Dossier {})
  for position, fact in @revealed.facts {
    // Each fact so far is already in the dossier of everyone whom it mentions.
    invariant every done in 0..position {
      every mention in @revealed.facts[done].mentions() {
        dossiers[@cast.entry_for(mention)].facts.has(done)
      }
    }

    for mention in fact.mentions() {
      edit facts = dossiers[@cast.entry_for(mention)].facts
      if facts.last() != position { facts.push(position) }
    }
  }

  for position, inference in @inferences {
    for entry in [inference.relation.from, inference.relation.to] {
      dossiers[entry].inferences.push(position)
    }
  }

  dossiers
}

fn Guide.page(self, file_name: Str, heading: Str, body: Html) -> File {
  stop = @revealed.stop.title()
  layout.page(
    @revealed.stop.folder_name(),
    file_name,
    "{heading} · {@revealed.title}",
    """
      <header>
      <p>{@revealed.title} · Safe to read after: {stop}{@book_title(@revealed.stop.book)}</p>
      <p><a href="index.html">Index</a> · <a href="chapters.html">Chapter by chapter</a></p>
      </header>
      <h1>{heading}</h1>
      {body}
      """,
  )
}

fn Guide.book_title(self, number: Int) -> Text {
  book = @revealed.books.first_where(book => book.number == number) else return ""
  " ({book.title})"
}

fn Guide.index_page(self) -> File {
  claim result.name == "index.html"

  if @cast.names.is_empty() {
    return @page("index.html", "Index", "<p>You haven't met anyone yet.</p>")
  }

  descriptions = @descriptions()
  var sections = List<Html>()
  for names in in_index_order(@cast.names).chunks_by(id => initial(@cast.names[id].text)) {
    items = names.map(id => @index_item(id, descriptions.get(id)))
    sections.push(section(initial(@cast.names[names[0]].text), items))
  }

  @page("index.html", "Index", "{sections}")
}

fn Guide.index_item(self, id: NameId, description: Size?) -> Html {
  name = @cast.names[id]
  entry = @cast.entry_of(id)
  if entry != id {
    return "<li>{name.text}: <i>see</i> {@name_link(entry)}</li>\n"
  }

  fact = @revealed.facts[description else name.introduction]
  :introduction(_, prose) | :description(_, prose) =
    fact.statement else panic("it describes the entry")
  summary: Html = if fact.is_current() { ": {@prose(prose)}" } else { "" }
  mark = if @cast.is_dead(id) { " (dead)" } else { "" }
  "<li>{@name_link(id)}{mark}{summary}</li>\n"
}

// For each entry that has any, the position of the last current `now` line under one of its names.
fn Guide.descriptions(self) -> Map<NameId, Size> {
  claim every entry, latest in result {
    latest < @revealed.facts.size and @described_by(@revealed.facts[latest]) == entry
  }

  claim every position, fact in @revealed.facts {
    if @described_by(fact) is some(entry) {
      result.get(entry) is some(latest) and position <= latest
    }
  }

  var descriptions = Map<NameId, Size>()
  for position, fact in @revealed.facts {
    if fact.statement is :description(subject, _) and fact.is_current() {
      descriptions[@cast.entry_for(subject)] = position
    }
  }

  descriptions
}

spec fn Guide.described_by(self, fact: Fact) -> NameId? {
  :description(subject, _) = fact.statement else return none
  name = try @cast.named(subject)
  if fact.is_current() and name < @cast.names.size { @cast.entry_of(name) } else { none }
}

// Everything that has been revealed, under the chapter that revealed it.
fn Guide.chapters_page(self) -> File {
  claim result.name == "chapters.html"

  var items = List<(Chapter, Html)>()
  for fact in @revealed.facts {
    items.push((fact.chapter, "<li>{@marked_sentence(fact, none)}</li>\n"))
  }

  for fact in @revealed.facts {
    for verdict in fact.verdicts {
      ruling: Html = "<li>{@verdict(verdict)}</li>\n"
      items.push((verdict.chapter, "<li>{@marked_sentence(fact, none)}{sublist([ruling])}</li>\n"))
    }
  }

  items.sort_by(item => item.0)
  var sections = List<Html>()
  for group in items.chunks_by(item => item.0) {
    chapter = group[0].0
    sections.push(
      section(chapter.title() + @book_title(chapter.book), group.map(item => copy item.1))
    )
  }

  if sections.is_empty() { sections.push("<p>Nothing has happened yet.</p>") }
  @page("chapters.html", "Chapter by chapter", "{sections}")
}

fn Guide.entry_page(self, entry: NameId, dossier: Dossier) -> File {
  claim result.name == @cast.names[entry].file_name

  var items = List.filled(Part.all.size, List<Html>())
  for position in dossier.facts {
    part = @part_for(@revealed.facts[position], entry)
    items[Int(part)].push(@fact_item(position, entry))
  }

  for position in dossier.inferences {
    Relation { from, phrase, to } = @inferences[position].relation
    dead = @cast.ending_deaths(phrase.key, from, to)
    part: Part = if dead.is_empty() { :inferred } else { :ended }
    items[Int(part)].push(@inference_item(@inferences[position], dead))
  }

  sections = Part.all.map(part => section(part.heading, items[Int(part)]))
  name = @cast.names[entry]
  @page(name.file_name, name.text, "{sections}")
}

// The facts behind it are folded away, since they'd swamp the page of someone with many relatives.
fn Guide.inference_item(self, inference: Inference, ending_deaths: [NameId]) -> Html {
  var reasons = List<Html>()
  for position in inference.facts {
    fact = @revealed.facts[position]
    reasons.push("<li>{@sentence(fact.statement, none)} {source(fact.chapter)}</li>\n")
  }

  Relation { from, phrase, to } = inference.relation
  sentence: Html = "{@name_link(from)}{phrase.text}{@name_link(to)}."
  deaths = sublist(ending_deaths.map(entry => @death_item(entry)))
  "<li><details><summary>{sentence} <small>Why?</small></summary>{sublist(reasons)}</details>{deaths}</li>\n"
}

fn Guide.death_item(self, entry: NameId) -> Html {
  chapter = @cast.death_of(entry) else panic("the spouse is dead")
  "<li>Ended by the death of {@name_link(entry)}. {source(chapter)}</li>\n"
}

// A marriage that's marked wrong or ended wasn't ended by a death.
fn Guide.ending_deaths(self, fact: Fact) -> List<NameId> {
  :relationship(Relation { from, phrase, to }) = fact.statement else return []
  if not fact.is_current() { return [] }
  @cast.ending_deaths(phrase.key, @cast.id_of(from), @cast.id_of(to))
}

fn Guide.part_for(self, fact: Fact, entry: NameId) -> Part {
  (part, subjects): (Part, List<Mention>) = match fact.statement {
    :introduction(subject, _) | :note(subject, _) | :death(subject, _) | :description(subject, _) =>
      (:about, [subject])
    :merge(alias, main) => (:names, [alias, main])
    :relationship(relation) => (:relationships, [relation.from, relation.to])
    :rule(_) => (:about, [])
  }

  if not subjects.any(subject => @cast.entry_for(subject) == entry) { return :mentions }
  match fact.ruling() {
    :right => if @ending_deaths(fact).is_empty() { part } else { :ended }
    :ended => :ended
    :wrong => :corrected
  }
}

fn Guide.fact_item(self, position: Size, heading: NameId?) -> Html {
  fact = @revealed.facts[position]
  var below = List<Html>()
  for verdict in fact.verdicts {
    below.push("<li>{@verdict(verdict)} {source(verdict.chapter)}</li>\n")
  }

  for entry in @ending_deaths(fact) { below.push(@death_item(entry)) }

  "<li>{@marked_sentence(fact, heading)} {source(fact.chapter)}{sublist(below)}</li>\n"
}

// A fact that turned out to be wrong is struck out wherever it appears.
fn Guide.marked_sentence(self, fact: Fact, heading: NameId?) -> Html {
  sentence = @sentence(fact.statement, heading)
  if fact.ruling() is :wrong { "<s>{sentence}</s>" } else { sentence }
}

fn Guide.sentence(self, statement: Statement, heading: NameId?) -> Html {
  match statement {
    :introduction(subject, prose) | :note(subject, prose) | :description(subject, prose) =>
      @note(subject, @prose(prose), heading)
    :death(subject, prose) => @note(subject, "Dead.{@after_space(prose)}", heading)
    :merge(alias, main) => "{@mention(alias)} is {@mention(main)}."
    :relationship(Relation { from, phrase, to }) => "{@mention(from)}{phrase.text}{@mention(to)}."
    :rule(rule) => "{rule_sentence(rule)}"
  }
}

// `heading` is the name at the top of the page, which a note needn't repeat in the same words.
fn Guide.note(self, subject: Mention, text: Html, heading: NameId?) -> Html {
  id = @cast.id_of(subject)
  if id == heading and @cast.wording_of(subject) == @cast.names[id].text { return text }
  "{@mention(subject)}: {text}"
}

fn Guide.verdict(self, verdict: Verdict) -> Html {
  label = match verdict.ruling {
    :wrong => "Not so."
    :right => "True after all."
    :ended => "Ended."
  }

  "<b>{label}</b>{@after_space(verdict.explanation)}"
}

fn Guide.after_space(self, pieces: [Piece]) -> Html {
  if pieces.is_empty() { "" } else { " {@prose(pieces)}" }
}

fn rule_sentence(rule: Rule) -> Text {
  conditions = rule.conditions.map(pattern_text).join(" and ")
  "As a rule, {pattern_text(rule.conclusion)} if {conditions}."
}

fn pattern_text(pattern: Relation<Placeholder>) -> Text {
  "{pattern.from}{pattern.phrase.text}{pattern.to}"
}

fn source(chapter: Chapter) -> Html { "<small>{chapter.title()}</small>" }

fn Guide.prose(self, pieces: [Piece]) -> Html {
  var parts = List<Html>()
  for piece in pieces {
    parts.push(match piece {
      :plain(text) => "{text}"
      :mention(mention) => @mention(mention)
    })
  }

  "{parts}"
}

fn Guide.mention(self, mention: Mention) -> Html {
  claim result == layout.link(@cast.file_of(@cast.entry_for(mention)), @cast.wording_of(mention))

  @link(@cast.id_of(mention), @cast.wording_of(mention))
}

fn Guide.name_link(self, id: NameId) -> Html { @link(id, @cast.names[id].text) }

fn Guide.link(self, id: NameId, text: Str) -> Html {
  claim result == layout.link(@cast.file_of(@cast.entry_of(id)), text)

  layout.link(@cast.file_of(id), text)
}
