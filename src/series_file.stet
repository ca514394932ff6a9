// Reads a whole series file, and checks that its lines agree with each other.
import ./chapters { Chapter, Stop }
import ./contradictions { Contradiction, Denial, Denied, contradictions_in }
import ./series { Book, Fact, Mention, Piece, Prose, Relation, Series, Verdict, mentions_in }
import ./slips { Watchlist }
import ./syntax

// Something to tell the novelist about a line, or about the whole file if `line` is none.
pub data Remark { line: Int?, message: Text }

pub data Mistakes { remarks: List<Remark> }

pub data Reading { series: Series, warnings: List<Remark> }

data Numbered<T> { line: Int, item: T }

// The file's lines, sorted by kind, and the mistakes that have been found in them.
type Draft {
  title: Text? = none,
  books: List<Book> = [],
  stops: List<Stop> = [],
  facts: List<Numbered<Fact>> = [],
  labels: Map<Text, Size> = Map(),  // positions in `facts`
  verdicts: List<Numbered<(Text, Verdict)>> = [],
  mistakes: List<Remark> = [],
}

// Fails with all the mistakes, in the order of their lines.
pub fn parse(text: Str) -> Reading {
  var draft = Draft {}, is_readable = true
  for index, line in text.lines() {
    parsed = syntax.parse_line(line) catch e {
      draft.refuse(index + 1, e.message)
      is_readable = false
      continue
    }

    draft.add(index + 1, parsed)
  }

  // If a line couldn't be read, the lines that refer to it would be blamed too.
  if not is_readable { draft.stop_at_mistakes() }

  if draft.title is none { draft.refuse(none, "there's no title: add `series: Title`") }
  if draft.stops.is_empty() {
    draft.refuse(none, "there's no stopping point: add `stop 1.end`")
  }

  draft.check_names()
  draft.attach_verdicts()
  draft.stop_at_mistakes()

  warnings = draft.slip_warnings() + draft.merge_warnings()
  denials = draft.denials()
  lines = draft.facts.map(fact => (fact.item.chapter, fact.line)).sorted().map(it => it.1)
  series = Series {
    title: draft.title else panic("a missing title is a mistake"),
    books: draft.books,
    facts: draft.facts.map(fact => fact.item),
    stops: draft.stops.sorted_by(stop => stop.limit()),
  }

  contradicted = contradictions_in(series, lines, denials).map(contradiction_warning)
  Reading { series, warnings: in_line_order(warnings + contradicted) }
}

fn Draft.refuse(edit self, line: Int?, message: Str) { @mistakes.push(Remark { line, message }) }

fn Draft.stop_at_mistakes(self) {
  if @mistakes.is_empty() { return }
  fail Mistakes { remarks: in_line_order(@mistakes) }
}

fn in_line_order(remarks: [Remark]) -> List<Remark> {
  remarks.sorted_by(remark => remark.line else 0)
}

fn Draft.add(edit self, line: Int, take parsed: syntax.Line) {
  match take parsed {
    :blank => {}
    :title(title) => {
      if @title is not none { @refuse(line, "the series already has a title") }
      @title = title
    }
    :book(book) => {
      if @books.any(other => other.number == book.number) {
        @refuse(line, "book {book.number} already has a title")
      }

      @books.push(book)
    }
    :stop(stop) => {
      if @stops.has(stop) { @refuse(line, "this stop is already listed") }
      @stops.push(stop)
    }
    :fact(label, fact) => {
      if label is some(name) {
        if @labels.get(name) is some(other) {
          @refuse(line, "#{name} is already used on line {@facts[other].line}")
        } else {
          @labels[name] = @facts.size
        }
      }

      @facts.push(Numbered { line, item: fact })
    }
    :verdict(label, verdict) => @verdicts.push(Numbered { line, item: (label, verdict) })
  }
}

// Each name is met once, and isn't used in an earlier chapter. That catches both a misspelling and
// a name that would be given away.
fn Draft.check_names(edit self) {
  var first_met = Map<Text, Numbered<Chapter>>()
  for fact in copy @facts {
    :introduction(name, _) = fact.item.statement else continue
    if first_met.get(name.key) is some(met) {
      @refuse(fact.line, "[{name.handle}] is already met on line {met.line}")
    } else {
      first_met[name.key] = Numbered { line: fact.line, item: fact.item.chapter }
    }
  }

  for passage in @passages() {
    for name in mentions_in(passage.prose) {
      met = first_met.get(name.key) else {
        @refuse(passage.line, "[{name.handle}] has no `meet` line")
        continue
      }

      if met.item > passage.chapter {
        @refuse(passage.line, "[{name.handle}] isn't met until {met.item.short_name()}")
      }
    }
  }
}

fn Draft.slip_warnings(self) -> List<Remark> {
  var watchlist = Watchlist.new(), warnings = List<Remark>()
  for Numbered { item: fact, .. } in @facts {
    if fact.statement is :introduction(name, _) { watchlist.add(name.own_text(), fact.chapter) }
  }

  for passage in @passages() {
    for slip in watchlist.slips_in(plain_text(passage.prose), passage.chapter) {
      message = "warning: this names {slip.name}, who isn't met until {slip.met.short_name()}"
      warnings.push(Remark { line: passage.line, message })
    }
  }

  warnings
}

fn Draft.merge_warnings(self) -> List<Remark> {
  var names = Map<Text, Text>(), warnings = List<Remark>()
  for Numbered { item: fact, .. } in @facts {
    if fact.statement is :introduction(name, _) { names[name.key] = name.own_text() }
  }

  for Numbered { line, item: fact } in @facts {
    :relationship(Relation { from, phrase, to }) = fact.statement else continue
    if not syntax.resembles_identity(phrase) { continue }

    // Readers see the wording, so it mustn't be a handle such as "second Tom".
    main = Mention { ..to, wording: "the {to.wording else names[to.key]}" }
    merge = "{syntax.bracketed(from)} is {syntax.bracketed(main)}"
    message = "warning: this doesn't merge the two. To merge them, write {merge}"
    warnings.push(Remark { line, message })
  }

  warnings
}

// All of her own words. A name that's in brackets has been checked, so it's left out.
fn plain_text(prose: [Piece]) -> Text {
  prose
    .filter_map(piece => match piece {
      :plain(text) => text
      :mention(mention) => mention.wording
    })
    .join(" ")
}

fn Draft.denials(self) -> List<Denial> {
  var denials = List<Denial>(), next_chapters = Map<Text, Chapter>()

  // This is the order in which a guide takes verdicts, so the lower of two in a chapter decides.
  in_order = @verdicts.sorted_by(verdict => verdict.item.1.chapter)
  for Numbered { line, item: (label, Verdict { chapter, ruling, .. }) } in reverse in_order {
    subject: Denied? = match @facts[@labels[label]].item.statement {
      :relationship(relation) => :relationship(relation)
      :identity(alias, main) => :merge(alias, main)
      :introduction(_, _) | :note(_, _) | :death(_, _) | :description(_, _) | :rule(_) => none
    }

    if ruling is not :right and subject is some(denied) {
      denials.push(Denial {
        line,
        label,
        ruling,
        denied,
        chapter,
        overruled_in: next_chapters.get(label),
      })
    }

    next_chapters[label] = chapter
  }

  denials
}

fn contradiction_warning(found: Contradiction) -> Remark {
  Contradiction { denial, stop, evidence } = found
  status = if denial.ruling is :ended { "has ended" } else { "is marked wrong" }
  conflict = match evidence {
    :leftover(line) => "goes by line {line}"
    :inference(sentence) => "works out that {sentence}"
    :one_entry(alias, main) => "has {alias} and {main} as one entry"
  }

  Remark {
    line: denial.line,
    message: "warning: #{denial.label} {status}, but {stop.folder_name()} still {conflict}",
  }
}

// A line that tells the reader something.
data Passage { line: Int, chapter: Chapter, prose: Prose }

fn Draft.passages(self) -> List<Passage> {
  var passages = List<Passage>()
  for Numbered { line, item: fact } in @facts {
    passages.push(Passage { line, chapter: fact.chapter, prose: fact.statement.pieces() })
  }

  for Numbered { line, item: (_, verdict) } in @verdicts {
    passages.push(Passage { line, chapter: verdict.chapter, prose: verdict.explanation })
  }

  passages
}

fn Draft.attach_verdicts(edit self) {
  for Numbered { line, item: (label, verdict) } in copy @verdicts {
    position = @labels.get(label) else {
      @refuse(line, "no fact has the label #{label}")
      continue
    }

    revealed_in = @facts[position].item.chapter
    if verdict.chapter < revealed_in {
      @refuse(line, "#{label} isn't revealed until {revealed_in.short_name()}")
    }

    if verdict.ruling is :ended
        and @facts[position].item.statement is :introduction(_, _) | :identity(_, _) {
      @refuse(line, "#{label} can't end, since it introduces or merges a name")
    }

    @facts[position].item.verdicts.push(verdict)
  }
}
