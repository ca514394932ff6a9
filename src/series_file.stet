// Reads a whole series file, and checks that its lines agree with each other.
import ./chapters { Chapter, Stop }
import ./series { Book, Fact, Prose, Series, Verdict, mentions_in }
import ./syntax

// Something to tell the novelist about a line, or about the whole file if `line` is none.
pub data Remark { line: Int?, message: Text }

pub data Mistakes { remarks: List<Remark> }

// The series, and where its parts were written. Each of `series.facts` has its source at the same
// position in `sources`.
pub data Reading { series: Series, sources: List<Source> }

// `verdict_lines` has the line of each of the fact's verdicts.
pub data Source { line: Int, label: Text?, verdict_lines: List<Int> = [] }

data Numbered<T> { line: Int, item: T }

// The file's lines, sorted by kind, and the mistakes that have been found in them.
type Draft {
  title: Text? = none,
  books: List<Book> = [],
  stops: List<Stop> = [],
  facts: List<Fact> = [],
  sources: List<Source> = [],       // one for each fact
  labels: Map<Text, Size> = Map(),  // positions in `facts`
  verdicts: List<Numbered<(Text, Verdict)>> = [],
  mistakes: List<Remark> = [],
}

// Fails with all the mistakes, in the order of their lines.
pub fn parse(text: Str) -> Reading {
  var draft = Draft {}, is_readable = true
  for index, line in text.lines() {
    parsed = syntax.parse_line(line) catch e {
      draft.refuse(index + 1, e.message)
      is_readable = false
      continue
    }

    draft.add(index + 1, parsed)
  }

  // If a line couldn't be read, the lines that refer to it would be blamed too.
  if not is_readable { draft.stop_at_mistakes() }

  if draft.title is none { draft.refuse(none, "there's no title: add `series: Title`") }
  if draft.stops.is_empty() {
    draft.refuse(none, "there's no stopping point: add `stop 1.end`")
  }

  draft.check_names()
  draft.attach_verdicts()
  draft.stop_at_mistakes()

  series = Series {
    title: draft.title else panic("a missing title is a mistake"),
    books: draft.books,
    facts: draft.facts,
    stops: draft.stops.sorted_by(stop => stop.limit()),
  }

  Reading { series, sources: draft.sources }
}

fn Draft.refuse(edit self, line: Int?, message: Str) { @mistakes.push(Remark { line, message }) }

fn Draft.stop_at_mistakes(self) {
  if @mistakes.is_empty() { return }
  fail Mistakes { remarks: in_line_order(@mistakes) }
}

pub fn in_line_order(remarks: [Remark]) -> List<Remark> {
  remarks.sorted_by(remark => remark.line else 0)
}

fn Draft.add(edit self, line: Int, take parsed: syntax.Line) {
  match take parsed {
    :blank => {}
    :title(title) => {
      if @title is not none { @refuse(line, "the series already has a title") }
      @title = title
    }
    :book(book) => {
      if @books.any(other => other.number == book.number) {
        @refuse(line, "book {book.number} already has a title")
      }

      @books.push(book)
    }
    :stop(stop) => {
      if @stops.has(stop) { @refuse(line, "this stop is already listed") }
      @stops.push(stop)
    }
    :fact(label, fact) => {
      if label is some(name) {
        if @labels.get(name) is some(other) {
          @refuse(line, "#{name} is already used on line {@sources[other].line}")
        } else {
          @labels[name] = @facts.size
        }
      }

      @facts.push(fact)
      @sources.push(Source { line, label })
    }
    :verdict(label, verdict) => @verdicts.push(Numbered { line, item: (label, verdict) })
  }
}

// Each name is met once, and isn't used in an earlier chapter. That catches both a misspelling and
// a name that would be given away.
fn Draft.check_names(edit self) {
  var first_met = Map<Text, Numbered<Chapter>>()
  for position, fact in copy @facts {
    :introduction(name, _) = fact.statement else continue
    line = @sources[position].line
    if first_met.get(name.key) is some(met) {
      @refuse(line, "[{name.handle}] is already met on line {met.line}")
    } else {
      first_met[name.key] = Numbered { line, item: fact.chapter }
    }
  }

  for passage in @passages() {
    for name in mentions_in(passage.prose) {
      met = first_met.get(name.key) else {
        @refuse(passage.line, "[{name.handle}] has no `meet` line")
        continue
      }

      if met.item > passage.chapter {
        @refuse(passage.line, "[{name.handle}] isn't met until {met.item.short_name()}")
      }
    }
  }
}

// A line that tells the reader something, which is a fact or a verdict.
data Passage { line: Int, chapter: Chapter, prose: Prose }

fn Draft.passages(self) -> List<Passage> {
  var passages = List<Passage>()
  for position, fact in @facts {
    line = @sources[position].line
    passages.push(Passage { line, chapter: fact.chapter, prose: fact.statement.pieces() })
  }

  for Numbered { line, item: (_, verdict) } in @verdicts {
    passages.push(Passage { line, chapter: verdict.chapter, prose: verdict.explanation })
  }

  passages
}

fn Draft.attach_verdicts(edit self) {
  for Numbered { line, item: (label, verdict) } in copy @verdicts {
    position = @labels.get(label) else {
      @refuse(line, "no fact has the label #{label}")
      continue
    }

    revealed_in = @facts[position].chapter
    if verdict.chapter < revealed_in {
      @refuse(line, "#{label} isn't revealed until {revealed_in.short_name()}")
    }

    if verdict.ruling is :ended
        and @facts[position].statement is :introduction(_, _) | :merge(_, _) {
      @refuse(line, "#{label} can't end, since it introduces or merges a name")
    }

    @facts[position].verdicts.push(verdict)
    @sources[position].verdict_lines.push(line)
  }
}
