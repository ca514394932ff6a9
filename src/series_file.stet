// Reads a whole series file, and checks that its lines agree with each other.
import ./chapters { Chapter, Stop }
import ./series { Book, Fact, Series }
import ./syntax

// Something to tell the novelist about a line, or about the whole file if `line` is none.
pub data Remark { line: Int?, message: Text }

pub data Mistakes { remarks: List<Remark> }

data Numbered<T> { line: Int, item: T }

// The file's lines, sorted by kind, and the mistakes that have been found in them.
type Draft {
  title: Text? = none,
  books: List<Book> = [],
  stops: List<Stop> = [],
  facts: List<Numbered<Fact>> = [],
  mistakes: List<Remark> = [],
}

// Fails with all the mistakes, in the order of their lines.
pub fn parse(text: Str) -> Series {
  var draft = Draft {}
  for index, line in text.lines() {
    draft.add(index + 1, syntax.parse_line(line)) catch e { draft.refuse(index + 1, e.message) }
  }

  // If a line couldn't be read, the lines that refer to it would be blamed too.
  draft.stop_at_mistakes()

  if draft.title is none { draft.refuse(none, "there's no title: add `series: Title`") }
  if draft.stops.is_empty() {
    draft.refuse(none, "there's no stopping point: add `stop 1.end`")
  }

  draft.check_names()
  draft.stop_at_mistakes()

  Series {
    title: draft.title else panic("a missing title is a mistake"),
    books: draft.books,
    facts: draft.facts.map(fact => fact.item),
    stops: draft.stops.sorted_by(stop => stop.limit()),
  }
}

fn Draft.refuse(edit self, line: Int?, message: Str) { @mistakes.push(Remark { line, message }) }

fn Draft.stop_at_mistakes(self) {
  if @mistakes.is_empty() { return }
  fail Mistakes { remarks: @mistakes.sorted_by(mistake => mistake.line else 0) }
}

fn Draft.add(edit self, line: Int, take parsed: syntax.Line) {
  match take parsed {
    :blank => {}
    :title(title) => {
      if @title is not none { @refuse(line, "the series already has a title") }
      @title = title
    }
    :book(book) => {
      if @books.any(other => other.number == book.number) {
        @refuse(line, "book {book.number} already has a title")
      }

      @books.push(book)
    }
    :stop(stop) => {
      if @stops.has(stop) { @refuse(line, "this stop is already listed") }
      @stops.push(stop)
    }
    :fact(fact) => @facts.push(Numbered { line, item: fact })
  }
}

// Each name is met once, and isn't used in an earlier chapter. That catches both a misspelling and
// a name that would be given away.
fn Draft.check_names(edit self) {
  var first_met = Map<Text, Numbered<Chapter>>()
  for fact in copy @facts {
    :introduction(name, _) = fact.item.statement else continue
    if first_met.get(name.key) is some(met) {
      @refuse(fact.line, "[{name.handle}] is already met on line {met.line}")
    } else {
      first_met[name.key] = Numbered { line: fact.line, item: fact.item.chapter }
    }
  }

  for fact in copy @facts {
    for name in fact.item.statement.mentions() {
      met = first_met.get(name.key) else {
        @refuse(fact.line, "[{name.handle}] has no `meet` line")
        continue
      }

      if met.item > fact.item.chapter {
        @refuse(fact.line, "[{name.handle}] isn't met until {met.item.short_name()}")
      }
    }
  }
}
