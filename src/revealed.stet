// What a reader has been told by a stopping point. A guide is made from this and nothing else, so
// this is the one place where spoilers are kept out.
import ./chapters { Chapter, Stop }
import ./series { Book, Fact, Series, Verdict }

// The books, the facts and each fact's verdicts are in reading order.
pub type Revealed {
  pub readonly title: Text,
  pub readonly stop: Stop,
  pub readonly books: List<Book>,
  pub readonly facts: List<Fact>,
}
  claim every book in @books { book.number <= @stop.book }
  claim every fact in @facts { @stop.has_read(fact.chapter) }
  claim every fact in @facts {
    every verdict in fact.verdicts { @stop.has_read(verdict.chapter) }
  }

pub fn Revealed.at(series: Series, stop: Stop) -> Revealed {
  // Nothing that has been read is left out, and nothing is made up.
  claim result.stop == stop
  claim every fact in series.facts {
    if stop.has_read(fact.chapter) { result.facts.has(as_known(fact, stop)) }
  }

  claim every known in result.facts {
    any fact in series.facts { known == as_known(fact, stop) }
  }

  books = series.books.filter(book => book.number <= stop.book)
  facts = series.facts.filter(fact => stop.has_read(fact.chapter)).map(fact => as_known(fact, stop))
  Revealed {
    title: series.title,
    stop,
    books: books.sorted_by(book => book.number),
    facts: in_reading_order(facts, fact => fact.chapter),
  }
}

// The items come in the file's order, and those of one chapter keep it.
pub fn in_reading_order<T>(take items: List<T>, chapter_of: pure fn(T) -> Chapter) -> List<T> {
  items.sort_by(item => chapter_of(item))
  items
}

// A fact without the verdicts that are still to come.
fn as_known(fact: Fact, stop: Stop) -> Fact {
  claim result.chapter == fact.chapter and result.statement == fact.statement

  // It's current until the reader has been told otherwise.
  claim if every verdict in fact.verdicts {
    verdict.ruling is :right or not stop.has_read(verdict.chapter)
  } {
    result.is_current()
  }

  // The latest chapter to give a verdict has the last word.
  claim every latest in fact.verdicts {
    if stop.has_read(latest.chapter) and is_undisputed(latest, fact, stop) {
      result.ruling() == latest.ruling and result.is_current() == (latest.ruling is :right)
    }
  }

  Fact { ..fact, verdicts: known_verdicts(fact, stop) }
}

pub fn known_verdicts(fact: Fact, stop: Stop) -> List<Verdict> {
  verdicts = fact.verdicts.filter(verdict => stop.has_read(verdict.chapter))
  in_reading_order(verdicts, verdict => verdict.chapter)
}

spec fn is_undisputed(verdict: Verdict, fact: Fact, stop: Stop) -> Bool {
  every other in fact.verdicts {
    if stop.has_read(other.chapter) and other.ruling != verdict.ruling {
      other.chapter < verdict.chapter
    }
  }
}
