// What a reader has been told by a stopping point. A guide is made from this and nothing else, so
// this is the one place where spoilers are kept out.
import ./chapters { Stop }
import ./series { Book, Fact, Series }

// The books and the facts are in reading order. Facts of one chapter keep their order in the file.
pub type Revealed {
  pub readonly title: Text,
  pub readonly stop: Stop,
  pub readonly books: List<Book>,
  pub readonly facts: List<Fact>,
}
  claim every book in @books { book.number <= @stop.book }
  claim every fact in @facts { @stop.has_read(fact.chapter) }

pub fn Revealed.at(series: Series, stop: Stop) -> Revealed {
  // Nothing that has been read is left out, and nothing is made up.
  claim result.stop == stop
  claim every fact in series.facts {
    if stop.has_read(fact.chapter) { result.facts.has(fact) }
  }

  claim every fact in result.facts { series.facts.has(fact) }

  Revealed {
    title: series.title,
    stop,
    books: series.books.filter(book => book.number <= stop.book).sorted_by(book => book.number),
    facts: series.facts.filter(fact => stop.has_read(fact.chapter)).sorted_by(fact => fact.chapter),
  }
}
