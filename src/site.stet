// All that a build writes: a guide for each stop, and a page for choosing one.
import markup
import ./chapters { Stop }
import ./guide
import ./layout { File }
import ./revealed { Revealed }
import ./series { Book, Fact, Series, Verdict }

// Every file of one guide, with its name and its bytes, in order.
pub fn guide_at(series: Series, stop: Stop) -> List<File> { guide.files(Revealed.at(series, stop)) }

// Every reader sees this page, so it isn't given the facts or the books' titles.
pub fn front_page(title: Str, stops: [Stop]) -> File {
  var sections = List<Html>()
  for group in stops.chunks_by(stop => stop.book) {
    sections.push(layout.section("Book {group[0].book}", group.map(stop_item)))
  }

  layout.page("", "index.html", title, """
    <h1>{title}</h1>
    <p>Choose the last point that you've read to the end of. Its guide tells you nothing that comes later.</p>
    {sections}
    """)
}

fn stop_item(stop: Stop) -> Html {
  "<li><a href=\"./{stop.folder_name()}/index.html\">{stop.title()}</a></li>\n"
}

// Any run of later facts can be replaced by any other, wherever it is in the file, and the guide
// stays the same. A run may be empty, so this covers adding and removing them too.
pub proof fn later_facts_change_nothing(
  a: Series,
  b: Series,
  stop: Stop,
  before: [Fact],
  removed: [Fact],
  added: [Fact],
  after: [Fact],
) {
  require a.title == b.title, a.books == b.books
  require a.facts == before + removed + after, b.facts == before + added + after
  require every fact in removed { not stop.has_read(fact.chapter) }
  require every fact in added { not stop.has_read(fact.chapter) }

  claim guide_at(a, stop) == guide_at(b, stop)

  prove a.facts.filter(fact => stop.has_read(fact.chapter))
    == b.facts.filter(fact => stop.has_read(fact.chapter))
}

// The same goes for the later verdicts on any fact, so a false belief looks like a true one.
pub proof fn later_verdicts_change_nothing(
  a: Series,
  b: Series,
  stop: Stop,
  before: [Fact],
  fact: Fact,
  changed: Fact,
  after: [Fact],
) {
  require a.title == b.title, a.books == b.books
  require a.facts == before + [fact] + after, b.facts == before + [changed] + after
  require fact.chapter == changed.chapter, fact.statement == changed.statement
  require verdicts_read(fact, stop) == verdicts_read(changed, stop)

  claim guide_at(a, stop) == guide_at(b, stop)
}

spec fn verdicts_read(fact: Fact, stop: Stop) -> [Verdict] {
  fact.verdicts.filter(verdict => stop.has_read(verdict.chapter))
}

// And for the titles of later books. None of these lemmas asks that the other stops be the same.
pub proof fn later_books_change_nothing(
  a: Series,
  b: Series,
  stop: Stop,
  before: [Book],
  removed: [Book],
  added: [Book],
  after: [Book],
) {
  require a.title == b.title, a.facts == b.facts
  require a.books == before + removed + after, b.books == before + added + after
  require every book in removed { book.number > stop.book }
  require every book in added { book.number > stop.book }

  claim guide_at(a, stop) == guide_at(b, stop)

  prove a.books.filter(book => book.number <= stop.book)
    == b.books.filter(book => book.number <= stop.book)
}
