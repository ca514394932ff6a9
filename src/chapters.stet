// Places in the series: the chapter that reveals a fact, and the point where a reader has stopped.

// Chapters are ordered by book, and then by number. Chapter 0 suits a prologue.
pub data Chapter { book: Int, number: Int }

pub Chapter is Ordered

// A reader has finished `last_chapter` of this book, or the whole book if that's none.
pub data Stop { book: Int, last_chapter: Int? }

// Reads a chapter such as "2.14".
pub fn Chapter.parse(text: Str) -> Chapter? {
  (book, number) = text.cut('.')
  Chapter { book: try book.parse_digits(10), number: try (try number).parse_digits(10) }
}

// The chapter as the novelist writes it.
pub fn Chapter.short_name(self) -> Text { "{@book}.{@number}" }

pub fn Chapter.title(self) -> Text { "Book {@book}, chapter {@number}" }

// Reads a stop such as "2.14" or "2.end".
pub fn Stop.parse(text: Str) -> Stop? {
  if text.strip_suffix(".end") is some(book) {
    return Stop { book: try book.parse_digits(10), last_chapter: none }
  }

  chapter = try Chapter.parse(text)
  Stop { book: chapter.book, last_chapter: chapter.number }
}

pub fn Stop.has_read(self, chapter: Chapter) -> Bool {
  // The reader has read every earlier book and no later one.
  claim if chapter.book != @book { result == (chapter.book < @book) }
  claim if chapter.book == @book {
    if @last_chapter is some(last) { result == (chapter.number <= last) } else { result }
  }

  chapter <= @limit()
}

// No chapter after this one has been read. Stops are sorted by it.
pub fn Stop.limit(self) -> Chapter {
  Chapter { book: @book, number: @last_chapter else Int.max_value() }
}

pub fn Stop.title(self) -> Text {
  if @last_chapter is none { return "The end of book {@book}" }
  @limit().title()
}

// The numbers aren't padded, since the padding would have to depend on the length of the series.
pub fn Stop.folder_name(self) -> Text {
  last = @last_chapter else return "book-{@book}-end"
  "book-{@book}-chapter-{last}"
}

// Whether this is the `folder_name` of some stop.
pub fn is_folder_name(name: Str) -> Bool {
  place = name.trim_prefix("book-").replace("-chapter-", ".").replace("-end", ".end")
  Stop.parse(place)?.folder_name() == name
}
