import ./testing/page_text { lines_of }
import ./testing/samples { series_with, stop_at }

test "the front page links each guide" {
  page = front_page("S", [stop_at("1.4"), stop_at("2.end")]).contents
  expect page.contains(`<a href="./book-1-chapter-4/index.html">Book 1, chapter 4</a>`)
  expect page.contains(`<a href="./book-2-end/index.html">The end of book 2</a>`)
}

test "later lines change no earlier guide, even from the top of the file" {
  early = series_with("", ["1.1 meet [Ann Lee]: A pilot."])
  late = series_with("", [
    "book 2: The Death of Ann Lee",
    "stop 2.1",
    "1.2 [ANN LEE]: Has a twin.",
    "1.2 meet [Ann-Lee]: The twin of [Ann Lee].",
    "1.1 meet [Ann Lee]: A pilot.",
  ])
  expect guide_at(early, stop_at("1.1")) == guide_at(late, stop_at("1.1"))
  expect guide_at(early, stop_at("1.2")) != guide_at(late, stop_at("1.2"))
}

test "the front page lists every stop, in reading order" {
  series = series_with("", ["stop 1.end", "stop 1.10", "stop 1.9", "book 9: The King Returns"])
  page = front_page(series.title, series.stops).contents
  expect lines_of(page.replace("</style>", "</header>"))[2..] == [
    "Book 1",
    "Book 1, chapter 9",
    "Book 1, chapter 10",
    "The end of book 1",
    "Book 9",
    "The end of book 9",
  ]
}
