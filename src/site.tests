import ./examples { series_of, stop_at }

test "the front page links each guide" {
  page = front_page("S", [stop_at("1.4"), stop_at("2.end")]).contents
  expect page.contains(`<a href="./book-1-chapter-4/index.html">Book 1, chapter 4</a>`)
  expect page.contains(`<a href="./book-2-end/index.html">The end of book 2</a>`)
}

test "later lines change no earlier guide, even from the top of the file" {
  early = series_of("", ["1.1 meet [Ann Lee]: A pilot."])
  late = series_of("", [
    "book 2: The Death of Ann Lee",
    "stop 2.1",
    "1.2 [ANN LEE]: Has a twin.",
    "1.2 meet [Ann-Lee]: The twin of [Ann Lee].",
    "1.1 meet [Ann Lee]: A pilot.",
  ])
  expect guide_at(early, stop_at("1.1")) == guide_at(late, stop_at("1.1"))
  expect guide_at(early, stop_at("1.2")) != guide_at(late, stop_at("1.2"))
}
