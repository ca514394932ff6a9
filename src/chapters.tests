fn has_read(stop: Str, chapter: Str) -> Bool {
  place = Stop.parse(stop) else panic("not a stop")
  place.has_read(Chapter.parse(chapter) else panic("not a chapter"))
}

test "a chapter is a book and a number" {
  expect Chapter.parse("2.14") == Chapter { book: 2, number: 14 }
  expect Chapter.parse("1.00") == Chapter { book: 1, number: 0 }
  expect Chapter.parse(
    each("", "2", "2.", ".2", "2.end", "-1.2", "1.2.3", "1.99999999999999999999")
  ) is none
}

test "chapters are compared as numbers, and not as decimals or text" {
  expect has_read("1.10", "1.9") and not has_read("1.9", "1.10") and not has_read("1.1", "1.10")
  expect has_read("10.1", "9.30") and not has_read("9.30", "10.1")
}

test "a stop includes its own chapter, and a book's end includes the whole book" {
  expect has_read("2.3", "2.3") and not has_read("2.3", "2.4")
  expect has_read("2.end", "2.999") and not has_read("2.end", "3.0")
}

test "a stop names its folder" {
  expect Stop.parse("2.03")?.folder_name() == "book-2-chapter-3"
  expect Stop.parse("2.end")?.folder_name() == "book-2-end"
  expect Stop.parse(each("2", "end", ".end", "2.last")) is none
}

test "every stop's folder is known again, so that a rebuild is never refused" (
  book: Size,
  last: Size?,
) {
  expect is_folder_name(Stop { book, last_chapter: last.map(it => Int(it)) }.folder_name())
}

test "no other folder is taken for a stop's" {
  expect not is_folder_name(
    each("", "book-", "book-2", "2-end", "book-2.3", "book-02-end", "book-2-end 2")
  )
}
