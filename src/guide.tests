import ./testing/page_text { page_names, lines_of, text_of }
import ./testing/samples { revealed_at }

fn ferry(stop: Str) -> Revealed {
  revealed_at(stop, "", [
    "book 1: The Bell",
    "1.3 [Odo]: Forgives [Mara|her] debt, and tells [Mara] so.",
    "1.1 meet [Mara]: A pilot.",
    "1.2 meet [Odo]: A lender.",
    "1.2 meet [The Miller]: A friend of [Odo].",
  ])
}

test "an entry exists from the chapter where it's met" {
  expect page_names(ferry("1.0")) == ["index.html", "chapters.html"]
  expect page_names(ferry("1.1")) == ["index.html", "chapters.html", "mara.html"]
  expect page_names(ferry("1.2"))
    == ["index.html", "chapters.html", "mara.html", "odo.html", "the-miller.html"]
}

test "the index lists the entries under their initials" {
  expect text_of(ferry("1.0"), "index.html") == ["Index", "You haven't met anyone yet."]
  expect text_of(ferry("1.2"), "index.html")
    == ["Index", "M", "Mara: A pilot.", "The Miller: A friend of Odo.", "O", "Odo: A lender."]
}

test "an entry has its own facts, and others that name it" {
  expect text_of(ferry("1.3"), "mara.html") == [
    "Mara",
    "What you know",
    "A pilot. Book 1, chapter 1",
    "Mentioned elsewhere",
    "Odo: Forgives her debt, and tells Mara so. Book 1, chapter 3",
  ]
}

test "a note keeps her other words for its subject, on the subject's own page" {
  revealed = revealed_at("1.1", "Mara", ["1.1 [Mara|Mara's mother]: Drowned."])
  expect text_of(revealed, "mara.html").last() == "Mara&#39;s mother: Drowned. Book 1, chapter 1"
}

test "a page that has a fact shows every word of it, unless that word is its heading" {
  (a, b) = (each("Al", "Mask", "tom"), each("Al", "Bo"))
  wording = each("Wording", "Al", "Tom")
  fact = each(
    "[{a}|{wording}]: Marker [{b}|Other]",
    "[{a}|{wording}] Marker [{b}|Other]",
    "wrong #x: [{a}|{wording}] Marker [{b}|Other]",
  )
  pages = files(revealed_at("1.2", "Al Bo Mask", [
    "1.1 #x meet [tom|Tom]: Someone.",
    "1.1 [Mask] is [Al]",
    "1.2 {fact}",
  ]))
  for page in pages[1..] {
    lines = lines_of(page.contents)
    for line in lines.filter(line => line.contains("Marker")) {
      expect line.contains("Other") and (line.contains(wording) or lines[0] == wording)
    }
  }

  expect pages[2..].any(page => page.contents.contains("Marker"))
}

test "a page says how far it goes, and links the names in it" {
  page = files(ferry("1.3"))[2].contents
  expect page.contains("Safe to read after: Book 1, chapter 3 (The Bell)")
  expect page.contains(`<a href="./odo.html">Odo</a>: Forgives <a href="./mara.html">her</a> debt`)
}

test "her text is never taken for markup" {
  for file in files(revealed_at("1.1", "", ["book 1: <b>", "1.1 meet [<b>]: <b> & co"])) {
    expect not file.contents.contains("<b>") and file.contents.contains("&lt;b&gt; &amp; co")
  }
}

fn drowning(stop: Str) -> Revealed {
  revealed_at(stop, "Bo", [
    "1.1 #drowned meet [Al]: Drowned.",
    "1.2 wrong #drowned: [Bo] saw him swim.",
    "1.3 right #drowned",
  ])
}

test "a false belief looks like a true fact until it's corrected" {
  expect files(drowning("1.1")) == files(revealed_at("1.1", "Bo", ["1.1 meet [Al]: Drowned."]))
}

test "a corrected belief is struck out beside its correction, and leaves the index" {
  expect text_of(drowning("1.2"), "al.html") == [
    "Al",
    "What turned out to be wrong",
    "Drowned. Book 1, chapter 1",
    "  Not so. Bo saw him swim. Book 1, chapter 2",
  ]
  expect files(drowning("1.2"))[3].contents.contains("<s>Drowned.</s>")
  expect text_of(drowning("1.2"), "index.html") == ["Index", "A", "Al", "B", "Bo: Someone."]
  expect text_of(drowning("1.2"), "bo.html").has("  Not so. Bo saw him swim. Book 1, chapter 2")
}

test "a correction can be overturned" {
  expect text_of(drowning("1.3"), "al.html") == [
    "Al",
    "What you know",
    "Drowned. Book 1, chapter 1",
    "  Not so. Bo saw him swim. Book 1, chapter 2",
    "  True after all. Book 1, chapter 3",
  ]
}

fn unmasking(stop: Str) -> Revealed {
  revealed_at(stop, "Al Courier", [
    "1.1 [Courier]: Limps.",
    "1.2 #mask [Courier] is [Al]",
    "1.3 wrong #mask: A disguise.",
  ])
}

test "two names are separate until they're merged" {
  expect files(unmasking("1.1"))
    == files(revealed_at("1.1", "Al Courier", ["1.1 [Courier]: Limps."]))
  expect page_names(unmasking("1.1")) == ["index.html", "chapters.html", "al.html", "courier.html"]
}

test "merged names are one entry, and the index points to it" {
  expect page_names(unmasking("1.2")) == ["index.html", "chapters.html", "al.html"]
  expect text_of(unmasking("1.2"), "index.html")
    == ["Index", "A", "Al: Someone.", "C", "Courier: see Al"]
  expect text_of(unmasking("1.2"), "al.html") == [
    "Al",
    "One and the same",
    "Courier is Al. Book 1, chapter 2",
    "What you know",
    "Someone. Book 1, chapter 1",
    "Courier: Someone. Book 1, chapter 1",
    "Courier: Limps. Book 1, chapter 1",
  ]
  expect not files(unmasking("1.2")).any(file => file.contents.contains("courier.html"))
}

test "a mistaken merge splits again" {
  expect page_names(unmasking("1.3")) == ["index.html", "chapters.html", "al.html", "courier.html"]
  expect text_of(unmasking("1.3"), "al.html") == [
    "Al",
    "What you know",
    "Someone. Book 1, chapter 1",
    "What turned out to be wrong",
    "Courier is Al. Book 1, chapter 2",
    "  Not so. A disguise. Book 1, chapter 3",
  ]
}

test "a relationship is on both pages, from its own chapter" {
  lines = ["1.2 [Al] owes money to [Bo]"]
  page = each("al.html", "bo.html")
  expect text_of(revealed_at("1.1", "Al Bo", lines), page)[3..].is_empty()
  expect text_of(revealed_at("1.2", "Al Bo", lines), page)[3..]
    == ["Relationships", "Al owes money to Bo. Book 1, chapter 2"]
}

test "each chapter lists what it revealed and what it corrected" {
  expect text_of(drowning("1.0"), "chapters.html")
    == ["Chapter by chapter", "Nothing has happened yet."]
  expect text_of(drowning("1.2"), "chapters.html") == [
    "Chapter by chapter",
    "Book 1, chapter 1",
    "Bo: Someone.",
    "Al: Drowned.",
    "Book 1, chapter 2",
    "Al: Drowned.",
    "  Not so. Bo saw him swim.",
  ]
}

test "a rule is revealed like any other fact" {
  lines = ["1.2 rule [A] fears [B] if [B] hunts [A]"]
  expect files(revealed_at("1.1", "", lines)) == files(revealed_at("1.1", "", []))
  expect text_of(revealed_at("1.2", "", lines), "chapters.html")[2]
    == "As a rule, A fears B if B hunts A."
}

test "an inferred relationship is on both pages, with the facts behind it" {
  revealed = revealed_at("1.4", "Al Bo Mask", [
    "1.2 rule [A] fears [B] if [B] hunts [A]",
    "1.3 [Mask] hunts [Al]",
    "1.4 [Mask] is [Bo]",
  ])
  expect text_of(revealed, each("al.html", "bo.html")).last_items(5) == [
    "What you can work out",
    "Al fears Bo. Why?",
    "  As a rule, A fears B if B hunts A. Book 1, chapter 2",
    "  Mask hunts Al. Book 1, chapter 3",
    "  Mask is Bo. Book 1, chapter 4",
  ]
}

test "the chapter that merges two names lists the merge, and so does the one that undoes it" {
  expect text_of(unmasking("1.2"), "chapters.html").last_items(2)
    == ["Book 1, chapter 2", "Courier is Al."]
  expect text_of(unmasking("1.3"), "chapters.html").last_items(5) == [
    "Book 1, chapter 2",
    "Courier is Al.",
    "Book 1, chapter 3",
    "Courier is Al.",
    "  Not so. A disguise.",
  ]
}

test "every page says which stop it's safe after, and leads back to the index" {
  (stop, expected) = each(
    ("1.end", "The end of book 1 (One)"),
    ("2.3", "Book 2, chapter 3 (Two)"),
    ("3.0", "Book 3, chapter 0"),
  )
  pages = files(revealed_at(stop, "Al", ["book 2: Two", "book 1: One", "book 4: Four"]))
  for at, heading in ["Index", "Chapter by chapter", "Al"] {
    expect pages[at].contents.contains("<p>S · Safe to read after: {expected}</p>")
    expect pages[at].contents.contains("<title>{heading} · S</title>")
    expect pages[at].contents.contains(`<a href="index.html">Index</a>`)
  }
}

test "a name that doesn't start with a letter is indexed under #" {
  expect text_of(revealed_at("1.1", "Al 7th ???", []), "index.html")
    == ["Index", "#", "???: Someone.", "7th: Someone.", "A", "Al: Someone."]
}

test "no page or file name has a label, a comment or the part of a name before the bar" {
  pages = files(revealed_at("1.3", "Al", [
    "1.1 #secret meet [secret Tom|Tom]: Knows [Al]. // secret",
    "1.1 meet [secret mask|Mask]: Follows [secret Tom].",
    "1.2 [secret mask] is [secret Tom]",
    "1.2 rule [A] fears [B] if [B] hunts [A] // secret",
    "1.2 [secret mask] hunts [Al]",
    "1.3 wrong #secret: Says [secret mask]. // secret",
  ]))
  expect pages.size == 4 and not pages.any(page => (page.name + page.contents).contains("secret"))
}

test "what has ended is no longer so, just before what was wrong, and isn't struck out" {
  revealed = revealed_at("1.3", "Al Bo", [
    "1.1 #lie [Al]: An orphan.",
    "1.1 #oath [Al] serves [Bo]",
    "1.2 wrong #lie",
    "1.2 wrong #oath",
    "1.3 ended #oath: He rebels.",
  ])
  expect text_of(revealed, "al.html")[3..] == [
    "No longer so",
    "Al serves Bo. Book 1, chapter 1",
    "  Not so. Book 1, chapter 2",
    "  Ended. He rebels. Book 1, chapter 3",
    "What turned out to be wrong",
    "An orphan. Book 1, chapter 1",
    "  Not so. Book 1, chapter 2",
  ]
  expect text_of(revealed, "chapters.html").last_items(2)
    == ["Al serves Bo.", "  Ended. He rebels."]
  expect not files(revealed)[3].contents.contains("<s>")
}

test "a death is a note, and marks its entry in the index, but not an alias" {
  revealed = revealed_at("1.2", "Al Mask", [
    "1.2 dead [Mask]",
    "1.2 dead [Al]: Of a fever.",
    "1.1 [Mask] is [Al]",
  ])
  expect text_of(revealed, "al.html").last_items(2)
    == ["Mask: Dead. Book 1, chapter 2", "Dead. Of a fever. Book 1, chapter 2"]
  expect text_of(revealed, "index.html")
    == ["Index", "A", "Al (dead): Someone.", "M", "Mask: see Al"]
}

test "a death looks real until it's corrected or ended" {
  lines = ["1.2 #fell dead [Al]", each("1.3 wrong #fell", "1.3 ended #fell")]
  expect files(revealed_at("1.1", "Al", lines)) == files(revealed_at("1.1", "Al", []))
  expect files(revealed_at("1.2", "Al", lines))
    == files(revealed_at("1.2", "Al", ["1.2 dead [Al]"]))
  expect text_of(revealed_at("1.3", "Al", lines), "index.html").last() == "Al: Someone."
}

test "a marriage is ended by the earlier death, or by both in one chapter, and nothing else is" {
  al = "  Ended by the death of Al. Book 1, chapter 3"
  (bo_dies, endings): (Int, List<Text>) = each(
    (2, ["  Ended by the death of Bo. Book 1, chapter 2"]),
    (3, [al, "  Ended by the death of Bo. Book 1, chapter 3"]),
    (4, [al]),
  )
  revealed = revealed_at("1.5", "Al Bo Mask", [
    "1.{each(1, 5)} [Al] is the husband of [Bo]",
    "1.1 [Al] loves [Bo]",
    "1.1 #faked dead [Al]",
    "1.2 wrong #faked",
    "1.4 dead [Al]",
    "1.3 dead [Mask]",
    "1.4 [Mask] is [Al]",
    "1.{bo_dies} dead [Bo]",
  ])
  page = text_of(revealed, each("al.html", "bo.html"))
  at = page.find("No longer so") else panic("no such heading")
  expect page[at - 2..at] == ["Relationships", "Al loves Bo. Book 1, chapter 1"]
  expect page[at + 1].starts_with("Al is the husband of Bo.")
  expect page[at + 2..].filter(line => line.contains("Ended by")) == endings
  expect page[at + 2..at + 2 + endings.size] == endings
}

test "an inferred marriage is over too, and the death isn't folded away with its reasons" {
  revealed = revealed_at("1.2", "Al Bo", [
    "1.1 rule [A] is the wife of [B] if [A] wed [B]",
    "1.1 [Al] wed [Bo]",
    "1.2 dead [Bo]",
  ])
  expect text_of(revealed, each("al.html", "bo.html")).last_items(5) == [
    "No longer so",
    "Al is the wife of Bo. Why?",
    "  As a rule, A is the wife of B if A wed B. Book 1, chapter 1",
    "  Al wed Bo. Book 1, chapter 1",
    "  Ended by the death of Bo. Book 1, chapter 2",
  ]
  expect files(revealed)[2].contents
    .contains("</details><ul>\n<li>Ended by the death of <a href=\"./bo.html\">Bo</a>.")
}

test "an inferred marriage is ended by the earlier death too, by book and then by chapter" {
  revealed = revealed_at("2.1", "Al Bo", [
    each(
      "1.1 rule [A] is the wife of [B] if [A] wed [B]",
      "1.1 rule [B] is married to [A] if [A] wed [B]",
    ),
    "1.1 [Al] wed [Bo]",
    "2.1 dead [Al]",
    "1.9 dead [Bo]",
  ])
  expect text_of(revealed, each("al.html", "bo.html")).filter(line => line.contains("Ended by"))
    == ["  Ended by the death of Bo. Book 1, chapter 9"]
}

test "a death doesn't end a marriage that's marked wrong or ended" {
  revealed = revealed_at("1.3", "Al Bo", [
    "1.1 #m [Al] is married to [Bo]",
    each("1.2 wrong #m", "1.2 ended #m"),
    "1.3 dead [Bo]",
  ])
  expect not files(revealed).any(file => file.contents.contains("Ended by"))
}

test "a new description is a note, and only describes its subject, even if its `meet` was wrong" {
  revealed = revealed_at("1.3", "Bo", [
    "1.1 #page meet [Al]: A page.",
    "1.2 now [Al]: Squire to [Bo].",
    "1.3 wrong #page",
  ])
  expect text_of(revealed, "index.html") == ["Index", "A", "Al: Squire to Bo.", "B", "Bo: Someone."]
  expect text_of(revealed, "al.html")[1..3] == ["What you know", "Squire to Bo. Book 1, chapter 2"]
}

test "when a description is corrected or ended, the one before it comes back" {
  lines = [
    "1.2 now [Al]: A squire.",
    "1.3 #k now [Al]: A knight.",
    each("1.4 wrong #k", "1.4 ended #k"),
  ]
  expect ["1.1", "1.2", "1.3", "1.4"].map(
    stop => text_of(revealed_at(stop, "Al", lines), "index.html")[2]
  ) == ["Al: Someone.", "Al: A squire.", "Al: A knight.", "Al: A squire."]
}
