import ./testing/page_text { text_of }
import ./testing/samples { revealed_at }
import ./warnings

// Returns the mistakes in these lines. The title and a stop come after them.
fn mistakes_in(lines: [Str]) -> List<Text> {
  _ = parse(lines.join("\n") + "\nseries: S\nstop 9.9\n") catch e {
    return e.remarks.map(remark => "{remark.line else 0}: {remark.message}")
  }

  []
}

test "lines may come in any order, with a byte-order mark and Windows line endings" {
  Reading { series, .. } = parse(
    "\u{feff}stop 2.1\r\n1.2 [ann]: Tall.\r\nstop 1.end\r\n1.2 meet [Ann]: A pilot.\r\nseries: S"
  )
  expect series.title == "S" and series.facts.size == 2
  expect series.stops.map(stop => stop.folder_name()) == ["book-1-end", "book-2-chapter-1"]
}

test "a file needs a title and a stop" {
  expect parse("") fails Mistakes {
    remarks: [
      Remark { line: none, message: "there's no title: add `series: Title`" },
      Remark { line: none, message: "there's no stopping point: add `stop 1.end`" },
    ],
  }
}

test "titles and stops aren't repeated" {
  expect mistakes_in(["series: T", "book 1: A", "book 1: B", "stop 9.09"]) == [
    "3: book 1 already has a title",
    "5: the series already has a title",
    "6: this stop is already listed",
  ]
}

test "a name is met once, and before it's used" {
  expect mistakes_in([
    "1.1 meet [Ann]: Loves [Bo].",
    "1.2 meet [Bo]: A baker.",
    "1.3 [Anne]: Tall.",
    "1.4 meet [ann]: Again.",
  ])
    == [
      "1: [Bo] isn't met until 1.2",
      "3: [Anne] has no `meet` line",
      "4: [ann] is already met on line 1",
    ]
}

test "a line that can't be read doesn't get others blamed" {
  expect mistakes_in(["1.1 meet [Ann]", "1.2 [Ann]: Tall."])
    == ["1: expected `meet [Name]: who they seem to be`"]
}

test "a verdict is on one fact, which the reader already has" {
  expect mistakes_in([
    "1.2 #a meet [Ann]: A pilot.",
    "1.2 #a [Ann]: Tall.",
    "1.1 wrong #a",
    "1.3 wrong #b",
    "1.3 wrong #a: She's [Bo].",
    "1.4 meet [Bo]: A baker.",
    "1.4 right #a: Says [Bo].",
  ])
    == [
      "2: #a is already used on line 1",
      "3: #a isn't revealed until 1.2",
      "4: no fact has the label #b",
      "5: [Bo] isn't met until 1.4",
    ]
}

test "a `meet` line or a merge can't end, even if that's overruled" {
  expect mistakes_in([
    "1.1 #a meet [Ann]: A pilot.",
    "1.1 meet [Bo]: A baker.",
    "1.1 #b [Bo] is really [Ann]",
    "1.2 ended #a",
    "1.2 ended #b",
    "1.2 right #b",
  ])
    == [
      "4: #a can't end, since it introduces or merges a name",
      "5: #b can't end, since it introduces or merges a name",
    ]
}

test "a name in plain text before it's met gets a warning" {
  lines = [
    "series: S",
    "stop 1.1",
    "1.1 #a meet [Ann]: Has hope, and fears the Grey Courier's dog.",
    "1.2 wrong #a: [Ann|Hope] is Hopeless.",
    "1.3 meet [The Grey Courier]: Not Hope.",
    "1.3 meet [Hope]: Not the Grey Courier.",
    "1.4 meet [second Ann|Ann]: A namesake.",
    "1.1 [Ann]: Ann is tall.",
  ]
  expect warnings.about(parse(lines.join("\n"))) == [
    Remark { line: 3, message: "warning: this names The Grey Courier, who isn't met until 1.3" },
    Remark { line: 4, message: "warning: this names Hope, who isn't met until 1.3" },
  ]
}

// The lines that are warned about, if these come first in the file.
fn warned_lines(lines: [Str]) -> List<Int> {
  text = lines.join("\n") + "\nseries: S\nstop 9.9\n1.1 meet [Al]: x\n1.1 meet [Bo]: x"
  warnings.about(parse(text)).filter_map(warning => warning.line)
}

test "a name that slips is noticed wherever she has words of her own, once for each line" {
  expect warned_lines([
    "1.9 wrong #a: Tom saw Tom.",
    "1.9 #a [Al] hides Tom from [Bo]",
    "1.9 rule [A] hides Tom from [B] if [A] fears [B]",
    "1.9 rule [A] fears [B] if [A] hides Tom from [B]",
    each("2.1 meet [the traitor|Tom]: x", "2.1 meet [the Tom]: x"),
    "2.1 [Al]: Tom is safe to name now.",
  ]) == [1, 2, 3, 4]
}

test "a name that slips into a death or a description is noticed, but the guide's own \"Dead.\" isn't one" {
  expect warned_lines([
    "1.9 dead [Al]: Killed by Tom.",
    "1.9 dead [Bo]",
    "1.9 now [Bo]: Haunts Tom.",
    "2.1 meet [Tom]: x",
    "2.1 meet [The Dead]: x",
  ]) == [1, 3]
}

test "a name that slips is noticed however its accents were typed" {
  spellings = ["Jos\u{e9}", "Jose\u{301}"]
  (used, met) = (spellings[each(0, 1)], spellings[each(0, 1)])
  expect warned_lines(["1.1 [Al]: Fears {used}.", "2.1 meet [{met}]: x"]) == [1]
}

test "namesakes may be named once the first is met, whichever is higher in the file" {
  lines = ["1.5 meet [second Tom|Tom]: x", "1.3 meet [Tom]: x"]
  first = each(0, 1)
  expect warned_lines(["1.2 [Al]: Tom.", "1.3 [Al]: Tom.", lines[first], lines[1 - first]]) == [1]
}

test "a name that's never met is refused wherever it's used" {
  line = each(
    "1.1 meet [Bo]: Knows [Nobody].",
    "1.1 [Nobody]: Tall.",
    "1.1 dead [Nobody]",
    "1.1 dead [Al]: Killed by [Nobody].",
    "1.1 now [Nobody]: Tall.",
    "1.1 now [Al]: Serves [Nobody].",
    "1.1 [Nobody] is [Al]",
    "1.1 [Al] is [Nobody]",
    "1.1 [Nobody] fears [Al]",
    "1.1 [Al] fears [Nobody]",
    "1.1 right #a: Says [Nobody].",
  )
  expect mistakes_in([line, "1.1 #a meet [Al]: x"]) == ["1: [Nobody] has no `meet` line"]
}

// Each of these is a way to write [Bo] or [second Bo], which readers also see as "Bo".
const mentions = ["[Bo]", "[ BO ]", "[Bo|masked man]", "[second Bo]", `[second Bo|\[sic\] a|b]`]
const cast_lines = "1.1 meet [Al]: x\n1.1 meet [Bo]: x\n1.1 meet [second Bo|Bo]: x"

fn warnings_for(line: Str) -> List<Remark> {
  warnings.about(parse("{line}\nseries: S\nstop 1.1\n{cast_lines}"))
}

test "just the facts whose whole phrase is \"is the\" or \"is really the\" get a warning" {
  words = [each("is", "IS", "was"), each("", "Really", "not"), each("", "the", "THE", "a", "the a")]
  phrase = words.join(each(" ", " \t "))
  is_near_miss = words[0] != "was" and words[1] != "not" and words[2] is "the" | "THE"
  for line in ["1.1 [Al] {phrase} [Bo]", "9.9 #a [Al]{phrase}[Bo]. // the reveal"] {
    expect warnings_for(line).map(warning => warning.line else 0)
      == if is_near_miss { [1] } else { [] }
  }

  expect warnings_for("1.1 [Al] {phrase} heir of [Bo]").is_empty()
  expect warnings_for("1.1 [Al]: He {phrase} [Bo]").is_empty()
  if is_near_miss {
    expect warnings_for("1.1 rule [A] {phrase} [B] if [B] {phrase} [A]").is_empty()
  }
}

test "the line that a warning suggests merges those two, and reads as hers did" {
  (from, to) = (mentions[each(0..5)], mentions[each(0..5)])
  [warning] = warnings_for("1.2 {from} is the {to}") else panic("expected one warning")
  (_, some(suggested)) = warning.message.cut_text("write ") else panic("expected a suggestion")
  expect warnings_for("1.2 {suggested}").is_empty()

  hers = revealed_at("1.2", "", [cast_lines, "1.2 {from} is the {to}"])
  mended = revealed_at("1.2", "", [cast_lines, "1.2 {suggested}"])
  expect mended.facts[3].statement is :identity(_, _)
  expect mended.facts[3].mentions().map(it => copy it.key)
    == hers.facts[3].mentions().map(it => copy it.key)
  expect text_of(mended, "chapters.html") == text_of(hers, "chapters.html")
}

test "warnings of different kinds come in the order of their lines" {
  expect warned_lines([
    "1.2 [Al] is the [Bo]",
    "1.1 [Al]: Fears Tom.",
    "1.1 [Al|Tom] is really the [Bo]",
    "1.1 [Bo]: Fears Tom.",
    "2.1 meet [Tom]: x",
    "1.2 wrong #a: Says Tom.",
    "1.1 #a [Al] fears [Bo]",
    "1.1 [Bo] is the [Al]",
    "1.1 rule [A] fears [B] if [A] is the [B]",
  ]) == [1, 2, 3, 3, 4, 6, 6, 8]
}

test "a contradiction names the first inference on the page, in plain text and her rule's words" {
  lines = [
    "1.1 wrong #a",
    "1.1 #a [Al|the groom] is the only husband of [O'Hara & Co]",
    "1.1 meet [O'Hara & Co]: x",
    "1.1 [Al] wed [O'Hara & Co]",
    "1.1 rule [B] is Married to [A] if [A] wed [B]",
    "1.1 rule [A] is the husband of [B] if [A] wed [B]",
  ]
  expect warnings_for(lines.join("\n")).map(warning => copy warning.message) == [
    "warning: #a is marked wrong, but book-1-chapter-1 still works out that O'Hara & Co is Married to Al",
  ]
}

test "a merge that's still in force names the two as they were met, whenever they were joined" {
  lines = [
    "1.1 wrong #a",
    "1.1 #a [SECOND BO|the groom] is really [al]",
    "{each("1.1", "1.2")} [Al] is [second Bo]",
    "stop 1.2",
  ]
  [warning] = warnings_for(lines.join("\n")) else panic("expected one warning")
  expect warning.line == 1 and warning.message.ends_with("still has Bo and Al as one entry")
}

test "a name that was merged with itself isn't kept so by other merges" {
  expect warnings_for("1.1 #a [Al] is [AL]\n1.1 wrong #a\n1.1 [Bo] is [Al]").is_empty()
}
