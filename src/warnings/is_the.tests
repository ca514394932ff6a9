import server/scenarios { CommandResult, read_file }
import ../testing/command { build, one_guide, page_at, with_tool }
import ../testing/page_text { text_of }
import ../testing/samples { revealed_at }
import ../testing/warned { cast_lines, warnings_for }

test "\"is the\" leaves two entries, and she's told how to merge them" with scenarios {
  with_tool(() => {
    expect build([
      "stop 1.end",
      "1.1 meet [Aldous]: Once kept the harbor bell.",
      "1.2 meet [Courier]: A masked man.",
      "1.3 [Aldous] is the [Courier]",
    ])
      == CommandResult {
        stdout: one_guide,
        stderr: "s.txt:5: warning: this doesn't merge the two. To merge them, write [Aldous] is [Courier|the Courier]\n",
      }

    expect page_at("book-1-end/aldous.html")[0] == "Aldous"
    expect page_at("book-1-end/courier.html")[0] == "Courier"
  })
}

test "a merge, \"is a\" and a rule get no warning" with scenarios {
  with_tool(() => {
    expect build([
      "stop 1.end",
      "1.1 meet [Aldous]: Once kept the harbor bell.",
      "1.2 meet [Courier]: A masked man.",
      "1.2 meet [Warden]: One of the harbor guard.",
      "1.2 [Aldous] is a [Warden]",
      "1.3 [Aldous] is [Courier|the Courier]",
      "1.4 rule [A] is the [B] if [A] holds the office of [B]",
    ]) == CommandResult { stdout: one_guide }
    expect read_file("g/book-1-end/aldous.html") is none
    expect page_at("book-1-end/courier.html").has("Aldous is the Courier. Book 1, chapter 3")
    expect page_at("book-1-end/warden.html")[0] == "Warden"
  })
}

test "just the facts whose whole phrase is \"is the\" or \"is really the\" get a warning" {
  words = [each("is", "IS", "was"), each("", "Really", "not"), each("", "the", "THE", "a", "the a")]
  phrase = words.join(each(" ", " \t "))
  is_near_miss = words[0] != "was" and words[1] != "not" and words[2] is "the" | "THE"
  for line in ["1.1 [Al] {phrase} [Bo]", "9.9 #a [Al]{phrase}[Bo]. // the reveal"] {
    expect warnings_for(line).map(warning => warning.line else 0)
      == if is_near_miss { [1] } else { [] }
  }

  expect warnings_for("1.1 [Al] {phrase} heir of [Bo]").is_empty()
  expect warnings_for("1.1 [Al]: He {phrase} [Bo]").is_empty()
  if is_near_miss {
    expect warnings_for("1.1 rule [A] {phrase} [B] if [B] {phrase} [A]").is_empty()
  }
}

// Each of these is a way to write [Bo] or [second Bo], which readers also see as "Bo".
const mentions = ["[Bo]", "[ BO ]", "[Bo|masked man]", "[second Bo]", `[second Bo|\[sic\] a|b]`]

test "the line that a warning suggests merges those two, and reads as hers did" {
  (from, to) = (mentions[each(0..5)], mentions[each(0..5)])
  [warning] = warnings_for("1.2 {from} is the {to}") else panic("expected one warning")
  (_, some(suggested)) = warning.message.cut_text("write ") else panic("expected a suggestion")
  expect warnings_for("1.2 {suggested}").is_empty()

  hers = revealed_at("1.2", "", [cast_lines, "1.2 {from} is the {to}"])
  mended = revealed_at("1.2", "", [cast_lines, "1.2 {suggested}"])
  expect mended.facts[3].statement is :merge(_, _)
  expect mended.facts[3].mentions().map(it => copy it.key)
    == hers.facts[3].mentions().map(it => copy it.key)
  expect text_of(mended, "chapters.html") == text_of(hers, "chapters.html")
}
