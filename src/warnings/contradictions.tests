import server/scenarios { CommandResult, read_file, run_command, write_file }
import ../series_file
import ../site
import ../testing/command {
  all_worked_out, build, one_guide, page_at, two_guides, with_tool, worked_out,
}
import ../testing/denial_maker { Denials }
import ../testing/denial_model { expected_warnings }
import ../testing/warned { warnings_for }

// A leftover line

test "she's told if a divorce leaves the marriage's other line" with scenarios {
  with_tool(() => {
    expect build([
      "stop 1.end",
      "1.1 meet [Al]: A clerk.",
      "1.1 meet [Bo]: A painter.",
      "1.1 meet [Cy]: A judge.",
      "1.1 #m [Al] is the husband of [Bo]",
      "1.1 [Bo] is the wife of [Al]",
      "1.1 [Cy] is the mother of [Bo]",
      "1.2 ended #m: They divorce.",
    ])
      == CommandResult {
        stdout: one_guide,
        stderr: "s.txt:9: warning: #m has ended, but book-1-end still goes by line 7\n",
      }

    expect all_worked_out("book-1-end") == ["Cy is a mother-in-law of Al"]
  })
}

test "a leftover line counts once a merge is revealed, and the first in reading order is named"
    with scenarios {
  with_tool(() => {
    expect build([
      "stop 1.end",
      "stop 2.end",
      "1.1 meet [King]: A king.",
      "1.1 meet [Bo]: A page.",
      "1.1 meet [The Stranger]: A hooded man.",
      "1.1 #f [King] is the father of [Bo]",
      "1.1 #s [Bo] serves [King]",
      "1.2 [Bo] is a child of [The Stranger]",
      "1.1 [Bo] is the eldest son of [The Stranger]",
      "1.2 [Bo] serves [King]",
      "1.3 wrong #f: He was a foundling.",
      "1.3 ended #s: He joins the rebels.",
      "2.1 [The Stranger] is [King]",
    ])
      == CommandResult {
        stdout: two_guides,
        stderr: "s.txt:12: warning: #f is marked wrong, but book-2-end still goes by line 10\n"
          + "s.txt:13: warning: #s has ended, but book-1-end still goes by line 11\n",
      }
  })
}

test "a correction, a remarriage, or a tie that only goes the other way is no leftover"
    with scenarios {
  with_tool(() => {
    expect build([
      "stop 1.end",
      "1.1 meet [Al]: A clerk.",
      "1.1 meet [Bo]: A painter.",
      "1.1 meet [Cy]: A page.",
      "1.1 meet [Di]: A squire.",
      "1.1 #h [Al] is the husband of [Bo]",
      "1.1 #w [Bo] is the wife of [Al]",
      "1.1 #b [Cy] is the brother of [Di]",
      "1.1 [Di] serves [Cy]",
      "1.1 #s [Cy] serves [Di]",
      "1.2 [Cy] is the sister of [Di]",
      "1.2 wrong #b: She was in disguise.",
      "1.2 ended #s",
      "1.2 ended #h: They divorce.",
      "1.2 ended #w",
      "1.5 [Al] is married to [Bo]",
    ]) == CommandResult { stdout: one_guide }
  })
}

// An inference

test "she's told once if guides still work out what she has marked wrong" with scenarios {
  with_tool(() => {
    expect build([
      "stop 1.1",
      "stop 1.2",
      "stop 1.end",
      "1.1 meet [Aldous]: Once kept the harbor bell.",
      "1.1 meet [Bo]: A boy.",
      "1.1 meet [Cy]: Another boy.",
      "1.1 [Aldous] is the father of [Bo]",
      "1.1 [Aldous] is the father of [Cy]",
      "1.1 #b [Bo] is the brother of [Cy]",
      "",
      "1.2 wrong #b: They are no kin.",
    ])
      == CommandResult {
        stdout: "Wrote 3 guides. Open index.html in g.\n",
        stderr: "s.txt:12: warning: #b is marked wrong, but book-1-chapter-2 still works out that Bo is a sibling of Cy\n",
      }

    expect worked_out("book-1-chapter-2/bo.html") == ["Bo is a sibling of Cy"]
  })
}

test "she's told once if guides still work out what has ended" with scenarios {
  with_tool(() => {
    expect build([
      "stop 1.1",
      "stop 1.end",
      "1.1 meet [King]: A king.",
      "1.1 meet [Bo]: A prince.",
      "1.1 [Bo] is a son of [King]",
      "1.1 #oath [Bo] serves [King]",
      "1.1 rule [A] serves [B] if [A] is a child of [B]",
      "1.2 ended #oath: He joins the rebels.",
    ])
      == CommandResult {
        stdout: two_guides,
        stderr: "s.txt:9: warning: #oath has ended, but book-1-end still works out that Bo serves King\n",
      }
  })
}

test "what's marked wrong may come back a book later, by an alias and from the other side"
    with scenarios {
  with_tool(() => {
    expect build([
      "stop 1.end",
      "stop 2.end",
      "1.1 meet [Ann]: A weaver.",
      "1.1 meet [Di]: A nun.",
      "1.1 meet [The Stranger]: A hooded woman.",
      "1.1 meet [Bo]: A boy.",
      "1.1 [Ann] is the mother of [Bo]",
      "1.1 #aunt [Bo] is the nephew of [Di]",
      "1.2 wrong #aunt: She says that she has no family.",
      "1.3 [The Stranger] is the younger twin sister of [Ann]",
      "2.1 [The Stranger] is [Di]",
    ])
      == CommandResult {
        stdout: "Wrote 2 guides. Open index.html in g.\n",
        stderr: "s.txt:10: warning: #aunt is marked wrong, but book-2-end still works out that Di is an aunt of Bo\n",
      }
  })
}

test "there's no warning if the true tie is stated, or the fact is restored before any stop"
    with scenarios {
  with_tool(() => {
    expect build([
      "stop 1.end",
      "1.1 meet [Aldous]: Once kept the harbor bell.",
      "1.1 meet [Bo]: A page.",
      "1.1 meet [Cy]: A squire.",
      "1.1 meet [Di]: A nun.",
      "1.1 [Aldous] is the father of [Bo]",
      "1.1 [Aldous] is the father of [Cy]",
      "1.1 [Aldous] is the father of [Di]",
      "1.1 #b [Bo] is the brother of [Cy]",
      "1.1 #c [Di] is the sister of [Cy]",
      "1.2 wrong #b: She was in disguise.",
      "1.2 [Bo] is the little sister of [Cy]",
      "1.2 wrong #c: She denies it.",
      "1.3 right #c: She lied.",
    ]) == CommandResult { stdout: one_guide }
  })
}

test "a warning says \"grandmother\" if its guide does" with scenarios {
  with_tool(() => {
    expect build([
      "stop 1.end",
      "1.1 meet [Ann]: A weaver.",
      "1.1 meet [Bo]: A dyer.",
      "1.1 meet [Cy]: A child.",
      "1.1 [Ann] is the mother of [Bo]",
      "1.1 [Cy] is a child of [Bo]",
      "1.1 #g [Cy] is a grandchild of [Ann]",
      "1.2 wrong #g: She disowns the child.",
    ])
      == CommandResult {
        stdout: one_guide,
        stderr: "s.txt:9: warning: #g is marked wrong, but book-1-end still works out that Ann is a grandmother of Cy\n",
      }

    expect all_worked_out("book-1-end") == ["Ann is a grandmother of Cy"]
  })
}

test "no guide, or warning about one, has a word from a later line or a later merge"
    with scenarios {
  later = each("2.1 [Ann] is the niece of [Di]", "2.1 [Mask] is [Ann]")
  with_tool(() => {
    expect build([
      "stop 1.end",
      "stop 2.end",
      "1.1 meet [Ann]: A hooded rider.",
      "1.1 meet [Mask]: A masked dancer.",
      "1.1 meet [Bo]: A dyer.",
      "1.1 meet [Cy]: A child.",
      "1.1 meet [Di]: An abbess.",
      "1.1 [Mask] is the niece of [Di]",
      "1.1 [Ann] is a parent of [Bo]",
      "1.1 [Cy] is a child of [Bo]",
      "1.1 #g [Ann] is the grandfather of [Cy]",
      "1.2 wrong #g",
      later,
    ])
      == CommandResult {
        stdout: two_guides,
        stderr: "s.txt:13: warning: #g is marked wrong, but book-1-end still works out that Ann is a grandparent of Cy\n",
      }

    expect all_worked_out("book-1-end") == ["Ann is a grandparent of Cy"]
    expect all_worked_out("book-2-end") == ["Ann is a grandmother of Cy"]
  })
}

test "a contradiction names the first inference on the page, in plain text and her rule's words" {
  lines = [
    "1.1 wrong #a",
    "1.1 #a [Al|the groom] is the only husband of [O'Hara & Co]",
    "1.1 meet [O'Hara & Co]: x",
    "1.1 [Al] wed [O'Hara & Co]",
    "1.1 rule [B] is Married to [A] if [A] wed [B]",
    "1.1 rule [A] is the husband of [B] if [A] wed [B]",
  ]
  expect warnings_for(lines.join("\n")).map(warning => copy warning.message) == [
    "warning: #a is marked wrong, but book-1-chapter-1 still works out that O'Hara & Co is Married to Al",
  ]
}

// Two names that stay merged

test "she's told if a struck-out merge leaves the two merged" with scenarios {
  with_tool(() => {
    expect build([
      "stop 1.3",
      "stop 1.end",
      "1.1 meet [Al]: A page.",
      "1.1 meet [Courier]: A masked rider.",
      "1.1 meet [Ghost]: Haunts the mill.",
      "1.2 [Courier] is [Ghost]",
      "1.2 [Ghost] is [Al]",
      "1.3 #c [Courier] is [Al]",
      "1.4 wrong #c: They are two men.",
    ])
      == CommandResult {
        stdout: two_guides,
        stderr: "s.txt:10: warning: #c is marked wrong, but book-1-end still has Courier and Al as one entry\n",
      }

    expect page_at("book-1-end/index.html").has("Courier: see Al")
  })
}

test "a merge that's still in force names the two as they were met, whenever they were merged" {
  lines = [
    "1.1 wrong #a",
    "1.1 #a [SECOND BO|the groom] is really [al]",
    "{each("1.1", "1.2")} [Al] is [second Bo]",
    "stop 1.2",
  ]
  [warning] = warnings_for(lines.join("\n")) else panic("expected one warning")
  expect warning.line == 1 and warning.message.ends_with("still has Bo and Al as one entry")
}

test "a name that was merged with itself isn't kept so by other merges" {
  expect warnings_for("1.1 #a [Al] is [AL]\n1.1 wrong #a\n1.1 [Bo] is [Al]").is_empty()
}

// All three, in made-up stories

test "a story gets just the warnings that a model gives, and they change no guide" (seed: u64)
    with scenarios {
  story = Denials.of(seed)
  with_tool(() => {
    write_file("s.txt", story.text())
    result = run_command("s.txt g")
    expect result.exit_code == 0
    expect result.stderr
      == expected_warnings(story)
        .map(((line, message)) => "s.txt:{line}: warning: {message}\n")
        .join("")

    series = series_file.parse(story.text()).series
    for stop in series.stops {
      for file in site.guide_at(series, stop) {
        expect read_file("g/{stop.folder_name()}/{file.name}") == file.contents
      }
    }
  })
}

test "these stories get many warnings of each kind, and some facts get more than one" {
  kind = each("works out", "goes by")
  var count = 0, repeats = 0, endings = 0
  for seed in 0..30 {
    warnings = expected_warnings(Denials.of(u64(seed))).filter(warning => warning.1.contains(kind))
    endings += warnings.count(warning => warning.1.contains("has ended"))
    labels = warnings.map(warning => copy warning.1.cut(' ').0)
    count += labels.size
    repeats += labels.size - Set.of(labels).size
  }

  expect count >= 30 and repeats >= 3
  expect endings >= 10 and count - endings >= 10
}

test "these stories get many warnings about merges" {
  warnings = List.filled_by(30, seed => expected_warnings(Denials.of(u64(seed)))).flat_map(it => it)
  expect warnings.count(warning => warning.1.ends_with("as one entry")) >= 10
}
