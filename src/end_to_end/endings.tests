// How guides follow a story that moves on, by endings, deaths and new descriptions.
import server/scenarios { CommandResult, read_file }
import ../testing/command { build, page_at, three_guides, two_guides, with_tool, worked_out }

test "a divorce ends the in-laws too, until it's overruled, and strikes nothing out"
    with scenarios {
  with_tool(() => {
    expect build([
      "stop 1.1",
      "stop 1.2",
      "stop 1.3",
      "1.1 meet [Al]: A clerk.",
      "1.1 meet [Bo]: A painter.",
      "1.1 meet [Cy]: A judge.",
      "1.1 [Cy] is the father of [Al]",
      "1.1 #m [Al] is married to [Bo]",
      "1.2 ended #m: They divorce.",
      "1.3 right #m: The papers were never signed.",
    ]) == CommandResult { stdout: three_guides }
    for chapter in 1..=3 {
      expect worked_out("book-1-chapter-{chapter}/bo.html")
        == if chapter == 2 { [] } else { ["Cy is a father-in-law of Bo"] }
      for name in ["index", "chapters", "al", "bo", "cy"] {
        expect read_file("g/book-1-chapter-{chapter}/{name}.html")?.contains("<s>") == false
      }
    }
  })
}

test "ending a merge is a mistake" with scenarios {
  with_tool(() => {
    expect build([
      "stop 1.end",
      "1.1 meet [Al]: A page.",
      "1.1 meet [Courier]: A masked rider.",
      "1.2 #same [Courier] is [Al]",
      "1.3 ended #same: He hangs up the mask.",
    ])
      == CommandResult {
        exit_code: 1,
        stderr: "s.txt:6: #same can't end, since it introduces or merges a name\n",
      }
  })
}

test "nobody dies before they're met" with scenarios {
  with_tool(() => {
    expect build(["stop 1.end", "1.2 meet [Al]: A page.", "1.1 dead [Al]: Long ago."])
      == CommandResult { exit_code: 1, stderr: "s.txt:4: [Al] isn't met until 1.2\n" }
  })
}

test "a body that's taken for Al ends his marriage, until that's corrected" with scenarios {
  with_tool(() => {
    expect build([
      "stop 1.1",
      "stop 1.2",
      "stop 1.3",
      "1.1 meet [Al]: A missing sailor.",
      "1.1 meet [Bo]: A net mender.",
      "1.1 meet [The Body]: Washed up at dawn.",
      "1.1 [Bo] is the wife of [Al]",
      "1.1 dead [The Body]",
      "1.2 #id [The Body] is [Al]",
      "1.3 wrong #id: The coat was stolen.",
    ]) == CommandResult { stdout: three_guides }
    marriage = "Bo is the wife of Al. Book 1, chapter 1"
    for chapter in [1, 3] {
      expect page_at("book-1-chapter-{chapter}/index.html").has("Al: A missing sailor.")
      expect page_at("book-1-chapter-{chapter}/bo.html")[3..] == ["Relationships", marriage]
    }

    expect page_at("book-1-chapter-2/index.html").has("Al (dead): A missing sailor.")
    expect page_at("book-1-chapter-2/bo.html")[3..]
      == ["No longer so", marriage, "  Ended by the death of Al. Book 1, chapter 1"]
  })
}

test "a remarried widow has one consort, and keeps her father-in-law" with scenarios {
  with_tool(() => {
    expect build([
      "stop 1.2",
      "stop 1.end",
      "1.1 meet [Cathy]: A scornful young woman.",
      "1.1 meet [Linton]: A sickly boy.",
      "1.1 meet [Heathcliff]: A landlord.",
      "1.1 meet [Hareton]: A rough young man.",
      "1.1 [Heathcliff] is the father of [Linton]",
      "1.1 rule [A] is the consort of [B] if [A] is married to [B]",
      "1.2 [Cathy] is the wife of [Linton]",
      "1.3 dead [Linton]: Of a fever.",
      "1.4 [Hareton] is married to [Cathy]",
    ]) == CommandResult { stdout: two_guides }
    expect worked_out("book-1-chapter-2/cathy.html").sorted() == [
      "Cathy is the consort of Linton",
      "Heathcliff is a father-in-law of Cathy",
      "Linton is the consort of Cathy",
    ]
    expect worked_out("book-1-end/cathy.html").sorted() == [
      "Cathy is the consort of Hareton",
      "Hareton is the consort of Cathy",
      "Heathcliff is a father-in-law of Cathy",
    ]
    for name in ["cathy", "linton"] {
      expect page_at("book-1-end/{name}.html").last_items(3) == [
        "No longer so",
        "Cathy is the wife of Linton. Book 1, chapter 2",
        "  Ended by the death of Linton. Book 1, chapter 3",
      ]
    }

    expect page_at("book-1-end/index.html").has("Linton (dead): A sickly boy.")
  })
}

test "a widow's own death doesn't end her first marriage, unless his was faked" with scenarios {
  with_tool(() => {
    expect build([
      "stop 1.end",
      "stop 2.end",
      "1.1 meet [Cathy]: A scornful young woman.",
      "1.1 meet [Linton]: A sickly boy.",
      "1.1 meet [Hareton]: A rough young man.",
      "1.2 [Cathy] is the wife of [Linton]",
      "1.3 #fever dead [Linton]: Of a fever.",
      "1.4 [Cathy] is the wife of [Hareton]",
      "1.40 dead [Hareton]: In the fire.",
      "1.40 dead [Cathy]: In the fire.",
      "2.1 wrong #fever: He fled abroad.",
    ]) == CommandResult { stdout: two_guides }
    for (guide, ending) in [
      ("book-1-end", "  Ended by the death of Linton. Book 1, chapter 3"),
      ("book-2-end", "  Ended by the death of Cathy. Book 1, chapter 40"),
    ] {
      expect page_at("{guide}/cathy.html")[4..] == [
        "No longer so",
        "Cathy is the wife of Linton. Book 1, chapter 2",
        ending,
        "Cathy is the wife of Hareton. Book 1, chapter 4",
        "  Ended by the death of Cathy. Book 1, chapter 40",
        "  Ended by the death of Hareton. Book 1, chapter 40",
      ]
    }
  })
}

test "the index follows a page who's knighted, killed and raised" with scenarios {
  with_tool(() => {
    expect build([
      "stop 1.1",
      "stop 1.2",
      "stop 1.3",
      "stop 1.4",
      "1.1 meet [Al]: A page.",
      "1.2 #knight now [Al]: A knight.",
      "1.3 #fell dead [Al]: Falls at the ford.",
      "1.4 ended #fell: A witch raises him.",
      "1.4 ended #knight",
    ]) == CommandResult { stdout: "Wrote 4 guides. Open index.html in g.\n" }
    expect [1, 2, 3, 4].map(chapter => page_at("book-1-chapter-{chapter}/index.html")[2])
      == ["Al: A page.", "Al: A knight.", "Al (dead): A knight.", "Al: A page."]
  })
}

test "the latest description under any name wins, and within a chapter the lower line"
    with scenarios {
  with_tool(() => {
    expect build([
      "stop 1.3",
      "stop 1.4",
      "1.1 meet [Al]: A page.",
      "1.1 meet [Courier]: A masked rider.",
      "1.3 now [Courier]: A thief.",
      "1.3 now [Courier]: A spy.",
      "1.2 now [Al]: A knight.",
      "1.4 [Courier] is [Al]",
    ]) == CommandResult { stdout: two_guides }
    expect page_at("book-1-chapter-3/index.html")[2..] == ["Al: A knight.", "C", "Courier: A spy."]
    expect page_at("book-1-chapter-4/index.html")[2..] == ["Al: A spy.", "C", "Courier: see Al"]
  })
}
