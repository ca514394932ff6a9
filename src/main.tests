// What the command prints and returns. Other tests that run it are in end_to_end/ and warnings/.
import server/scenarios { CommandResult, read_file, run_command, write_file }
import ./testing/command { build, one_guide, output_files, page_at, two_guides, with_tool }

test "each guide has just the entries so far, and the next build replaces them all" with scenarios {
  with_tool(() => {
    expect build([
      "book 1: The Bell",
      "book 2: The King Returns",
      "stop 1.1",
      "stop 2.end",
      "2.1 meet [Index]: A librarian.",
      "2.1 meet [second Tom|Tom]: A thief. // the killer",
      `1.1 meet [Tom]: A baker. See https://a.example/map \[sic\]`,
    ]) == CommandResult { stdout: two_guides }
    expect output_files() == [
      "book-1-chapter-1/chapters.html",
      "book-1-chapter-1/index.html",
      "book-1-chapter-1/tom.html",
      "book-2-end/chapters.html",
      "book-2-end/index.html",
      "book-2-end/index_1.html",
      "book-2-end/tom.html",
      "book-2-end/tom_2.html",
      "index.html",
    ]
    expect page_at("book-1-chapter-1/tom.html").last()
      == "A baker. See https://a.example/map [sic] Book 1, chapter 1"
    for path in output_files() {
      page = read_file("g/{path}") else panic("it was listed")
      expect page.contains("The King Returns") == path.starts_with("book-2-end/")
      expect not page.contains("second") and not page.contains("killer")
    }

    expect build(["stop 1.end", "1.1 meet [Al]: A page."]) == CommandResult { stdout: one_guide }
    expect output_files()
      == ["book-1-end/al.html", "book-1-end/chapters.html", "book-1-end/index.html", "index.html"]
  })
}

test "a word processor's file builds, whatever its apostrophes and its labels' script"
    with scenarios {
  lines = [
    "\u{feff}series: S",
    "stop 1.end",
    "1.1 meet [O’Hara]: A sailor.",
    "1.2 #मौत dead [o'hara]",
    "1.3 wrong #मौत: He swam.",
    "1.3 #self [O'Hara] is [O’HARA]",
    "1.4 wrong #self",
  ]
  with_tool(files: [("s.txt", lines.join("\r\n") + "\r\n")], () => {
    expect run_command("s.txt g") == CommandResult { stdout: one_guide }
    expect page_at("book-1-end/index.html").has("O’Hara: A sailor.")
  })
}

test "all the mistakes are reported in the order of their lines, and nothing is written"
    with scenarios {
  with_tool(() => {
    expect build([
      "stop 1.end",
      "1.1 meet [Al]: A page.",
      "9.1 wrong #oath",
      "1.2 [Ali]: Tall.",
      "1.3 meet [AL]: Again.",
    ])
      == CommandResult {
        exit_code: 1,
        stderr: "s.txt:4: no fact has the label #oath\n"
          + "s.txt:5: [Ali] has no `meet` line\n"
          + "s.txt:6: [AL] is already met on line 3\n",
      }

    expect output_files().is_empty()
  })
}

test "a mistake that's on no line is reported by the file's name" with scenarios {
  with_tool(() => {
    write_file("bad", "series: S")
    expect run_command("bad out") == CommandResult {
      exit_code: 1,
      stderr: "bad: there's no stopping point: add `stop 1.end`\n",
    }
  })
}

const example: Str = embed "../example/salt-crown.txt"

// It has every kind of line, so the damaged copies that --thorough makes reach all of the program.
test "the example builds without a warning" with scenarios {
  with_tool(files: [("example", example)], () => {
    expect run_command("example out")
      == CommandResult { stdout: "Wrote 4 guides. Open index.html in out.\n" }
  })
}

test "nothing is written if the series file is missing" with scenarios {
  with_tool(() => {
    result = run_command("missing.txt g")
    expect result.exit_code == 2 and result.stdout == "" and result.stderr.contains("missing.txt")
    expect output_files().is_empty()
  })
}

test "input that can't be read" with scenarios {
  with_tool(files: [("example", example)], () => {
    expect run_command("x out")
      == CommandResult { exit_code: 2, stderr: "companion: \"x\": no such file or folder\n" }
    write_file("latin1", [0xe9])
    expect run_command(each("latin1 out", "example")).exit_code == 2
  })
}
