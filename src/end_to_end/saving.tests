// What a build does to the output folder, even if it fails or something else is going on.
import server/scenarios {
  CommandResult, check_all_or_nothing, check_concurrent, read_file, run_command, write_file,
}
import sim
import ../testing/command { build, output_files, with_tool }

const first_draft = "series: S\nstop 1.1\nstop 1.2\n1.1 meet [Ann]: x\n1.1 meet [Bo]: y\n"
const second_draft = "series: S\nstop 1.1\n1.1 meet [Ann]: z\n1.2 meet [Bo]: y\n"

fn with_drafts(scene: fn()) {
  with_tool(files: [("one", first_draft), ("two", second_draft)], scene)
}

test "a build writes a front page and each guide" with scenarios {
  with_drafts(() => {
    expect run_command("one out")
      == CommandResult { stdout: "Wrote 2 guides. Open index.html in out.\n" }
    expect read_file("out/index.html") is not none
    expect read_file("out/book-1-chapter-1/index.html") is not none
    expect read_file("out/book-1-chapter-2/bo.html") is not none
  })
}

test "no page of an older build is left behind" with scenarios {
  with_drafts(() => {
    expect run_command("one out").exit_code == 0
    write_file("out/book-1-chapter-1/.DS_Store", "x")
    expect run_command("two out").exit_code == 0
    expect read_file("out/book-1-chapter-1/ann.html") is not none
    expect read_file("out/book-1-chapter-1/bo.html") is none
    expect read_file("out/book-1-chapter-2/index.html") is none
  })
}

test "a mistake is reported by its line, and the guides stay as they were" with scenarios {
  with_drafts(() => {
    expect run_command("one out").exit_code == 0
    write_file("bad", second_draft + "1.1 [Bo]: Tall.\n")
    expect run_command("bad out")
      == CommandResult { exit_code: 1, stderr: "bad:5: [Bo] isn't met until 1.2\n" }
    expect read_file("out/book-1-chapter-1/bo.html") is not none
  })
}

test "a file that no build wrote is never deleted" with scenarios {
  name = each("notes.txt", "index.html", "book-1-chapter-1/map.html", "book-1-chapter-1/ann.html")
  with_drafts(() => {
    expect run_command("one out").exit_code == 0
    write_file("out/{name}", first_draft.repeat(2))
    result = run_command("one out")
    expect result.exit_code == 3 and result.stderr.contains(name)
    expect run_command("out/{name} out").exit_code != 0
    expect read_file("out/{name}") == first_draft.repeat(2)
  })
}

test "a first build leaves a folder of hers as it was" with scenarios {
  with_tool(files: [("g/notes.txt", "Mine.\n")], () => {
    result = build(["stop 1.end", "1.1 meet [Al]: A page."])
    expect result.exit_code == 3 and result.stdout == "" and result.stderr.contains("notes.txt")
    expect output_files() == ["notes.txt"] and read_file("g/notes.txt") == "Mine.\n"
  })
}

// Builds `one` over the guides of `two`, and saves a file of hers just before the build's nth file
// operation. Returns the build's result, and whether its last page had been started by then, which
// is none if the build ended first.
fn build_while_she_saves(name: Str, operation: Int) -> (CommandResult, Bool?) {
  expect run_command("two out").exit_code == 0
  sim.pause_at_file_operation(
    operation,
    1m,
    () => run_command("one out"),
    _ => {
      write_file("out/{name}", "Hers.")
      scenarios.main_host()
        .edit_disk(disk => disk.files.any((path, _) => path.ends_with("book-1-chapter-2/bo.html")))
    },
  )
}

test "a file that she saves in the middle of a build isn't lost" with scenarios {
  with_drafts(() => {
    (result, is_ending) = build_while_she_saves("notes.txt", 60)
    expect is_ending == false
    expect read_file("out/notes.txt") == "Hers." and result.exit_code == 3
  })
}

test "whenever she saves, up to the last page, the build keeps her file and the old guides"
    with scenarios {
  set_time_limit(120s)
  name = each("notes.txt", "book-1-chapter-1/ann.html", ".DS_Store")
  operation = each(1..=150)
  with_drafts(() => {
    (result, is_ending) = build_while_she_saves(name, operation)
    if operation == 150 { expect is_ending != false }  // So no operation was left out.

    if name == ".DS_Store" {
      expect result.exit_code == 0
    } else if is_ending == false {
      expect read_file("out/{name}") == "Hers." and result.exit_code == 3
      expect read_file("out/book-1-chapter-2/index.html") is none
    }
  })
}

test "the series file isn't replaced by the guides" with scenarios {
  with_drafts(() => {
    expect run_command(each("one one", "one .")).exit_code == 3
    expect read_file("one") == first_draft
  })
}

test "whatever fails, the guides are all old or all new" with scenarios {
  with_drafts(() => {
    expect run_command("one out").exit_code == 0
    check_all_or_nothing("two out")
  })
}

test "two builds at once act as if one ran after the other" with scenarios {
  set_time_limit(120s)
  with_drafts(() => {
    expect run_command("one out").exit_code == 0

    // A build that starts while another is removing the old guides is refused, and changes nothing.
    check_concurrent("one out", "two out", busy: ["it's busy"])
  })
}
