// The tests of each kind of warning are beside it, in warnings/.
import server/scenarios { CommandResult, run_command, write_file }
import ./testing/command { with_tool }
import ./testing/warned { warned_lines }

test "a warning doesn't stop the build" with scenarios {
  with_tool(() => {
    write_file(
      "slip",
      "series: S\nstop 1.1\n1.1 meet [Ann]: z\n1.2 meet [Bo]: y\n1.1 [Ann]: Loves Bo.\n",
    )
    expect run_command("slip out") == CommandResult {
      stdout: "Wrote 1 guide. Open index.html in out.\n",
      stderr: "slip:5: warning: this names Bo, who isn't met until 1.2\n",
    }
  })
}

test "warnings of different kinds come in the order of their lines" {
  expect warned_lines([
    "1.2 [Al] is the [Bo]",
    "1.1 [Al]: Fears Tom.",
    "1.1 [Al|Tom] is really the [Bo]",
    "1.1 [Bo]: Fears Tom.",
    "2.1 meet [Tom]: x",
    "1.2 wrong #a: Says Tom.",
    "1.1 #a [Al] fears [Bo]",
    "1.1 [Bo] is the [Al]",
    "1.1 rule [A] fears [B] if [A] is the [B]",
  ]) == [1, 2, 3, 3, 4, 6, 6, 8]
}
