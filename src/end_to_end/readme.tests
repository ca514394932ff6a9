// README.md's example runs as it's shown there.
import server/scenarios { CommandResult, run_command }
import ../testing/command { page_at, two_guides, with_tool }

const readme: Str = embed "../../README.md"
const ferry: Str = embed "../../example/ferry.txt"

// Whether these lines are the whole of an indented block.
fn is_shown(lines: [Text]) -> Bool {
  block = lines.map(line => if line.is_empty() { "\n" } else { "    {line}\n" }).join("")
  readme.contains("\n\n{block}\n")
}

test "the example in README.md gives the pages that are shown there" with scenarios {
  expect is_shown(ferry.lines().map(line => copy line))
  with_tool(files: [("ferry.txt", ferry)], () => {
    expect run_command("ferry.txt g") == CommandResult { stdout: two_guides }
    expect is_shown(page_at("book-1-chapter-3/index.html")[1..])
    expect is_shown(page_at("book-2-end/index.html")[1..])
    for name in ["mara", "pip"] {
      expect is_shown(page_at("book-2-end/{name}.html").last_items(5))
    }
  })
}
