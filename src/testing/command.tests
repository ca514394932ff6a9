// Runs the real main on a simulated machine, and reads back what it built.
import server/scenarios { CommandResult, read_file, run_command, write_file }
import ../main
import ./page_text { lines_of }

// The machine starts with just these files.
pub fn with_tool(files: [(Str, [u8])] = [], scene: fn()) {
  scenarios.run(main.main, autostart: false, files: files, scene)
}

// Builds s.txt into g. The first of these lines is the file's second.
pub fn build(lines: [Str]) -> CommandResult {
  write_file("s.txt", "series: S\n{lines.join("\n")}\n")
  run_command("s.txt g")
}

// What `build` prints when it succeeds.
pub const one_guide = "Wrote 1 guide. Open index.html in g.\n"
pub const two_guides = "Wrote 2 guides. Open index.html in g.\n"
pub const three_guides = "Wrote 3 guides. Open index.html in g.\n"

// The path inside g of each file that's there, sorted.
pub fn output_files() -> List<Text> {
  paths = scenarios.main_host().edit_disk(disk => disk.files.keys())
  paths.filter_map(path => path.strip_prefix("g/").map(it => copy it)).sorted()
}

// `path` is inside g.
pub fn page_at(path: Str) -> List<Text> {
  lines_of(read_file("g/{path}") else panic("no such page"))
}

// What the page lists under "What you can work out".
pub fn worked_out(path: Str) -> List<Text> {
  page_at(path).filter_map(line => line.strip_suffix(". Why?").map(it => copy it))
}

// Every inference on any page that the guide's index links to, sorted.
pub fn all_worked_out(guide: Str) -> List<Text> {
  index = read_file("g/{guide}/index.html") else panic("no such guide")
  pages = index.split_text(`href="./`).list()[1..].map(link => copy link.cut('"').0)
  Set.of(pages.flat_map(page => worked_out("{guide}/{page}"))).keys().sorted()
}
