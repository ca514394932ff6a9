// Helpers for the other tests.
import ./chapters { Stop }
import ./guide
import ./revealed { Revealed }
import ./series { Series }
import ./series_file

// A series with these lines, and a `meet` line in chapter 1.1 for each of the `names`.
pub fn series_of(names: Str, lines: [Str]) -> Series {
  introductions = names.words().map(name => "1.1 meet [{name}]: Someone.\n").join("")
  series_file.parse("series: S\nstop 9.end\n{introductions}{lines.join("\n")}").series
}

pub fn stop_at(text: Str) -> Stop { Stop.parse(text) else panic("not a stop") }

pub fn revealed_at(stop: Str, names: Str, lines: [Str]) -> Revealed {
  Revealed.at(series_of(names, lines), stop_at(stop))
}

pub fn text_of(revealed: Revealed, file_name: Str) -> List<Text> {
  files = guide.files(revealed)
  file = files.first_where(file => file.name == file_name) else return []
  lines_of(file.contents)
}

// A page's lines as a reader sees them, from its main heading on. A nested item is indented.
pub fn lines_of(page: Str) -> List<Text> {
  (_, some(body)) = page.cut_text("</header>") else panic("a page has a header")
  var lines = List<Text>(), depth = 0
  for line in body.lines() {
    text = line.split('<').map(part => copy part.cut('>').1 else part).join("")
    if not text.is_blank() { lines.push("  ".repeat(max(depth - 1, 0)) + text) }
    depth += line.count("<ul>") - line.count("</ul>")
  }

  lines
}

pub fn file_names(revealed: Revealed) -> List<Text> {
  guide.files(revealed).map(file => copy file.name)
}
