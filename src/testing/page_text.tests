// Reads a guide's pages back as plain text, for a test.
import ../guide
import ../revealed { Revealed }

// The lines of one page, or none if the guide has no such page.
pub fn text_of(revealed: Revealed, file_name: Str) -> List<Text> {
  files = guide.files(revealed)
  file = files.first_where(file => file.name == file_name) else return []
  lines_of(file.contents)
}

// A page's lines as a reader sees them, from its main heading on. A nested item is indented.
pub fn lines_of(page: Str) -> List<Text> {
  (_, some(body)) = page.cut_text("</header>") else panic("a page has a header")
  var lines = List<Text>(), depth = 0
  for line in body.lines() {
    text = line.split('<').map(part => copy part.cut('>').1 else part).join("")
    if not text.is_blank() { lines.push("  ".repeat(max(depth - 1, 0)) + text) }
    depth += line.count("<ul>") - line.count("</ul>")
  }

  lines
}

pub fn page_names(revealed: Revealed) -> List<Text> {
  guide.files(revealed).map(file => copy file.name)
}
