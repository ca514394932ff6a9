// What every page has in common.
import markup
import xxh

// `name` has no folder in it.
pub data File { name: Text, contents: Text }

// Every page starts with this, and then a line with its seal.
pub const signature = "<!doctype html>\n<meta name=\"generator\" content=\"companion\">\n"

// Each page has its own copy, so that it needs no other file.
const style: Html = embed "style.html"

// `folder` is the one that the page is saved in, or "" for the top of the output.
pub fn page(folder: Str, file_name: Str, title: Str, body: Html) -> File {
  html: Html = """
    <meta charset="utf-8">
    <meta name="viewport" content="width=device-width, initial-scale=1">
    <title>{title}</title>
    {style}{body}
    """
  text = html.text()
  File { name: file_name, contents: "{signature}{seal(folder, file_name, text)}\n{text}" }
}

// A checksum of where a page belongs and of what it says, so that neither a copy nor an edited page
// passes for a build's own.
fn seal(folder: Str, file_name: Str, html: [u8]) -> Text {
  checksum = xxh.xxh64(html, seed: xxh.xxh64("{folder}/{file_name}"))
  "<!-- {checksum.hex(16)} -->"
}

// Whether `page` made just these bytes for this path in the output, so that nothing in them is
// hers.
pub fn is_as_built(path: Str, contents: [u8]) -> Bool {
  (folder, file_name) = if path.cut('/') is (top, some(rest)) { (top, rest) } else { ("", path) }
  sealed = contents.strip_prefix(signature) else return false
  (line, some(html)) = sealed.cut('\n') else return false
  line == seal(folder, file_name, html).bytes
}

// A link to another page in the same folder.
pub fn link(file_name: Str, text: Str) -> Html { "<a href=\"./{file_name}\">{text}</a>" }

// A heading and its list, or nothing if the list is empty.
pub fn section(heading: Str, items: [Html]) -> Html {
  if items.is_empty() { "" } else { "<h2>{heading}</h2>\n<ul>\n{items}</ul>\n" }
}

// A list to go inside another list's item.
pub fn sublist(items: [Html]) -> Html {
  if items.is_empty() { "" } else { "<ul>\n{items}</ul>" }
}
