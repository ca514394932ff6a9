// What every page has in common.
import markup

// `name` has no folder in it.
pub data File { name: Text, contents: Text }

// Every page starts with this, which is how a build knows that it may replace a file.
pub const signature = "<!doctype html>\n<meta name=\"generator\" content=\"companion\">\n"

// Each page has its own copy, so that it needs no other file.
const style: Html = embed "style.html"

pub fn page(file_name: Str, title: Str, body: Html) -> File {
  html: Html = """
    <meta charset="utf-8">
    <meta name="viewport" content="width=device-width, initial-scale=1">
    <title>{title}</title>
    {style}{body}
    """
  File { name: file_name, contents: signature + html.text() }
}

// A link to another page in the same folder.
pub fn link(file_name: Str, text: Str) -> Html { "<a href=\"./{file_name}\">{text}</a>" }

// A heading and its list, or nothing if the list is empty.
pub fn section(heading: Str, items: [Html]) -> Html {
  if items.is_empty() { "" } else { "<h2>{heading}</h2>\n<ul>\n{items}</ul>\n" }
}

// A list to go inside another list's item.
pub fn sublist(items: [Html]) -> Html {
  if items.is_empty() { "" } else { "<ul>\n{items}</ul>" }
}
