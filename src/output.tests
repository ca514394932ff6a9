import file_details
import system { FakeDisk }
import unix
import ./testing/samples { series_with }

with Fs, Disk, FileInfo, FileControl = FakeDisk.new(), Process = unix.FakeProcess.new()

// Writes one guide, in out/book-9-end.
fn build() { save(series_with("Ann", []), "out") }

fn in_output(name: Str) -> Path {
  folder: Path = "out"
  folder.inside(name) else panic("not a path")
}

test "a symbolic link is never taken for the build's own, whatever it's called or leads to" {
  name = each("link.html", "book-1-end", ".DS_Store", "book-9-end/bo.html", "book-9-end/Thumbs.db")
  build()
  link = in_output(name)
  match each(0..4) {
    0 => file_details.make_symlink("/here/out/index.html", link)
    1 => file_details.make_symlink("/here/out/book-9-end", link)
    2 => file_details.make_symlink("/here", link)
    else => file_details.make_symlink("/here/missing", link)
  }

  expect build() fails NotOurs { name }
  expect io.walk("out", enter: _ => true).any(entry => entry.name == name)
}

test "a file isn't the build's own just because it starts as a page does" {
  contents = each(
    "",
    "<!doctype html>\n",
    layout.signature.replace("companion", "someone else"),
    "\n{layout.signature}",
    layout.signature,
    "{layout.signature}<meta charset=\"utf-8\">\n",
  )
  build()
  io.save("out/book-9-end/ann.html", contents)
  expect build() fails NotOurs { name: "book-9-end/ann.html" }
  expect io.read_text("out/book-9-end/ann.html") == contents
}

test "a page of hers that began as a copy of a built one is never deleted" {
  build()
  hers = io.read_text("out/book-9-end/ann.html") + "<p>About the author</p>"
  io.save("out/about.html", hers)
  expect build() fails NotOurs { name: "about.html" }
  expect io.read_text("out/about.html") == hers
}

// What she might do with a page. A position is taken modulo the page's size.
type Handling =
  | copy_as_is
  | add_at(position: u16, byte: u8)
  | change_at(position: u16, byte: u8)
  | cut_at(position: u16)

fn Handling.of(self, page: [u8]) -> List<u8> {
  var hers = copy page
  match self {
    :copy_as_is => {}
    :add_at(position, byte) => hers.insert(position % (page.size + 1), byte)
    :change_at(position, byte) => hers[position % page.size] = byte
    :cut_at(position) => hers.truncate(position % page.size)
  }

  hers
}

test "a build goes ahead only if every file is as a build left it, and where it left it" (
  handling: Handling,
) {
  series = series_with("Ann", ["stop 1.1"])
  save(series, "out")
  source = each("index.html", "book-9-end/ann.html")
  name = each(source, "book-9-end/hers.html", "book-1-chapter-1/ann.html", "book-2-end/ann.html")
  built = copy Fs.files
  Fs.files["out/{name}"] = handling.of(built["out/{source}"])
  before = copy Fs.files
  if before == built {
    save(series, "out")
  } else {
    expect save(series, "out") fails NotOurs { name }
  }

  expect Fs.files == before
}

test "a file manager's files are removed, but not others with a name like theirs" {
  build()
  for name in [".DS_Store", "Thumbs.db"] {
    io.save("out/{name}", "x")
    build()
    expect not io.exists("out/{name}")

    io.save("out/my{name}", "x")
    expect build() fails NotOurs { name: "my{name}" }
    io.remove("out/my{name}")
  }
}

test "a folder of hers is never deleted, even if it's empty or holds a copy of a page" {
  name = each("drafts", "book-covers", "book-9-end copy", "book-9-end/old", "book-09-end")
  build()
  folder = in_output(name)
  io.make_folders(folder)
  if each(true, false) { io.copy_file("out/book-9-end/ann.html", "{folder}/ann.html") }
  expect build() fails NotOurs { name }
  expect io.exists(folder)
}

test "the output folder can't be a link" {
  build()
  io.rename("out", "elsewhere")
  file_details.make_symlink("elsewhere", "out")
  expect build() fails _
  expect io.list_names("elsewhere") == ["book-9-end", "index.html"]
}

test "each stop's folder holds that stop's guide, and nothing else is written" {
  series = series_with("Ann", [
    "stop 1.1",
    "stop 1.end",
    "stop 2.1",
    "1.2 meet [Bo]: A baker.",
    "2.1 [Bo] is [Ann]",
    "3.1 meet [Cy]: A cook.",
  ])
  save(series, "out")
  var expected = Map<Text, List<u8>>()
  expected["out/index.html"] = copy site.front_page("S", series.stops).contents.bytes
  for stop in series.stops {
    for file in site.guide_at(series, stop) {
      expected["out/{stop.folder_name()}/{file.name}"] = copy file.contents.bytes
    }
  }

  expect Fs.files == expected
}
