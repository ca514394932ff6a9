// Saves a build in the output folder.
import file_trees
import io
import system
import ./chapters
import ./layout { File }
import ./series { Series }
import ./site

// The output folder holds something that no build wrote, or a page that has been changed since.
// `name` is its path inside that folder.
pub data NotOurs { name: Text }

// The files that have been read and found to be a build's own, as they were at the time.
type Passed = Map<Text, io.Stat>

// Replaces the whole folder in one step. Writing over the old pages would leave behind those of
// names that are now met later, and they'd be spoilers.
pub fn save(series: Series, folder: Path) {
  claim before file_trees.save_tree_with(target, _, _) { check_is_ours(target) returned _ }
  claim never uses files except [
    files.read,
    io.make_folders,
    io.lock,
    file_trees.save_tree_with,
    file_trees.TreeWriter.add_file,
  ]

  // Another build mustn't replace the folder while this one is looking through it.
  io.make_folders(folder)
  _lock = io.lock("{folder}/")
  var passed = Passed()
  check_is_ours(folder, edit passed)
  options = system.TreeOptions {
    max_total_bytes: Size.largest(),
    max_entries: Size.largest(),
    mode: 0o666,
    replace_target: true,
  }

  file_trees.save_tree_with(folder, options, tree => {
    // Writing can take minutes, and she may save something in the folder meanwhile.
    claim if succeeds {
      after site.guide_at returned _ { check_is_ours(folder) returned _ }
    }

    front = site.front_page(series.title, series.stops)
    tree.add_file(front.name, add => add(front.contents))
    for stop in series.stops {
      for file in site.guide_at(series, stop) {
        tree.add_file("{stop.folder_name()}/{file.name}", add => add(file.contents))
      }
    }

    check_is_ours(folder, edit passed)
  })
}

// A file that's unchanged since it passed isn't read again, which keeps the last check short.
fn check_is_ours(folder: Path, edit passed: Passed) {
  claim never uses files except [files.read]

  // It never passes a folder in which it saw a link, a pipe or a folder that isn't a guide's.
  claim if succeeds {
    any io.walk(walked, _, _) returned entries {
      walked == folder and every entry in entries { could_be_ours(entry) }
    }
  }

  found = io.walk(folder, enter: _ => true)
  for at, entry in found {
    invariant every seen in found[..at] { could_be_ours(seen) }

    if not is_ours(entry, edit passed) { fail NotOurs { name: entry.name } }
  }
}

spec fn could_be_ours(entry: io.WalkEntry) -> Bool {
  entry.stat.kind is :file or (entry.stat.kind is :folder and chapters.is_folder_name(entry.name))
}

fn is_ours(entry: io.WalkEntry, edit passed: Passed) -> Bool {
  claim if succeeds and result { could_be_ours(entry) }

  if entry.stat.kind is :folder { return chapters.is_folder_name(entry.name) }
  if entry.stat.kind is not :file { return false }

  // A file manager leaves these in any folder that it shows.
  if entry.name.split('/').last() is some(".DS_Store" | "Thumbs.db") { return true }

  if passed.get(entry.name) == entry.stat { return true }
  if not is_built_page(entry) { return false }
  passed[entry.name] = entry.stat
  true
}

// A file of hers may be huge, so only one that starts like a page is read whole.
fn is_built_page(entry: io.WalkEntry) -> Bool {
  file = io.open(entry.path)
  start = file.read_exact(0, layout.signature.size) else return false
  start == layout.signature.bytes and layout.is_as_built(entry.name, file.read_all())
}
