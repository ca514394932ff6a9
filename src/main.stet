// companion SERIES FOLDER
import cli
import io
import ./output
import ./series_file { Reading, Remark }
import ./warnings

// Writes a spoiler-free guide for each stopping point in a series of novels.
data Options {
  series: cli.File,  // the file of facts
  folder: cli.File,  // where the guides go. Each build replaces it
}

Options is cli.Cli { series as "SERIES", folder as "FOLDER" }

// Nothing else may write or delete a file, since `save` is what checks whose the files are.
claim never uses files except [files.read, output.save]

const exit_mistakes: u8 = 1
const exit_unreadable: u8 = 2
const exit_unsaved: u8 = 3

fn print_remarks(file: cli.File, remarks: [Remark]) {
  for remark in remarks {
    place = if remark.line is some(line) { "{file}:{line}" } else { "{file}" }
    io.print_error("{place}: {remark.message}")
  }
}

pub fn main() -> u8 {
  options = cli.read<Options>("companion") catch e { return cli.report(e) }
  text = io.read_text(options.series.path()) catch e {
    return io.report(exit_unreadable, "companion: {e}")
  }

  reading = series_file.parse(text) catch mistakes {
    print_remarks(options.series, mistakes.remarks)
    return exit_mistakes
  }

  print_remarks(options.series, warnings.about(reading))
  Reading { series, .. } = take reading
  output.save(series, options.folder.path()) catch e {
    return match e {
      output.NotOurs(stray) => io.report(
        exit_unsaved,
        "companion: a build replaces the whole folder, so move {stray.name} out of it, or choose another",
      )
      else => io.report(exit_unsaved, "companion: couldn't save the guides: {e}")
    }
  }

  Console.print(
    "Wrote {series.stops.size.with_noun("guide", "guides")}. Open index.html in {options.folder}."
  )
  0
}
