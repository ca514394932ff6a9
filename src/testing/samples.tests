// Makes a small series from a few lines, for a test.
import ../cast { Cast }
import ../chapters { Stop }
import ../revealed { Revealed }
import ../series { Series }
import ../series_file

// A series with these lines, and a `meet` line in chapter 1.1 for each of the `names`.
pub fn series_with(names: Str, lines: [Str]) -> Series {
  introductions = names.words().map(name => "1.1 meet [{name}]: Someone.\n").join("")
  series_file.parse("series: S\nstop 9.end\n{introductions}{lines.join("\n")}").series
}

pub fn stop_at(text: Str) -> Stop { Stop.parse(text) else panic("not a stop") }

pub fn revealed_at(stop: Str, names: Str, lines: [Str]) -> Revealed {
  Revealed.at(series_with(names, lines), stop_at(stop))
}

// A cast of just these names, met in this order.
pub fn cast_of(names: [Str]) -> Cast {
  lines = names.map(name => "1.1 meet [{name}]: x").join("\n")
  Cast.of(revealed_at("1.1", "", [lines]))
}
