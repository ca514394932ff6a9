// The warnings that a few lines get, for a test.
import ../series_file { Remark, parse }
import ../warnings

pub fn warnings_in(text: Str) -> List<Remark> { warnings.about(parse(text)) }

// The lines that are warned about, if these come first in the file.
pub fn warned_lines(lines: [Str]) -> List<Int> {
  text = lines.join("\n") + "\nseries: S\nstop 9.9\n1.1 meet [Al]: x\n1.1 meet [Bo]: x"
  warnings_in(text).filter_map(warning => warning.line)
}

pub const cast_lines = "1.1 meet [Al]: x\n1.1 meet [Bo]: x\n1.1 meet [second Bo|Bo]: x"

// The warnings for a file that starts with this line, and has `cast_lines` and a stop at 1.1.
pub fn warnings_for(line: Str) -> List<Remark> {
  warnings_in("{line}\nseries: S\nstop 1.1\n{cast_lines}")
}
