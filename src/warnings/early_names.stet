// Warns of a name that she has used in plain text before the reader meets it. That isn't a mistake,
// since a name such as Hope is also a word.
import unicode
import ../chapters { Chapter }
import ../series { Piece }
import ../series_file { Reading, Remark }
import ../syntax { is_mark }

pub fn warnings(reading: Reading) -> List<Remark> {
  var watchlist = Watchlist {}, remarks = List<Remark>()
  for fact in reading.series.facts {
    if fact.statement is :introduction(name, _) { watchlist.add(name.own_text(), fact.chapter) }
  }

  for position, fact in reading.series.facts {
    source = reading.sources[position]
    remarks.append(watchlist.warnings_on(source.line, fact.chapter, fact.statement.pieces()))
    for at, verdict in fact.verdicts {
      line = source.verdict_lines[at]
      remarks.append(watchlist.warnings_on(line, verdict.chapter, verdict.explanation))
    }
  }

  remarks
}

fn Watchlist.warnings_on(self, line: Int, chapter: Chapter, prose: [Piece]) -> List<Remark> {
  @slips_in(plain_text(prose), chapter).map(slip => Remark {
    line,
    message: "this names {slip.name}, who isn't met until {slip.met.short_name()}",
  })
}

// All of her own words. A name that's in brackets has been checked, so it's left out.
fn plain_text(prose: [Piece]) -> Text {
  prose
    .filter_map(piece => match piece {
      :plain(text) => text
      :mention(mention) => mention.wording
    })
    .join(" ")
}

data Slip { name: Text, met: Chapter }

// Each name is filed under its words, joined by spaces.
type Watchlist { names: Map<Text, Slip> = Map(), max_words: Size = 0 }

fn Watchlist.add(edit self, name: Str, met: Chapter) {
  words = words_of(name.trim_prefix("The ").trim_prefix("the "))
  @max_words = max(@max_words, words.size)

  // Namesakes are safe to name once the first is met.
  edit first = @names.get_or_insert(words.join(" "), Slip { name, met })
  first.met = min(first.met, met)
}

// Only a whole name counts, with the same capitals.
fn Watchlist.slips_in(self, text: Str, chapter: Chapter) -> List<Slip> {
  words = words_of(text)
  var slips = List<Slip>()
  for start in 0..words.size {
    for end in start + 1..=min(start + @max_words, words.size) {
      if @names.get(words[start..end].join(" ")) is some(slip) and slip.met > chapter {
        slips.push_unique(slip)
      }
    }
  }

  slips
}

const zero_width_joiner: Char = '\u{200d}'

// A word is a run of letters and digits, with their marks. A mark on anything else, such as an
// emoji, is in no word.
fn words_of(text: Str) -> List<Text> {
  chars = unicode.nfc(text).char_list()
  var spaced = "", is_in_word = false
  for at, c in chars {
    // What can't be seen is a gap, unless it only says how to draw the letters or the next mark.
    if unicode.is_default_ignorable(c) {
      is_before_mark = chars.get(at + 1) is some(next) and is_mark(next)
      if c != zero_width_joiner and not is_before_mark { spaced.push(' ') }
      continue
    }

    if not is_mark(c) { is_in_word = unicode.is_letter(c) or unicode.is_digit(c) }
    spaced.push_char(if is_in_word { c } else { ' ' })
  }

  spaced.words().map(word => copy word)
}
