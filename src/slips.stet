// Finds a name that she has used in plain text before the reader meets it. That's only worth a
// warning, since a name such as Hope is also a word.
import unicode
import ./chapters { Chapter }
import ./syntax { is_mark }

pub data Slip { name: Text, met: Chapter }

// Each name is filed under its words, joined by spaces.
pub type Watchlist { names: Map<Text, Slip> = Map(), max_words: Size = 0 }

pub fn Watchlist.new() -> Watchlist { Watchlist {} }

pub fn Watchlist.add(edit self, name: Str, met: Chapter) {
  words = words_of(name.trim_prefix("The ").trim_prefix("the "))
  @max_words = max(@max_words, words.size)

  // Namesakes are safe to name once the first is met.
  edit first = @names.get_or_insert(words.join(" "), Slip { name, met })
  first.met = min(first.met, met)
}

// Only a whole name counts, with the same capitals.
pub fn Watchlist.slips_in(self, text: Str, chapter: Chapter) -> List<Slip> {
  words = words_of(text)
  var slips = List<Slip>()
  for start in 0..words.size {
    for end in start + 1..=min(start + @max_words, words.size) {
      if @names.get(words[start..end].join(" ")) is some(slip) and slip.met > chapter {
        slips.push_unique(slip)
      }
    }
  }

  slips
}

const zero_width_joiner: Char = '\u{200d}'

// A word is a run of letters and digits, with their marks. A mark on anything else, such as an
// emoji, is in no word.
fn words_of(text: Str) -> List<Text> {
  chars = unicode.nfc(text).char_list()
  var spaced = "", is_in_word = false
  for at, c in chars {
    // What can't be seen is a gap, unless it only says how to draw the letters or the next mark.
    if unicode.is_default_ignorable(c) {
      is_before_mark = chars.get(at + 1) is some(next) and is_mark(next)
      if c != zero_width_joiner and not is_before_mark { spaced.push(' ') }
      continue
    }

    if not is_mark(c) { is_in_word = unicode.is_letter(c) or unicode.is_digit(c) }
    spaced.push_char(if is_in_word { c } else { ' ' })
  }

  spaced.words().map(word => copy word)
}
