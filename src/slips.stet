// Finds a name that she has used in plain text before the reader meets it. That's only worth a
// warning, since a name such as Hope is also a word.
import unicode
import ./chapters { Chapter }

pub data Slip { name: Text, met: Chapter }

// Each name is filed under its words, joined by spaces.
pub type Watchlist { names: Map<Text, Slip> = Map(), max_words: Size = 0 }

pub fn Watchlist.new() -> Watchlist { Watchlist {} }

pub fn Watchlist.add(edit self, name: Str, met: Chapter) {
  words = words_of(name.trim_prefix("The ").trim_prefix("the "))
  @max_words = max(@max_words, words.size)

  // Namesakes are safe to name once the first is met.
  edit first = @names.get_or_insert(words.join(" "), Slip { name, met })
  first.met = min(first.met, met)
}

// Only a whole name counts, with the same capitals.
pub fn Watchlist.slips_in(self, text: Str, chapter: Chapter) -> List<Slip> {
  words = words_of(text)
  var slips = List<Slip>()
  for start in 0..words.size {
    for end in start + 1..=min(start + @max_words, words.size) {
      if @names.get(words[start..end].join(" ")) is some(slip) and slip.met > chapter {
        slips.push_unique(slip)
      }
    }
  }

  slips
}

fn words_of(text: Str) -> List<Text> {
  composed = unicode.nfc(text)
  parts = unicode.split_where(composed, c => not unicode.is_letter(c) and not unicode.is_digit(c))
  parts.filter(part => not part.is_empty()).map(part => copy part)
}
