import random

const now = Chapter { book: 1, number: 1 }
const later = Chapter { book: 2, number: 1 }

// The names that she's warned of in a note, if those in `met` are safe and those in `unmet` aren't.
fn warned_of(note: Str, met: [Text], unmet: [Text]) -> List<Text> {
  var watchlist = Watchlist {}
  for name in met { watchlist.add(name, now) }
  for name in unmet { watchlist.add(name, later) }
  watchlist.slips_in(note, now).map(slip => copy slip.name)
}

test "any mark that can be seen makes another word, wherever it is in the word" {
  var marks = 0
  for code in 0..0x20000 {
    mark = Char.of(u32(code)) else continue
    if not unicode.category(mark).label.starts_with("M") or unicode.is_default_ignorable(mark) {
      continue
    }

    marks += 1
    words: List<Text> = ["क", "ल", "कल", "क{mark}ल", "कल{mark}"]
    for word in words { expect warned_of("{word}.", [], words) == [word] }
  }

  expect marks > 2000
}

// Some letters and some marks of Hindi, Bengali, Tamil, Sinhala, Burmese, Arabic, Hebrew and
// Yoruba. In Sinhala, a joiner after a mark ties two letters together.
const scripts = [
  ("म न", "\u{93e} \u{940} \u{94b} \u{902} \u{94d}"),
  ("র ন", "\u{9be} \u{9bf} \u{200c}\u{9c1} \u{200c}\u{9c2}"),
  ("ம ல", "\u{bbe} \u{bbf} \u{bcd}"),
  ("ප ර", "\u{dcf} \u{dd2} \u{dca}\u{200d}ර"),
  ("မ လ", "\u{102b} \u{102c} \u{1038}"),
  ("ع م", "\u{64e} \u{64f} \u{651}"),
  ("ד נ", "\u{5b4} \u{5b8}"),
  ("ẹ ọ", "\u{300} \u{301}"),
]

// A mark on a symbol or a space is no part of the next word, and nor is what can't be seen.
const gaps = [
  " ",
  ", ",
  "। ",
  "—",
  " (",
  " ❤\u{fe0f}",
  " #\u{fe0f}\u{20e3}",
  " \u{301}",
  "\u{fe0f} ",
  "\u{200f} ",
]

test "in any script, she's warned of just the unmet names that are words of her note" (seed: u64) {
  var rng = random.new(seed)
  for (letter_text, mark_text) in scripts {
    (letters, marks) = (letter_text.words().list(), mark_text.words().list() + [""])
    syllables = letters.flat_map(letter => marks.map(mark => "{letter}{mark}"))
    var words = syllables + syllables.flat_map(a => syllables.map(b => "{a}{b}"))
    rng.shuffle(edit words)

    // A third of the words are names that are met, and a third are names that aren't.
    third = words.size / 3
    (met, unmet) = (copy words[..third], copy words[third..2 * third])
    rng.shuffle(edit words)
    used = words.first_items(10)
    note = used.map(word => "{gaps[rng.below(gaps.size)]}{word}").join("")
    expect warned_of(note, met, unmet) == used.filter(word => unmet.has(word))
  }
}
