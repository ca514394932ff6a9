import random
import server/scenarios { CommandResult }
import ../testing/command { build, one_guide, with_tool }
import ../testing/warned { warned_lines, warnings_in }

test "a name in plain text before it's met gets a warning" {
  lines = [
    "series: S",
    "stop 1.1",
    "1.1 #a meet [Ann]: Has hope, and fears the Grey Courier's dog.",
    "1.2 wrong #a: [Ann|Hope] is Hopeless.",
    "1.3 meet [The Grey Courier]: Not Hope.",
    "1.3 meet [Hope]: Not the Grey Courier.",
    "1.4 meet [second Ann|Ann]: A namesake.",
    "1.1 [Ann]: Ann is tall.",
  ]
  expect warnings_in(lines.join("\n")) == [
    Remark { line: 3, message: "warning: this names The Grey Courier, who isn't met until 1.3" },
    Remark { line: 4, message: "warning: this names Hope, who isn't met until 1.3" },
  ]
}

test "a name that slips is noticed wherever she has words of her own, once for each line" {
  expect warned_lines([
    "1.9 wrong #a: Tom saw Tom.",
    "1.9 #a [Al] hides Tom from [Bo]",
    "1.9 rule [A] hides Tom from [B] if [A] fears [B]",
    "1.9 rule [A] fears [B] if [A] hides Tom from [B]",
    each("2.1 meet [the traitor|Tom]: x", "2.1 meet [the Tom]: x"),
    "2.1 [Al]: Tom is safe to name now.",
  ]) == [1, 2, 3, 4]
}

test "a name that slips into a death or a description is noticed, but the guide's own \"Dead.\" isn't one" {
  expect warned_lines([
    "1.9 dead [Al]: Killed by Tom.",
    "1.9 dead [Bo]",
    "1.9 now [Bo]: Haunts Tom.",
    "2.1 meet [Tom]: x",
    "2.1 meet [The Dead]: x",
  ]) == [1, 3]
}

test "a name that slips is noticed however its accents were typed" {
  spellings = ["Jos\u{e9}", "Jose\u{301}"]
  (used, met) = (spellings[each(0, 1)], spellings[each(0, 1)])
  expect warned_lines(["1.1 [Al]: Fears {used}.", "2.1 meet [{met}]: x"]) == [1]
}

test "namesakes may be named once the first is met, whichever is higher in the file" {
  lines = ["1.5 meet [second Tom|Tom]: x", "1.3 meet [Tom]: x"]
  first = each(0, 1)
  expect warned_lines(["1.2 [Al]: Tom.", "1.3 [Al]: Tom.", lines[first], lines[1 - first]]) == [1]
}

test "a name in Hindi slips, though someone who's met has the same consonants" with scenarios {
  with_tool(() => {
    expect build([
      "stop 1.end",
      "1.1 meet [मीना]: एक लड़की।",
      "1.2 [मीना]: असली कातिल मोना है।",
      "2.1 meet [मोना]: एक अजनबी।",
    ])
      == CommandResult {
        stdout: one_guide,
        stderr: "s.txt:4: warning: this names मोना, who isn't met until 2.1\n",
      }
  })
}

test "in Hindi, Bengali and Tamil, she's warned of the names that are there, and no others"
    with scenarios {
  with_tool(() => {
    expect build([
      "stop 1.end",
      "1.1 meet [गीता]: सात दिन बाद लौटी।",
      "1.2 [गीता]: असली कातिल मोना है।",
      "1.2 meet [রিনা]: আসল খুনি রানা ছিল।",
      "1.2 meet [மாலா]: கொலையாளி மாலி தான்.",
      "3.1 meet [मीना]: एक लड़की।",
      "2.1 meet [मोना]: एक अजनबी।",
      "2.1 meet [सीता]: एक रानी।",
      "2.2 meet [রানা]: একজন অচেনা লোক।",
      "2.3 meet [மாலி]: ஒரு அந்நியர்.",
    ])
      == CommandResult {
        stdout: one_guide,
        stderr: "s.txt:4: warning: this names मोना, who isn't met until 2.1\n"
          + "s.txt:5: warning: this names রানা, who isn't met until 2.2\n"
          + "s.txt:6: warning: this names மாலி, who isn't met until 2.3\n",
      }
  })
}

const now = Chapter { book: 1, number: 1 }
const later = Chapter { book: 2, number: 1 }

// The names that she's warned of in a note, if those in `met` are safe and those in `unmet` aren't.
fn warned_of(note: Str, met: [Text], unmet: [Text]) -> List<Text> {
  var watchlist = Watchlist {}
  for name in met { watchlist.add(name, now) }
  for name in unmet { watchlist.add(name, later) }
  watchlist.slips_in(note, now).map(slip => copy slip.name)
}

test "any mark that can be seen makes another word, wherever it is in the word" {
  var marks = 0
  for code in 0..0x20000 {
    mark = Char.of(u32(code)) else continue
    if not unicode.category(mark).label.starts_with("M") or unicode.is_default_ignorable(mark) {
      continue
    }

    marks += 1
    words: List<Text> = ["क", "ल", "कल", "क{mark}ल", "कल{mark}"]
    for word in words { expect warned_of("{word}.", [], words) == [word] }
  }

  expect marks > 2000
}

// Some letters and some marks of Hindi, Bengali, Tamil, Sinhala, Burmese, Arabic, Hebrew and
// Yoruba. In Sinhala, a joiner after a mark ties two letters together.
const scripts = [
  ("म न", "\u{93e} \u{940} \u{94b} \u{902} \u{94d}"),
  ("র ন", "\u{9be} \u{9bf} \u{200c}\u{9c1} \u{200c}\u{9c2}"),
  ("ம ல", "\u{bbe} \u{bbf} \u{bcd}"),
  ("ප ර", "\u{dcf} \u{dd2} \u{dca}\u{200d}ර"),
  ("မ လ", "\u{102b} \u{102c} \u{1038}"),
  ("ع م", "\u{64e} \u{64f} \u{651}"),
  ("ד נ", "\u{5b4} \u{5b8}"),
  ("ẹ ọ", "\u{300} \u{301}"),
]

// A mark on a symbol or a space is no part of the next word, and nor is what can't be seen.
const gaps = [
  " ",
  ", ",
  "। ",
  "—",
  " (",
  " ❤\u{fe0f}",
  " #\u{fe0f}\u{20e3}",
  " \u{301}",
  "\u{fe0f} ",
  "\u{200f} ",
]

test "in any script, she's warned of just the unmet names that are words of her note" (seed: u64) {
  var rng = random.new(seed)
  for (letter_text, mark_text) in scripts {
    (letters, marks) = (letter_text.words().list(), mark_text.words().list() + [""])
    syllables = letters.flat_map(letter => marks.map(mark => "{letter}{mark}"))
    var words = syllables + syllables.flat_map(a => syllables.map(b => "{a}{b}"))
    rng.shuffle(edit words)

    // A third of the words are names that are met, and a third are names that aren't.
    third = words.size / 3
    (met, unmet) = (copy words[..third], copy words[third..2 * third])
    rng.shuffle(edit words)
    used = words.first_items(10)
    note = used.map(word => "{gaps[rng.below(gaps.size)]}{word}").join("")
    expect warned_of(note, met, unmet) == used.filter(word => unmet.has(word))
  }
}
