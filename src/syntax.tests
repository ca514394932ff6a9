fn name(handle: Str) -> Mention { Mention { handle, key: handle.lower_ascii(), wording: none } }

fn statement_of(text: Str) -> Statement {
  :fact(_, fact) = parse_line("1.2 {text}") else panic("not a fact")
  expect fact.chapter == Chapter { book: 1, number: 2 }
  fact.statement
}

test "titles and stops" {
  expect parse_line("series: The Salt Crown") == :title("The Salt Crown")
  expect parse_line("book 2: Ash: A Tale") == :book(Book { number: 2, title: "Ash: A Tale" })
  expect parse_line("  stop\t2.end ") == :stop(Stop { book: 2, last_chapter: none })
}

test "an introduction and a note, with names in their text" {
  expect statement_of("meet [Mara]: A pilot.") == :introduction(name("Mara"), [:plain("A pilot.")])
  expect statement_of("[Mara]: [Odo] owes [Pip|the boy]") == :note(name("Mara"), [
    :mention(name("Odo")),
    :plain(" owes "),
    :mention(Mention { ..name("Pip"), wording: "the boy" }),
  ])
}

test "a death, with or without its colon and text" {
  expect statement_of("dead [Al]: Of a fever.") == :death(name("Al"), [:plain("Of a fever.")])
  expect statement_of(each("dead [Al]", "dead [Al]:", "dead [Al] : // faked"))
    == :death(name("Al"), [])
  expect parse_line(
    "1.1 dead"
      + each("", " Al", " [Al].", " [Al] of a fever", " [Al] [Bo]", " [Al] is the son of [Bo]")
  ) fails :bad_death
  expect parse_line(each("1.1 [Al]", "1.1 [Al]:")) fails :bad_fact
}

test "a new description needs its text" {
  expect statement_of("now [Al]: A knight.") == :description(name("Al"), [:plain("A knight.")])
  expect parse_line(
    "1.1 now" + each("", " [Al]", " [Al]:", " [Al] serves [Bo]")
  ) fails :bad_description
}

test "two names for one person" {
  expect statement_of(each("[Courier] is [Al]", "[Courier] is really [Al]."))
    == :merge(name("Courier"), name("Al"))
}

test "any other words between two names are a relationship" {
  phrase = Phrase { text: " is the Father of ", key: "is father of" }
  expect statement_of("[Al] is the Father of [Mara].")
    == :relationship(Relation { from: name("Al"), phrase, to: name("Mara") })
  expect statement_of("[Mara] is a [Warden]") is :relationship(_)
  expect parse_line(each("1.1 [Al] [Bo]", "1.1 [Al] fights [Bo] at dawn")) fails :bad_fact
}

fn serves(from: Char, to: Char) -> Relation<Placeholder> {
  Relation { from, phrase: Phrase { text: " serves ", key: "serves" }, to }
}

test "a rule has a conclusion and conditions" {
  expect statement_of("rule [A] serves [C] if [A] serves [B] and [B] serves [C].") == :rule(Rule {
    conclusion: serves('A', 'C'),
    conditions: [serves('A', 'B'), serves('B', 'C')],
  })
}

test "each mistake in a rule is named" {
  expect parse_rule(
    each("", "[A] x [B]", "[A] x [B] and [A] y [B]", "[A] x [B] if [A] y [B] or [A] z [B]")
  ) fails :bad_rule
  expect parse_rule(
    each("[A] x [Al] if [A] y [Al]", "[A] x [A] if [A] y [B]", "[a] x [B] if [a] y [B]")
  ) fails :bad_placeholder
  expect parse_rule("[A|Al] x [B] if [A] y [B]") fails :bad_placeholder
  expect parse_rule("[A] [B] if [A] y [B]") fails :bad_rule
  expect parse_rule(
    each("[A] x [C] if [A] y [B]", "[C] x [B] if [A] y [B]")
  ) fails :unbound_placeholder
  expect parse_rule(each("[A] is [B] if [A] y [B]", "[A] x [B] if [A] is [B]")) fails :merge_in_rule
}

test "a label, and verdicts on it" {
  chapter = Chapter { book: 1, number: 2 }
  expect parse_line("1.2 #Dead [Al]: Drowned.")
    == :fact("dead", Fact { chapter, statement: :note(name("Al"), [:plain("Drowned.")]) })
  expect parse_line("1.2 wrong #dead: He swam.")
    == :verdict("dead", Verdict { chapter, ruling: :wrong, explanation: [:plain("He swam.")] })
  expect parse_line("1.2 right #dead")
    == :verdict("dead", Verdict { chapter, ruling: :right, explanation: [] })
  expect parse_line(each("1.2 # [Al]: x", "1.2 wrong #dead he swam")) fails :bad_label
  expect parse_line(each("1.2 wrong", "1.2 right dead: x")) fails :bad_verdict
}

test "an ending is written like the other verdicts" {
  expect parse_line("1.2 ended #Oath: He rebels.") == :verdict("oath", Verdict {
    chapter: Chapter { book: 1, number: 2 },
    ruling: :ended,
    explanation: [:plain("He rebels.")],
  })

  expect parse_line(each("1.2 ended #oath", "1.2 ended #oath:")) is :verdict("oath", _)
  expect parse_line(each("1.2 ended", "1.2 ended oath: x")) fails :bad_ending
}

test "a name is the same in any case, spacing or kind of apostrophe" {
  expect statement_of("[ Émile   O’Hara ]: x").mentions()[0].key == "émile o'hara"
}

test "a name that starts with an apostrophe is the same once a word processor has curled it" {
  expect statement_of("[‘Arry]: x").mentions()[0].key == "'arry"
}

test "every kind of apostrophe matches every other, anywhere in a name or a phrase" {
  fact = each("['Arry] fears [Al]", "[O'Hara] fears [Jess']", "[Al] can't stand [Bo]")
  :relationship(plain) = statement_of(fact) else panic("not a relationship")
  :relationship(curled) =
    statement_of(fact.replace("'", each("’", "‘", "ʼ"))) else panic("not a relationship")
  expect (curled.from.key, curled.phrase.key, curled.to.key)
    == (plain.from.key, plain.phrase.key, plain.to.key)
}

test "a label may have an apostrophe, of any kind" {
  expect parse_line("1.2 wrong #al{each("'", "’", "ʼ")}s-death") is :verdict("al's-death", _)
}

test "a label may be a word with marks, and a mark makes it another label" {
  label = each("मौत", "मत", "মৃত্যু", "மரணம்", "مَوت")
  expect parse_line("1.2 wrong #{label}") is :verdict(read_as, _) and read_as == label
}

test "a comment never reaches a fact" {
  expect parse_line(each("", "  ", "// 1.2 [Mara]: x")) == :blank
  expect statement_of(each("[Odo]: Kind. // the killer", "[Odo]: Kind.//the killer"))
    == :note(name("Odo"), [:plain("Kind.")])
  expect statement_of(each("[Odo]: Says:// the killer", "[Odo]: Says://the killer"))
    == :note(name("Odo"), [:plain("Says:")])
  expect statement_of("[Odo]: https://a.example")
    == :note(name("Odo"), [:plain("https://a.example")])
  expect statement_of("[Odo]: http://a.example // the killer")
    == :note(name("Odo"), [:plain("http://a.example")])
}

test "a web address isn't cut short, whatever its capitals" {
  address = "{each("Https", "HTTPS", "Http", "HTTP")}://a.example/map"
  expect statement_of("[Odo]: {address} // the killer") == :note(name("Odo"), [:plain(address)])
}

test "a bracket can be part of the text" {
  expect statement_of(`[Odo]: \[sic\] a\b`) == :note(name("Odo"), [:plain(`[sic] a\b`)])
}

test "a later fact can't hide behind an odd line break" {
  expect parse_line(
    "1.1 [Odo]: Kind.{each("\r", "\u{2028}", "\u{2029}", "\u{85}", "\u{b}")}9.9 [Odo]: Evil."
  ) fails :control_character
}

test "each mistake is named" {
  expect parse_line(each("Mara is kind", "2 [Mara]: x", "1.end [Mara]: x")) fails :unknown_line
  expect parse_line("series:") fails :bad_title
  expect parse_line(each("book two: Ash", "book 2", "book 2:")) fails :bad_book
  expect parse_line("stop 2") fails :bad_stop
  expect parse_line(each("1.1 [Mara: x", "1.1 [[Mara]]: x", "1.1 [Mara]: x]")) fails :bad_brackets
  expect parse_line(each("1.1 [ ]: x", "1.1 [Mara|]: x")) fails :empty_name
  expect parse_line(each("1.1 meet [Mara]", "1.1 meet [Mara]:")) fails :bad_introduction
  expect parse_line(each("1.1", "1.1 Mara: x", "1.1 [Mara] is kind")) fails :bad_fact
}

test "no text makes the parser panic" (text: Text) {
  _ = parse_line(
    each("", "1.1 ", "1.1 [A]: ", "1.1 dead [A]", "1.1 rule [A] x [B] if ") + text
  ) catch _ {
    Line.blank
  }
}
