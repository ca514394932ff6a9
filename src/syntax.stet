// Reads one line of a series file. A line means the same whatever is around it.
import unicode
import ./chapters { Chapter, Stop }
import ./family
import ./series {
  Book, Fact, Mention, Phrase, Piece, Placeholder, Prose, Relation, Rule, Ruling, Statement,
  Verdict,
}

pub type Line =
  | blank
  | title(Text)
  | book(Book)
  | stop(Stop)
  | fact(label: Text?, Fact)
  | verdict(label: Text, Verdict)

pub table SyntaxError | message: Str {
  control_character   | "this line has a control character or a stray line break"
  unknown_line        | "a line starts with `series:`, `book`, `stop` or a chapter such as 2.14"
  bad_title           | "expected `series: Title`"
  bad_book            | "expected `book 2: Title`"
  bad_stop            | "expected `stop 2.14` or `stop 2.end`"
  bad_brackets        | `the brackets don't match (for a bracket in the text, write \[ or \])`
  empty_name          | "expected `[Name]` or `[Name|wording]`"
  bad_introduction    | "expected `meet [Name]: who they seem to be`"
  bad_death           | "expected `dead [Name]` or `dead [Name]: how they died`"
  bad_description     | "expected `now [Name]: who they are now`"
  bad_label           | "a label is # and then letters, digits, hyphens or apostrophes"
  bad_verdict         | "expected `wrong #label: what really happened`, or the same with `right`"
  bad_ending          | "expected `ended #label: how it ended`"
  bad_rule            | "expected `rule [A] words [C] if [A] words [B] and [B] words [C]`"
  bad_placeholder     | "a rule has letters from [A] to [Z] in place of names, and two different ones in each part"
  unbound_placeholder | "both letters before `if` have to appear after it too"
  merge_in_rule       | "a rule can't say that one person is another"
  bad_fact            | "expected `[Name]: text`, `[Alias] is [Name]` or `[Name] some words [Name]`"
}

pub fn parse_line(line: Str) -> Line {
  // An editor may show one of these as a new line, so a later fact could hide in an earlier one.
  if line.char_list().any(is_control) { fail SyntaxError.control_character }

  text = unicode.words(without_comment(line)).join(" ")
  if text.is_empty() { return :blank }

  (first, rest) = cut_word(text)
  match first {
    "series:" => if rest.is_empty() { fail SyntaxError.bad_title } else { :title(rest) }
    "book" => :book(parse_book(rest) else fail SyntaxError.bad_book)
    "stop" => :stop(Stop.parse(rest) else fail SyntaxError.bad_stop)
    else => parse_revelation(Chapter.parse(first) else fail SyntaxError.unknown_line, rest)
  }
}

fn is_control(c: Char) -> Bool {
  c != '\t' and c is '\u{0}'..='\u{1f}' | '\u{7f}'..='\u{9f}' | '\u{2028}' | '\u{2029}'
}

// A comment may follow a fact, and is likely to be a spoiler. Only a web address's // isn't one.
fn without_comment(line: Str) -> Str {
  for at in 0..line.size {
    if not line.bytes[at..].starts_with("//") { continue }
    before = line[..at]
    folded = before.lower_ascii()
    if not folded.ends_with("http:") and not folded.ends_with("https:") { return before }
  }

  line
}

fn cut_word(text: Str) -> (Str, Str) {
  (word, rest) = text.cut(' ')
  (word, rest else "")
}

fn parse_book(text: Str) -> Book? {
  (number, some(title)) = text.cut(':') else return none
  if title.is_blank() { return none }
  Book { number: try number.trim().parse_digits(10), title: title.trim() }
}

fn parse_revelation(chapter: Chapter, text: Str) -> Line {
  (first, rest) = cut_word(text)
  if Ruling.from_name(first) is some(ruling) {
    (label, after) = rest.cut(':')
    if not label.starts_with("#") {
      fail if ruling is :ended { SyntaxError.bad_ending } else { SyntaxError.bad_verdict }
    }

    explanation = parse_prose((after else "").trim())
    :verdict(parse_label(label.trim()), Verdict { chapter, ruling, explanation })
  } else if first.starts_with("#") {
    :fact(parse_label(first), Fact { chapter, statement: parse_statement(rest) })
  } else {
    :fact(none, Fact { chapter, statement: parse_statement(text) })
  }
}

fn parse_label(text: Str) -> Text {
  label = key_of(text.trim_prefix("#"))
  is_valid =
    label.char_list().all(c => unicode.is_letter(c) or is_mark(c) or c is '0'..='9' | '-' | '\'')
  if label.is_empty() or not is_valid { fail SyntaxError.bad_label }
  label
}

// An accent, a vowel sign or the like. Unicode doesn't count these as letters, but many scripts
// can't spell a word without them.
pub fn is_mark(c: Char) -> Bool {
  unicode.category(c) is :nonspacing_mark | :spacing_mark | :enclosing_mark
}

fn parse_statement(text: Str) -> Statement {
  (keyword, rest) = cut_word(text)
  if keyword == "rule" { return :rule(parse_rule(rest)) }
  if keyword == "meet" {
    (subject, prose) = subject_and_text(parse_prose(rest)) else fail SyntaxError.bad_introduction
    return :introduction(subject, prose)
  }

  if keyword == "dead" {
    (subject, prose) = subject_and_optional_text(parse_prose(rest)) else fail SyntaxError.bad_death
    return :death(subject, prose)
  }

  if keyword == "now" {
    (subject, prose) = subject_and_text(parse_prose(rest)) else fail SyntaxError.bad_description
    return :description(subject, prose)
  }

  pieces = parse_prose(text)
  if subject_and_text(pieces) is some((subject, prose)) { return :note(subject, prose) }

  relation = parse_relation(parse_prose(text.trim_suffix("."))) else fail SyntaxError.bad_fact
  if is_merge(relation.phrase) {
    :merge(relation.from, relation.to)
  } else {
    :relationship(relation)
  }
}

fn parse_relation(pieces: [Piece]) -> Relation<Mention>? {
  [:mention(from), :plain(text), :mention(to)] = pieces else return none
  if text.is_blank() { return none }
  Relation { from, phrase: Phrase { text, key: family.phrase_key(key_of(text)) }, to }
}

// This goes by the text and not the key, since "[Mara] is a [Warden]" mustn't merge the two.
fn is_merge(phrase: Phrase) -> Bool { key_of(phrase.text) is "is" | "is really" }

pub fn parse_rule(text: Str) -> Rule {
  // Each relation takes three pieces, and the word that joins it to the next is a fourth.
  pieces = parse_prose(text.trim_suffix("."))
  if pieces.size < 7 or pieces.size % 4 != 3 { fail SyntaxError.bad_rule }

  var patterns = List<Relation<Placeholder>>()
  for at in 0..pieces.size by 4 {
    joiner = if at == 4 { "if" } else { "and" }
    if at > 0 and not (pieces[at - 1] is :plain(word) and key_of(word) == joiner) {
      fail SyntaxError.bad_rule
    }

    patterns.push(parse_pattern(pieces[at..at + 3]))
  }

  conclusion = patterns.remove(0)
  for letter in [conclusion.from, conclusion.to] {
    if not patterns.any(pattern => pattern.from == letter or pattern.to == letter) {
      fail SyntaxError.unbound_placeholder
    }
  }

  Rule { conclusion, conditions: patterns }
}

fn parse_pattern(pieces: [Piece]) -> Relation<Placeholder> {
  relation = parse_relation(pieces) else fail SyntaxError.bad_rule
  if is_merge(relation.phrase) { fail SyntaxError.merge_in_rule }

  from = parse_placeholder(relation.from)
  to = parse_placeholder(relation.to)
  if from == to { fail SyntaxError.bad_placeholder }
  Relation { from, phrase: relation.phrase, to }
}

fn parse_placeholder(mention: Mention) -> Placeholder {
  [letter] = mention.handle.char_list() else fail SyntaxError.bad_placeholder
  if letter is not 'A'..='Z' or mention.wording is not none { fail SyntaxError.bad_placeholder }
  letter
}

// Takes "[Name]: text" apart.
fn subject_and_text(pieces: [Piece]) -> (Mention, Prose)? {
  (subject, prose) = try subject_and_optional_text(pieces)
  if prose.is_empty() { none } else { (subject, prose) }
}

// The same, but it may end at the name or at the colon.
fn subject_and_optional_text(pieces: [Piece]) -> (Mention, Prose)? {
  if pieces is [:mention(alone)] { return (alone, []) }
  [:mention(subject), :plain(after), ..] = pieces else return none
  opening = (try after.trim_start().strip_prefix(":")).trim_start()
  var prose = copy pieces[2..]
  if not opening.is_empty() { prose.insert(0, :plain(opening)) }
  (subject, prose)
}

// Splits text into its names and what's between them. No plain piece is empty or follows another.
fn parse_prose(text: Str) -> Prose {
  var pieces = List<Piece>(), pending = "", is_in_name = false, is_escaped = false
  for c in text.chars {
    if is_escaped and c is '[' | ']' {
      _ = pending.pop()
      pending.push_char(c)
    } else if c == '[' {
      if is_in_name { fail SyntaxError.bad_brackets }
      if not pending.is_empty() { pieces.push(:plain(replace(edit pending, ""))) }
      is_in_name = true
    } else if c == ']' {
      if not is_in_name { fail SyntaxError.bad_brackets }
      pieces.push(:mention(parse_mention(replace(edit pending, ""))))
      is_in_name = false
    } else {
      pending.push_char(c)
    }

    is_escaped = c == '\\'
  }

  if is_in_name { fail SyntaxError.bad_brackets }
  if not pending.is_empty() { pieces.push(:plain(pending)) }
  pieces
}

fn parse_mention(text: Str) -> Mention {
  (handle, wording) = text.cut('|')
  if handle.is_blank() or wording?.is_blank() == true { fail SyntaxError.empty_name }
  Mention { handle: handle.trim(), key: key_of(handle), wording: wording.map(it => copy it.trim()) }
}

// The mention as she would write it.
pub fn bracketed(mention: Mention) -> Text {
  text = if mention.wording is some(wording) {
    "{mention.handle}|{wording}"
  } else {
    mention.handle
  }

  "[{text.replace("[", `\[`).replace("]", `\]`)}]"
}

// Word processors curl apostrophes, and text editors don't.
pub fn key_of(text: Str) -> Text {
  unicode.name_key(text).replace("’", "'").replace("‘", "'").replace("ʼ", "'")
}
