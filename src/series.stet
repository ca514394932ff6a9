// All that the novelist has recorded, spoilers included. Nothing here says which line it came from,
// since a guide mustn't be able to tell that a later fact was written above an earlier one.
import ./chapters { Chapter, Stop }

pub data Series { title: Text, books: List<Book>, facts: List<Fact>, stops: List<Stop> }

pub data Book { number: Int, title: Text }

// A fact has no label, since she only adds one to a fact that she's going to correct.
pub data Fact { chapter: Chapter, statement: Statement, verdicts: List<Verdict> = [] }

pub data Verdict { chapter: Chapter, ruling: Ruling, explanation: Prose }

// A chapter shows that a fact was wrong, that it was right after all, or that it was true and is
// over. Each name is her keyword.
pub type Ruling = wrong | right | ended

pub type Statement =
  | introduction(Mention, Prose)
  | note(Mention, Prose)
  | death(Mention, Prose)  // The prose may be empty.
  | description(Mention, Prose)
  | merge(alias: Mention, main: Mention)
  | relationship(Relation<Mention>)
  | rule(Rule)

// A name in brackets, as in [Mara Venn] or [Mara Venn|the pilot]. The `handle` is what she wrote
// before any bar, and mentions with the same `key` are of the same name.
pub data Mention { handle: Text, key: Text, wording: Text? }

// Two ends and the words between them, as in "[Al] is the father of [Mara]".
pub data Relation<End> { from: End, phrase: Phrase, to: End }

// `text` is as she wrote it, with its spaces. Phrases with the same `key` mean the same.
pub data Phrase { text: Text, key: Text }

// Whenever the conditions hold, so does the conclusion, whose placeholders are all among theirs.
pub data Rule { conclusion: Relation<Placeholder>, conditions: List<Relation<Placeholder>> }

// A capital letter. In one rule, different letters stand for different people.
pub type Placeholder = Char

pub type Prose = List<Piece>
pub type Piece = plain(Text) | mention(Mention)

pub fn mentions_in(prose: [Piece]) -> List<Mention> {
  prose.filter_map(piece => if piece is :mention(mention) { mention } else { none })
}

// How the name reads, if this is the mention that introduces it.
pub fn Mention.own_text(self) -> Str { @wording else @handle }

// The statement's names and the novelist's words, in order.
pub fn Statement.pieces(self) -> Prose {
  match self {
    :introduction(subject, prose)
      | :note(subject, prose)
      | :death(subject, prose)
      | :description(subject, prose) => [Piece.mention(subject)] + prose
    :merge(alias, main) => [:mention(alias), :mention(main)]
    :relationship(Relation { from, phrase, to }) => [
      :mention(from),
      :plain(phrase.text),
      :mention(to),
    ]
    :rule(rule) =>
      ([rule.conclusion] + rule.conditions).map(pattern => Piece.plain(pattern.phrase.text))
  }
}

pub fn Statement.mentions(self) -> List<Mention> { mentions_in(@pieces()) }

pub fn Fact.mentions(self) -> List<Mention> {
  @statement.mentions() + @verdicts.flat_map(verdict => mentions_in(verdict.explanation))
}

// Of a fact's known verdicts, in reading order, the last decides.
pub fn deciding_verdict(known: [Verdict]) -> read Verdict? { known.last() }

// This is for a revealed fact, which has just its known verdicts.
pub fn Fact.ruling(self) -> Ruling { deciding_verdict(@verdicts)?.ruling else :right }

pub fn Fact.is_current(self) -> Bool { @ruling() is :right }
