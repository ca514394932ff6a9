// Finds the guides that still stand by something which they also strike out, or say has ended.
// That's only worth a warning, since only she knows which is right.
import ./cast { Cast }
import ./chapters { Chapter, Stop }
import ./family
import ./identities { NameId }
import ./inference { Inference, infer }
import ./revealed { Revealed }
import ./series { Mention, Relation, Ruling, Series }

// A `wrong` or `ended` line about a relationship or a merge. `overruled_in` is the chapter of the
// next verdict on it.
pub data Denial {
  line: Int,
  label: Text,
  ruling: Ruling,
  denied: Denied,
  chapter: Chapter,
  overruled_in: Chapter?,
}

pub type Denied = relationship(Relation<Mention>) | merge(alias: Mention, main: Mention)

// What a guide has that goes against a denial.
pub type Evidence =
  | leftover(line: Int)
  | inference(sentence: Text)  // as that guide words it
  | one_entry(alias: Text, main: Text)

pub data Contradiction { denial: Denial, stop: Stop, evidence: Evidence }

// A phrase's key and two entries.
type Tie = (Text, NameId, NameId)

// For each denial, the first guide that contradicts it, if any. `lines` has the line of each fact,
// in reading order, so the facts that a guide reveals have the same positions there.
pub fn contradictions_in(series: Series, lines: [Int], denials: [Denial]) -> List<Contradiction> {
  var by_line = Map<Int, Contradiction>()
  for stop in series.stops {
    deciding = denials.filter(denial => denial.decides_at(stop) and not by_line.has(denial.line))
    if deciding.is_empty() { continue }

    revealed = Revealed.at(series, stop)
    cast = Cast.of(revealed)

    // Finding the ties is slow, and a merge doesn't need them.
    needs_ties = deciding.any(denial => denial.denied is :relationship(_))
    ties = if needs_ties { Ties.of(revealed, cast) } else { none }
    for denial in deciding {
      found = match denial.denied {
        :relationship(relation) => ties?.evidence_for(relation, denial.chapter, lines)
        :merge(alias, main) => evidence_of_merge(cast, alias, main)
      }

      evidence = found else continue
      by_line[denial.line] = Contradiction { denial, stop, evidence }
    }
  }

  by_line.values()
}

// A name always has the same entry as itself, so that needs no other merge.
fn evidence_of_merge(cast: Cast, alias: Mention, main: Mention) -> Evidence? {
  (a, b) = (cast.id_of(alias), cast.id_of(main))
  if a == b or cast.entry_of(a) != cast.entry_of(b) { return none }
  :one_entry(cast.names[a].text, cast.names[b].text)
}

// The relationships that one guide stands by.
type Ties {
  revealed: read Revealed,
  cast: read Cast,
  inferences: List<Inference>,
  stated: Map<Tie, Size> = Map(),    // the first current fact that says or implies each
  inferred: Map<Tie, Size> = Map(),  // positions in `inferences`
}

fn Ties.of(revealed: Revealed, cast: Cast) -> Ties {
  proved require cast.facts == revealed.facts

  var ties = Ties { revealed, cast, inferences: infer(revealed, cast) }
  for position, fact in revealed.facts {
    if fact.statement is :relationship(relation) and fact.is_current() {
      for tie in ties_said_by(relation, cast) { _ = ties.stated.get_or_insert(tie, position) }
    }
  }

  for position, inference in ties.inferences {
    Relation { from, phrase, to } = inference.relation
    ties.inferred[(phrase.key, from, to)] = position
  }

  ties
}

fn Ties.evidence_for(
  self,
  relation: Relation<Mention>,
  denied_in: Chapter,
  lines: [Int],
) -> Evidence? {
  denied = ties_said_by(relation, @cast)

  // A line from the verdict's chapter or later is her correction, or a remarriage.
  if denied.filter_map(tie => @stated.get(tie)).min() is some(first)
      and @revealed.facts[first].chapter < denied_in {
    return :leftover(lines[first])
  }

  first = try denied.filter_map(tie => @inferred.get(tie)).min()
  Relation { from, phrase, to } = @inferences[first].relation
  :inference("{@cast.names[from].text}{phrase.text}{@cast.names[to].text}")
}

fn Denial.decides_at(self, stop: Stop) -> Bool {
  stop.has_read(@chapter) and not (@overruled_in is some(next) and stop.has_read(next))
}

fn ties_said_by(relation: Relation<Mention>, cast: Cast) -> List<Tie> {
  (from, to) = (cast.entry_for(relation.from), cast.entry_for(relation.to))
  var ties: List<Tie> = [(relation.phrase.key, from, to)]
  for words in family.rewordings(relation.phrase.key) {
    ties.push((words.forward, from, to))
    if words.backward is some(key) { ties.push((key, to, from)) }
  }

  ties
}
