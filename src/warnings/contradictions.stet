// Warns of a guide that still stands by something which it also strikes out, or says has ended.
// That isn't a mistake, since only she knows which is right.
import ../cast { Cast, NameId }
import ../chapters { Chapter, Stop }
import ../family
import ../inference { Inference, infer }
import ../revealed { Revealed, in_reading_order, known_verdicts }
import ../series { Fact, Mention, Relation, Ruling, deciding_verdict }
import ../series_file { Reading, Remark, Source }

// A `wrong` or `ended` line about a relationship or a merge.
data Denial { line: Int, label: Str, ruling: Ruling, chapter: Chapter, denied: Denied }

type Denied = relationship(read Relation<Mention>) | merge(alias: read Mention, main: read Mention)

// What a guide has that goes against a denial.
type Evidence =
  | leftover(line: Int)
  | inference(sentence: Text)  // as that guide words it
  | one_entry(alias: Text, main: Text)

// Each denial gets one warning at most, about the first guide that contradicts it.
pub fn warnings(reading: Reading) -> List<Remark> {
  lines = fact_lines(reading)
  var by_line = Map<Int, Remark>()
  for stop in reading.series.stops {
    var denials = List<Denial>()
    for position, fact in reading.series.facts {
      denial = Denial.at(stop, fact, reading.sources[position]) else continue
      if not by_line.has(denial.line) { denials.push(denial) }
    }

    if denials.is_empty() { continue }

    revealed = Revealed.at(reading.series, stop)
    cast = Cast.of(revealed)

    // Finding the ties is slow, and a merge doesn't need them.
    needs_ties = denials.any(denial => denial.denied is :relationship(_))
    ties = if needs_ties { Ties.of(revealed, cast) } else { none }
    for denial in denials {
      found = match denial.denied {
        :relationship(relation) => ties?.evidence_for(relation, denial.chapter, lines)
        :merge(alias, main) => evidence_of_merge(cast, alias, main)
      }

      evidence = found else continue
      by_line[denial.line] = denial.warning(stop, evidence)
    }
  }

  by_line.values()
}

// The line of each fact, in reading order. Every guide reveals the first so many of them, so a
// revealed fact has the same position here.
fn fact_lines(reading: Reading) -> List<Int> {
  positions = List.filled_by(reading.sources.size, position => position)
  in_reading_order(positions, position => reading.series.facts[position].chapter)
    .map(position => reading.sources[position].line)
}

// The verdict that the stop's guide goes by for this fact, if that's a denial.
fn Denial.at(stop: Stop, fact: Fact, source: Source) -> Denial? {
  label = try source.label
  denied: Denied = match fact.statement {
    :relationship(relation) => :relationship(relation)
    :merge(alias, main) => :merge(alias, main)
    :introduction(_, _) | :note(_, _) | :death(_, _) | :description(_, _) | :rule(_) => return none
  }

  known = known_verdicts(fact, stop)
  verdict = try deciding_verdict(known)
  if verdict.ruling is :right { return none }

  // If she wrote the very same verdict twice, the warning goes on the lower line.
  at = fact.verdicts.find_last_where(it => it == verdict) else panic("it's one of the fact's")
  Denial {
    line: source.verdict_lines[at],
    label,
    ruling: verdict.ruling,
    chapter: verdict.chapter,
    denied,
  }
}

fn Denial.warning(self, stop: Stop, evidence: Evidence) -> Remark {
  status = if @ruling is :ended { "has ended" } else { "is marked wrong" }
  conflict = match evidence {
    :leftover(line) => "goes by line {line}"
    :inference(sentence) => "works out that {sentence}"
    :one_entry(alias, main) => "has {alias} and {main} as one entry"
  }

  Remark { line: @line, message: "#{@label} {status}, but {stop.folder_name()} still {conflict}" }
}

// A name always has the same entry as itself, so that needs no other merge.
fn evidence_of_merge(cast: Cast, alias: Mention, main: Mention) -> Evidence? {
  (a, b) = (cast.id_of(alias), cast.id_of(main))
  if a == b or cast.entry_of(a) != cast.entry_of(b) { return none }
  :one_entry(cast.names[a].text, cast.names[b].text)
}

// A phrase's key and two entries.
type Tie = (Text, NameId, NameId)

// The relationships that one guide stands by.
type Ties {
  revealed: read Revealed,
  cast: read Cast,
  inferences: List<Inference>,
  stated: Map<Tie, Size> = Map(),    // the first current fact that says or implies each
  inferred: Map<Tie, Size> = Map(),  // positions in `inferences`
}

fn Ties.of(revealed: Revealed, cast: Cast) -> Ties {
  proved require cast.facts == revealed.facts

  var ties = Ties { revealed, cast, inferences: infer(revealed, cast) }
  for position, fact in revealed.facts {
    if fact.statement is :relationship(relation) and fact.is_current() {
      for tie in ties_said_by(relation, cast) { _ = ties.stated.get_or_insert(tie, position) }
    }
  }

  for position, inference in ties.inferences {
    Relation { from, phrase, to } = inference.relation
    ties.inferred[(phrase.key, from, to)] = position
  }

  ties
}

fn Ties.evidence_for(
  self,
  relation: Relation<Mention>,
  denied_in: Chapter,
  lines: [Int],
) -> Evidence? {
  denied = ties_said_by(relation, @cast)

  // A line from the verdict's chapter or later is her correction, or a remarriage.
  if denied.filter_map(tie => @stated.get(tie)).min() is some(first)
      and @revealed.facts[first].chapter < denied_in {
    return :leftover(lines[first])
  }

  first = try denied.filter_map(tie => @inferred.get(tie)).min()
  Relation { from, phrase, to } = @inferences[first].relation
  :inference("{@cast.names[from].text}{phrase.text}{@cast.names[to].text}")
}

fn ties_said_by(relation: Relation<Mention>, cast: Cast) -> List<Tie> {
  (from, to) = (cast.entry_for(relation.from), cast.entry_for(relation.to))
  var ties: List<Tie> = [(relation.phrase.key, from, to)]
  for words in family.rewordings(relation.phrase.key) {
    (first, second) = words.ends(from, to)
    ties.push((words.key, first, second))
  }

  ties
}
