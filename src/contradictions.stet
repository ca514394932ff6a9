// Finds the guides that work out something which they also strike out, or say has ended. That's
// only worth a warning, since the inference may be right.
import ./cast { Cast }
import ./chapters { Chapter, Stop }
import ./family
import ./identities { NameId }
import ./inference { infer }
import ./revealed { Revealed }
import ./series { Mention, Relation, Ruling, Series }

// A `wrong` or `ended` line about a relationship. `overruled_in` is the chapter of the next verdict
// on it.
pub data Denial {
  line: Int,
  label: Text,
  ruling: Ruling,
  relation: Relation<Mention>,
  chapter: Chapter,
  overruled_in: Chapter?,
}

// `sentence` is the inference, as the guide for `stop` words it.
pub data Contradiction { denial: Denial, stop: Stop, sentence: Text }

// A phrase's key and two entries.
type Tie = (Text, NameId, NameId)

// For each denial, the first guide that contradicts it, if any, and that guide's first inference to
// do so.
pub fn contradictions_in(series: Series, denials: [Denial]) -> List<Contradiction> {
  var by_line = Map<Int, Contradiction>()
  for stop in series.stops {
    deciding = denials.filter(denial => denial.decides_at(stop) and not by_line.has(denial.line))
    if deciding.is_empty() { continue }

    revealed = Revealed.at(series, stop)
    cast = Cast.of(revealed)
    inferences = infer(revealed, cast)
    var positions = Map<Tie, Size>()
    for position, inference in inferences {
      Relation { from, phrase, to } = inference.relation
      positions[(phrase.key, from, to)] = position
    }

    for denial in deciding {
      first = ties_said_by(denial.relation, cast).filter_map(tie => positions.get(tie)).min()
        else continue
      Relation { from, phrase, to } = inferences[first].relation
      sentence = "{cast.names[from].text}{phrase.text}{cast.names[to].text}"
      by_line[denial.line] = Contradiction { denial, stop, sentence }
    }
  }

  by_line.values()
}

fn Denial.decides_at(self, stop: Stop) -> Bool {
  stop.has_read(@chapter) and not (@overruled_in is some(next) and stop.has_read(next))
}

fn ties_said_by(relation: Relation<Mention>, cast: Cast) -> List<Tie> {
  (from, to) = (cast.entry_for(relation.from), cast.entry_for(relation.to))
  var ties: List<Tie> = [(relation.phrase.key, from, to)]
  for words in family.rewordings(relation.phrase.key) {
    ties.push((words.forward, from, to))
    if words.backward is some(key) { ties.push((key, to, from)) }
  }

  ties
}
