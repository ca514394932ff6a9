// Warns that "[Aldous] is the [Courier]" doesn't merge the two. She may have meant it to, or meant
// a title that can pass to someone else.
import ../series { Mention, Relation }
import ../series_file { Reading, Remark }
import ../syntax { bracketed, key_of }

pub fn warnings(reading: Reading) -> List<Remark> {
  var names = Map<Text, Text>(), remarks = List<Remark>()
  for fact in reading.series.facts {
    if fact.statement is :introduction(name, _) { names[name.key] = name.own_text() }
  }

  for position, fact in reading.series.facts {
    :relationship(Relation { from, phrase, to }) = fact.statement else continue
    if key_of(phrase.text) is not "is the" | "is really the" { continue }

    // Readers see the wording, so it mustn't be a handle such as "second Tom".
    main = Mention { ..to, wording: "the {to.wording else names[to.key]}" }
    merge = "{bracketed(from)} is {bracketed(main)}"
    message = "this doesn't merge the two. To merge them, write {merge}"
    remarks.push(Remark { line: reading.sources[position].line, message })
  }

  remarks
}
