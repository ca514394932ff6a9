// Where a name goes in the index.
import text_search
import unicode
import ./cast { Name, NameId }

pub fn in_index_order(names: [Name]) -> List<NameId> {
  keys = names.map(name => index_key(name.text))
  List.filled_by(names.size, id => NameId(id)).sorted_by(id => keys[id][..])
}

// The heading that the name is listed under.
pub fn initial(name: Str) -> Text {
  first = index_key(name).char_list().first() else return "#"
  if unicode.is_letter(first) { "{unicode.upper_char(first)}" } else { "#" }
}

// An index ignores case, accents, opening punctuation and a leading "The".
fn index_key(name: Str) -> Text {
  folded = text_search.fold(name)
  without_opening_marks(without_opening_marks(folded).trim_prefix("the "))
}

fn without_opening_marks(text: Str) -> Str {
  unicode.split_prefix_where(text, unicode.is_punctuation_or_symbol).1
}
