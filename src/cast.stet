// The names that a reader has met: their entries, their files and their order in the index.
import text_search
import unicode
import ./identities { Join, NameId, main_names }
import ./revealed { Revealed }
import ./series { Fact, Mention }

// `introduction` is the position of its `meet` line among the revealed facts.
pub data Name { text: Text, file_name: Text, introduction: Size }

// The names are in the order that the reader met them. An entry has the id of its main name.
pub type Cast {
  pub readonly names: List<Name>,
  ids: Map<Text, NameId>,
  mains: List<NameId>,
  joins_by_name: List<List<Join>>,
}

pub fn Cast.of(revealed: Revealed) -> Cast {
  var names = List<Name>(), ids = Map<Text, NameId>(), stem_counts = Map<Text, Int>()
  for position, fact in revealed.facts {
    :introduction(mention, _) = fact.statement else continue
    text = mention.own_text()
    ids[mention.key] = names.size
    file_name = unused_file_name(text, edit stem_counts)
    names.push(Name { text, file_name, introduction: position })
  }

  joins = joins_in(revealed.facts, ids)
  var joins_by_name = List.filled(names.size, List<Join>())
  for join in joins {
    for id in [join.alias, join.main] { joins_by_name[id].push(join) }
  }

  mains = main_names(names.size, joins)
  Cast { names, ids, mains, joins_by_name }
}

fn joins_in(facts: [Fact], ids: Map<Text, NameId>) -> List<Join> {
  // Each join is an identity that the reader has been told and still believes, and none is missed.
  claim every join in result {
    join.fact < facts.size and is_stated(join, facts[join.fact], ids)
  }

  claim every position, fact in facts {
    if fact.statement is :identity(_, _) and fact.is_believed() {
      any join in result { join.fact == position }
    }
  }

  var joins = List<Join>()
  for position, fact in facts {
    if fact.statement is :identity(alias, main) and fact.is_believed() {
      joins.push(Join { alias: look_up(ids, alias), main: look_up(ids, main), fact: position })
    }
  }

  joins
}

spec fn is_stated(join: Join, fact: Fact, ids: Map<Text, NameId>) -> Bool {
  :identity(alias, main) = fact.statement else return false
  fact.is_believed() and ids.get(alias.key) == join.alias and ids.get(main.key) == join.main
}

fn look_up(ids: Map<Text, NameId>, mention: Mention) -> NameId {
  ids.get(mention.key) else panic("series_file refuses a name that's used before it's met")
}

pub fn Cast.id_of(self, mention: Mention) -> NameId { look_up(@ids, mention) }

pub fn Cast.entry_of(self, id: NameId) -> NameId { @mains[id] }

pub fn Cast.entry_for(self, mention: Mention) -> NameId { @entry_of(@id_of(mention)) }

// The fewest revealed facts that show two names to be one person.
pub fn Cast.facts_joining(self, start: NameId, goal: NameId) -> List<Size> {
  require @entry_of(start) == @entry_of(goal)

  if start == goal { return [] }
  var routes = Map<NameId, List<Size>>.of_pairs([(start, [])]), waiting = Deque<NameId>()
  waiting.push_back(start)
  loop {
    name = waiting.pop_front() else panic("the names in an entry are joined")
    if name == goal { return routes[name] }
    for join in @joins_by_name[name] {
      other = if join.alias == name { join.main } else { join.alias }
      if routes.has(other) { continue }
      routes[other] = routes[name] + [join.fact]
      waiting.push_back(other)
    }
  }
}

// What a guide prints for a mention. A name reads as it did when it was met.
pub fn Cast.wording_of(self, mention: Mention) -> Text {
  mention.wording else @names[@id_of(mention)].text
}

pub fn Cast.in_index_order(self) -> List<NameId> {
  keys = @names.map(name => index_key(name.text))
  List.filled_by(@names.size, id => NameId(id)).sorted_by(id => keys[id][..])
}

// An index ignores case, accents, opening punctuation and a leading "The".
pub fn index_key(name: Str) -> Text {
  folded = text_search.fold(name)
  (_, rest) = unicode.split_prefix_where(folded, unicode.is_punctuation_or_symbol)
  rest.trim_prefix("the ")
}

// This is well inside every file system's limit, and leaves room for the folders above it.
const max_stem_bytes = 60

// The first to be met gets the plain name, so a number never hints at a namesake who's yet to come.
// A stem has no underscore, so a numbered name can't be another's plain one.
fn unused_file_name(name: Str, edit stem_counts: Map<Text, Int>) -> Text {
  stem = file_stem(name)
  edit count = stem_counts.get_or_insert(stem, 0)
  count += 1
  if count == 1 and not is_reserved(stem) { "{stem}.html" } else { "{stem}_{count}.html" }
}

// Uses only a to z, digits and hyphens, which every file system and web server treats alike.
fn file_stem(name: Str) -> Text {
  var stem = ""
  for byte in text_search.fold(name).bytes {
    if byte is 'a'..='z' | '0'..='9' {
      stem.push(byte)
    } else if not stem.is_empty() and not stem.ends_with("-") {
      stem.push('-')
    }
  }

  short = stem.first_bytes(max_stem_bytes).trim_suffix("-")
  if short.is_empty() { "entry" } else { short }
}

// Windows keeps some names for devices, and a guide has pages of its own.
fn is_reserved(stem: Str) -> Bool {
  stem is "index" | "chapters" | "con" | "prn" | "aux" | "nul"
    or (stem.size == 4 and stem[..3] is "com" | "lpt" and stem[3].is_digit())
}
