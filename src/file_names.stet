// Gives each entry's page a file name of its own.
import text_search

// This is well inside every file system's limit, and leaves room for the folders above it.
const max_stem_bytes = 60

// The first to be met gets the plain name, so a number never hints at a namesake who's yet to come.
// A stem has no underscore, so a numbered name can't be another's plain one.
pub fn unused_file_name(name: Str, edit stem_counts: Map<Text, Int>) -> Text {
  proved require every _, count in stem_counts { count >= 0 }

  claim every _, count in stem_counts { count >= 0 }
  claim result != "index.html" and result != "chapters.html"
  claim is_taken(result, stem_counts) and not is_taken(result, old stem_counts)
  claim every other: Text {
    if is_taken(other, old stem_counts) { is_taken(other, stem_counts) }
  }

  stem = file_stem(name)
  edit count = stem_counts.get_or_insert(stem, 0)
  count += 1

  // The name that's returned reads back as just this stem and this count.
  prove not stem.has('_')
  if count == 1 and not is_reserved(stem) { "{stem}.html" } else { "{stem}_{count}.html" }
}

// Whether the name is one that these counts have already given out.
pub spec fn is_taken(file_name: [u8], stem_counts: Map<Text, Int>) -> Bool {
  any stem, count in stem_counts {
    not stem.has('_') and any number in 1..=count { is_numbered(file_name, stem, number) }
  }
}

spec fn is_numbered(file_name: [u8], stem: [u8], number: Int) -> Bool {
  file_name == stem + "_" + signed_decimal(number) + ".html"
    or (number == 1 and file_name == stem + ".html")
}

proof fn numbering_is_unique(file_name: [u8], a: [u8], m: Int, b: [u8], n: Int) {
  about is_numbered(file_name, a, m), is_numbered(file_name, b, n)

  require not a.has('_'), not b.has('_'), is_numbered(file_name, a, m), is_numbered(file_name, b, n)

  claim a == b and m == n
}

// Uses only a to z, digits and hyphens, which every file system and web server treats alike.
fn file_stem(name: Str) -> Text {
  claim every byte in result.bytes { byte is 'a'..='z' | '0'..='9' | '-' }

  var stem = ""
  for byte in text_search.fold(name).bytes {
    if byte is 'a'..='z' | '0'..='9' {
      stem.push(byte)
    } else if not stem.is_empty() and not stem.ends_with("-") {
      stem.push('-')
    }
  }

  short = stem.first_bytes(max_stem_bytes).trim_suffix("-")
  if short.is_empty() { "entry" } else { short }
}

// Windows keeps some names for devices, and a guide has pages of its own.
fn is_reserved(stem: Str) -> Bool {
  stem is "index" | "chapters" | "con" | "prn" | "aux" | "nul"
    or (stem.size == 4 and stem[..3] is "com" | "lpt" and stem[3].is_digit())
}
