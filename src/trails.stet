// Decides when two names mean the same trail. Each slab's is typed separately, and a slip that
// nobody can see mustn't leave a slab open when its trail is closed.
import unicode

// Whether two names have the same words, whatever their capitals and the spaces between them.
pub spec fn has_same_words(a: Str, b: Str) -> Bool {
  unicode.words(unicode.name_key(a)).join(" ") == unicode.words(unicode.name_key(b)).join(" ")
}

pub fn is_same(a: Str, b: Str) -> Bool {
  claim if has_same_words(a, b) { result }

  appearance(plain_words(a)) == appearance(plain_words(b))
}

pub fn is_among(names: [Text], trail: Str) -> Bool { names.any(name => is_same(name, trail)) }

// In lower case, with one space between words.
fn plain_words(name: Str) -> Text { unicode.words(unicode.name_key(name)).join(" ") }

// Drops what another keyboard, or pasting from a document or a map, brings along: invisible
// characters, ligatures, wide letters, styles of punctuation and the spaces around it.
fn appearance(name: Str) -> Text {
  var visible = ""

  // The accent key's mark has to go first, since NFKC would split it into a space and an accent.
  for char in unicode.nfkc(name.replace("´", "'")).chars {
    if unicode.is_default_ignorable(char) { continue }
    plain = plain_mark(char)
    visible.add(if unicode.is_punctuation_or_symbol(plain) { " {plain} " } else { "{plain}" })
  }

  // Two hyphens stand for a dash. Turkish pairs I with ı and İ with i, so those are all one letter.
  plain_words(visible).replace("- -", "-").replace("ı", "i").replace("i\u{307}", "i")
}

fn plain_mark(char: Char) -> Char {
  match char {
    _ if unicode.category(char) == :dash_punctuation => '-'
    '−' | '⁃' => '-'
    '‘' | '’' | '‛' | 'ʼ' | 'ʻ' | 'ʹ' | '′' | '`' => '\''
    '“' | '”' | '„' => '"'
    else => char
  }
}
