// Decides when two names mean the same trail. Each slab's is typed separately, and a slip that
// nobody can see mustn't leave a slab open when its trail is closed.
import unicode

// Whether two names have the same words, whatever their capitals and the spaces between them.
pub spec fn has_same_words(a: Str, b: Str) -> Bool {
  unicode.words(unicode.name_key(a)).join(" ") == unicode.words(unicode.name_key(b)).join(" ")
}

pub fn is_same(a: Str, b: Str) -> Bool {
  claim if has_same_words(a, b) { result }

  appearance(plain_words(a)) == appearance(plain_words(b))
}

pub fn is_among(names: [Text], trail: Str) -> Bool { names.any(name => is_same(name, trail)) }

// In lower case, with one space between words.
fn plain_words(name: Str) -> Text { unicode.words(unicode.name_key(name)).join(" ") }

// Drops what pasting from a document or a map brings along: invisible characters, ligatures, wide
// letters, curly apostrophes and long dashes.
fn appearance(name: Str) -> Text {
  var visible = ""
  for char in unicode.nfkc(name).chars {
    match char {
      _ if unicode.is_default_ignorable(char) => {}
      _ if unicode.category(char) == :dash_punctuation => visible.push('-')
      '‘' | '’' | 'ʼ' => visible.push('\'')
      else => visible.push_char(char)
    }
  }

  plain_words(visible)
}
