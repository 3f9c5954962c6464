// Reduces a recipient's name to a form in which its usual spellings compare equal.
import unicode
import ./words { words_of }

// `full` has the name's words in sorted order, and `family` is its last word.
pub data Name { full: Text, family: Text }

const titles: List<Text> = ["mr", "mrs", "ms", "miss", "dr", "shri", "smt", "jr", "sr"]

pub fn name_of(recipient: Str) -> Name {
  // `words_of` keeps a #, since it can announce a flat. In a name it's only punctuation.
  parts =
    words_of(recipient).map(word => word.text).filter(text => text != "#" and not titles.has(text))
  Name { full: parts.sorted().join(" "), family: parts.last() else "" }
}

// Whether more than a name may be written, as in "Ann Rao, Acme Ltd" or "Bo Shah c/o Warden". The
// last word then needn't be a family name.
pub fn has_addition(recipient: Str) -> Bool {
  text = unicode.nfkc(recipient).lower_ascii()
  text.bytes.any(b => b is ',' | '(' | ')') or text.contains("c/o")
}

// Whether a word is left once the titles are dropped. A run of signs, such as "##", isn't one.
pub fn has_name(recipient: Str) -> Bool {
  claim if result { not name_of(recipient).full.is_empty() }

  name_of(recipient).full.bytes.any(b => b is not '#' | ' ')
}
