// Reads a label, such as the "4B" of "Flat No. 4B".
import ./words { Word, has_number }

pub fn unit_label(words: [Word]) -> Text {
  words
    .filter(word => not word.is_filler() and not word.announces_unit())
    .map(word => word.text)
    .join(" ")
}

// People type these into a field that doesn't apply to them.
pub fn means_no_unit(label: Str) -> Bool {
  label is "" | "0" | "na" | "n a" | "nil" | "none" | "null" | "not applicable"
}

// If a unit is announced at `start`, returns where its label would begin. `part` has no commas, and
// `earlier` is the rest of the line so far. A # only announces a unit after a number, since
// "#12 MG Road" is a house.
pub fn label_start(part: [Word], start: Size, earlier: [Word]) -> Int? {
  is_sign = part[start].kind is :hash and has_number(earlier)
  if not is_sign and not part[start].announces_unit() { return none }
  start + 1 + (try part[start + 1..].find_where(word => not word.is_filler()))
}

// One letter, or numbers with or without single letters beside them: B, 12, 4B or A-101.
pub fn is_label(phrase: [Word]) -> Bool {
  parts = phrase.filter(word => not word.is_filler())
  for at, word in parts {
    is_by_number = has_number(parts[max(at - 1, 0)..min(at + 2, parts.size)])
    if not word.can_be_label() or (parts.size > 1 and not is_by_number) { return false }
  }

  not parts.is_empty()
}

// If the words begin with a label, returns those after it. "2nd" and "P.G." don't begin with one.
pub fn after_label(words: [Word]) -> [Word]? {
  first = try words.find_where(word => not word.is_filler())
  var end = first + 1
  while words.get(end) is some(next) and next.is_joined() and next.can_be_label() { end += 1 }
  if words.get(end) is some(next) and next.is_attached() and not next.is_filler() { return none }
  if is_label(words[..end]) { words[end..] } else { none }
}
