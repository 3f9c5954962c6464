// Reads a label, such as the "4B" of "Flat No. 4B".
import ./words { Word, has_number }

pub fn unit_label(words: [Word]) -> Text {
  words
    .filter(word => not word.is_filler() and not word.announces_unit())
    .map(word => word.text)
    .join(" ")
}

// People type these into a field that doesn't apply to them.
pub fn means_no_unit(label: Str) -> Bool {
  label is "" | "0" | "na" | "n a" | "nil" | "none" | "null" | "not applicable"
}

// If a unit is announced at `start`, returns where its label would begin. `part` has no commas, and
// `earlier` is the rest of the line so far. A # only announces a unit after a number, since
// "#12 MG Road" is a house.
pub fn label_start(part: [Word], start: Size, earlier: [Word]) -> Int? {
  is_sign = part[start].kind is :hash and has_number(earlier)
  if not is_sign and not part[start].announces_unit() { return none }
  start + 1 + (try part[start + 1..].find_where(word => not word.is_filler()))
}

// One letter, or numbers with or without single letters beside them: B, 12, 4B or A-101.
pub fn is_label(phrase: [Word]) -> Bool {
  parts = phrase.filter(word => not word.is_filler())
  for at, word in parts {
    is_by_number = has_number(parts[max(at - 1, 0)..min(at + 2, parts.size)])
    if not word.can_be_label() or (parts.size > 1 and not is_by_number) { return false }
  }

  not parts.is_empty()
}

// ## Where a label ends
//
// Nothing marks the end, so each of three questions gets the answer that's safest for it:
// - `written_end`: how much should be taken out of a street line? This takes all that's written as
//   one, so that no piece of it passes for the house number or the street's name.
// - `after_label`: is it really a label, and whose? This can confirm a family, so it's strict, and
//   stops in time for its caller to see the "Wing" of "Flat B-Wing".
// - `can_end_label`: may it end here, where the unit's label does? This can only add a link, so it
//   allows an end that the others don't.

// As the B of "4B", "4-B" and "4/B" is.
fn is_joined_piece(next: Word) -> Bool { next.is_joined() and next.can_be_label() }

// As the B of "Apt 4 B" is. With more after it, it could be a street's initial. `rest` goes up to
// the next comma.
fn is_last_piece(rest: [Word]) -> Bool { rest.size == 1 and rest[0].can_be_label() }

// The end of what's written as a label from `first` on, even if it isn't one, as "2nd" isn't.
pub fn written_end(part: [Word], first: Int) -> Int {
  var end = first + 1
  while end < part.size and part[end].is_joined() { end += 1 }
  if is_last_piece(part[end..]) { end + 1 } else { end }
}

// If the words begin with a label, returns those after it. "2nd" and "P.G." don't begin with one.
pub fn after_label(words: [Word]) -> [Word]? {
  first = try words.find_where(word => not word.is_filler())
  var end = first + 1
  while words.get(end) is some(next) and is_joined_piece(next) { end += 1 }
  if words.get(end) is some(next) and next.is_attached() and not next.is_filler() { return none }
  if is_label(words[..end]) { words[end..] } else { none }
}

// "Flat A" isn't all of "Flat A-101", but in "Flat 4B/12 MG Road" the house number may follow.
pub fn can_end_label(after: [Word], earlier: [Word]) -> Bool {
  next = after.first() else return true
  if next.is_attached() { return false }
  may_go_on = is_joined_piece(next) or is_last_piece(after)
  not may_go_on or (next.kind is :number and not has_number(earlier))
}
