// Counts a flat once if both the street line and the unit give it. This is done for three purposes,
// which need more or less evidence that two flats are the same:
// - `home_words` is for a layout, which can confirm a family. It needs the same label, and it tells
//   a room from a flat, since "Room 4" may be in "Flat 4".
// - `home_label` is for a location, which can only link. The same label is enough.
// - `without_repeats` is for one more reading, which can only add a link. The label may be anywhere
//   in the unit, with nothing to say that it's a flat's.
import ./flats { Scan, Phrase }
import ./labels { can_end_label, is_label, label_start, unit_label }
import ./words { Parts, Word }

// The street line's flats and then the unit, leaving out what's said twice. `in_unit` has the flats
// that were found in the unit.
fn counted_once<T>(
  take in_street: List<T>,
  take unit: T,
  in_unit: [T],
  are_same: fn(T, T) -> Bool,
) -> List<T> {
  if in_street.any(flat => are_same(flat, unit)) { return in_street }
  in_street.retain(flat => not in_unit.any(it => are_same(it, flat)))
  in_street.push(unit)
  in_street
}

// The words that say which home it is. A bare label is written as a flat.
pub fn home_words(street: Scan, unit: [Word], in_unit: [Phrase]) -> List<Word> {
  var phrases = copy street.phrases
  if not unit.is_empty() {
    whole = Phrase { label: unit_label(unit), words: copy unit }
    phrases = counted_once(phrases, whole, in_unit, (a, b) => a.repeats(b))
  }

  flat = Word { text: "flat", kind: :letters, spacing: :comma }
  phrases.flat_map(it => if is_label(it.words) { [flat] + it.words } else { it.words })
}

// The labels that say which home it is, as one text.
pub fn home_label(street: Scan, unit: Text, in_unit: [Text]) -> Text {
  in_street = street.labels()
  joined = in_street.join(" ")

  // With only labels to go by, the unit "2/1" repeats all of "Flat 2, Room 1".
  if unit.is_empty() or unit == joined { return joined }
  counted_once(in_street, unit, in_unit, (a, b) => a == b).join(" ")
}

// ## A flat that the unit doesn't mark
//
// No flat is found in a unit such as "A Wing 101", so `counted_once` has nothing to compare. This
// looks there for the label that the street line gives, and drops the flat from the street line.

// Returns the street line without the flats that may be the unit's, or none if it has no such flat.
pub fn without_repeats(street: Parts, unit: Parts) -> Parts? {
  var rest = Parts(), earlier = List<Word>(), has_repeat = false
  for part in street {
    var at = 0
    begins = earlier.size
    while at < part.size {
      if repeat_end(part, at, earlier, unit) is some(end) {
        at = end
        has_repeat = true
      } else {
        earlier.push(part[at])
        at += 1
      }
    }

    rest.push(copy earlier[begins..])
  }

  if has_repeat { rest } else { none }
}

// If a flat is announced at `start`, returns the end of its longest label that the unit has too.
// Since the unit vouches for it, this can be a label that isn't otherwise read whole, as "GF1" and
// "4 B" aren't.
fn repeat_end(part: [Word], start: Size, earlier: [Word], unit: Parts) -> Int? {
  first = try label_start(part, start, earlier)
  var longest: Int? = none
  for given in unit {
    for at in 0..given.size {
      for size in 1..=min(part.size - first, given.size - at) {
        word = part[first + size - 1]
        if word.text != given[at + size - 1].text { break }

        // Stopping at the next flat keeps a line such as "#1#1#1" from being reread for each.
        if word.announces_unit() or word.kind is :hash { break }
        if size > 1 and not word.can_be_label() and not word.is_attached() { break }

        end = first + size
        if end > (longest else first)
            and can_end_label(part[end..], earlier)
            and can_be_flat(given, at, at + size) {
          longest = end
        }
      }
    }
  }

  longest
}

// Whether these words of a unit's part can be its flat, which the 4 of "4B", "Block 4" or "4 Floor"
// can't.
fn can_be_flat(part: [Word], start: Int, end: Int) -> Bool {
  if part[start].is_attached() and part[start - 1].can_be_label() { return false }
  if part.get(end)?.is_attached() == true { return false }

  // as in "Block A-101"
  if part[start + 1..end].any(word => not word.is_attached()) { return true }
  if part[..start].any(word => word.announces_unit()) { return true }
  not is_lone_area(part[..start]) and not is_lone_area(part[end..])
}

fn is_lone_area(words: [Word]) -> Bool {
  words.count(word => not word.is_filler()) == 1 and words.any(word => word.is_shared_area())
}
