// Finds the flats in a street line or a unit.
import ./labels { after_label, is_label, label_start, means_no_unit, unit_label, written_end }
import ./words { Parts, Word, has_number }

// - `flat`: a word such as "flat" and its label.
// - `flat_before_area`: the same, but only if the line's first number is the label of the area
//   after it, as in "Flat B Wing 12". In "Flat B Wing 12 MG Road" that's the house number.
// - `bare_label`: a # that gives a label and nothing else, as in "12 MG Road #4B".
// - `doubtful`: it looks like one of those, but may be part of the building's address.
// - `placeholder`: it says that there's no flat, as "Room N/A" does.
pub type Meaning = flat | flat_before_area | bare_label | doubtful | placeholder

// A phrase such as "Flat No. 4B".
pub data Phrase { label: Text, words: List<Word> }

// What was found in a street line or a unit: what its phrases mean, those that were taken out, and
// the words that are left.
pub data Scan { meanings: List<Meaning> = [], phrases: List<Phrase> = [], rest: List<Word> = [] }

pub fn Scan.has(self, meaning: Meaning) -> Bool { @meanings.has(meaning) }

pub fn Scan.labels(self) -> List<Text> {
  var labels = List<Text>()
  for phrase in @phrases { labels.push_unique(phrase.label) }
  labels
}

pub type Doubtful = keep | take_out

pub fn scan(parts: Parts, doubtful: Doubtful) -> Scan {
  var line = Scan {}
  for part in parts {
    var at = 0
    while at < part.size {
      (phrase, meaning) = phrase_at(part, at, line.rest) else {
        line.rest.push(part[at])
        at += 1
        continue
      }

      at += phrase.words.size
      line.meanings.push_unique(meaning)
      if meaning is :doubtful and doubtful is :keep {
        line.rest.extend(phrase.words)
      } else if meaning is not :placeholder and not line.phrases.any(it => it.repeats(phrase)) {
        line.phrases.push(phrase)
      }
    }
  }

  line
}

fn phrase_at(part: [Word], start: Size, earlier: [Word]) -> (Phrase, Meaning)? {
  first = try label_start(part, start, earlier)
  if not part[first].can_be_label() { return none }  // as in "Flat Iron Road"

  end = written_end(part, first)
  label = unit_label(part[start..end])
  is_last = end == part.size
  meaning: Meaning = if means_no_unit(label) {
    :placeholder
  } else if part[start].kind is :hash {
    is_bare = is_last and is_label(part[start..]) and ends_with_street(earlier)
    if is_bare { :bare_label } else { :doubtful }
  } else {
    meaning_of_flat_word(part, start, is_last, earlier)
  }

  (Phrase { label, words: copy part[start..end] }, meaning)
}

// "Apt 4" and "#4" repeat "Flat 4", but "Room 4" may be a room in it.
pub fn Phrase.repeats(self, other: Phrase) -> Bool {
  if @label != other.label { return false }
  (one, two) = (@words[0], other.words[0])
  not one.announces_unit() or not two.announces_unit() or one.is_room() == two.is_room()
}

// ## Whether a phrase is a flat
//
// A block or a hostel can be called anything, so only these forms are taken for one home.

// Whether the word for a flat at `start` really gives one. `is_last` is true if nothing but its
// label follows it in the part.
fn meaning_of_flat_word(part: [Word], start: Size, is_last: Bool, earlier: [Word]) -> Meaning {
  after = after_label(part[start + 1..]) else return :doubtful

  // In "Flat A Wing", the label is the wing's.
  if begins_with_unlabeled_area(after) { return :doubtful }
  is_before_area = begins_with_numbered_area(after) and not has_number(earlier)
  flat: Meaning = if is_before_area { :flat_before_area } else { :flat }
  if start == 0 { return flat }

  // After a name, as in "Lotus Apartment 12 MG Road", the word may end that name, and the label be
  // the house number or the street's initial.
  can_be_building = part[start].can_end_building()
  follows_place = ends_with_street(earlier) or ends_with_labeled_area(part[..start])
  is_sure = if can_be_building { follows_place and is_last } else { follows_place or is_last }
  if is_sure { flat } else { :doubtful }
}

// As in "Block B2" and "2nd Floor".
fn ends_with_labeled_area(words: [Word]) -> Bool {
  at = words.find_last_where(word => not word.can_be_label() and not word.is_filler())
    else return false
  words[at].is_shared_area() and (words[at].text == "floor" or is_label(words[at + 1..]))
}

// In "Block B Wing", the label is the wing's, so the block has none.
fn begins_with_unlabeled_area(words: [Word]) -> Bool {
  var rest = words
  while rest.first()?.is_shared_area() == true { rest = after_label(rest[1..]) else return true }
  false
}

// As in "Wing 12", "Wing No. 12" and "Block B Wing 12".
fn begins_with_numbered_area(words: [Word]) -> Bool {
  if words.first()?.is_shared_area() != true { return false }
  at = words.find_where(word => word.kind is :number) else return false
  words[..at].last_where(word => not word.is_filler())?.is_shared_area() == true
}

// It may be in "Wing 12 MG Road", but not in "Wing 2, 12 MG Road" or "Wing 2 Floor 3".
pub fn first_number_may_be_house(street: [Word]) -> Bool {
  parts = street.filter(word => not word.is_filler())
  at = parts.find_where(word => word.kind is :number) else return false
  after = after_label(parts[at..]) else return false
  next = after.first() else return false
  not next.is_shared_area() and (next.kind is not :number or after_label(after) is none)
}

// A house number and a street, as in "12 MG Road". After "4th Cross Road" or "Hostel 4", the house
// number may be still to come.
fn ends_with_street(words: [Word]) -> Bool {
  words.last()?.ends_street() == true
    and words.find_last_where(word => word.kind is :number) is some(at)
    and after_label(words[at..]) is not none
}
