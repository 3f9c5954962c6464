// A location drops all that it can, so that it links as many spellings as it can. Several homes can
// have one location, as "Block 2A, Flat 1" and "Block 2, Flat A1" do. A layout keeps the rest.
import ./words { Kind, Word, abbreviation, flat_word }

// How two words belong together. In "12A/3 MG", 12 and A are `joined`, A and 3 are `divided`, and 3
// and MG are `parted`. A space, as in "12 A Main Road", often leaves it `unclear`.
type Tie = joined | divided | parted | unclear

// - `unit`: the unit's words, with those that say what its labels are, as in "flat 2 room 1".
// - `ties`: the ties before and after each number, in the street line and then in the unit.
// - `offsets`: how far into the street's letters each of its numbers comes. It's none for a house
//   number that can come anywhere, as in "MG Road 12".
pub type Layout { unit: Text, ties: List<Tie>, offsets: List<Int?> }

pub fn Layout.new(street: [Word], home: [Word]) -> Layout {
  Layout {
    unit: unit_text(home),
    ties: ties_in(street) + ties_in(home),
    offsets: offsets_in(street),
  }
}

// Whether two addresses with one location can be one home. This isn't transitive: "12 A Main Road"
// agrees with both "12A Main Road" and "12, A Main Road".
pub fn Layout.agrees_with(self, other: Layout) -> Bool {
  @unit == other.unit
    and match_up(@ties, other.ties, (a, b) => a == b or a is :unclear or b is :unclear)
    and match_up(@offsets, other.offsets, (a, b) => a == b or a is none or b is none)
}

fn match_up<T>(these: [T], those: [T], fit: fn(T, T) -> Bool) -> Bool {
  if these.size != those.size { return false }
  for at, each in these {
    if not fit(each, those[at]) { return false }
  }

  true
}

// A word for a flat only matters beside another, so "Room 4" is "Flat 4", and "Apt 2, Room 1" is
// "Flat 2, Room 1".
fn unit_text(home: [Word]) -> Text {
  parts = home.filter(word => not word.is_filler())
  var kept = List<Word>()
  for at, word in parts {
    // With no label, "Apartment" only ends the building's name.
    if not word.can_end_building() or parts.get(at + 1)?.can_be_label() == true { kept.push(word) }
  }

  (flats, rooms) = (kept.count(it => it.announces_unit()), kept.count(it => it.is_room()))
  texts: List<Text> = kept.map(word => {
    kind = flat_word(word.text) else return word.text
    if flats == 1 or (flats - rooms == 1 and not word.is_room()) { "flat" } else { kind }
  })

  texts.join(" ")
}

fn ties_in(words: [Word]) -> List<Tie> {
  var ties = List<Tie>()
  for at, word in words {
    if word.kind is :number {
      ties.extend([tie_before(words, at), tie_before(words, at + 1)])
    }
  }

  ties
}

// The tie between the word at `at` and the one before it. One of the two is a number.
fn tie_before(words: [Word], at: Int) -> Tie {
  left = words.get(at - 1) else return :parted
  right = words.get(at) else return :parted
  if right.spacing is :comma or not left.can_be_label() or not right.can_be_label() {
    return :parted
  }

  // What's between two numbers goes with the nearer, as the A does in "12A/3" and in "12/A3".
  (before, between, after) = (left.spacing, right.spacing, words.get(at + 1)?.spacing else :comma)
  left_goes_back = is_between_numbers(words, at - 1) and before.is_narrower_than(between)
  right_goes_on = is_between_numbers(words, at) and after.is_narrower_than(between)
  if left_goes_back or right_goes_on {
    return if right.is_joined() { :divided } else { :parted }
  }

  // A letter that's beside nothing else goes with the number, as in "Apt 4 B".
  is_alone =
    (left.kind is :letters and before is :comma) or (right.kind is :letters and after is :comma)
  if right.is_joined() or is_alone { :joined } else { :unclear }
}

fn is_between_numbers(words: [Word], at: Int) -> Bool {
  words.get(at - 1)?.kind == Kind.number and words.get(at + 1)?.kind == Kind.number
}

fn offsets_in(street: [Word]) -> List<Int?> {
  var offsets = List<Int?>(), offset = 0, first: Int? = none
  for at, word in street {
    if word.kind is :number {
      if first is none { first = offset }
      has_letter = [at - 1, at + 1].any(next => {
        street.get(next)?.kind == Kind.letters and tie_before(street, max(at, next)) is not :parted
      })

      offsets.push(if first == offset and not has_letter { none } else { offset })
    } else if not word.is_filler() {
      offset += abbreviation(word.text).size
    }
  }

  offsets
}
