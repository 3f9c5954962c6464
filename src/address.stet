// Reduces an address to a form in which its usual spellings compare equal.
import ./address/flats { Line, Phrase, first_number_may_be_house, split_line }
import ./address/labels { is_label, label_start, means_no_unit, unit_label }
import ./address/words {
  Kind, Parts, Word, abbreviation, flat_word, has_number, parts_of, words_of,
}

// `unit` is the flat, room or block within the building, and is empty if the shopper named none.
pub data Location { building: Text, unit: Text }

// One way to read an address. `house_number` is the street line's first number, once any flat is
// taken out of it.
pub data Reading { location: Location, house_number: Text? }

// The first reading takes only what's surely a flat out of the street line. If more of it may be
// one, as in "12 Broadway Apt 4B" or "Lotus Apartment 12 MG Road", a second takes that out too.
// If the unit may have one of its flats already, as "4B, Block A" has "Flat 4B", a last one drops
// it.
pub type Readings = List<Reading> where 1 <= it.size <= 3

// `given_unit` is what the unit's own field says, without any flat from the street line.
// `names_flat` is true if the address picks out one home, which "Block B2" and "Hall 5" don't.
pub data Address {
  readings: Readings,
  postcode: Text,
  given_unit: Text,
  names_flat: Bool,
  layout: Layout,
}

pub fn Address.location(self) -> read Location { @readings[0].location }

// The town is left out, since the postcode says the same with fewer ways to spell it.
pub fn normalize(street: Str, unit: Str, postcode: Str) -> Address {
  area = postcode_key(postcode)
  unit_words = words_of(unit)
  var given_unit = unit_label(unit_words)
  if means_no_unit(given_unit) { given_unit.clear() }

  (street_parts, unit_parts) = (parts_of(street), parts_of(unit))
  line = split_line(street_parts, doubtful: :keep)
  unit_line = split_line(unit_parts, doubtful: :keep)
  given_flats = unit_line.labels()
  var readings: List<Reading> = [reading_of(line, area, given_unit, given_flats)]
  if line.has(:doubtful) {
    other = split_line(street_parts, doubtful: :take_out)
    readings.push(reading_of(other, area, given_unit, given_flats))
  }

  if without_repeats(street_parts, unit_parts) is some(rest) {
    other = split_line(rest, doubtful: :take_out)
    readings.push_unique(reading_of(other, area, given_unit, given_flats))
  }

  is_unit_label = if given_unit.is_empty() { line.has(:bare_label) } else { is_label(unit_words) }
  names_flat = is_unit_label
    or unit_line.has(:flat)
    or unit_line.has(:flat_before_area)
    or line.has(:flat)
    or (line.has(:flat_before_area) and not first_number_may_be_house(line.rest))

  home = home_words(line, if given_unit.is_empty() { [] } else { unit_words }, unit_line.phrases)
  Address { readings, postcode: area, given_unit, names_flat, layout: Layout(line.rest, home) }
}

// The unit is made of the street line's flats and the unit's own field, whose flats are
// `given_flats`. What's in both counts once.
fn reading_of(line: Line, area: Str, given_unit: Str, given_flats: [Text]) -> Reading {
  var labels = line.labels()
  is_repeated = given_unit == labels.join(" ") or labels.has(given_unit)
  if not given_unit.is_empty() and not is_repeated {
    labels.retain(label => not given_flats.has(label))
    labels.push(given_unit)
  }

  Reading {
    location: Location { building: "{area}|{building_key(line.rest)}", unit: labels.join(" ") },
    house_number: line.rest.first_where(word => word.kind is :number)?.text,
  }
}

pub fn postcode_key(postcode: Str) -> Text {
  postcode.upper_ascii().replace(" ", "").replace("-", "")
}

// ## Repeated flats
//
// Nothing need mark the flat in a unit such as "A Wing 101", so this looks there for the label that
// the street line gives. A wrong guess only adds a link.

// Returns the street line without the flats that may be the unit's, or none if it has no such flat.
fn without_repeats(street: Parts, unit: Parts) -> Parts? {
  var rest = Parts(), earlier = List<Word>(), has_repeat = false
  for part in street {
    var at = 0
    begins = earlier.size
    while at < part.size {
      if repeat_end(part, at, earlier, unit) is some(end) {
        at = end
        has_repeat = true
      } else {
        earlier.push(part[at])
        at += 1
      }
    }

    rest.push(copy earlier[begins..])
  }

  if has_repeat { rest } else { none }
}

// If a flat is announced at `start`, returns the end of its longest label that the unit has too.
fn repeat_end(part: [Word], start: Size, earlier: [Word], unit: Parts) -> Int? {
  first = try label_start(part, start, earlier)
  var longest: Int? = none
  for given in unit {
    for at in 0..given.size {
      for size in 1..=min(part.size - first, given.size - at) {
        word = part[first + size - 1]
        if word.text != given[at + size - 1].text { break }

        // Stopping at the next flat keeps a line such as "#1#1#1" from being reread for each.
        if word.announces_unit() or word.kind is :hash { break }
        if size > 1 and not word.can_be_label() and not word.is_attached() { break }

        end = first + size
        if end > (longest else first)
            and can_end_label(part[end..], earlier)
            and can_be_flat(given, at, at + size) {
          longest = end
        }
      }
    }
  }

  longest
}

// "Flat A" isn't all of "Flat A-101", but in "Flat 4B/12 MG Road" the house number may follow.
fn can_end_label(after: [Word], earlier: [Word]) -> Bool {
  next = after.first() else return true
  if next.is_attached() { return false }
  may_go_on = next.can_be_label() and (next.is_joined() or after.size == 1)
  not may_go_on or (next.kind is :number and not has_number(earlier))
}

// Whether these words of a unit's part can be its flat, which the 4 of "4B", "Block 4" or "4 Floor"
// can't.
fn can_be_flat(part: [Word], start: Int, end: Int) -> Bool {
  if part[start].is_attached() and part[start - 1].can_be_label() { return false }
  if part.get(end)?.is_attached() == true { return false }

  // as in "Block A-101"
  if part[start + 1..end].any(word => not word.is_attached()) { return true }
  if part[..start].any(word => word.announces_unit()) { return true }
  not is_lone_area(part[..start]) and not is_lone_area(part[end..])
}

fn is_lone_area(words: [Word]) -> Bool {
  words.count(word => not word.is_filler()) == 1 and words.any(word => word.is_shared_area())
}

// ## Buildings

// The numbers come first, so "Elm St 12" is "12 Elm St". The letters run together, so "M.G. Road"
// is "MG Road".
fn building_key(words: [Word]) -> Text {
  var numbers = "", letters = ""
  for word in words {
    if word.kind is :number {
      numbers.add("{word.text} ")
    } else if not word.is_filler() {
      letters.add(abbreviation(word.text))
    }
  }

  numbers + letters
}

// ## Layouts
//
// A location drops all that it can, so that it links as many spellings as it can. Several homes can
// have one location, as "Block 2A, Flat 1" and "Block 2, Flat A1" do. A layout keeps the rest.

// How two words belong together. In "12A/3 MG", 12 and A are `joined`, A and 3 are `divided`, and 3
// and MG are `parted`. A space, as in "12 A Main Road", often leaves it `unclear`.
type Tie = joined | divided | parted | unclear

// - `unit`: the unit's words, with those that say what its labels are, as in "flat 2 room 1".
// - `ties`: the ties before and after each number, in the street line and then in the unit.
// - `offsets`: how far into the street's letters each of its numbers comes. It's none for a house
//   number that can come anywhere, as in "MG Road 12".
pub type Layout { unit: Text, ties: List<Tie>, offsets: List<Int?> }

fn Layout.new(street: [Word], home: [Word]) -> Layout {
  Layout {
    unit: unit_text(home),
    ties: ties_in(street) + ties_in(home),
    offsets: offsets_in(street),
  }
}

// Whether two addresses with one location can be one home. This isn't transitive: "12 A Main Road"
// agrees with both "12A Main Road" and "12, A Main Road".
pub fn Layout.agrees_with(self, other: Layout) -> Bool {
  @unit == other.unit
    and match_up(@ties, other.ties, (a, b) => a == b or a is :unclear or b is :unclear)
    and match_up(@offsets, other.offsets, (a, b) => a == b or a is none or b is none)
}

fn match_up<T>(these: [T], those: [T], fit: fn(T, T) -> Bool) -> Bool {
  if these.size != those.size { return false }
  for at, each in these {
    if not fit(each, those[at]) { return false }
  }

  true
}

// The street line's flats and then the unit's own field, whose flats are `given_flats`. What's in
// both counts once, and a bare label is written as a flat.
fn home_words(line: Line, given: [Word], given_flats: [Phrase]) -> List<Word> {
  var phrases = copy line.phrases
  whole = Phrase { label: unit_label(given), words: copy given }
  if not given.is_empty() and not phrases.any(it => it.repeats(whole)) {
    phrases.retain(phrase => not given_flats.any(it => it.repeats(phrase)))
    phrases.push(whole)
  }

  flat = Word { text: "flat", kind: :letters, spacing: :comma }
  phrases.flat_map(it => if is_label(it.words) { [flat] + it.words } else { it.words })
}

// A word for a flat only matters beside another, so "Room 4" is "Flat 4", and "Apt 2, Room 1" is
// "Flat 2, Room 1".
fn unit_text(home: [Word]) -> Text {
  parts = home.filter(word => not word.is_filler())
  var kept = List<Word>()
  for at, word in parts {
    // With no label, "Apartment" only ends the building's name.
    if not word.can_end_building() or parts.get(at + 1)?.can_be_label() == true { kept.push(word) }
  }

  (flats, rooms) = (kept.count(it => it.announces_unit()), kept.count(it => it.is_room()))
  texts: List<Text> = kept.map(word => {
    kind = flat_word(word.text) else return word.text
    if flats == 1 or (flats - rooms == 1 and not word.is_room()) { "flat" } else { kind }
  })

  texts.join(" ")
}

fn ties_in(words: [Word]) -> List<Tie> {
  var ties = List<Tie>()
  for at, word in words {
    if word.kind is :number {
      ties.extend([tie_before(words, at), tie_before(words, at + 1)])
    }
  }

  ties
}

// The tie between the word at `at` and the one before it. One of the two is a number.
fn tie_before(words: [Word], at: Int) -> Tie {
  left = words.get(at - 1) else return :parted
  right = words.get(at) else return :parted
  if right.spacing is :comma or not left.can_be_label() or not right.can_be_label() {
    return :parted
  }

  // What's between two numbers goes with the nearer, as the A does in "12A/3" and in "12/A3".
  (before, after) = (left.spacing, words.get(at + 1)?.spacing else :comma)
  is_number = [at - 2, at - 1, at, at + 1].map(i => words.get(i)?.kind == Kind.number)
  if (is_number[0] and is_number[2] and Int(before) < Int(right.spacing))
      or (is_number[1] and is_number[3] and Int(after) < Int(right.spacing)) {
    return if right.is_joined() { :divided } else { :parted }
  }

  // A letter that's beside nothing else goes with the number, as in "Apt 4 B".
  is_alone =
    (left.kind is :letters and before is :comma) or (right.kind is :letters and after is :comma)
  if right.is_joined() or is_alone { :joined } else { :unclear }
}

fn offsets_in(street: [Word]) -> List<Int?> {
  var offsets = List<Int?>(), offset = 0, first: Int? = none
  for at, word in street {
    if word.kind is :number {
      if first is none { first = offset }
      has_letter = [at - 1, at + 1].any(next => {
        street.get(next)?.kind == Kind.letters and tie_before(street, max(at, next)) is not :parted
      })

      offsets.push(if first == offset and not has_letter { none } else { offset })
    } else if not word.is_filler() {
      offset += abbreviation(word.text).size
    }
  }

  offsets
}
