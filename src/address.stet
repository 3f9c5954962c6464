// Reduces an address to a form in which its usual spellings compare equal.
import ./address/flats { Scan, first_number_may_be_house, scan }
import ./address/labels { is_label, means_no_unit, unit_label }
import ./address/layout { Layout }
import ./address/repeats { home_label, home_words, without_repeats }
import ./address/words { Word, abbreviation, parts_of, words_of }

// `unit` is the flat, room or block within the building, and is empty if the shopper named none.
pub data Location { building: Text, unit: Text }

// One way to read an address. `house_number` is the street line's first number, once any flat is
// taken out of it.
pub data Reading { location: Location, house_number: Text? }

// The first reading takes only what's surely a flat out of the street line. If more of it may be
// one, as in "12 Broadway Apt 4B" or "Lotus Apartment 12 MG Road", a second takes that out too.
// If the unit may have one of its flats already, as "4B, Block A" has "Flat 4B", a last one drops
// it.
pub type Readings = List<Reading> where 1 <= it.size <= 3

// `given_unit` is what the unit's own field says, without any flat from the street line.
// `names_flat` is true if the address picks out one home, which "Block B2" and "Hall 5" don't.
pub data Address {
  readings: Readings,
  postcode: Text,
  given_unit: Text,
  names_flat: Bool,
  layout: Layout,
}

pub fn Address.location(self) -> read Location { @readings[0].location }

// The town is left out, since the postcode says the same with fewer ways to spell it.
pub fn normalize(street: Str, unit: Str, postcode: Str) -> Address {
  area = postcode_key(postcode)
  unit_words = words_of(unit)
  var given_unit = unit_label(unit_words)
  if means_no_unit(given_unit) { given_unit.clear() }

  (street_parts, unit_parts) = (parts_of(street), parts_of(unit))
  line = scan(street_parts, doubtful: :keep)
  unit_line = scan(unit_parts, doubtful: :keep)
  given_flats = unit_line.labels()
  var readings: List<Reading> = [reading_of(line, area, given_unit, given_flats)]
  if line.has(:doubtful) {
    other = scan(street_parts, doubtful: :take_out)
    readings.push(reading_of(other, area, given_unit, given_flats))
  }

  if without_repeats(street_parts, unit_parts) is some(rest) {
    other = scan(rest, doubtful: :take_out)
    readings.push_unique(reading_of(other, area, given_unit, given_flats))
  }

  is_unit_label = if given_unit.is_empty() { line.has(:bare_label) } else { is_label(unit_words) }
  names_flat = is_unit_label
    or unit_line.has(:flat)
    or unit_line.has(:flat_before_area)
    or line.has(:flat)
    or (line.has(:flat_before_area) and not first_number_may_be_house(line.rest))

  home = home_words(line, if given_unit.is_empty() { [] } else { unit_words }, unit_line.phrases)
  Address { readings, postcode: area, given_unit, names_flat, layout: Layout(line.rest, home) }
}

fn reading_of(line: Scan, area: Str, given_unit: Text, given_flats: [Text]) -> Reading {
  Reading {
    location: Location {
      building: "{area}|{building_key(line.rest)}",
      unit: home_label(line, given_unit, given_flats),
    },
    house_number: line.rest.first_where(word => word.kind is :number)?.text,
  }
}

pub fn postcode_key(postcode: Str) -> Text {
  postcode.upper_ascii().replace(" ", "").replace("-", "")
}

// The numbers come first, so "Elm St 12" is "12 Elm St". The letters run together, so "M.G. Road"
// is "MG Road".
fn building_key(words: [Word]) -> Text {
  var numbers = "", letters = ""
  for word in words {
    if word.kind is :number {
      numbers.add("{word.text} ")
    } else if not word.is_filler() {
      letters.add(abbreviation(word.text))
    }
  }

  numbers + letters
}
