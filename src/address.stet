// Reduces an address or a name to a form in which its usual spellings compare equal.
import text_search
import unicode

// `unit` is the flat or room within the building, and is empty if the shopper named none.
pub data Location { building: Text, unit: Text }

// `house_number` is the street line's first number, once any flat is taken out of it.
// `given_unit` is what the unit's own field says, without any flat from the street line.
pub data Address { location: Location, postcode: Text, house_number: Text?, given_unit: Text }

// The town is left out, since the postcode says the same with fewer ways to spell it.
pub fn normalize(street: Str, unit: Str, postcode: Str) -> Address {
  var building = List<Word>(), labels = List<Text>()
  for part in unicode.nfkc(street).split(',') {
    var rest = words(part)
    while cut_unit(edit rest, has_number(building)) is some(label) { labels.push_unique(label) }
    building.append(rest)
  }

  var given_unit = unit_label(words(unit))
  if means_no_unit(given_unit) {
    given_unit.clear()
  } else if given_unit != labels.join(" ") {
    labels.push_unique(given_unit)
  }

  area = postcode_key(postcode)
  Address {
    location: Location { building: "{area}|{building_key(building)}", unit: labels.join(" ") },
    postcode: area,
    house_number: building.first_where(word => word.kind is :number)?.text,
    given_unit,
  }
}

pub fn postcode_key(postcode: Str) -> Text {
  postcode.upper_ascii().replace(" ", "").replace("-", "")
}

// `full` has the name's words in sorted order, and `family` is its last word.
pub data Name { full: Text, family: Text }

const titles: List<Text> = ["mr", "mrs", "ms", "miss", "dr", "shri", "smt", "jr", "sr", "#"]

pub fn name_of(recipient: Str) -> Name {
  parts = words(recipient).map(word => word.text).filter(text => not titles.has(text))
  Name { full: parts.sorted().join(" "), family: parts.last() else "" }
}

// ## Words

// `hash` is the sign #, and `gap` is any other character that separates words.
type Kind = letters | number | hash | gap

// `is_joined` is true if there's no space before it, as for the B of "4B" or "4-B".
data Word { text: Text, kind: Kind, is_joined: Bool }

fn kind_of(c: Char) -> Kind {
  if unicode.digit_value(c) is not none { return :number }
  if c == '#' { return :hash }

  // Indian scripts write their vowels as marks.
  is_mark = unicode.category(c) is :nonspacing_mark | :spacing_mark
  if unicode.is_letter(c) or is_mark { :letters } else { :gap }
}

// Splits a text into runs of letters or of digits, with no case, accents or leading zeros.
fn words(text: Str) -> List<Word> {
  var found = List<Word>(), previous = Kind.gap, is_joined = false
  for c in text_search.fold(unicode.nfkc(text)).chars {
    if unicode.is_default_ignorable(c) or c is '\'' | '’' { continue }
    kind = kind_of(c)
    if kind is not :gap {
      if kind != previous { found.push(Word { text: "", kind, is_joined }) }
      edit word = found[found.size - 1]
      if unicode.digit_value(c) is some(digit) {
        if word.text == "0" { word.text.clear() }
        word.text.add_int(digit)
      } else {
        word.text.push_char(c)
      }
    }

    previous = kind
    is_joined = not c.is_space()
  }

  found
}

fn has_number(words: [Word]) -> Bool { words.any(word => word.kind is :number) }

fn Word.is_filler(self) -> Bool {
  @kind is :hash or @text[..] is "no" | "num" | "number" | "the"
}

fn Word.announces_unit(self) -> Bool {
  @text[..] is "flat" | "apartment" | "apt" | "unit" | "suite" | "ste" | "room" | "rm"
}

fn Word.can_be_label(self) -> Bool { @kind is :number or (@kind is :letters and @text.size == 1) }

// ## Units

// Removes a phrase such as "Flat No. 4B" from one comma-separated part of a street line, and
// returns its label. A # only announces a unit after a house number, since "#12 MG Road" is a
// house.
fn cut_unit(edit words: List<Word>, follows_number: Bool) -> Text? {
  for start in 0..words.size {
    is_unit_sign = words[start].kind is :hash and (follows_number or has_number(words[..start]))
    if not is_unit_sign and not words[start].announces_unit() { continue }

    var end = start + 1
    while end < words.size and words[end].is_filler() { end += 1 }
    if end == words.size or not words[end].can_be_label() { continue }  // as in "Flat Iron Road"

    end += 1
    while end < words.size and words[end].is_joined { end += 1 }
    if end == words.size - 1 and words[end].can_be_label() { end += 1 }  // as in "Apt 4 B"

    label = unit_label(words[start..end])
    words.remove_range(start, end)
    return label
  }

  none
}

fn unit_label(words: [Word]) -> Text {
  words
    .filter(word => not word.is_filler() and not word.announces_unit())
    .map(word => word.text)
    .join(" ")
}

// People type these into a field that doesn't apply to them.
fn means_no_unit(label: Str) -> Bool {
  label is "" | "0" | "na" | "n a" | "nil" | "none" | "null" | "not applicable"
}

// Whether the unit picks out one home. "Block A", "Ground Floor" and "City Hostel" don't, since
// they're shared just as the building is.
pub fn Location.is_one_home(self) -> Bool {
  parts = words(@unit)
  parts.count(word => word.can_be_label()) > parts.count(word => word.is_shared_area())
}

fn Word.is_shared_area(self) -> Bool {
  @text[..] is "block" | "blk" | "tower" | "wing" | "floor" | "building" | "bldg" | "hostel"
    | "dorm"
}

// ## Buildings

table abbreviation(word: Str) -> Str {
  "street" or "str" or "saint" => "st"
  "road"                       => "rd"
  "avenue" or "av"             => "ave"
  "lane"                       => "ln"
  "drive"                      => "dr"
  "boulevard"                  => "blvd"
  "place"                      => "pl"
  "square"                     => "sq"
  "court"                      => "ct"
  "building"                   => "bldg"
  "block"                      => "blk"
  "sector"                     => "sec"
  "apartments"                 => "apts"
  "north"                      => "n"
  "south"                      => "s"
  "east"                       => "e"
  "west"                       => "w"
  else                         => word
}

// The numbers come first, so "Elm St 12" is "12 Elm St". The letters run together, so "M.G. Road"
// is "MG Road".
fn building_key(words: [Word]) -> Text {
  var numbers = "", letters = ""
  for word in words {
    if word.kind is :number {
      numbers.add("{word.text} ")
    } else if not word.is_filler() {
      letters.add(abbreviation(word.text))
    }
  }

  numbers + letters
}
