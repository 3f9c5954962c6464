// Reduces an address or a name to a form in which its usual spellings compare equal.
import text_search
import unicode

// `unit` is the flat, room or block within the building, and is empty if the shopper named none.
pub data Location { building: Text, unit: Text }

// `house_number` is the street line's first number, once any flat is taken out of it.
// `given_unit` is what the unit's own field says, without any flat from the street line.
// `names_flat` is true if the address picks out one home, which "Block B2" and "Hall 5" don't.
pub data Address {
  location: Location,
  postcode: Text,
  house_number: Text?,
  given_unit: Text,
  names_flat: Bool,
}

// The town is left out, since the postcode says the same with fewer ways to spell it.
pub fn normalize(street: Str, unit: Str, postcode: Str) -> Address {
  var building = List<Word>(), labels = List<Text>()
  var says_flat = unicode.nfkc(unit).split(',').any(part => has_flat_phrase(words(part)))
  var has_bare_label = false
  for part in unicode.nfkc(street).split(',') {
    var rest = words(part)
    if has_flat_phrase(rest) { says_flat = true }
    while cut_unit(edit rest, has_number(building)) is some(cut) {
      labels.push_unique(cut.label)
      if cut.is_bare { has_bare_label = true }
    }

    building.append(rest)
  }

  unit_words = words(unit)
  var given_unit = unit_label(unit_words)
  if means_no_unit(given_unit) {
    given_unit.clear()
  } else if given_unit != labels.join(" ") {
    labels.push_unique(given_unit)
  }

  is_unit_label = if given_unit.is_empty() { has_bare_label } else { is_label(unit_words) }
  area = postcode_key(postcode)
  Address {
    location: Location { building: "{area}|{building_key(building)}", unit: labels.join(" ") },
    postcode: area,
    house_number: building.first_where(word => word.kind is :number)?.text,
    given_unit,
    names_flat: says_flat or is_unit_label,
  }
}

pub fn postcode_key(postcode: Str) -> Text {
  postcode.upper_ascii().replace(" ", "").replace("-", "")
}

// `full` has the name's words in sorted order, and `family` is its last word.
pub data Name { full: Text, family: Text }

const titles: List<Text> = ["mr", "mrs", "ms", "miss", "dr", "shri", "smt", "jr", "sr", "#"]

pub fn name_of(recipient: Str) -> Name {
  parts = words(recipient).map(word => word.text).filter(text => not titles.has(text))
  Name { full: parts.sorted().join(" "), family: parts.last() else "" }
}

// ## Words

// `hash` is the sign #, and `gap` is any other character that separates words.
type Kind = letters | number | hash | gap

// `is_joined` is true if there's no space before it, as for the B of "4B" or "4-B".
// `is_attached` is true if there's no punctuation either, as for the B of "4B".
data Word { text: Text, kind: Kind, is_joined: Bool, is_attached: Bool }

fn kind_of(c: Char) -> Kind {
  if unicode.digit_value(c) is not none { return :number }
  if c == '#' { return :hash }

  // Indian scripts write their vowels as marks.
  is_mark = unicode.category(c) is :nonspacing_mark | :spacing_mark
  if unicode.is_letter(c) or is_mark { :letters } else { :gap }
}

// Splits a text into runs of letters or of digits, with no case, accents or leading zeros.
fn words(text: Str) -> List<Word> {
  var found = List<Word>(), previous = Kind.gap, is_joined = false
  for c in text_search.fold(unicode.nfkc(text)).chars {
    if unicode.is_default_ignorable(c) or c is '\'' | '’' { continue }
    kind = kind_of(c)
    if kind is not :gap {
      if kind != previous {
        found.push(Word { text: "", kind, is_joined, is_attached: previous is not :gap })
      }

      edit word = found[found.size - 1]
      if unicode.digit_value(c) is some(digit) {
        if word.text == "0" { word.text.clear() }
        word.text.add_int(digit)
      } else {
        word.text.push_char(c)
      }
    }

    previous = kind
    is_joined = not c.is_space()
  }

  found
}

fn has_number(words: [Word]) -> Bool { words.any(word => word.kind is :number) }

fn Word.is_filler(self) -> Bool {
  @kind is :hash or @text[..] is "no" | "num" | "number" | "the"
}

fn Word.announces_unit(self) -> Bool {
  @text[..] is "flat" | "apartment" | "apt" | "unit" | "suite" | "ste" | "room" | "rm"
}

fn Word.can_be_label(self) -> Bool {
  @kind is :number or (@kind is :letters and @text.char_count() == 1)
}

// ## Units

// `is_bare` is true if the phrase was a # that gives a label and nothing else.
data UnitPhrase { label: Text, is_bare: Bool }

// Removes a phrase such as "Flat No. 4B" from one comma-separated part of a street line, and
// returns it. A # only announces a unit after a house number, since "#12 MG Road" is a house.
fn cut_unit(edit words: List<Word>, follows_number: Bool) -> UnitPhrase? {
  for start in 0..words.size {
    is_unit_sign = words[start].kind is :hash and (follows_number or has_number(words[..start]))
    if not is_unit_sign and not words[start].announces_unit() { continue }

    var end = start + 1
    while end < words.size and words[end].is_filler() { end += 1 }
    if end == words.size or not words[end].can_be_label() { continue }  // as in "Flat Iron Road"

    end += 1
    while end < words.size and words[end].is_joined { end += 1 }
    if end == words.size - 1 and words[end].can_be_label() { end += 1 }  // as in "Apt 4 B"

    label = unit_label(words[start..end])
    is_bare = is_unit_sign and end == words.size and gives_bare_label(words, start)
    words.remove_range(start, end)
    return UnitPhrase { label, is_bare }
  }

  none
}

fn unit_label(words: [Word]) -> Text {
  words
    .filter(word => not word.is_filler() and not word.announces_unit())
    .map(word => word.text)
    .join(" ")
}

// People type these into a field that doesn't apply to them.
fn means_no_unit(label: Str) -> Bool {
  label is "" | "0" | "na" | "n a" | "nil" | "none" | "null" | "not applicable"
}

// ## Flats
//
// A block or a hostel can be called anything, so only these forms are taken for one home.

// One letter, or numbers with or without single letters beside them: B, 12, 4B or A-101.
fn is_label(phrase: [Word]) -> Bool {
  parts = phrase.filter(word => not word.is_filler())
  for at, word in parts {
    is_by_number = has_number(parts[max(at - 1, 0)..min(at + 2, parts.size)])
    if not word.can_be_label() or (parts.size > 1 and not is_by_number) { return false }
  }

  not parts.is_empty()
}

// If the words begin with a label, returns those after it. "2nd" and "P.G." don't begin with one.
fn after_label(words: [Word]) -> [Word]? {
  first = try words.find_where(word => not word.is_filler())
  var end = first + 1
  while words.get(end) is some(next) and next.is_joined and next.can_be_label() { end += 1 }
  if words.get(end) is some(next) and next.is_attached and not next.is_filler() { return none }
  if is_label(words[..end]) { words[end..] } else { none }
}

// Whether one comma-separated part of an address has a word such as "flat" just before a label.
fn has_flat_phrase(words: [Word]) -> Bool {
  for at, word in words {
    if word.announces_unit() and after_label(words[at + 1..]) is some(rest) {
      // In "Lotus Apartment A Wing", the apartment is the building and the label is the wing's.
      can_be_building = word.text[..] is "apartment" | "apt"
      if not (can_be_building and begins_with_unlabeled_area(rest)) { return true }
    }
  }

  false
}

fn begins_with_unlabeled_area(words: [Word]) -> Bool {
  words.first() is some(first) and first.is_shared_area() and after_label(words[1..]) is none
}

fn Word.is_shared_area(self) -> Bool {
  @text[..] is "block" | "blk" | "tower" | "wing" | "floor" | "building" | "bldg" | "hostel"
    | "dorm" | "hall"
}

// Whether the # at `at` gives a label and nothing else, as in "12 MG Road #4B". In "Hostel #4" it
// numbers the hostel.
fn gives_bare_label(words: [Word], at: Size) -> Bool {
  (at == 0 or words[at - 1].ends_street()) and is_label(words[at..])
}

fn Word.ends_street(self) -> Bool {
  abbreviation(@text) is "st" | "rd" | "ave" | "ln" | "dr" | "blvd" | "pl" | "sq" | "ct"
}

// ## Buildings

table abbreviation(word: Str) -> Str {
  "street" or "str" or "saint" => "st"
  "road"                       => "rd"
  "avenue" or "av"             => "ave"
  "lane"                       => "ln"
  "drive"                      => "dr"
  "boulevard"                  => "blvd"
  "place"                      => "pl"
  "square"                     => "sq"
  "court"                      => "ct"
  "building"                   => "bldg"
  "block"                      => "blk"
  "sector"                     => "sec"
  "apartments"                 => "apts"
  "north"                      => "n"
  "south"                      => "s"
  "east"                       => "e"
  "west"                       => "w"
  else                         => word
}

// The numbers come first, so "Elm St 12" is "12 Elm St". The letters run together, so "M.G. Road"
// is "MG Road".
fn building_key(words: [Word]) -> Text {
  var numbers = "", letters = ""
  for word in words {
    if word.kind is :number {
      numbers.add("{word.text} ")
    } else if not word.is_filler() {
      letters.add(abbreviation(word.text))
    }
  }

  numbers + letters
}
