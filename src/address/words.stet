// Splits a text into words, and knows the few that mean something in an address.
import text_search
import unicode

// `hash` is the sign #, and `gap` is any other character that separates words.
pub type Kind = letters | number | hash | gap

// What comes just before a word, from the narrowest to the widest: "4B", "4-B", "4/B", "4 B" and
// "4, B". A line's first word counts as following a comma.
pub type Spacing = nothing | hyphen | sign | space | comma

pub fn Spacing.is_narrower_than(self, other: Spacing) -> Bool { Int(self) < Int(other) }

pub data Word { text: Text, kind: Kind, spacing: Spacing }

pub fn Word.is_attached(self) -> Bool { @spacing is :nothing }
pub fn Word.is_joined(self) -> Bool { @spacing is :nothing | :hyphen | :sign }

fn spacing_of(c: Char) -> Spacing {
  if c == ',' { return :comma }
  if c.is_space() { return :space }
  if unicode.category(c) is :dash_punctuation { :hyphen } else { :sign }
}

fn kind_of(c: Char) -> Kind {
  if unicode.digit_value(c) is not none { return :number }
  if c == '#' { return :hash }

  // Indian scripts write their vowels as marks.
  is_mark = unicode.category(c) is :nonspacing_mark | :spacing_mark
  if unicode.is_letter(c) or is_mark { :letters } else { :gap }
}

// Splits a text into runs of letters or of digits, with no case, accents or leading zeros.
pub fn words_of(text: Str) -> List<Word> {
  var found = List<Word>(), previous = Kind.gap, spacing = Spacing.comma
  for c in text_search.fold(unicode.nfkc(text)).chars {
    if unicode.is_default_ignorable(c) or c is '\'' | '’' { continue }
    kind = kind_of(c)
    if kind is not :gap {
      if kind != previous { found.push(Word { text: "", kind, spacing }) }
      spacing = :nothing

      edit word = found[found.size - 1]
      if unicode.digit_value(c) is some(digit) {
        if word.text == "0" { word.text.clear() }
        word.text.add_int(digit)
      } else {
        word.text.push_char(c)
      }
    } else if spacing is not :comma {
      spacing = spacing_of(c)
    }

    previous = kind
  }

  found
}

// A line's words, split at its commas.
pub type Parts = List<List<Word>>

pub fn parts_of(text: Str) -> Parts { unicode.nfkc(text).split(',').map(part => words_of(part)) }

pub fn has_number(words: [Word]) -> Bool { words.any(word => word.kind is :number) }

// ## What a word means

pub fn Word.is_filler(self) -> Bool {
  @kind is :hash or @text[..] is "no" | "num" | "number" | "the"
}

pub table flat_word(word: Str) -> Str? {
  "flat"               => "flat"
  "apartment" or "apt" => "apt"
  "unit"               => "unit"
  "suite" or "ste"     => "suite"
  "room" or "rm"       => "room"
  else                 => none
}

pub fn Word.announces_unit(self) -> Bool { flat_word(@text) is not none }
pub fn Word.is_room(self) -> Bool { flat_word(@text) == "room" }
pub fn Word.can_end_building(self) -> Bool { flat_word(@text) == "apt" }

pub fn Word.can_be_label(self) -> Bool {
  @kind is :number or (@kind is :letters and @text.char_count() == 1)
}

pub fn Word.is_shared_area(self) -> Bool {
  @text[..] is "block" | "blk" | "tower" | "wing" | "floor" | "building" | "bldg" | "hostel"
    | "dorm" | "hall"
}

pub table abbreviation(word: Str) -> Str {
  "street" or "str" or "saint" => "st"
  "road"                       => "rd"
  "avenue" or "av"             => "ave"
  "lane"                       => "ln"
  "drive"                      => "dr"
  "boulevard"                  => "blvd"
  "place"                      => "pl"
  "square"                     => "sq"
  "court"                      => "ct"
  "building"                   => "bldg"
  "block"                      => "blk"
  "sector"                     => "sec"
  "apartments"                 => "apts"
  "north"                      => "n"
  "south"                      => "s"
  "east"                       => "e"
  "west"                       => "w"
  else                         => word
}

pub fn Word.ends_street(self) -> Bool {
  abbreviation(@text) is "st" | "rd" | "ave" | "ln" | "dr" | "blvd" | "pl" | "sq" | "ct"
}
