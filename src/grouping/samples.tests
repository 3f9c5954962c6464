// The pieces from which the tests of grouping generate addresses.

pub type Few = Int where 0 <= it <= 3

// Which of four ways a house number is introduced.
pub type Sign = Int where 0 <= it <= 3

// One letter, or one or two numbers with or without single letters beside them.
pub type Label = letter(Letter) | numbers(Number, Number?)
pub data Number { before: Letter?, value: Positive, after: Letter?, has_hyphens: Bool }
pub type Positive = Int where 1 <= it <= 9_999
pub type Letter = Int where 0 <= it <= 3

fn letter_text(letter: Letter) -> Str { ["B", "h", "É", "ब"][letter] }

pub fn Number.text(self) -> Text {
  var pieces: List<Text> = ["{@value}"]
  if @before is some(letter) { pieces.insert(0, letter_text(letter)) }
  if @after is some(letter) { pieces.push(letter_text(letter)) }
  pieces.join(if @has_hyphens { "-" } else { "" })
}

// A label as people also write it: "4B" as "04-b" or "4 B".
pub fn Number.respelled(self, between: Str) -> Text {
  plain = Number { ..self, has_hyphens: true }.text()
  plain.replace("{@value}", "0{@value}").replace("-", between).lower_ascii()
}

pub fn Label.text(self) -> Text {
  match self {
    :letter(letter) => letter_text(letter)
    :numbers(first, none) => first.text()
    :numbers(first, some(second)) => "{first.text()}/{second.text()}"
  }
}

// Something that many homes share. Its name can be any word, so no list of them would pass.
pub type Area = block | hall | hostel | initials | made_up(u16)

pub fn Area.text(self) -> Text {
  match self {
    :block => "Block"
    :hall => "Hall"
    :hostel => "I.I.T. Hostel"
    :initials => "P.G. Annex"
    :made_up(n) => "Zo{Int(n).to_radix(36, 1).bytes.filter(b => b.is_letter()).utf8_lossy()}"
  }
}

// Something in a street line that a whole building, or a part of it, has in common.
pub type Shared = named(Area, Suffix) | labeled(Area, Label) | wing(Label) | floor | cross_road

pub table Suffix | text: Str {
  apartment      | "Apartment"
  apt            | "Apt."
  plural         | "Apartments"
  tower          | "Tower Apartment"
  initials       | "S.K. Apartment"
  second         | "Apartment 2"
}

pub fn Shared.text(self) -> Text {
  match self {
    :named(area, suffix) => "{area.text()} {suffix.text}"
    :labeled(area, label) => "{area.text()} {label.text()}"
    :wing(label) => "{label.text()} Wing"
    :floor => "2nd Floor"
    :cross_road => "4th Cross Road"
  }
}

pub type SharedParts = List<Shared> where it.size <= 2
pub data Building { before: SharedParts, sign: Sign, road: Few, after: SharedParts, gaps: [Few; 6] }

// A street line for house 12 that says nothing of a flat.
pub fn Building.text(self) -> Text {
  house = ["12", "No. 12", "#12", "House No 12"][@sign]
  road = ["MG Road", "M G Road", "J P Nagar", "T. Nagar"][@road]
  pieces = @before.map(it => it.text()) + [house, road] + @after.map(it => it.text())
  var line = ""
  for at, piece in pieces {
    if at > 0 { line.add([" ", ", ", " - ", "\n"][@gaps[at]]) }
    line.add(piece)
  }

  line
}
