// How the tests of grouping make entries, and ask what became of them.
import ../entry { Entry }
import ../grouping { Clues, clues_of, groups_of }
import ../scenes { Form }

pub fn to(name: Str, street: Str, unit: Str = "", postcode: Str = "560001") -> Form {
  Form { name, street, unit, postcode }
}

pub fn paid_by(card: Str, form: Form) -> Form { Form { ..form, card } }

// A street line and a unit.
pub type Place = (Text, Text)

// Two people with one family name, who may or may not be a family.
pub fn sharmas(amits: Place, nehas: Place) -> List<Form> {
  [to("Amit Sharma", amits.0, amits.1), to("Neha Sharma", nehas.0, nehas.1)]
}

pub fn both_sharmas(street: Str, unit: Str) -> List<Form> {
  sharmas((street, unit), (street, unit))
}

// Each form that names no card gets one of its own, even among namesakes.
fn with_cards(forms: [Form]) -> List<Form> {
  List.filled_by(forms.size, at => paid_by(forms[at].card else "{at}", forms[at]))
}

// Each entry's id is its position.
pub fn clues(forms: [Form]) -> List<Clues> {
  paid = with_cards(forms)
  List.filled_by(paid.size, at => clues_of("{at}", Entry {
    ranking: ["console"],
    delivery: paid[at].delivery(),
    payment: paid[at].payment(),
  }))
}

// Describes each group by its entries' positions and its doubt, as in "0 2 shared_building".
pub fn grouped(forms: [Form]) -> List<Text> {
  groups_of(clues(forms)).map(group => {
    "{group.entries.map(each => each.id).join(" ")} {group.doubt?.name else "confirmed"}"
  })
}

// What `grouped` says of two entries that need no reviewer.
pub const merged: List<Text> = ["0 1 confirmed"]
pub const apart: List<Text> = ["0 confirmed", "1 confirmed"]
