// How the tests of grouping make entries, and ask what became of them.
import ../entry { Entry }
import ../grouping { Clues, clues_of, groups_of }
import ../scenes {
  Form, announce, close, decision, enter, entry_id, freeze, household_sizes, log_in,
}

pub fn to(name: Str, street: Str, unit: Str = "", postcode: Str = "560001") -> Form {
  Form { name, street, unit, postcode }
}

pub fn paid_by(card: Str, form: Form) -> Form { Form { ..form, card } }

// A street line and a unit.
pub type Place = (Text, Text)

// Two people with one family name, who may or may not be a family.
pub fn sharmas(amits: Place, nehas: Place) -> List<Form> {
  [to("Amit Sharma", amits.0, amits.1), to("Neha Sharma", nehas.0, nehas.1)]
}

pub fn both_sharmas(street: Str, unit: Str) -> List<Form> {
  sharmas((street, unit), (street, unit))
}

// Each form that names no card gets one of its own, even among namesakes.
fn with_cards(forms: [Form]) -> List<Form> {
  List.filled_by(forms.size, at => paid_by(forms[at].card else "{at}", forms[at]))
}

// Each entry's id is its position.
pub fn clues(forms: [Form]) -> List<Clues> {
  paid = with_cards(forms)
  List.filled_by(paid.size, at => clues_of("{at}", Entry {
    ranking: ["console"],
    delivery: paid[at].delivery(),
    payment: paid[at].payment(),
  }))
}

// Describes each group by its entries' positions and its doubt, as in "0 2 shared_building".
pub fn grouped(forms: [Form]) -> List<Text> {
  groups_of(clues(forms)).map(group => {
    "{group.entries.map(each => each.id).join(" ")} {group.doubt?.name else "confirmed"}"
  })
}

// What `grouped` says of two entries that need no reviewer.
pub const merged: List<Text> = ["0 1 confirmed"]
pub const apart: List<Text> = ["0 confirmed", "1 confirmed"]

// ## The same on a server, where a reviewer can then decide

// Closes a new sale, in which each form has an account and, unless it names one, a card of its own.
// Returns the sale's path and its entries' ids.
pub fn closed_sale(forms: List<Form>) -> (Text, List<Text>) {
  sale = announce(log_in("olga"))
  paid = with_cards(forms)
  ids = List.filled_by(paid.size, at => entry_id(sale, enter(sale, "shopper{at}", paid[at])))
  close(sale)
  (sale, ids)
}

// Describes each group in the list of reviews by its size and its doubt, as in "2 shared_building".
pub fn doubts(sale: Str) -> List<Text> {
  list = log_in("olga").get("{sale}/reviews")
  List.filled_by(list.int_at("items.size"), at => {
    "{list.int_at("items.{at}.entries")} {list.text_at("items.{at}.doubt")}"
  })
}

pub fn decide(sale: Str, group_id: Str, verdict: Str, together: List<List<Text>> = []) {
  expect log_in("olga").put("{sale}/reviews/{group_id}", decision(verdict, together)).status()
    == 200
}

pub fn sizes_once_frozen(sale: Str) -> List<Int> {
  freeze(log_in("olga"), sale)
  household_sizes(sale)
}
