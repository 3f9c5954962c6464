// Finds the entries that appear to be one household.
//
// Entries are linked if they share a payment reference, an address, or a name within a building.
// No rule knows every wording of a street, so they're also linked if they share a house number and
// either a full name, or a family name and a unit.
//
// A group is everything that's linked, directly or not. A link merges nobody: a group is only
// confirmed as a household on firmer evidence, and any other goes to a reviewer.
import graph
import ./address { Address, Name }
import ./entry { Entry }

// All that grouping knows of an entry, in normalized form.
pub data Clues { id: Text, payment: Text, address: Address, name: Name }

pub fn clues_of(id: Str, entry: Entry) -> Clues {
  delivery = entry.delivery
  Clues {
    id,
    payment: entry.payment.lower_ascii(),
    address: address.normalize(delivery.street, delivery.unit, delivery.postcode),
    name: address.name_of(delivery.recipient),
  }
}

// Why a group needs a reviewer. Each kind has more than one payment reference.
// - `shared_building`: an entry names no flat, so it may be a family's house or a hostel.
// - `different_names`: one unit has several family names, so it may be a dormitory.
// - `crowded_unit`: one unit has more entries than a family would make.
// - `several_addresses`: a name or a payment reference links one address with another.
pub type Doubt = shared_building | different_names | crowded_unit | several_addresses

const largest_family = 8

pub type Group { pub readonly entries: List<Clues>, pub readonly doubt: Doubt? }
  claim not @entries.is_empty()
  // A shared building alone never merges two shoppers.
  claim if @doubt is none {
    every a in @entries {
      every b in @entries { share_more_than_a_building(a, b) }
    }
  }

spec fn share_more_than_a_building(a: Clues, b: Clues) -> Bool {
  a.payment == b.payment
    or (a.address.location == b.address.location
      and not a.address.location.unit.is_empty()
      and a.address.names_flat
      and b.address.names_flat
      and a.name.family == b.name.family
      and not a.name.family.is_empty())
}

fn Group.new(take entries: List<Clues>) -> Group {
  require not entries.is_empty()

  // Entries that are all paid for by one card never wait for a reviewer.
  claim if every each in result.entries { each.payment == result.entries[0].payment } {
    result.doubt is none
  }

  doubt = doubt_about(entries)
  Group { entries, doubt }
}

fn doubt_about(entries: [Clues]) -> Doubt? {
  first = entries[0]
  if entries.all(each => each.payment == first.payment) { return none }
  if entries.any(each => each.address.location != first.address.location) {
    return :several_addresses
  }

  if first.address.location.unit.is_empty() or not entries.all(each => each.address.names_flat) {
    return :shared_building
  }

  if first.name.family.is_empty() or entries.any(each => each.name.family != first.name.family) {
    return :different_names
  }

  if entries.size > largest_family { :crowded_unit } else { none }
}

// A group is named after its first entry.
pub fn Group.id(self) -> Str { @entries[0].id }

// Each entry's payer, which is the id of the first entry with the same payment reference.
pub fn Group.payers(self) -> List<Text> {
  var firsts = Map<Text, Text>()
  @entries.map(each => copy firsts.get_or_insert(each.payment, each.id))
}

// Puts each entry in one group. The groups, and the entries in each, keep the order given.
pub fn groups_of(take entries: List<Clues>) -> List<Group> {
  var links = graph.UnionFind()
  link_by(edit links, entries, each => each.payment)
  link_by(edit links, entries, each => each.address.location)
  link_by(edit links, entries, each => named(each.name.full, each.address.location.building))
  link_by(edit links, entries, each => {
    named(each.name.full, try each.house(each.address.location.unit))
  })

  link_by(edit links, entries, each => {
    unit = each.address.location.unit
    named(each.name.family, (try each.house(unit), unit))
  })

  // A street line can add to the unit, as "Lotus Apartment A Wing" does. Where the unit stands in
  // for the house number, that mustn't part entries that gave the same name and unit.
  link_by(edit links, entries, each => {
    named(each.name.full, try each.house(each.address.given_unit))
  })

  var by_root = Map<Size, List<Clues>>()
  for at, each in take entries { by_root.get_or_insert(links.find(at), []).push(each) }
  by_root.map((_, linked) => Group(linked))
}

// What's left of an address however its street is worded: a postcode, and a house number or, if
// the street line has none, a unit.
type House = numbered(Text, Text) | unnumbered(Text, Text)

fn Clues.house(self, unit: Str) -> House? {
  if @address.house_number is some(number) { return :numbered(@address.postcode, number) }
  if unit.is_empty() { none } else { :unnumbered(@address.postcode, unit) }
}

// A name with no words in it links nothing.
fn named<P>(name: Str, take place: P) -> (Text, P)? {
  if name.is_empty() { none } else { (name, place) }
}

// Links the entries that have the same key. One whose key is none is left alone.
fn link_by<K: Key + Copy>(edit links: graph.UnionFind, entries: [Clues], key: fn(Clues) -> K?) {
  var firsts = Map<K, Size>()
  for at, each in entries {
    if key(each) is some(shared) { _ = links.union(firsts.get_or_insert(shared, at), at) }
  }
}
