// Finds the entries that appear to be one household.
//
// Entries are linked if they share a payment reference, an address, or a name within a building.
// No rule knows every wording of a street, so within a postcode they're also linked by a full name
// and a unit, by a full name and a house number, or by a family name and both. If a street line can
// be read in several ways, any of them may link it.
//
// A group is everything that's linked, directly or not. A link merges nobody: a group is only
// confirmed as a household on firmer evidence, and any other goes to a reviewer.
import graph
import ./address { Address, Reading }
import ./address/names { Name }
import ./entry { Entry }

// All that grouping knows of an entry, in normalized form.
pub data Clues { id: Text, payment: Text, address: Address, name: Name, has_addition: Bool }

pub fn clues_of(id: Str, entry: Entry) -> Clues {
  claim result.id == id and result.payment == entry.payment.lower_ascii()

  delivery = entry.delivery
  Clues {
    id,
    payment: entry.payment.lower_ascii(),
    address: address.normalize(delivery.street, delivery.unit, delivery.postcode),
    name: names.name_of(delivery.recipient),
    has_addition: names.has_addition(delivery.recipient),
  }
}

// Why a group needs a reviewer. Each kind has more than one payment reference.
// - `shared_building`: an entry names no flat, so it may be a family's house or a hostel.
// - `different_names`: one unit may have several family names, as a dormitory or an office does.
//   Or a name has something added, such as ", Acme Ltd", so its last word may not be the family's.
// - `crowded_unit`: one unit has more entries than a family would make.
// - `several_addresses`: a name, a payment reference or a likeness links one address with another.
//   Or the location is the same but the layouts disagree, as in "Flat 2, Room 1" and
//   "Room 2, Flat 1".
pub type Doubt = shared_building | different_names | crowded_unit | several_addresses

const largest_family = 8

pub type Members = List<Clues> where not it.is_empty()

pub type Group { pub readonly entries: Members, pub readonly doubt: Doubt? }
  // A shared building alone never merges two shoppers.
  claim if @doubt is none {
    every a in @entries {
      every b in @entries { share_more_than_a_building(a, b) }
    }
  }

pub spec fn share_more_than_a_building(a: Clues, b: Clues) -> Bool {
  a.payment == b.payment
    or (a.address.location() == b.address.location()
      and a.address.layout.agrees_with(b.address.layout)
      and not a.address.location().unit.is_empty()
      and a.address.names_flat
      and b.address.names_flat
      and a.name.family == b.name.family
      and not a.name.family.is_empty()
      and not a.has_addition
      and not b.has_addition)
}

fn Group.new(take entries: Members) -> Group {
  // Entries that are all paid for by one card never wait for a reviewer.
  claim if every each in result.entries { each.payment == result.entries[0].payment } {
    result.doubt is none
  }

  doubt = doubt_about(entries)
  Group { entries, doubt }
}

fn doubt_about(entries: [Clues]) -> Doubt? {
  first = entries[0]
  if entries.all(each => each.payment == first.payment) { return none }
  if entries.any(each => each.address.location() != first.address.location()) {
    return :several_addresses
  }

  if first.address.location().unit.is_empty() or not entries.all(each => each.address.names_flat) {
    return :shared_building
  }

  if first.name.family.is_empty() or entries.any(each => each.name.family != first.name.family) {
    return :different_names
  }

  if entries.size > largest_family { return :crowded_unit }

  // This tries every pair, so it has to come after the test of the group's size.
  if not entries.all(a => entries.all(b => a.address.layout.agrees_with(b.address.layout))) {
    return :several_addresses
  }

  // This comes last, so that it only holds back a group that its address would confirm.
  if entries.any(each => each.has_addition) { :different_names } else { none }
}

// A group is named after its first entry.
pub fn Group.id(self) -> Str { @entries[0].id }

// Each entry's payer, which is the id of the first entry with the same payment reference.
pub fn Group.payers(self) -> List<Text> {
  claim result.size == @entries.size
  claim every at, each in @entries { result[at] == @payer_of(each) }

  var firsts = Map<Text, Text>(), payers = List<Text>()
  for at, each in @entries {
    invariant payers.size == at
    invariant every i in 0..at {
      payers[i] == @payer_of(@entries[i]) and firsts.get(@entries[i].payment) == payers[i]
    }

    invariant every payment, _ in firsts {
      any i in 0..at { @entries[i].payment == payment }
    }

    payers.push(firsts.get_or_insert(each.payment, each.id))
  }

  payers
}

pub spec fn Group.payer_of(self, entry: Clues) -> Text? {
  @entries.first_where(each => each.payment == entry.payment)?.id
}

// The links that README.md promises, written without the keys that `links_among` finds them by.
pub spec fn must_share_a_group(a: Clues, b: Clues) -> Bool {
  a.payment == b.payment or any here in a.address.readings {
    any there in b.address.readings { are_alike(a, here, b, there) }
  }
}

spec fn are_alike(a: Clues, here: Reading, b: Clues, there: Reading) -> Bool {
  same_name = a.name.full == b.name.full and not a.name.full.is_empty()
  same_family = a.name.family == b.name.family and not a.name.family.is_empty()
  same_unit = here.location.unit == there.location.unit
  same_given_unit = a.address.given_unit == b.address.given_unit
  same_postcode = a.address.postcode == b.address.postcode
  same_house = same_postcode
    and here.house_number == there.house_number
    and (here.house_number is not none or (same_unit and not here.location.unit.is_empty()))

  here.location == there.location
    or (same_name and here.location.building == there.location.building)
    or (same_house and (same_name or (same_family and same_unit)))
    or (same_name and same_postcode and (same_unit or same_given_unit))
}

// Whatever else a shopper changes, her name, unit and postcode keep her entries in one group.
pub proof fn no_street_parts_a_shopper(a_id: Str, a: Entry, b_id: Str, b: Entry) {
  require not names.name_of(a.delivery.recipient).full.is_empty()
  require a.delivery.recipient == b.delivery.recipient
  require a.delivery.unit == b.delivery.unit
  require a.delivery.postcode_key() == b.delivery.postcode_key()

  claim if clues_of(a_id, a) returns one and clues_of(b_id, b) returns other {
    must_share_a_group(one, other)
  }
}

// The groups, and the entries in each, keep the order given.
pub fn groups_of(take entries: List<Clues>) -> List<Group> {
  // No entry is lost, repeated or made up.
  claim every each in old entries {
    any group in result { group.entries.has(each) }
  }

  claim every group in result {
    every each in group.entries { (old entries).has(each) }
  }

  claim result.sum(group => group.entries.size) == (old entries).size

  // Linked entries are never parted. An entry is linked with itself, so it's in only one group.
  claim every i, one in result {
    every j, other in result {
      every a in one.entries {
        every b in other.entries {
          if must_share_a_group(a, b) { i == j }
        }
      }
    }
  }

  roots = links_among(entries).labels(entries.size)
  var by_root = Map<Size, List<Clues>>()
  for at, each in take entries {
    invariant every k in 0..at {
      by_root.get(roots[k]) is some(linked) and linked.has((old entries)[k])
    }

    invariant every root, linked in by_root {
      every one in linked {
        any k in 0..at { (old entries)[k] == one and roots[k] == root }
      }
    }

    invariant by_root.values().sum(linked => linked.size) == at

    by_root.get_or_insert(roots[at], []).push(each)
  }

  by_root.map((_, linked) => Group(linked))
}

fn links_among(entries: [Clues]) -> graph.UnionFind {
  claim every i, a in entries {
    every j, b in entries {
      if must_share_a_group(a, b) { result.smallest_in_set(i) == result.smallest_in_set(j) }
    }
  }

  var links = graph.UnionFind()
  link_by(edit links, entries, (each, _) => each.payment)
  link_by(edit links, entries, (_, reading) => reading.location)
  link_by(edit links, entries, (each, reading) => named(each.name.full, reading.location.building))
  link_by(edit links, entries, (each, reading) => named(each.name.full, try each.house(reading)))
  link_by(edit links, entries, (each, reading) => {
    named(each.name.family, (try each.house(reading), reading.location.unit))
  })

  link_by(edit links, entries, (each, reading) => {
    named(each.name.full, (each.address.postcode, reading.location.unit))
  })

  // A flat in the street line adds to the unit, so this key leaves the street line out altogether.
  link_by(edit links, entries, (each, _) => {
    named(each.name.full, (each.address.postcode, each.address.given_unit))
  })

  links
}

// What's left of an address however its street is worded: a postcode, and a house number or, if
// the street line has none, a unit.
type House = numbered(Text, Text) | unnumbered(Text, Text)

fn Clues.house(self, reading: Reading) -> House? {
  if reading.house_number is some(number) { return :numbered(@address.postcode, number) }
  unit = reading.location.unit
  if unit.is_empty() { none } else { :unnumbered(@address.postcode, unit) }
}

// A name with no words in it links nothing.
fn named<P>(name: Str, take place: P) -> (Text, P)? {
  if name.is_empty() { none } else { (name, place) }
}

// Links the entries that have the same key under any readings. A key that's none links nothing.
fn link_by<K: Key + Copy>(
  edit links: graph.UnionFind,
  entries: [Clues],
  key: fn(Clues, Reading) -> K?,
) {
  claim stays_linked(old links, links)
  claim every i, a in entries {
    every j, b in entries {
      every here in a.address.readings {
        every there in b.address.readings {
          if key(a, here) is not none and key(a, here) == key(b, there) {
            links.smallest_in_set(i) == links.smallest_in_set(j)
          }
        }
      }
    }
  }

  var firsts = Map<K, Size>()
  for at, each in entries {
    invariant every i in 0..at {
      every one in entries[i].address.readings {
        has_joined(i, key(entries[i], one), firsts, links)
      }
    }

    for done, reading in each.address.readings {
      invariant every i in 0..at {
        every one in entries[i].address.readings {
          has_joined(i, key(entries[i], one), firsts, links)
        }
      }

      invariant every one in each.address.readings[..done] {
        has_joined(at, key(each, one), firsts, links)
      }

      if key(each, reading) is some(shared) {
        _ = links.union(firsts.get_or_insert(shared, at), at)
      }
    }
  }
}

// The entry is linked with the first that had its key.
spec fn has_joined<K: Key>(at: Int, key: K?, firsts: Map<K, Size>, links: graph.UnionFind) -> Bool {
  shared = key else return true
  firsts.get(shared) is some(first) and links.smallest_in_set(first) == links.smallest_in_set(at)
}

spec fn stays_linked(before: graph.UnionFind, after: graph.UnionFind) -> Bool {
  every i: Int {
    every j: Int {
      if before.smallest_in_set(i) == before.smallest_in_set(j) {
        after.smallest_in_set(i) == after.smallest_in_set(j)
      }
    }
  }
}
