// Turns a sale's entries into the rows that grouping saves, one for each entry.
import ./grouping { Clues, Doubt, Group, must_share_a_group, share_more_than_a_building }
import ./household { Match }

// `doubt` is only set for the first entry of a doubtful group.
pub data Sorted { entry_id: Text, found: Match, doubt: Doubt? }

pub fn sorted_rows(take entries: List<Clues>) -> List<Sorted> {
  proved require have_own_ids(entries)

  // Each entry has one row.
  claim result.size == (old entries).size
  claim every each in old entries {
    any row in result { row.entry_id == each.id }
  }

  claim every row in result {
    any each in old entries { row.entry_id == each.id }
  }

  claim every a in old entries {
    every b in old entries {
      every of_a in result {
        every of_b in result {
          if of_a.entry_id == a.id and of_b.entry_id == b.id {
            are_well_matched(a, b, of_a.found, of_b.found, result)
          }
        }
      }
    }
  }

  spec given = entries
  groups = grouping.groups_of(entries)
  var rows = List<Sorted>()
  for at, group in groups {
    invariant every i in 0..at {
      every each in groups[i].entries {
        any row in rows { row.entry_id == each.id }
      }
    }

    // No row is made up. The prover finds this by itself, but the steps below rest on it.
    invariant every row in rows { comes_from(row, groups) }

    rows.append(rows_of(group))
  }

  prove every group in groups {
    every each in group.entries {
      every row in rows {
        if row.entry_id == each.id { is_row_of(row, each, group) }
      }
    }
  }

  prove every one in groups {
    every other in groups {
      every a in one.entries {
        every b in other.entries {
          every of_a in rows {
            every of_b in rows {
              if of_a.entry_id == a.id and of_b.entry_id == b.id {
                are_well_matched(a, b, of_a.found, of_b.found, rows)
              }
            }
          }
        }
      }
    }
  } by {
    rows_match(given, one, other, a, b, of_a, of_b, rows)
  }

  rows
}

pub spec fn have_own_ids(entries: [Clues]) -> Bool {
  every a in entries {
    every b in entries {
      if a.id == b.id { a == b }
    }
  }
}

// Two entries have one payer just when they have one payment reference. Linked entries are in one
// group. Those that share no more than a building are in different groups, or in a doubtful one.
pub spec fn are_well_matched(a: Clues, b: Clues, of_a: Match, of_b: Match, rows: [Sorted]) -> Bool {
  opaque
  (of_a.payer == of_b.payer) == (a.payment == b.payment)
    and (of_a.group == of_b.group or not must_share_a_group(a, b))
    and (of_a.group != of_b.group
      or share_more_than_a_building(a, b)
      or is_doubted(rows, of_a.group))
}

spec fn is_doubted(rows: [Sorted], group_id: Text) -> Bool {
  (any row in rows { row.entry_id == group_id }) and every row in rows {
    if row.entry_id == group_id { row.doubt is not none }
  }
}

fn rows_of(group: Group) -> List<Sorted> {
  claim result.size == group.entries.size
  claim every at, row in result { is_row_of(row, group.entries[at], group) }

  payers = group.payers()
  List.filled_by(payers.size, at => Sorted {
    entry_id: group.entries[at].id,
    found: Match { group: group.id(), payer: payers[at] },
    doubt: if group.entries[at].id == group.id() { group.doubt } else { none },
  })
}

// ## The proof

spec fn is_row_of(row: Sorted, entry: Clues, group: Group) -> Bool {
  row.entry_id == entry.id
    and row.found.group == group.entries[0].id
    and row.found.payer == group.payer_of(entry)
    and if entry.id == group.entries[0].id { row.doubt == group.doubt } else { row.doubt is none }
}

spec fn comes_from(row: Sorted, groups: [Group]) -> Bool {
  any group in groups {
    any each in group.entries { is_row_of(row, each, group) }
  }
}

// Groups and payers are named after entries, and no two entries share an id. So two rows name the
// same group or payer just when their entries have the same one.
proof fn rows_match(
  entries: [Clues],
  one: Group,
  other: Group,
  a: Clues,
  b: Clues,
  of_a: Sorted,
  of_b: Sorted,
  rows: [Sorted],
) {
  require have_own_ids(entries)
  require every each in one.entries { entries.has(each) }
  require every each in other.entries { entries.has(each) }
  require every x in one.entries {
    every y in other.entries {
      if must_share_a_group(x, y) { one == other }
    }
  }

  require one.entries.has(a), other.entries.has(b)
  require is_row_of(of_a, a, one), is_row_of(of_b, b, other)
  require any row in rows { row.entry_id == one.entries[0].id }
  require every row in rows {
    if row.entry_id == one.entries[0].id { row.doubt == one.doubt }
  }

  claim are_well_matched(a, b, of_a.found, of_b.found, rows)
}
