# Reviews

## 2027-01-09, of c6fb873

I found two bugs, both in how addresses are compared, and none in offers, stock or corrections.

**Tried, on the built server**
- About 110 pairs of addresses and names, in several scripts, each taken through to the roster.
- Two sales of 1,300 households, with claims, declines, address corrections, shipping and canceling
  sent by eight callers at once, and `kill -9` between steps. The line followed the seed, the first
  deal matched a model of my own, the stock added up, and no settled purchase changed its address.
- Strangers, a dismissed reviewer, repeats, reused idempotency keys, cursors from other lists, odd
  dates and bodies, an empty sale, a second server on one store, a store behind a link, and one cut
  short after a clean stop. Both scripts in slow/ ran to the end, on 250,000 entries.

### Bugs

To see either, announce a sale with 2 units. Amit Sharma enters and then Neha Sharma does, each with
their own account and payment reference, in postcode 560001. Freeze and draw.

**1. Strangers in different flats are merged with no review, and one loses her chance.**

| Amit's street and unit | Neha's street and unit |
|-|-|
| "12 MG Road", "Block 2A, Flat 1" | "12 MG Road", "Block 2, Flat A1" |
| "12 MG Road", "Flat 2, Room 1" | "12 MG Road", "Room 2, Flat 1" |
| "12A/3 MG Road", "Flat 4" | "12/3A MG Road", "Flat 4" |

- *Right answer:* two households, or a review. They're in different blocks, flats or houses, and
  each wrote a real flat, so the limit on rule 2 in NOTES.md doesn't cover them. README.md confirms
  a family only "at one address".
- *What it did:* for each row, no review, and one household of 2 entries. Neha's entry shows
  `this_entry_counts: false`, her offer is 404, and the second unit goes to nobody. "Flat 2, Room 1"
  and "Room 2, Flat 1" are merged in the street line too.

**2. A wing's or a block's label is taken for a flat's, unless the word is "apartment" or "apt".**
Both give "12 MG Road", with the unit "Flat B Wing", or both with "Room - B Block".

- *Right answer:* a review, as `shared_building`, which "Apartment B Wing" gets. NOTES.md says that
  "a label that belongs to a wing, a block or the like … isn't a flat's". README.md's "names a flat"
  leaves that exception out, so the two disagree.
- *What it did:* merged them as in bug 1. So did "Unit A Wing", "Flat A Block", "Flat 2 Floor", and
  the street line "12 MG Road Flat B Wing".

### Known gaps that can hurt, for the owner to decide

README.md, NOTES.md or a claim allows each of these, and I saw each happen.

*A shopper loses their chance, with no review*
- **Someone else enters first.** "X Rao" at Ann Rao's flat, with another card, becomes the entry
  that counts. Ann gets no offer, and nobody can undo it.
- **The last word is taken for the family name.** "Ann Rao, Acme Ltd" and "Bo Shah, Acme Ltd" at
  "Suite 200" are merged. So are roommates who both end with "c/o Warden", and "Wang Wei" and
  "Li Wei".
- **The town is ignored.** Two Raos at "Main Road", unit "1", in two villages with one postcode are
  merged.
- **Anything like a label is a flat.** Namesakes are merged if both give the house number as their
  unit, or "X", "无" (none) or "101동" (building 101), or write "Boys Hostel, Unit I, Bhubaneswar".

*A shopper gets more than one position, with a card for each*
- **By moving part of the address.** Ann Rao at "12 MG Road", "Block 2, Flat 4" isn't linked with
  Ann Rao at "Block 2, 12 MG Road", "Flat 4". Nor is she by a Cyrillic letter in both her family
  name and her street, which looks the same on a parcel.
- **By the postcode.** "560001" and "56OOO1", with letters for zeros, both pass a `postcode_length`
  of 6. Both entries won, and the shop could then correct both to one address with no warning.
  Without that setting, "560001 IN" works too.
- **By reviewing her own group.** A reviewer who entered from three other accounts separated them,
  and got three positions.

*Offers and purchases*
- An offer that runs out while the server is down is lost for good.
- A warehouse for "E11" accepts "E1 1AA".
- A winner who moves out of their warehouse's area can't be corrected, even if another warehouse
  delivers there and has the item (open question 1 in NOTES.md).
