# Reviews

Each review describes the commit that it names. Bugs 1 to 4 have since been fixed, and a name with
a comma, a bracket or "c/o" now goes to a reviewer.

## 2027-01-09, of c6fb873

I found two bugs, both in how addresses are compared, and none in offers, stock or corrections.

**Tried, on the built server**
- About 110 pairs of addresses and names, in several scripts, each taken through to the roster.
- Two sales of 1,300 households, with claims, declines, address corrections, shipping and canceling
  sent by eight callers at once, and `kill -9` between steps. The line followed the seed, the first
  deal matched a model of my own, the stock added up, and no settled purchase changed its address.
- Strangers, a dismissed reviewer, repeats, reused idempotency keys, cursors from other lists, odd
  dates and bodies, an empty sale, a second server on one store, a store behind a link, and one cut
  short after a clean stop. Both scripts in slow/ ran to the end, on 250,000 entries.

### Bugs

To see either, announce a sale with 2 units. Amit Sharma enters and then Neha Sharma does, each with
their own account and payment reference, in postcode 560001. Freeze and draw.

**1. Strangers in different flats are merged with no review, and one loses her chance.**

| Amit's street and unit | Neha's street and unit |
|-|-|
| "12 MG Road", "Block 2A, Flat 1" | "12 MG Road", "Block 2, Flat A1" |
| "12 MG Road", "Flat 2, Room 1" | "12 MG Road", "Room 2, Flat 1" |
| "12A/3 MG Road", "Flat 4" | "12/3A MG Road", "Flat 4" |

- *Right answer:* two households, or a review. They're in different blocks, flats or houses, and
  each wrote a real flat, so the limit on rule 2 in NOTES.md doesn't cover them. README.md confirms
  a family only "at one address".
- *What it did:* for each row, no review, and one household of 2 entries. Neha's entry shows
  `this_entry_counts: false`, her offer is 404, and the second unit goes to nobody. "Flat 2, Room 1"
  and "Room 2, Flat 1" are merged in the street line too.

**2. A wing's or a block's label is taken for a flat's, unless the word is "apartment" or "apt".**
Both give "12 MG Road", with the unit "Flat B Wing", or both with "Room - B Block".

- *Right answer:* a review, as `shared_building`, which "Apartment B Wing" gets. NOTES.md says that
  "a label that belongs to a wing, a block or the like … isn't a flat's". README.md's "names a flat"
  leaves that exception out, so the two disagree.
- *What it did:* merged them as in bug 1. So did "Unit A Wing", "Flat A Block", "Flat 2 Floor", and
  the street line "12 MG Road Flat B Wing".

### Known gaps that can hurt, for the owner to decide

README.md, NOTES.md or a claim allows each of these, and I saw each happen.

*A shopper loses their chance, with no review*
- **Someone else enters first.** "X Rao" at Ann Rao's flat, with another card, becomes the entry
  that counts. Ann gets no offer, and nobody can undo it.
- **The last word is taken for the family name.** "Ann Rao, Acme Ltd" and "Bo Shah, Acme Ltd" at
  "Suite 200" are merged. So are roommates who both end with "c/o Warden", and "Wang Wei" and
  "Li Wei".
- **The town is ignored.** Two Raos at "Main Road", unit "1", in two villages with one postcode are
  merged.
- **Anything like a label is a flat.** Namesakes are merged if both give the house number as their
  unit, or "X", "无" (none) or "101동" (building 101), or write "Boys Hostel, Unit I, Bhubaneswar".

*A shopper gets more than one position, with a card for each*
- **By moving part of the address.** Ann Rao at "12 MG Road", "Block 2, Flat 4" isn't linked with
  Ann Rao at "Block 2, 12 MG Road", "Flat 4". Nor is she by a Cyrillic letter in both her family
  name and her street, which looks the same on a parcel.
- **By the postcode.** "560001" and "56OOO1", with letters for zeros, both pass a `postcode_length`
  of 6. Both entries won, and the shop could then correct both to one address with no warning.
  Without that setting, "560001 IN" works too.
- **By reviewing her own group.** A reviewer who entered from three other accounts separated them,
  and got three positions.

*Offers and purchases*
- An offer that runs out while the server is down is lost for good.
- A warehouse for "E11" accepts "E1 1AA".
- A winner who moves out of their warehouse's area can't be corrected, even if another warehouse
  delivers there and has the item (open question 1 in NOTES.md).

## 2027-01-09, of d0e4d05

I found two more bugs, and again none in offers, stock or corrections. The two above are still open.

**Tried, on the built server**
- A sale of 250,000 entries with eight hostels of 25,000, killed and stopped during grouping,
  freezing, drawing and dealing. The roster and the line came out right. So did a draw whose writes
  failed for a while, and grouping with 600 MB of memory.
- Twenty sales at once, of up to 971 households and three warehouses. After each of 150 random
  steps in each (claims, declines, shipping, canceling and new totals), they matched my own model.
- Entries racing the closing time, decisions racing the freeze, and claims racing their deadline.
- Odd account names and JSON, changes of role, and a data folder replaced while in use. A store cut
  short after `kill -9` opens without its last change, and logs that, as it would for a torn write.
- About 70 more pairs of addresses. Apart from the server, I also ran every Unicode character and
  3 million random lines through the code that reads them, with no panic.

### Bugs

**3. A family gets two positions, with no review, if one of them repeats the flat in the street
line.** Set it up as for bugs 1 and 2. Amit's street is "12 MG Road", and both give the same unit.

| The unit that both give | Neha's street |
|-|-|
| "4B, Block A" or "Block A, 4B" | "Flat 4B, 12 MG Road" |
| "101, A Wing" | "Flat 101, 12 MG Road" |
| "4B, 2nd Floor" | "12 MG Road, Flat 4B" |

- *Right answer:* one household, or a review. They have one family name, house number and unit,
  which README.md says is a link, and NOTES.md says that "a flat that's in both the unit and the
  street line counts once". With the unit "Flat 4B, Block A" they're one household. With
  "4B, Block A" and the same street line, they go to a reviewer.
- *What it did:* for each row, no review, two households, and an offer for each of them.

**4. An account that's named with an email address can't be made a reviewer.** `POST /join` as
"rita@shop.example", which answers 200. Then, as the organizer, `PUT /reviewers/rita@shop.example`.

- *Right answer:* 204. README.md says that this route appoints a reviewer, and sets no limit on
  names. She can log in, enter and win under that name, and the list of offers shows it.
- *What it did:* 404 `not_found`, as if she had no account, and the same with `%40` or her id. She
  has to sign up again under another name, and nothing tells anyone so.

*More inputs for bug 1:* the units "Flat -1" and "Flat 1" are merged, and so are "Flat 1.01" and
"Flat 1.1".

### More known gaps that can hurt, for the owner to decide

I saw each of these happen too.

- **`separate` splits entries that would have been confirmed.** Five entries by Ann Rao at
  "12 MG Road", "Flat 4", with five cards, get one position. With a sixth at "88 Hill Road", the
  group goes to a reviewer, and `separate` with no `together` gives her six, with no warning.
- **A reviewer can replace the organizer's decision,** and the list of reviews then shows only the
  new one. It still stands once that reviewer is dismissed.
- **An organizer's password can't be changed, and an organizer can't be dismissed.** After a restart
  with a new `ORGANIZER_PASSWORD`, only the old one works, and so do the old tokens. A second
  organizer gets 403 for dismissing the first. So a leaked password can redirect purchases for good.
- **A flat with two letters isn't read as one.** Amit Sharma at "12 MG Road", "Flat GF1" and again
  at "Flat GF1, 12 MG Road" with no unit gets two positions, given two cards. "Flat G1" gets one.
  "Apt PH2" escapes in the same way.
- **"Flat 2 BHK", which is a size of flat, is read as flat 2,** so namesakes who give it are merged.
- **A unit can stay unsold while a shopper goes without.** One warehouse delivers everywhere, and a
  second, listed after it, only to "56". Each has one unit. If a shopper in 560001 is drawn ahead of
  one in 110001, she takes the first one's unit, and he gets no offer.
- **Repeating a stock correction can bring back a broken unit.** Set the total to 2, cancel a
  purchase without restocking, and send the total of 2 again, as a retry would. The stock is 2.
