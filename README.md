# One Household, One Chance

This is an HTTP service for a shop that has more buyers than goods. In place of a midnight rush,
shoppers enter during a sealed entry period, and a draw that anyone can check decides who may buy.
Entries that come from one household are merged, so extra accounts bring no extra chances.

Three kinds of people use it. An **organizer** runs the sale for the shop. **Shoppers** rank the
items that they'd buy, and give an address and a payment reference. **Reviewers** decide the cases
that the service can't, such as whether the entries from one building are a family or a hostel. The
service doesn't charge, ship or notify anyone, but tells the shop what to charge and where to send.

## Running a sale

Build the server and start it. This also makes an account for the organizer, Olga.

```sh
stet build
ORGANIZER_NAME=olga ORGANIZER_PASSWORD='a long password' tmp/main
```

It listens on 127.0.0.1:8080 and keeps its data in the folder data/. To change those, set `HOST`,
`PORT` and `DATA`.

This example runs a sale from start to finish, and needs curl and jq. Paste all of it into another
terminal at once, since the sale closes after ten seconds.

```sh
api() {
  curl -s -X "$1" "127.0.0.1:8080$2" -H "Authorization: Bearer $3" \
    -H 'Content-Type: application/json' -d "$4"
}
token() { curl -s "127.0.0.1:8080/$1" -d "name=$2&password=a+long+password" | jq -r .token; }
await() { until curl -s "127.0.0.1:8080$sale" | jq -e "$1" > /dev/null; do sleep 1; done; }

olga=$(token login olga)
ann=$(token join ann)

sale=/sales/$(api POST /sales "$olga" '{"title": "Festival", "offer_seconds": 600,
  "closes_at": '"$(jq -n 'now + 10 | todate')"', "postcode_length": 6,
  "warehouses": [{"id": "south", "delivers_to": ["56"], "stock": {"console": 2}}]}' | jq -r .id)

household=$(api PUT "$sale/entry" "$ann" '{"ranking": ["console"], "payment": "fp_8Hq2LmZx",
  "delivery": {"recipient": "Ann Rao", "street": "12 M.G. Road", "unit": "Flat 4B",
               "town": "Bengaluru", "postcode": "560 001"}}' | jq -r .id)

await '.phase == "review"'
api POST "$sale/freeze" "$olga"
await '.phase == "frozen"'
api POST "$sale/draw" "$olga"
await '.warehouses[0].stock.console.held == 1'

api POST "$sale/offer/claim" "$ann" | jq .status
api POST "$sale/purchases/$household/ship" "$olga" | jq .status
```

Olga announces a sale of two consoles, and Ann joins and enters it. Once it has closed, Olga freezes
the households and runs the draw. Ann claims her offer, which prints `"purchased"`, and Olga ships
it, which prints `"shipped"`. To run the example again, change `join` to `login`.

### The phases

1. While a sale is **`open`,** each account may make one sealed entry. Its `payment` is the payment
   provider's fingerprint of a card or an account, and never a card number. A recipient with no word
   left once titles are dropped, such as "?" or "Miss", gets 400 `no_name`. A refused entry saves
   nothing, and leaves the shopper's earlier one as it was.
2. At `closes_at`, the sale goes through **`grouping`** to **`review`.** Entries that appear to be
   one household are [grouped](#how-entries-are-grouped). A group is confirmed if it has one payment
   reference, or is one family in one flat. Any other is doubtful, and waits for a reviewer.
3. Once every doubtful group is decided, the organizer freezes the groups, and the sale goes through
   **`freezing`** to **`frozen`.** The roster of households is then public. A household has the id
   of its first entry. Only that entry's ranking and address count, and only its account gets the
   offer or sees a corrected address.
4. The organizer reveals the seed, and the sale is **`drawing`.** Anyone can check that the seed's
   SHA-256 is the `seed_commitment` that the sale was announced with, and that the line has the
   households in ascending order of the SHA-256 of `SEED:HOUSEHOLD_ID`.
5. While the sale is **`offering`,** each household in turn is offered one unit of its
   highest-ranked item that a warehouse can deliver. If it declines, or doesn't claim within
   `offer_seconds`, the unit goes to the first eligible household that has had no offer. Shoppers
   ask for their offer, or the shop lists the open offers and tells them.
6. When no offer is open and none can be made, the sale is **`finished`.** It goes back to
   `offering` if a unit is restocked or added.

### The routes

| Who | Route | What it does |
|-|-|-|
| Anyone | `POST /join`, `POST /login` | These take a `name` and a `password`, and give the account's `id` and a bearer token. `POST /logout` ends that token. |
| | `GET /sales`, `GET /sales/:id` | These list the sales, newest first, and show one's phase, stock and commitment, and later its seed. |
| | `GET /sales/:id/households`, `GET /sales/:id/draw` | These list the roster and the line. |
| Shopper | `PUT`, `GET`, `DELETE /sales/:id/entry` | These make, show and withdraw their entry. It later shows its household and position. |
| | `GET /sales/:id/offer`, `POST …/offer/claim`, `POST …/offer/decline` | These show and answer their offer, which has the `delivery` address that it goes to. |
| Reviewer | `GET /sales/:id/reviews`, `GET …/reviews/:group/entries` | These list the doubtful groups, undecided first, and one group's entries. |
| | `PUT /sales/:id/reviews/:group` | This decides a group. |
| Organizer | `POST /sales` | This announces a sale. |
| | `PUT`, `DELETE /reviewers/:name` | These appoint and dismiss a reviewer, by their account's name or `id`. |
| | `POST /sales/:id/freeze`, `POST /sales/:id/draw` | These answer 202, and the phase shows when they're done. |
| | `POST /sales/:id/stock` | This sets new totals of `units`, such as `{"south": {"console": 5}}`. |
| | `GET /sales/:id/offers` | This lists the open offers, soonest to expire first, each with the `account` to tell. |
| | `PUT …/offers/:household/delivery` | This corrects a winner's address. The body is like an entry's `delivery`. |
| | `GET /sales/:id/purchases` | This lists what to send, where, and which reference to charge. It leaves out canceled purchases, and `?status=` lists just the `purchased`, `shipped` or `canceled`. |
| | `POST …/purchases/:household/ship`, `POST …/purchases/:household/cancel` | These settle a purchase. Canceling needs a `reason` and `restock`. |

A list answers `{"items": […], "next": CURSOR}`, and takes `?from=CURSOR&limit=100`. The limit can
be from 1 to 1,000, and `next` is null on the last page.

### Setting up the server

**An organizer's password can't be changed, and an organizer can't be dismissed.**
`ORGANIZER_PASSWORD` is only used when the account is first made, so a new one is ignored, and the
old password and tokens go on working. Choose it with care, since whoever learns it can change where
purchases go.

**Behind a proxy, set `STET_BEHIND_PROXY=http`,** or `https` if shoppers reach the proxy by HTTPS.
One IP address can sign up about 600 accounts an hour, and without that setting all shoppers share
the proxy's limit. With it, a shopper's address is the last one in `X-Forwarded-For`. So have the
proxy add it there, and let nobody reach the server but through the proxy.

A sale can have 250,000 entries, and 20 warehouses with 50 items each. At that size, grouping,
freezing and drawing each take seconds, a unit goes down the whole line in 5 to 10 seconds, and the
server needs about 800 MB. Earlier sales stay in memory too. If every entry is filled with
characters that expand when they're normalized, or with labels, grouping can take about a minute and
4 GB.

### Announcing a sale

**Give `postcode_length`,** a whole number from 1 to 12, if all your postcodes have one length. An
entry whose postcode has another, not counting spaces and hyphens, then gets 400 `bad_postcode`,
which comes before 422 `undeliverable`. Without it, "560001", "560001 IN" and "560001-1" are three
postcodes that one warehouse delivers to, so a shopper with several payment references gets a
position for each, with no review. Like the other terms, it can't be added or changed later. It
checks only the length, so "56OOO1", with letters for zeros, passes a `postcode_length` of 6 and
counts as another postcode.

A warehouse's `delivers_to` has the starts of postcodes, and `""` is everywhere. **Such an area is
matched with the postcode's spaces and hyphens dropped.** So a warehouse for "E11" also covers
"E1 1AA", and may be asked to deliver there. Check that no area of yours begins a postcode that you
don't serve.

**List the warehouses with narrow areas first.** If several can send an item, the one that's listed
first does. So a unit can stay unsold if a warehouse with a wide area is listed before one with a
narrow area: a shopper whom both reach takes the wide one's unit, and the next may live where only
that one delivers.

### Appointing a reviewer

Anyone can sign up under any email address, so an address appoints nobody. A name with an @ after
its first character gets 400 `use_id`, whether or not there's such an account. **Ask the person for
the `id` that they got on joining or logging in,** and give that in place of the name. If one
account's name is another's id, the id wins.

### Deciding a doubtful group

A reviewer sees the addresses in doubtful groups only, and never a payment reference or a ranking.
They give a `reason`, and a `verdict` of `one_household` or `separate`. Entries with one payment
reference, ignoring case, stay one household under either. Nobody can decide a group that has their
own account's entry in it, or a group that was confirmed.

**`separate` gives each payment reference a position, even among entries that would have been
confirmed.** Five entries from one flat, with five cards, are one household. If a sixth at another
address is linked with them, `separate` makes them six. To keep the five as one, add
`"together": [[ID, ID]]`, which makes each list of entries one household.

A decision can be replaced until the freeze, and only the latest is shown. **A reviewer can replace
the organizer's decision,** and it stands even if they're then dismissed.

### Settling purchases and correcting stock

A purchase is `purchased` until it's `shipped` or `canceled`, and either is final. Repeating one
changes nothing, and trying the other gets 409 `settled`. With `"restock": true`, a canceled unit is
offered down the line. With `false`, as for a broken one, the stock's `units` falls by one. **The
shopper sees the `reason`,** but not whether the unit was restocked. Their household gets no other
offer.

Stock can be corrected in any phase, and all of a request takes effect or none does. It gets 400
`unknown_item` unless the warehouse lists the item, so **announce an item that may come later with 0
units.** Shoppers can rank it meanwhile. A total counts the units that are `held` or `sold`, even
once they're shipped, and one below those gets 409 `promised`. **A total that's sent again after a
write-off brings the unit back,** so look at the stock before you repeat a request.

### Correcting a winner's address

While a household's offer is open or `purchased`, the organizer can give it a whole new address, and
only the latest one is kept. The offer and the purchase show it as their `delivery`, and keep it
once the purchase is shipped or canceled. The entry still shows what was entered, and that's all
that a reviewer sees. The offer keeps its item, warehouse, status and deadline.

**The groups and the line stay as they are, even if another household has the new address.** The
service doesn't look for that, so it's for the shop to judge whether two winners are really one
household.

A refusal saves nothing. After the 400 for a bad body, they come in this order:

| Answer | When |
|-|-|
| 409 `wrong_phase` | The sale hasn't reached `offering`. |
| 404 | The household has had no offer. |
| 409 `offer_ended` | The offer was declined, or its time ran out unclaimed. |
| 409 `settled` | The purchase is shipped or canceled, even if the address is the same. |
| 400 `no_name`, and then `bad_postcode` | An entry would get that. |
| 422 `undeliverable` | The offer's own warehouse doesn't deliver to the new postcode, even if another one does. |

## What's proved, and what's only tested

What's proved holds for every input, and `stet prove` checks it. What's tested holds for the cases
that `stet test` tries. NOTES.md lists the rules that must always hold.

### Proved of every route and job

- When an entry is put in a household, that follows the review that's saved for its group. If there
  is none, the household is the whole group. If there is one, it has to be decided, and the
  household is what the decision says. No proof stops a confirmed group from being given a review
  and decided. That the routes don't allow it is only tested.
- Once grouping is over, a doubtful group's review is never removed. Only a reviewer or an organizer
  decides it, in their own name, and never from an account with an entry in that group. Nothing
  stops one who entered from another account.
- An offer is for an item that the household's first entry ranked, from a warehouse that delivers to
  its postcode.
- Nobody is offered stock that a household ahead of them ranked and could be sent, while that
  household has had no offer. That includes units that are restocked or added. Nothing checks this
  of rows that an earlier release saved.
- A stock's `held` equals its open offers, and `sold` its purchases that aren't canceled.
- A sale's warehouses, items, terms and seed never change.
- Only an organizer ships or cancels a purchase, and after that it never changes. So it's never
  both, and gives back at most one unit, once.
- A stock's units fall by one for each purchase that's canceled without restocking. Otherwise only
  an organizer changes them, and no offer changes along with them.
- Only its shopper can change an entry, and only before closing.
- Only an organizer corrects an address, and only while its offer is purchased, or open and in time.
  A corrected address is never removed, so it's final once the purchase is shipped or canceled.
- A corrected address is saved as private to the shopper whose entry counts, and its offer's
  warehouse delivers there.
- No entry or corrected address is saved without a name, or with a postcode of the wrong length if
  the sale gives one.

All but the rule about who's ahead are also checked on every change. The scripts in slow/ fill a
store directly (`skip_proof`), so they get those checks but not the proofs.

### Proved of the function that does the work

- Grouping puts each of a sale's entries in exactly one group, with every entry that it's linked to.
  Two entries have the same payer just when they have the same payment reference, ignoring case.
- Two entries are only confirmed as one household without a reviewer if they share a payment
  reference, or if each names a flat, their building, unit and family name come out the same,
  their labels are found to agree, and neither name is found to have a comma, a bracket or "c/o".
- Two entries that spell their name, unit and postcode alike are linked, whatever their street lines
  say, if the name has a word in it.
- Each batch of grouping's results is saved as it's given. That the job hands over the right batches
  is only tested.
- Under `separate`, two entries share a household just when they have one payer, or their payers are
  in one of the reviewer's lists.
- The draw gives each household in the roster exactly one position, in the order of the hashes.
- When a household is made an offer, nothing that it ranked higher is free at a warehouse that
  delivers to it.
- The route that corrects an address saves only the one that was sent, and only for the household in
  its path. A purchase shows its own household's corrected address, or else the one that it entered.
- A corrected address is only read for its own shopper or for an organizer. That no reply then
  passes it on to anyone else is only tested.
- Before the phase `drawing`, a sale's reply or refusal is the same whatever its seed is, apart from
  the commitment. Only that reply, the draw and the check on its order ask for the seed. This
  doesn't cover timing, or a new way to read the seed that's added to src/sale.stet.

### Taken on trust by those proofs

- **Reading an address, a name or a postcode isn't proved.** That means putting it in its standard
  form, telling whether it names a flat, and comparing its labels with another's. So it isn't proved
  that strangers are never merged, or that another spelling is linked.
- It isn't proved that an entry, a reviewer's decision, a cancellation or a stock's new totals are
  saved as they were sent.
- No proof covers signing in, or who is made a reviewer or an organizer.
- The proofs trust the hashes, that the seed can't be guessed, and that its commitment doesn't give
  it away.

### Checked at run time

These aren't proved, but a request or a job that would break one saves nothing.
- `held` plus `sold` never exceeds a stock's units.
- Phases go in order, except that `finished` may go back to `offering`. Freezing needs every group
  decided, and no group changes after it.
- Every entry is in one group and one household, which are its payer's too. No household takes in
  two groups.
- Every household has one saved position and at most one offer. The line has no gaps, and follows
  the seed.
- An offer is answered once, in time, by the shopper whose entry counts.
- While a sale is open, an entry is only read for its own shopper.

### Only tested

- Entries with no link stay apart, a family in one flat needs no reviewer unless it has over eight
  entries, and a household is named after its earliest entry.
- Nobody can decide a group that was confirmed.
- A group with one payment reference never waits for a reviewer. This is proved where a group is
  judged, but not of what grouping goes on to save.
- On generated addresses, a reworded street keeps its house number, and a block, a hall or a hostel
  isn't taken for a flat. Repeating the unit's flat in the street line doesn't part a family, and a
  block's label doesn't link neighbors.
- Different houses, blocks, flats and rooms aren't merged, and one home's usual spellings are. The
  first is tried on some 2,000 similar homes that are each written in nine ways.
- All the stock that can be offered is, from the warehouse that's listed first, and a sale reopens
  and finishes when it should. This is compared with a plain model, on generated sales with
  cancellations and corrections of stock.
- A shopper's offer and the lists of offers and purchases show what they should, and settling and
  correcting are answered as described above. A good entry or address is accepted, and correcting an
  address leaves the offer as it was.
- Every route answers alike on servers with different seeds, while a sale is open, in review or
  frozen.
- Nobody else can tell that an open sale has an entry, a reviewer learns no ranking or payment
  reference, and each route lets in only those who may call it.
- A reviewer is appointed or dismissed by their id, and never by an address. This is tried on
  generated names.
- A store from an earlier release opens, its entries keep their chance, and its purchases can be
  canceled and their addresses corrected.
- Races, crashes, power failures and a full disk are tried in simulation.
- The built server runs a small sale in test/, and the largest in slow/.

## How entries are grouped

The rest of this page has the fine points of reading addresses, which you don't need to run a sale.
The code is in src/grouping.stet, src/address.stet and src/address/.

Two entries are **linked** if they share a payment reference, an address, or a full name within a
building. They're also linked, however the rest of the street is worded, if they have the same
postcode and any of these:
- the same full name and unit
- the same full name and house number
- the same family name, house number and unit

The house number is the first number in the street line, once any flat is taken out of it. That flat
counts as part of the unit, and for the first of those links it's also enough that the `unit` fields
are the same. Two empty units are the same, so namesakes in one postcode who give none wait for a
reviewer. Two street lines with no number have the same house number only if the entries have the
same unit and it isn't empty. The family name is the name's last word.

A phrase that only may be a flat, as in "12 Broadway Apt 4B" or "Lotus Apartment 12 MG Road", makes
two readings of a street line: one with all such phrases left in, and one with them all taken out.
If the street line has a flat whose label is also in the unit, as "Flat 4B" is in "4B, Block A", one
more reading drops that flat. A block's own label, as in "Block 4" or "A Wing", doesn't count. Any
reading can link an entry, but only the first can confirm it.

A link confirms nothing. A group of linked entries is **confirmed** as one household if it has a
single payment reference, or is up to eight entries at one address under one family name, each of
which names a flat. Any other waits for a reviewer: as `several_addresses` if it has more than one
address, and otherwise as `shared_building` if an entry names no flat.

A group that its address would confirm waits as `different_names` instead if any recipient has a
comma, a round bracket, or "c/o" in either case, as "Ann Rao, Acme Ltd" does. **Other names that end
alike still count as one family,** such as "Wang Wei" and "Li Wei".

A link goes by an address's letters and numbers alone. To be confirmed, entries also have to agree
on which label each belongs to, and on which label is the flat's and which the room's. So a family
name at "Block 2A, Flat 1" and "Block 2, Flat A1" waits as `several_addresses`, as it does at
"Flat 2, Room 1" and "Room 2, Flat 1", or at "12A/3 MG Road" and "12/3A MG Road".

An entry **names a flat** only if its unit is a label and nothing else, or its address has one of
the words flat, apartment, apt, unit, suite, ste, room or rm just before a label. "No.", "Number"
and "#" are passed over. A label is one letter, or one or more numbers with or without single
letters beside them: B, 12, 4B, A-101. So "Hall 5, Room 12" names a flat, and "Hall 5", "Block B2"
and "P.G." don't. **"Flat GF1" names no flat,** since its label has two letters together.

After any of those words, a label isn't a flat's if it belongs to a wing, block, blk, tower, floor,
building, bldg, hostel, dorm or hall, in the unit or in the street line. It belongs to one that
comes next, with no comma, and has no label of its own. So "Flat B Wing", "Flat 2 Floor",
"Room 12 Hostel" and "Flat B Wing 12 MG Road" name no flat, and "Flat 101 B Wing" and
"Flat 4 Block A" do.

Such a word can also end a building's name, as in "Lotus Apartment 12 MG Road". So unless it comes
first or after a comma, two things are asked: whether it follows a numbered street, a block or a
floor, and whether its label comes last or before a comma. "Apartment" and "apt" need both, and the
other words need one. "12 MG Road Apt 4B" names a flat, and "12 Broadway Apt 4B" is left to a
reviewer.

## Limits of grouping

**Some entries escape the link,** and get a position of their own if their payment references differ
too.
- An entry escapes with another postcode, another family name, or another first name along with
  another unit. One family name at one house number isn't enough, and relatives who write
  "Block A, Flat 4" and "Blk A, Flat 4" have different units.
- It escapes if it moves a block from the unit to the street line. "12 MG Road" with the unit
  "Block 2, Flat 4" isn't linked with "Block 2, 12 MG Road" and "Flat 4", even under one name.
- It can escape with letters that only look alike, such as a Cyrillic one in both the family name
  and the street.
- It escapes with another first name or another unit, if its street line hides the house number or
  the flat in one of these ways:
  - It has another number first, as in "4th Cross, 12 MG Road" or "4B, 12 MG Road".
  - Its number is left out, spelled out, or run into a flat that isn't in the unit, as in
    "Flat 4B/12 MG Road".
  - No reading gets it right, as in "Lotus Apartment 12 Broadway Apt 4B".
- A relative escapes by repeating the unit's flat in the street line, in two cases:
  - The flat is run into the house number, and another number comes first, as in
    "Sector 5, Flat 4B/12 MG Road" with the unit "4B, Block A".
  - The unit's label reads as a shared area's, as with "Flat 12" in the street line and the unit
    "Hostel 12".
- A reworded street with no number escapes along with another unit, or with another first name and
  no unit.
- A reworded street escapes under a name with no words, such as "?". Only an earlier release could
  save such an entry, and it keeps its chance.

**Some things are wrongly taken for a flat,** so strangers with one family name who both write one
are merged with no review.
- A bare label such as "T2" or "2F" names a flat, even if it means a tower or a floor.
- "Flat 2 BHK" names flat 2, though it only gives a flat's size.
- A building or a district names a flat if it's written just as one would be, as in
  "Shanti Flat 12, MG Road", "Sector 5, MG Road, #12" or "9 Hill Road, Unit 4".
- A wing's label names a flat if what follows reads as the wing's own, as the T does in
  "Flat B Wing T Nagar".

**Some addresses count as one home, though they may be two,** with the same result.
- Labels are the same if they differ only in case, accents, leading zeros or the kind of
  punctuation. "Flat -1" is "Flat 1", "Flat 1.01" is "Flat 1.1", and "Flat 1-2" is "Flat 1/2".
- A space can leave it open what belongs together. "12 A Main Road" is merged with either
  "12A Main Road" or "12, A Main Road", though those two aren't merged with each other.
- The word for a flat doesn't matter if the address has no other, so "Room 4B" is "Flat 4B".
- Streets are the same if they differ only in where the house number comes, in an abbreviation such
  as "St", or in the spaces and punctuation between letters. So "Block A, B Road 12" is
  "12 Block AB Road".
- The town is ignored, so one address in two towns that share a postcode is one home.
