# Notes

## Open questions
None.

## What must always hold
1. My household gets exactly one position in the draw, however many entries it made.
2. Unless we share a payment reference or a reviewer decides so, I'm never merged with someone who
   only lives in the same building, block, hall or hostel, or who wrote another house, block, flat
   or room. README.md gives the limits, under "Limits of grouping". For one, strangers with one
   family name are merged if both write something that reads as a flat but isn't, such as "T2".
3. Unless a reviewer decides so, my street line brings no second position:
   - With the same name, unit and postcode, nothing that I write there gets me one. This leaves out
     entries with no name that an earlier release saved, and sales that it had already grouped.
   - Repeating my unit's flat there, as "Flat" and its label, never gets my family one, but for the
     two cases that README.md gives under "Limits of grouping".
4. My entry is sealed. Until the sale closes only I can read or change it, and afterward nobody
   can change it.
5. A sale that gives a postcode length never holds an entry, or a corrected address, whose postcode
   has another length.
6. Nobody can see the seed until the groups are frozen, and no group changes after that. The
   operator is trusted with it, since whoever can read the data folder can see it.
7. I'm only offered an item that I ranked, from a warehouse that delivers to me. That still holds
   once my address is corrected.
8. Nobody behind me in the draw is offered something that I ranked and could be sent, while I've
   had no offer. That goes for a unit that's freed or added later, too.
9. A household gets at most one offer, and so buys at most one item. It gets no other if that one is
   declined or lapses, if its purchase is canceled, or if a better item comes free or is added.
10. A warehouse never promises more than it has: open offers plus purchases that aren't canceled
    stay within its stock. Those units change only by an organizer's correction, or a cancellation
    without restocking.
11. A purchase is never both shipped and canceled, and gives back at most one unit, once, however
    requests are repeated or race.
12. Only an organizer changes where my purchase goes, and nobody does once it's shipped or canceled,
    however requests race.
13. My corrected address is shown only to me and the organizer, and is never used for another
    household's purchase.

## Other rules
- The shop vouches for payment references, and charges and ships to exactly what the purchase says.
  The service takes a reference and an address as given. So someone who knows a shopper's reference,
  or their flat and family name, can enter first and be the entry that counts.
- A unit such as "N/A" or "0" counts as empty, and "Flat 0" in the street line counts as nothing.
- A flat that's in both the unit and the street line counts once. If it only may be the same flat,
  as with "4B, Block A" and "Flat 4B", or "Room 4" and "Flat 4", relatives who leave it out of
  their street line are linked with those who don't, and wait as `several_addresses`.
- Another form of a comma, a round bracket or "c/o" in a name counts as one, as "，" and "℅" do.
- A comma parts a word such as "apartment" from a label.
- With no other unit, "#4B" in the street line names a flat if it follows a house number and a word
  such as "Road", and comes last or before a comma. "Hostel #4" and "2nd Floor, #12" don't.
- A sale that's in review, or past it, keeps its groups when the rules for grouping change.
- An entry that's replaced stays as early as it was. One that's withdrawn and made again doesn't.
- An entry ranks 1 to 20 items. It's refused if no warehouse that lists one of them delivers to its
  postcode.
- A postcode has at most 12 characters, and here its spaces and hyphens count. One that's longer, or
  has other punctuation, gets the usual 400 for a bad field, and not `bad_postcode`.
- The titles are Mr, Mrs, Ms, Miss, Dr, Shri, Smt, Jr and Sr. A number counts as a word of a name,
  but "##" alone gets `no_name`.
- A closed sale answers 409 `closed` before `no_name` or `bad_postcode`. Those two come in that
  order, and before `unknown_item`.
- A `postcode_length` of null is refused.
- An offer lasts from 1 second to 30 days, and its time runs even while the server is down.
- Repeating a claim or a decline succeeds and changes nothing, unless the purchase was canceled.
- A `finished` sale reopens for a freed or added unit even if nobody can be offered it, and then
  finishes again by itself.
- An offer whose time has just run out counts as `held`, and is listed as open, until dealing has
  marked it as lapsed.
- A bad body or query gets its 400 before 404 or `wrong_phase`. So a cancellation that's repeated
  still needs a `reason` and `restock`. An empty `?status=` gets 400.
- A correction of stock may name a warehouse with no items, if it names an item of another. The sale
  still has to have that warehouse.
- An offer that's declined or lapses goes on showing its corrected address to its shopper.
- Once a sale is announced, only its units can be edited, and it can't be canceled. Accounts and
  closed entries are kept.
