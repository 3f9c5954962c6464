# Notes

## Open questions
None.

## What must always hold
1. My household gets exactly one position in the draw, however many entries it made.
2. The service never merges me with a stranger just because we live in the same building, or because
   we named the same block, hall or hostel.
3. A warehouse never promises more than it has: open offers plus purchases stay within its stock.
4. Nobody but the operator can see the seed until the groups are frozen, and no group changes after
   that.
5. My entry is sealed. Until the sale closes only I can read or change it, and afterward nobody
   can change it.
6. Nobody behind me in the draw is offered something that I ranked and could be sent, while I've
   had no offer.
7. A household gets at most one offer, and so buys at most one item.
8. With the same name, unit, house number and postcode, rewording the rest of my street never gets
   me a second position unless a reviewer decides so.
9. I'm only offered an item that I ranked, from a warehouse that delivers to me.

## Other rules
- The shop vouches for payment references, and charges and ships to exactly what the purchase says.
  The service takes a reference and an address as given, and charges nothing. So someone who knows a
  shopper's reference, or their flat and family name, can enter first and be the entry that counts.
- A reviewer may merge shoppers in one building, with a written reason. The service never does.
- Only a household's first entry counts, and only that account gets the offer.
- The operator is trusted with the seed. No route shows it before the draw, but whoever can read the
  data folder can see it.
- Shoppers, or the shop's site, ask for their offer. The service notifies nobody.
- Entries with the same payment reference, ignoring case, are one household. A reviewer can't split
  them, and can't decide a group that has their own entry in it.
- A reviewer sees the addresses in doubtful groups only, and never payment references or rankings.
  A decision can be replaced until the freeze.
- A unit such as "N/A" or "0" counts as empty, and "Flat 0" in the street line counts as nothing.
  A flat that's in both the unit and the street line counts once. The town is ignored.
- A comma parts a word such as "apartment" from a label. A label that belongs to a wing, a block or
  the like, as in "Apartment A Wing", isn't a flat's.
- With no other unit, "#4B" in the street line names a flat if it follows a house number and a word
  such as "Road", and comes last or before a comma. "Hostel #4" and "2nd Floor, #12" don't.
- Entries with the same full name, postcode and `unit` field, and no house number, are linked even
  if one's street line names another flat.
- A sale that's in review, or past it, keeps its groups when the rules for grouping change.
- An entry that's replaced stays as early as it was. One that's withdrawn and made again doesn't.
- An entry ranks 1 to 20 items. It's refused if no warehouse that lists one of them delivers to its
  postcode.
- If several warehouses can send an item, the one that's listed first does.
- A household whose offer was declined or lapsed gets no other, and one that holds an offer isn't
  moved up when a better item comes free.
- An offer lasts from 1 second to 30 days, and its time runs even while the server is down.
- Repeating a claim or a decline succeeds and changes nothing.
- A sale can't be edited or canceled once it's announced, and accounts and closed entries are kept.
