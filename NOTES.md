# Notes

## What must always hold
1. My household gets exactly one position in the draw, however many entries it made.
2. I'm never merged with a stranger just because we live in the same building.
3. A warehouse never promises more than it has: open offers plus purchases stay within its stock.
4. Nobody sees the seed until the groups are frozen, and no group changes after that.
5. My entry is sealed. Until the sale closes only I can read or change it, and afterward nobody
   can change it.
6. Nobody behind me in the draw is offered something that I ranked and could be sent, while I've
   had no offer.
7. A household gets at most one offer, and so buys at most one item.
