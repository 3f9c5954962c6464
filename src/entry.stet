// What a shopper enters.
import ./delivery { Delivery }
import ./stock { Code }

pub type Ranking = List<Code>
  where 1 <= it.size <= 20 and Set.of(it).size == it.size, "must have 1 to 20 different items"

// The payment provider's fingerprint of a card or an account. It can't be as short as "cash" or
// "COD", which would make one payer of everyone who wrote it.
pub type Payment = Text where is_payment(it), "must be 8 to 128 ASCII characters with no spaces"

fn is_payment(text: Str) -> Bool {
  8 <= text.size <= 128 and text.bytes.all(b => b is '!'..='~')
}

// `ranking` has the item that's wanted most first.
pub data Entry { ranking: Ranking, delivery: Delivery, payment: Payment }
