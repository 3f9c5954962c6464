// What a shopper enters.
import json { Json }
import ./address
import ./stock { Code }

pub type Ranking = List<Code>
  where 1 <= it.size <= 20 and Set.of(it).size == it.size, "must have 1 to 20 different items"

pub type AddressField = Text where not it.is_blank() and it.size <= 200, "must have 1 to 200 bytes"
pub type Unit = Text where it.size <= 60, "must have at most 60 bytes"
pub type Postcode = Text where is_postcode(it), "must be 1 to 12 letters, digits, spaces or -"

fn is_postcode(text: Str) -> Bool {
  text.size <= 12
    and text.bytes.all(b => b.is_letter() or b.is_digit() or b is ' ' | '-')
    and text.bytes.any(b => b.is_letter() or b.is_digit())
}

// The payment provider's fingerprint of a card or an account. It can't be as short as "cash" or
// "COD", which would make one payer of everyone who wrote it.
pub type Payment = Text where is_payment(it), "must be 8 to 128 ASCII characters with no spaces"

fn is_payment(text: Str) -> Bool {
  8 <= text.size <= 128 and text.bytes.all(b => b is '!'..='~')
}

pub data Delivery {
  recipient: AddressField,
  street: AddressField,
  unit: Unit = "",
  town: AddressField,
  postcode: Postcode,
}

pub Delivery is Json

pub fn Delivery.postcode_key(self) -> Text { address.postcode_key(@postcode) }

// `ranking` has the item that's wanted most first.
pub data Entry { ranking: Ranking, delivery: Delivery, payment: Payment }
