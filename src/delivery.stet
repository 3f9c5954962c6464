// Where a purchase goes, and what's asked of that, whether it's entered or corrected later.
import error
import json { Json }
import ./address
import ./address/names
import ./sale { Terms }

pub type AddressField = Text where not it.is_blank() and it.size <= 200, "must have 1 to 200 bytes"
pub type Unit = Text where it.size <= 60, "must have at most 60 bytes"
pub type Postcode = Text where is_postcode(it), "must be 1 to 12 letters, digits, spaces or -"

fn is_postcode(text: Str) -> Bool {
  text.size <= 12
    and text.bytes.all(b => b.is_letter() or b.is_digit() or b is ' ' | '-')
    and text.bytes.any(b => b.is_letter() or b.is_digit())
}

pub data Delivery {
  recipient: AddressField,
  street: AddressField,
  unit: Unit = "",
  town: AddressField,
  postcode: Postcode,
}

pub Delivery is Json

pub fn Delivery.postcode_key(self) -> Text { address.postcode_key(@postcode) }

// Refuses the address if a sale with these terms can't take it.
pub fn Delivery.check_fits(self, terms: Terms) {
  check_has_name(@recipient)
  check_postcode(terms, @postcode)
}

// With no name, each rewording of a street would escape the links.
fn check_has_name(recipient: Str) {
  error.check(names.has_name(recipient), "the recipient needs a name", code: "no_name")
}

// A padded postcode would count as another one, and so would escape every link by address.
fn check_postcode(terms: Terms, postcode: Postcode) {
  claim succeeds
    == (terms.postcode_length is none
      or terms.postcode_length == postcode.bytes.count(b => b.is_letter() or b.is_digit()))

  length = terms.postcode_length else return
  error.check(
    postcode.bytes.count(b => b is not ' ' | '-') == length,
    "the postcode has to have {length} letters or digits",
    code: "bad_postcode",
  )
}
