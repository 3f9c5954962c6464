// A sale's terms, and the phases that it goes through.
import codec
import server/store
import ./lottery

pub type Title = Text where not it.is_blank() and it.size <= 200, "must have 1 to 200 bytes"
pub type OfferSeconds = Int where 1 <= it <= 2_592_000  // up to 30 days
pub type PostcodeLength = Int where 1 <= it <= 12

pub data Terms {
  title: Title,
  closes_at: Moment,
  offer_seconds: OfferSeconds,              // how long a household has to claim its offer
  postcode_length: PostcodeLength? = none,  // not counting spaces and hyphens
}

// A sale goes through these in order. It only goes back from `finished`, to offer another unit.
pub type Phase = open | grouping | review | freezing | frozen | drawing | offering | finished

pub type Sale {
  pub readonly terms: Terms,
  pub phase: Phase = :open,
  pub next_deal: Moment? = none,  // when to look at its offers again
  seed: Text,
}

pub Sale is store.Row

pub fn Sale.new(take terms: Terms) -> Sale { Sale { terms, seed: codec.hex(Random.bytes(32)) } }

pub fn Sale.seed_commitment(self) -> Text { lottery.commitment(@seed) }

// This is the only way to read the seed.
pub fn Sale.revealed_seed(self) -> Text? {
  claim (result is none) == (@phase is :open | :grouping | :review | :freezing | :frozen)

  if @has_reached(:drawing) { @seed } else { none }
}

pub fn Sale.has_terms_and_seed_of(self, other: Sale) -> Bool {
  @terms == other.terms and @seed == other.seed
}

// The phase is tested too, so that a clock that's set back doesn't reopen a sale.
pub fn Sale.takes_entries(self, now: Moment) -> Bool { @phase is :open and now < @terms.closes_at }

pub fn Sale.has_reached(self, phase: Phase) -> Bool { Int(@phase) >= Int(phase) }

pub spec fn Sale.secret(self) -> Text { @seed }
