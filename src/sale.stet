// A sale's terms.

pub type Title = Text where not it.is_blank() and it.size <= 200, "must have 1 to 200 bytes"
pub type OfferSeconds = Int where 1 <= it <= 2_592_000  // up to 30 days

pub data Sale {
  title: Title,
  closes_at: Moment,
  offer_seconds: OfferSeconds,  // how long a household has to claim its offer
}

pub fn Sale.takes_entries(self, now: Moment) -> Bool { now < @closes_at }
