// Why a member of staff decided a group as they did, or canceled a purchase.
pub type Reason = Text where not it.is_blank() and it.size <= 1_000, "must have 1 to 1,000 bytes"
