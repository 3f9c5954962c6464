// The draw's arithmetic, which anyone can repeat from the seed and the roster.
import codec
import sha256

// This is published when a sale is announced, so that the seed can't be swapped later.
pub fn commitment(seed: Str) -> Text { codec.hex(sha256.sha256(seed)) }

// A ticket comes from a single id, so a household's size makes no difference to it.
pub fn ticket(seed: Str, household_id: Str) -> Text {
  codec.hex(sha256.sha256("{seed}:{household_id}"))
}

pub fn line_up(seed: Str, households: [Text]) -> List<Text> {
  // Each household gets exactly one position.
  claim is_permutation(result, households)

  // The lowest ticket is first in line.
  claim every at in 1..result.size { ticket(seed, result[at - 1]) <= ticket(seed, result[at]) }

  households.sorted_by(id => ticket(seed, id))
}
