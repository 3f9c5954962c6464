// These two answers were worked out with another SHA-256 program.
expect commitment("seed") == "19b25856e1c150ca834cffc8b59b23adbd0ec0389e58eb22b3b64768098d002b"
expect line_up("seed", ["a", "b", "c", "d", "e"]) == ["a", "e", "d", "c", "b"]

test "the order of the roster makes no difference" (seed: Text, households: List<Text>) {
  expect line_up(seed, households.reversed()) == line_up(seed, households)
}

test "each of four households comes first in about a quarter of the draws" {
  var wins = Map<Text, Int>()
  for seed in 0..2_000 { wins.increment(line_up("{seed}", ["a", "b", "c", "d"])[0]) }

  // three standard deviations
  expect wins.size == 4 and wins.all((_, count) => 440 <= count <= 560)
}
