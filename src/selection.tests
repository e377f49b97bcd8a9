import random

test "selecting puts the lowest items first" (seed: u32) {
  var rng = random.new(seed)
  sorted = List.filled_by(rng.between(1, 400), at => u64(at))
  at = rng.below(sorted.size)
  for order in [sorted, sorted.reversed(), rng.sample(sorted, sorted.size)] {
    var items = copy order
    select(edit items, at)
    expect items[..at].sorted() + [items[at]] + items[at + 1..].sorted() == sorted
  }
}
