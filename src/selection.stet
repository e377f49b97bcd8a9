// Finds the best few candidates without sorting them all.
import ./bids { Candidate }

// Moves the item that would be at `at` in sorted order there, with all the lower ones before it.
pub fn select(edit items: [Candidate], at: Size) {
  proved require at < items.size
  claim is_permutation(items, old items)
  claim is_split_at(items, at) and is_split_at(items, at + 1)

  var start: Size = 0, end: Size = items.size

  // The limit on the passes keeps bad pivots from taking quadratic time.
  for _ in 0..2 * items.size.bit_width() {
    invariant start <= at < end <= items.size and is_permutation(items, old items)

    // Only the items from `start` to `end` can still be on the wrong side.
    invariant is_split_at(items, start) and is_split_at(items, end)

    if end - start <= 16 { break }
    spec before = items
    pivot = start + partition(edit items[start..end], at - start)
    proof reordering_keeps_splits(before, items, start, end)
    if pivot == at { return }
    if pivot < at { start = pivot + 1 } else { end = pivot }
  }

  spec unsorted = items
  items[start..end].sort()
  proof reordering_keeps_splits(unsorted, items, start, end)
}

// No item before `at` is above one from there on.
pub spec fn is_split_at(items: [Candidate], at: Int) -> Bool {
  every low in 0..min(at, items.size) {
    every high in max(at, 0)..items.size { items[low] <= items[high] }
  }
}

proof fn reordering_keeps_splits(before: [Candidate], after: [Candidate], start: Int, end: Int) {
  require 0 <= start <= end <= before.size, after.size == before.size
  require after[..start] == before[..start], after[end..] == before[end..]
  require is_permutation(after[start..end], before[start..end])
  require is_split_at(before, start), is_split_at(before, end)
  claim is_permutation(after, before) and is_split_at(after, start) and is_split_at(after, end)
}

// Splits the items around one that's likely to belong near `goal`, and returns where it ends up.
fn partition(edit items: [Candidate], goal: Size) -> Size {
  claim is_permutation(items, old items)
  claim result < items.size
  claim every at, item in items {
    if at < result { item < items[result] } else { item >= items[result] }
  }

  sample_size = max(items.size.isqrt() / 4, 3)
  for at in 0..sample_size { items.swap(at, at * (items.size / sample_size)) }
  items[..sample_size].sort()
  items.swap(goal * sample_size / items.size, items.size - 1)

  pivot = copy items[items.size - 1]
  var lower: Size = 0
  for at in 0..items.size - 1 {
    invariant lower <= at and items[items.size - 1] == pivot and is_permutation(items, old items)
    invariant every done in 0..at { (items[done] < pivot) == (done < lower) }

    item = copy items[at]
    items[at] = items[lower]
    items[lower] = item
    lower += Int(item < pivot)
  }

  items.swap(lower, items.size - 1)
  lower
}
