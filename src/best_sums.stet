// Formulas for the best few of one requirement's terms.
part proofs/best_sums

import ./formulas { Formulas, Term, Tree, Value, unmet, zero }
import ./goals { Use, Way, covers, goal_for, is_earned, is_unbeaten, uses_of }

// A sum that isn't in the list can't be had.
pub spec fn are_best_sums(sums: [Tree], requirement: Size, terms: [Term], count: Int) -> Bool {
  opaque

  claim if result { sums.size > 0 }

  sums.get(0) == :zero and are_earned(sums, requirement, terms) and every filled in 0..=count {
    is_unbeaten(sums.get(filled) else :unmet, goal_for(requirement, terms, filled))
  }
}

spec fn are_earned(sums: [Tree], requirement: Size, terms: [Term]) -> Bool {
  every filled, sum in sums { is_earned(sum, goal_for(requirement, terms, filled)) }
}

// Returns the sums of the best 0, 1, 2 and so on of these terms, up to `count` of them. The terms
// are halved by their subjects' numbers, so courses whose lists differ a little share most halves.
pub fn best_sums(
  edit known: Formulas,
  requirement: Size,
  terms: [Term],
  count: Size,
) -> List<Value> {
  proved require terms.all_distinct(term => term.subject)
  claim (old known.trees).is_prefix_of(known.trees) and known.has_all(result)
  claim are_best_sums(known.trees_of(result), requirement, terms, count)

  if terms.is_empty() {
    proof few_are_best(requirement, terms, count)
    return [zero]
  }

  if terms is [term] {
    value = known.value_of(term)
    proof few_are_best(requirement, terms, count)
    return [zero, value]
  }

  bit = (terms[0].subject ^ terms[terms.size - 1].subject).bit_width() - 1
  middle = terms.partition_point(term => (term.subject >> bit) & 1 == 0)
  lows = best_sums(edit known, requirement, terms[..middle], count)
  spec low_trees = known.trees_of(lows)
  highs = best_sums(edit known, requirement, terms[middle..], count)
  spec high_trees = known.trees_of(highs)
  spec halves = Halves { requirement, terms, count, middle, lows: low_trees, highs: high_trees }
  spec before = known.trees

  var sums = copy lows
  sums.grow_to(min(count + 1, lows.size + highs.size - 1), unmet)
  proof halves.start(known.trees_of(sums))
  for high in 1..highs.size {
    invariant halves.are_merged(known.trees_of(sums), high, 0)

    for low in 0..min(lows.size, sums.size - high) {
      invariant before.is_prefix_of(known.trees) and known.has_all(sums)
      invariant halves.are_merged(known.trees_of(sums), high, low)

      spec trees = known.trees_of(sums)
      sums[low + high] = known.best_of(sums[low + high], lows[low], highs[high])
      proof halves.merge_one(trees, high, low, known.trees[sums[low + high]])
    }
  }

  proof halves.finish(known.trees_of(sums))
  sums
}
