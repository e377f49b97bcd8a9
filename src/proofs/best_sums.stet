// Why the best sums of two halves give the best sums of the whole.
part of best_sums

proof fn few_are_best(requirement: Size, terms: [Term], count: Int) {
  require terms.size <= 1

  spec sums = [Tree.zero] + terms.map(term => Tree.term(term))
  claim are_best_sums(sums, requirement, terms, count)

  goals.zero_solves_no_places(goal_for(requirement, terms, 0))
  if terms.first() is some(term) {
    goals.term_is_earned(Use { requirement, term }, goal_for(requirement, terms, 1))
  }

  prove every filled in 1..=count {
    is_unbeaten(sums.get(filled) else :unmet, goal_for(requirement, terms, filled))
  } by {
    prove every grades: List<u8> {
      every way: Way {
        if way.meets(goal_for(requirement, terms, filled), grades) {
          filled == 1 and terms.size == 1 and way.points(grades) == terms[0].points(grades)
        }
      }
    } by {
      prove way.count(requirement) == filled
        and terms.has(way.taken[0].term)
        and terms.has(way.taken[way.taken.size - 1].term)
    }
  }
}

// The best sums of the terms before `middle`, and of the rest.
spec data Halves {
  requirement: Size,
  terms: List<Term>,
  count: Int,
  middle: Int,
  lows: List<Tree>,
  highs: List<Tree>,
}
  where 0 <= middle <= terms.size
    and terms.all_distinct(term => term.subject)
    and are_best_sums(lows, requirement, terms[..middle], count)
    and are_best_sums(highs, requirement, terms[middle..], count)

// The sums have taken in each pair before this one.
spec fn Halves.are_merged(self, sums: [Tree], next_high: Int, next_low: Int) -> Bool {
  sums.get(0) == :zero and are_earned(sums, @requirement, @terms) and every high, right in @highs {
    every low, left in @lows {
      if (high, low) < (next_high, next_low) and low + high < sums.size {
        covers(sums[low + high], left, right)
      }
    }
  }
}

proof fn Halves.earn(self, tree: Tree, rival: Tree, high: Int, low: Int) {
  require 0 <= high < @highs.size, 0 <= low < @lows.size

  spec goal = goal_for(@requirement, @terms, low + high)

  require tree.is_best_of(rival, @lows[low], @highs[high]), is_earned(rival, goal)

  claim is_earned(tree, goal)

  low_goal = goal_for(@requirement, @terms[..@middle], low)
  high_goal = goal_for(@requirement, @terms[@middle..], high)
  goals.best_is_earned(tree, rival, goal, @lows[low], low_goal, @highs[high], high_goal)
}

proof fn Halves.start(self, sums: [Tree]) {
  require sums.size >= @lows.size,
    every filled, sum in sums { sum == (@lows.get(filled) else :unmet) }
  claim @are_merged(sums, 1, 0)

  prove every low, left in @lows {
    covers(left, left, :zero) and is_earned(left, goal_for(@requirement, @terms, low))
  } by {
    @earn(left, :unmet, 0, low)
  }
}

proof fn Halves.merge_one(self, sums: [Tree], high: Int, low: Int, tree: Tree) {
  require 1 <= high < @highs.size, 0 <= low < @lows.size, low + high < sums.size
  require @are_merged(sums, high, low), tree.is_best_of(sums[low + high], @lows[low], @highs[high])
  claim @are_merged(sums.with_item_at(low + high, tree), high, low + 1)

  @earn(tree, sums[low + high], high, low)
}

// Any way takes some terms from each half, and that pair of sums has been taken in.
proof fn Halves.finish(self, sums: [Tree]) {
  require @are_merged(sums, @highs.size, 0),
    sums.size >= min(@count + 1, @lows.size + @highs.size - 1)
  claim are_best_sums(sums, @requirement, @terms, @count)

  prove every filled in 0..=@count {
    is_unbeaten(sums.get(filled) else :unmet, goal_for(@requirement, @terms, filled))
  } by {
    prove every grades: List<u8> {
      every way: Way {
        if way.meets(goal_for(@requirement, @terms, filled), grades) {
          filled < sums.size and way.points(grades) <= sums[filled].points(grades)
        }
      }
    } by {
      low_uses = uses_of(@requirement, @terms[..@middle])
      high_uses = uses_of(@requirement, @terms[@middle..])
      goals.way_splits(way, low_uses, high_uses, grades)
      (a, b) = (way.among(low_uses), way.among(high_uses))
      (low, high) = (a.count(@requirement), b.count(@requirement))
      prove low + high == filled
      prove a.meets(goal_for(@requirement, @terms[..@middle], low), grades)
      prove b.meets(goal_for(@requirement, @terms[@middle..], high), grades)
      prove is_unbeaten(@lows.get(low) else :unmet, goal_for(@requirement, @terms[..@middle], low))
      prove is_unbeaten(
        @highs.get(high) else :unmet,
        goal_for(@requirement, @terms[@middle..], high),
      )
      prove low < @lows.size and a.points(grades) <= @lows[low].points(grades)
      prove high < @highs.size and b.points(grades) <= @highs[high].points(grades)
      prove covers(sums[filled], @lows[low], @highs[high])
    }
  }
}
