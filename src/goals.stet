// What each value in the planner's dynamic program is for, and how two values combine.
import ./formulas { Term, Tree, both }

// Using a term for the requirement at this position.
pub spec data Use { requirement: Size, term: Term }

// Filling some places from some options. Each place is the position of its requirement.
pub spec data Goal { options: List<Use>, places: List<Size> }

pub spec data Way { taken: List<Use> }

pub spec fn Way.count(self, requirement: Size) -> Int {
  @taken.count(each => each.requirement == requirement)
}

pub spec fn Way.points(self, grades: [u8]) -> Int { @taken.sum(each => each.term.points(grades)) }

pub spec fn Way.meets(self, goal: Goal, grades: [u8]) -> Bool {
  opaque

  claim if result { @points(grades) >= 0 }

  @taken.all_distinct(each => each.term.subject)
    and (every each in @taken { goal.options.has(each) and each.term.points(grades) >= 0 })
    and every requirement: Size { @count(requirement) == goal.places.count_of(requirement) }
}

pub spec fn Goal.can_give(self, grades: [u8], points: Int) -> Bool {
  opaque

  any way: Way { way.meets(self, grades) and way.points(grades) == points }
}

// Whatever points the tree gives, some way meets the goal with those.
pub spec fn is_earned(tree: Tree, goal: Goal) -> Bool {
  opaque

  every grades: List<u8> {
    tree.points(grades) < 0 or goal.can_give(grades, tree.points(grades))
  }
}

pub spec fn is_unbeaten(tree: Tree, goal: Goal) -> Bool {
  opaque

  every grades: List<u8> {
    every way: Way {
      if way.meets(goal, grades) { way.points(grades) <= tree.points(grades) }
    }
  }
}

pub spec fn solves(tree: Tree, goal: Goal) -> Bool {
  is_earned(tree, goal) and is_unbeaten(tree, goal)
}

pub spec fn share_no_subject(left: [Use], right: [Use]) -> Bool {
  every a in left {
    every b in right { a.term.subject != b.term.subject }
  }
}

// Meeting both of these goals is one way to meet this one.
pub spec fn Goal.is_met_by(self, left: Goal, right: Goal) -> Bool {
  share_no_subject(left.options, right.options)
    and (every each: Use {
      if left.options.has(each) or right.options.has(each) { @options.has(each) }
    })
    and every place: Size {
      @places.count_of(place) == left.places.count_of(place) + right.places.count_of(place)
    }
}

pub proof fn zero_solves_no_places(goal: Goal) {
  require goal.places.is_empty()
  claim solves(:zero, goal)

  prove every grades: List<u8> {
    Way { taken: [] }.meets(goal, grades) and goal.can_give(grades, 0)
  }

  prove every grades: List<u8> {
    every way: Way {
      if way.meets(goal, grades) { way.taken.is_empty() }
    }
  } by {
    if way.taken.first() is some(first) { prove way.count(first.requirement) > 0 }
  }
}

pub proof fn term_is_earned(own: Use, goal: Goal) {
  require goal.options.has(own), goal.places == [own.requirement]
  claim is_earned(:term(own.term), goal)

  prove every grades: List<u8> {
    own.term.points(grades) < 0
      or (Way { taken: [own] }.meets(goal, grades)
        and goal.can_give(grades, own.term.points(grades)))
  }
}

proof fn ways_join(goal: Goal, left: Goal, right: Goal, grades: [u8], a: Way, b: Way) {
  require goal.is_met_by(left, right), a.meets(left, grades), b.meets(right, grades)
  claim goal.can_give(grades, a.points(grades) + b.points(grades))

  joined = Way { taken: a.taken + b.taken }
  prove every x in a.taken {
    every y in b.taken { x.term.subject != y.term.subject }
  }

  prove joined.meets(goal, grades) and joined.points(grades) == a.points(grades) + b.points(grades)
}

pub proof fn best_is_earned(
  tree: Tree,
  rival: Tree,
  goal: Goal,
  left: Tree,
  left_goal: Goal,
  right: Tree,
  right_goal: Goal,
) {
  require tree.is_best_of(rival, left, right), goal.is_met_by(left_goal, right_goal)
  require is_earned(rival, goal), is_earned(left, left_goal), is_earned(right, right_goal)
  claim is_earned(tree, goal)

  prove every grades: List<u8> {
    tree.points(grades) < 0 or goal.can_give(grades, tree.points(grades))
  } by {
    prove every a: Way {
      every b: Way {
        if a.meets(left_goal, grades) and b.meets(right_goal, grades) {
          goal.can_give(grades, a.points(grades) + b.points(grades))
        }
      }
    } by {
      ways_join(goal, left_goal, right_goal, grades, a, b)
    }
  }
}

// The part of a way that's among these options.
pub spec fn Way.among(self, options: [Use]) -> Way {
  opaque

  decreases @taken.size
  claim every each in result.taken { @taken.has(each) and options.has(each) }
  claim if @taken.all_distinct(each => each.term.subject) {
    result.taken.all_distinct(each => each.term.subject)
  }

  last = @taken.last() else return self
  earlier = Way { taken: @taken[..@taken.size - 1] }.among(options)
  if options.has(last) { Way { taken: earlier.taken + [last] } } else { earlier }
}

pub proof fn way_splits(way: Way, left: [Use], right: [Use], grades: [u8]) {
  require share_no_subject(left, right),
    every each in way.taken { left.has(each) or right.has(each) }
  decreases way.taken.size
  claim way.points(grades) == way.among(left).points(grades) + way.among(right).points(grades)
  claim every place: Size {
    way.count(place) == way.among(left).count(place) + way.among(right).count(place)
  }

  if way.taken.last() is some(last) {
    earlier = Way { taken: way.taken[..way.taken.size - 1] }
    way_splits(earlier, left, right, grades)
    prove way.taken == earlier.taken + [last] and left.has(last) != right.has(last)
  }
}

pub spec fn Goal.and_also(self, other: Goal) -> Goal {
  Goal { options: @options + other.options, places: @places + other.places }
}

pub spec fn Goal.mentions(self, requirement: Size) -> Bool {
  @places.has(requirement) or any each in @options { each.requirement == requirement }
}

// Goals with no subject or requirement in common can be solved separately.
pub proof fn sum_solves_both(
  tree: Tree,
  left: Tree,
  left_goal: Goal,
  right: Tree,
  right_goal: Goal,
) {
  require tree.is_best_of(:unmet, left, right), solves(left, left_goal), solves(right, right_goal)
  require share_no_subject(left_goal.options, right_goal.options)
  require every a in left_goal.options { not right_goal.mentions(a.requirement) }
  require every b in right_goal.options { not left_goal.mentions(b.requirement) }

  spec goal = left_goal.and_also(right_goal)
  claim solves(tree, goal)

  best_is_earned(tree, :unmet, goal, left, left_goal, right, right_goal)
  prove every grades: List<u8> {
    every way: Way {
      if way.meets(goal, grades) { way.points(grades) <= tree.points(grades) }
    }
  } by {
    way_splits(way, left_goal.options, right_goal.options, grades)
    a = way.among(left_goal.options)
    b = way.among(right_goal.options)
    prove every place: Size {
      a.count(place) == left_goal.places.count_of(place)
        and b.count(place) == right_goal.places.count_of(place)
    } by {
      prove a.count(place) + b.count(place)
        == left_goal.places.count_of(place) + right_goal.places.count_of(place)
      prove a.count(place) == 0 or (left_goal.mentions(place) and not right_goal.mentions(place))
      prove b.count(place) == 0 or (right_goal.mentions(place) and not left_goal.mentions(place))
    }

    prove a.meets(left_goal, grades) and b.meets(right_goal, grades)
  }
}

pub spec fn Goal.has_the_ways_of(self, other: Goal) -> Bool {
  opaque

  every grades: List<u8> {
    every way: Way { way.meets(self, grades) == way.meets(other, grades) }
  }
}

pub proof fn order_is_ignored(goal: Goal, other: Goal) {
  require every each: Use { goal.options.has(each) == other.options.has(each) }
  require every place: Size { goal.places.count_of(place) == other.places.count_of(place) }
  claim goal.has_the_ways_of(other)
}

pub proof fn same_ways_same_solution(tree: Tree, goal: Goal, other: Goal) {
  require solves(tree, goal), goal.has_the_ways_of(other)
  claim solves(tree, other)
}

// The tree gives at least the sum of these two.
pub spec fn covers(tree: Tree, left: Tree, right: Tree) -> Bool {
  opaque

  every grades: List<u8> {
    tree.points(grades) >= both(left.points(grades), right.points(grades))
  }
}

pub spec fn places_for(requirement: Size, count: Int) -> List<Size> {
  claim result.size == max(count, 0)
  claim every place: Size {
    result.count_of(place) == if place == requirement { max(count, 0) } else { 0 }
  }

  if count <= 0 { [] } else { places_for(requirement, count - 1) + [requirement] }
}

pub spec fn uses_of(requirement: Size, terms: [Term]) -> List<Use> {
  opaque

  claim every each: Use {
    result.has(each) == (each.requirement == requirement and terms.has(each.term))
  }

  claim every each in result { each.requirement == requirement and terms.has(each.term) }

  terms.map(term => Use { requirement, term })
}

// Filling this many of one requirement's places.
pub spec fn goal_for(requirement: Size, terms: [Term], count: Int) -> Goal {
  Goal { options: uses_of(requirement, terms), places: places_for(requirement, count) }
}
