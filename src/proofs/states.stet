// Why each state's value is the most points that fill its places from the subjects taken so far.
part of states

spec fn has_one_taker(group: [Need], subject: Subject) -> Bool {
  opaque

  group.count(each => each.accepts(subject)) == 1
}

spec fn is_split(
  group: [Need],
  terms: [Term],
  own: [Term],
  listed: [Subject],
  contested: [Subject],
) -> Bool {
  own.all_distinct(term => term.subject)
    and (every term: Term {
      own.has(term) == (terms.has(term) and has_one_taker(group, term.subject))
    })
    and (every term in terms {
      has_one_taker(group, term.subject) or contested.has(term.subject)
    })
    and listed.is_prefix_of(contested)
    and (every subject in contested { listed.has(subject) or not has_one_taker(group, subject) })
    and if listed.all_distinct(subject => subject) { contested.all_distinct(subject => subject) }
}

// Each term of the first `count` needs is an option, unless its subject is listed as contested.
spec fn are_sorted_out(group: [Need], count: Int, options: [Use], contested: [Subject]) -> Bool {
  opaque

  require 0 <= count <= group.size

  contested.all_distinct(subject => subject)
    and (every subject in contested { not has_one_taker(group, subject) })
    and (every each in options { has_one_taker(group, each.term.subject) })
    and are_all_but(options, group[..count], contested)
}

spec fn are_all_but(options: [Use], group: [Need], pending: [Subject]) -> Bool {
  opaque

  pending.all_distinct(subject => subject) and every each: Use {
    options.has(each) == (goal_of(group).options.has(each) and not pending.has(each.term.subject))
  }
}

proof fn sorts_out_one(
  group: [Need],
  at: Int,
  options: [Use],
  listed: [Subject],
  own: [Term],
  contested: [Subject],
) {
  require 0 <= at < group.size, group.all_distinct(need => need.requirement)
  require are_sorted_out(group, at, options, listed),
    is_split(group, group[at].terms, own, listed, contested)

  spec added = uses_of(group[at].requirement, own)
  claim are_sorted_out(group, at + 1, options + added, contested)
  claim goals.share_no_subject(options, added)
    and every each in options { each.requirement != group[at].requirement }

  prove goal_of(group[..at + 1]).options
    == goal_of(group[..at]).options + uses_of(group[at].requirement, group[at].terms)
  prove every each in options { options.has(each) and goal_of(group[..at]).options.has(each) }
  prove are_all_but(options + added, group[..at + 1], contested)
}

proof fn nothing_is_filled(trees: [Tree]) {
  require trees == [Tree.zero]
  claim solve_states(trees, [], [])

  goals.zero_solves_no_places(Goal { options: [], places: places_in([], 0) })
}

spec fn are_products(trees: [Tree], before: [Tree], sums: [Tree]) -> Bool {
  opaque

  claim if result { before.is_prefix_of(trees) }

  before.size > 0 and before.is_prefix_of(trees) and every state in before.size..trees.size {
    trees[state].is_best_of(
      :unmet,
      before[state % before.size],
      sums.get(state / before.size) else :unmet,
    )
  }
}

proof fn has_digits(base: Int, high: Int, low: Int) {
  require 0 <= low < base, high >= 0
  claim (base * high + low) / base == high and (base * high + low) % base == low
}

proof fn one_more_product(
  trees: [Tree],
  before: [Tree],
  sums: [Tree],
  filled: Int,
  state: Int,
  tree: Tree,
) {
  require are_products(trees, before, sums),
    0 <= state < before.size,
    filled >= 1,
    trees.size == before.size * filled + state
  require tree.is_best_of(:unmet, trees[state], sums.get(filled) else :unmet)
  claim are_products(trees + [tree], before, sums)
}

proof fn has_no_other_places(group: [Need], state: Int, place: Size) {
  require every need in group { need.requirement != place }
  claim places_in(group, state).count_of(place) == 0

  if group.size > 0 {
    has_no_other_places(
      group[..group.size - 1],
      state % state_count(group[..group.size - 1]),
      place,
    )
  }
}

proof fn digit_is_solved(
  group: [Need],
  options: [Use],
  own: [Term],
  before: [Tree],
  sums: [Tree],
  trees: [Tree],
) {
  require group.size > 0, group.all_distinct(each => each.requirement)

  spec earlier = group[..group.size - 1]
  spec need = group[group.size - 1]
  spec added = uses_of(need.requirement, own)

  require solve_states(before, earlier, options),
    are_best_sums(sums, need.requirement, own, need.count)
  require are_products(trees, before, sums), trees.size == before.size * (need.count + 1)
  require goals.share_no_subject(options, added),
    every each in options { each.requirement != need.requirement }

  claim solve_states(trees, group, options + added)

  prove every state, tree in trees {
    solves(tree, Goal { options: options + added, places: places_in(group, state) })
  } by {
    (low, filled) = (state % before.size, state / before.size)
    sum = sums.get(filled) else Tree.unmet
    has_no_other_places(earlier, low, need.requirement)
    goals.sum_solves_both(
      tree,
      before[low],
      Goal { options, places: places_in(earlier, low) },
      sum,
      goal_for(need.requirement, own, filled),
    )
  }
}

spec fn uses_for(group: [Need], subject: Subject) -> List<Use> {
  opaque

  claim every each: Use {
    result.has(each) == (goal_of(group).options.has(each) and each.term.subject == subject)
  }

  goal_of(group).options.filter(each => each.term.subject == subject)
}

proof fn adds_one_subject(options: [Use], group: [Need], pending: [Subject]) {
  require pending.size > 0, are_all_but(options, group, pending)
  claim are_all_but(options + uses_for(group, pending[0]), group, pending[1..])
  claim every each in options { each.term.subject != pending[0] }
}

spec fn takes_term(
  tree: Tree,
  rival: Tree,
  before: [Tree],
  to: Int,
  term: Term,
  digit_value: Int,
  period: Int,
) -> Bool {
  period > 0
    and if to % period < digit_value {
      tree == rival
    } else {
      tree.is_best_of(rival, before.get(to - digit_value) else :unmet, :term(term))
    }
}

// The most points for a state, if the subject goes to one of these needs or to none.
spec fn offered(before: [Tree], group: [Need], subject: Subject, to: Int, grades: [u8]) -> Int {
  need = group.last() else return (before.get(to) else Tree.unmet).points(grades)
  earlier = group[..group.size - 1]
  rival = offered(before, earlier, subject, to, grades)
  term = need.term_for(subject) else return rival
  if to % state_count(group) < state_count(earlier) { return rival }
  max(
    rival,
    formulas.both(
      (before.get(to - state_count(earlier)) else Tree.unmet).points(grades),
      term.points(grades),
    ),
  )
}

spec fn are_offered(trees: [Tree], before: [Tree], group: [Need], subject: Subject) -> Bool {
  opaque

  claim if result { trees.size == before.size }

  trees.size == before.size and every to, tree in trees {
    every grades: List<u8> {
      tree.points(grades) == offered(before, group, subject, to, grades)
    }
  }
}

proof fn offers_to_one_more(
  trees: [Tree],
  rivals: [Tree],
  before: [Tree],
  group: [Need],
  subject: Subject,
) {
  require group.size > 0, trees.size == rivals.size

  spec earlier = group[..group.size - 1]

  require are_offered(rivals, before, earlier, subject)
  require if group[group.size - 1].term_for(subject) is some(term) {
    every to, tree in trees {
      takes_term(tree, rivals[to], before, to, term, state_count(earlier), state_count(group))
    }
  } else {
    trees == rivals
  }

  claim are_offered(trees, before, group, subject)
}

proof fn counts_multiply(group: [Need], at: Int) {
  require 0 <= at <= group.size
  decreases group.size
  claim state_count(group) == state_count(group[..at]) * state_count(group[at..])

  if at < group.size { counts_multiply(group[..group.size - 1], at) }
}

proof fn remainder_of_multiple(number: Int, period: Int, times: Int) {
  require number >= 0, period >= 1, times >= 1
  claim number % (period * times) % period == number % period
}

// Taking one from a need's digit empties one of its places.
proof fn digit_counts_places(group: [Need], at: Int, state: Int) {
  require 0 <= at < group.size,
    0 <= state < state_count(group),
    group.all_distinct(need => need.requirement)
  decreases group.size

  spec own = group[at].requirement
  spec digit_value = state_count(group[..at])
  claim (state % state_count(group[..at + 1]) >= digit_value)
    == (places_in(group, state).count_of(own) > 0)
  claim if places_in(group, state).count_of(own) > 0 {
    state >= digit_value and every place: Size {
      places_in(group, state).count_of(place)
        == places_in(group, state - digit_value).count_of(place) + Int(place == own)
    }
  }

  earlier = group[..group.size - 1]
  base = state_count(earlier)
  (high, low) = (state / base, state % base)
  unfold places_in(group, state)
  unfold places_in(group, state - digit_value)
  if at == earlier.size {
    has_no_other_places(earlier, low, own)
    has_digits(state_count(group), 0, state)
    if high > 0 { has_digits(base, high - 1, low) }
  } else {
    digit_counts_places(earlier, at, low)
    counts_multiply(earlier, at + 1)
    prove earlier[..at] == group[..at] and earlier[..at + 1] == group[..at + 1]
    remainder_of_multiple(state, state_count(group[..at + 1]), state_count(earlier[at + 1..]))
    if low >= digit_value { has_digits(base, high, low - digit_value) }
  }
}

proof fn subject_is_solved(
  group: [Need],
  options: [Use],
  subject: Subject,
  before: [Tree],
  trees: [Tree],
) {
  require group.all_distinct(need => need.requirement),
    every each in options { each.term.subject != subject }
  require solve_states(before, group, options), are_offered(trees, before, group, subject)
  claim solve_states(trees, group, options + uses_for(group, subject))

  stage = Stage { group, options, subject, before }
  prove every to, tree in trees { solves(tree, stage.goal(to)) } by {
    prove every grades: List<u8> {
      tree.points(grades) < 0 or stage.goal(to).can_give(grades, tree.points(grades))
    } by {
      stage.earns(to, group.size, grades)
    }

    prove every grades: List<u8> {
      every way: Way {
        if way.meets(stage.goal(to), grades) { way.points(grades) <= tree.points(grades) }
      }
    } by {
      stage.is_unbeaten_by(way, to, grades)
    }
  }
}

// The states, just before a subject is offered.
spec data Stage { group: List<Need>, options: List<Use>, subject: Subject, before: List<Tree> }
  where group.all_distinct(need => need.requirement)
    and solve_states(before, group, options)
    and every each in options { each.term.subject != subject }

spec fn Stage.old_goal(self, state: Int) -> Goal {
  Goal { options: @options, places: places_in(@group, state) }
}

spec fn Stage.goal(self, state: Int) -> Goal {
  Goal { options: @options + uses_for(@group, @subject), places: places_in(@group, state) }
}

proof fn Stage.earns(self, to: Int, count: Int, grades: [u8]) {
  require 0 <= to < @before.size, 0 <= count <= @group.size, grades.size <= Size.max_items()
  decreases count

  spec points = offered(@before, @group[..count], @subject, to, grades)
  claim points < 0 or @goal(to).can_give(grades, points)

  if count == 0 {
    nothing = Goal { options: [], places: [] }
    goals.zero_solves_no_places(nothing)
    goals.best_is_earned(@before[to], :unmet, @goal(to), @before[to], @old_goal(to), :zero, nothing)
    return
  }

  @earns(to, count - 1, grades)
  digit_value = state_count(@group[..count - 1])
  if @group[count - 1].term_for(@subject) is some(term)
      and to % state_count(@group[..count]) >= digit_value {
    digit_counts_places(@group, count - 1, to)
    own = Use { requirement: @group[count - 1].requirement, term }
    one = Goal { options: [own], places: [own.requirement] }
    rest = @before[to - digit_value]
    sum = Tree.best(:unmet, rest, :term(term))
    goals.term_is_earned(own, one)
    prove uses_for(@group, @subject).has(own)
    goals.best_is_earned(
      sum,
      :unmet,
      @goal(to),
      rest,
      @old_goal(to - digit_value),
      :term(term),
      one,
    )
  }
}

proof fn offers_add_up(
  before: [Tree],
  group: [Need],
  subject: Subject,
  to: Int,
  grades: [u8],
  count: Int,
) {
  require 0 <= count <= group.size
  decreases group.size
  claim offered(before, group[..count], subject, to, grades)
    <= offered(before, group, subject, to, grades)

  if count < group.size {
    offers_add_up(before, group[..group.size - 1], subject, to, grades, count)
  }
}

// A way either doesn't use the subject, or without it is a way for the state one place back.
proof fn Stage.is_unbeaten_by(self, way: Way, to: Int, grades: [u8]) {
  require 0 <= to < @before.size, way.meets(@goal(to), grades), grades.size <= Size.max_items()
  claim way.points(grades) <= offered(@before, @group, @subject, to, grades)

  if way.taken.find_where(each => each.term.subject == @subject) is some(place) {
    own = way.taken[place]
    prove goal_of(@group).options.has(own) and way.count(own.requirement) > 0
    if @group.find_where(need => need.requirement == own.requirement) is some(at) {
      digit_counts_places(@group, at, to)
      from = to - state_count(@group[..at])
      rest = Way { taken: way.taken.without(place) }
      prove from >= 0 and rest.meets(@old_goal(from), grades)
      prove is_unbeaten(@before[from], @old_goal(from))
      prove way.points(grades) == rest.points(grades) + own.term.points(grades)
      prove @group[at].term_for(@subject) == own.term and @group[..at + 1][..at] == @group[..at]
      offers_add_up(@before, @group, @subject, to, grades, at + 1)
    }
  } else {
    prove way.meets(@old_goal(to), grades) and is_unbeaten(@before[to], @old_goal(to))
    offers_add_up(@before, @group, @subject, to, grades, 0)
  }
}

proof fn last_state_has_all_places(group: [Need]) {
  claim places_in(group, state_count(group) - 1) == goal_of(group).places

  if group.last() is some(last) {
    earlier = group[..group.size - 1]
    last_state_has_all_places(earlier)
  }
}

proof fn last_state_is_full(group: [Need], options: [Use], trees: [Tree]) {
  require solve_states(trees, group, options), are_all_but(options, group, [])
  claim solves(trees[trees.size - 1], goal_of(group))

  goal = Goal { options, places: places_in(group, trees.size - 1) }
  last_state_has_all_places(group)
  goals.same_ways_same_solution(trees[trees.size - 1], goal, goal_of(group))
}
