// Why augmenting paths give the best arrangement.
//
// The proof gives each subject a price. An unused subject is free, and each used one is the best
// bargain that its requirement has. No other arrangement can then have more points, since it gets
// no better bargains, and its subjects cost no more than all of them do.
part of assignment

spec data Prices { of: List<Int> }

// One applicant's check against one course.
spec data Task { requirements: List<Requirement>, grades: List<u8> }

spec fn Task.gain(self, requirement: Int, subject: Int) -> Int {
  plain_check.gain(@requirements, @grades, Pick { subject, requirement })
}

// These are the subjects that were taken, once each.
spec fn Task.lists(self, subjects: [Use], end: Int) -> Bool {
  (every each in subjects {
    each.subject < end and @grades.get(each.subject) == each.grade
  })
    and subjects.all_distinct(each => each.subject)
    and every subject, grade in @grades {
      grade == not_taken or subject >= end or any each in subjects { each.subject == subject }
    }
}

spec fn are_same_subjects(subjects: [Use], others: [Use]) -> Bool {
  subjects.size == others.size and every at, each in subjects {
    each.subject == others[at].subject and each.grade == others[at].grade
  }
}

spec fn used_for(subjects: [Use], requirement: Int) -> Int {
  subjects.count(each => each.requirement is some(own) and own == requirement)
}

// The requirements before `index` are filled, and so are this many of its own places.
spec fn Task.is_filled_to(self, subjects: [Use], index: Int, places: Int) -> Bool {
  every each, requirement in @requirements {
    used_for(subjects, each)
      == if each < index { Int(requirement.count) } else if each == index { places } else { 0 }
  }
}

spec fn Task.is_best_bargain(
  self,
  subjects: [Int],
  prices: [Int],
  requirement: Int,
  at: Int,
) -> Bool {
  require 0 <= at < subjects.size == prices.size

  @gain(requirement, subjects[at]) >= 0 and every other, subject in subjects {
    @gain(requirement, subject) < 0
      or @gain(requirement, subject) - prices[other]
        <= @gain(requirement, subjects[at]) - prices[at]
  }
}

spec fn names(subjects: [Use]) -> List<Int> { subjects.map(each => Int(each.subject)) }

spec fn Task.is_priced(self, subjects: [Use], prices: [Int]) -> Bool {
  prices.size == subjects.size and every at, each in subjects {
    match each.requirement {
      some(requirement) =>
        prices[at] >= 0 and @is_best_bargain(names(subjects), prices, requirement, at)
      none => prices[at] == 0
    }
  }
}

// Each path can be taken, and gains at least what it says. Each subject that can fill the new place
// has one as good.
spec fn Task.are_real(self, index: Int, subjects: [Use], paths: [Path?]) -> Bool {
  paths.size == subjects.size and every to, entering in subjects {
    direct = @gain(index, entering.subject)
    match paths[to] {
      some(Path { gain, replaces: some(from) }) => (direct < 0 or gain >= direct)
        and from < subjects.size
        and @gain_through(subjects, paths, from, to) is some(most)
        and gain <= most
      some(Path { gain, replaces: none }) => gain == direct >= 0
      none => direct < 0
    }
  }
}

spec fn Task.gain_through(self, subjects: [Use], paths: [Path?], from: Int, to: Int) -> Int? {
  require 0 <= from < subjects.size == paths.size, 0 <= to < subjects.size

  path = try paths[from]
  vacated = try subjects[from].requirement
  won = @gain(vacated, subjects[to].subject)
  if won < 0 { none } else { path.gain - @gain(vacated, subjects[from].subject) + won }
}

// No path to a subject before `end` is better by way of `from`.
spec fn Task.has_no_shortcut(self, subjects: [Use], paths: [Path?], from: Int, end: Int) -> Bool {
  require 0 <= from < subjects.size == paths.size, end <= subjects.size

  every to in 0..end {
    if @gain_through(subjects, paths, from, to) is some(gain) {
      paths[to] is some(known) and known.gain >= gain
    }
  }
}

spec fn Task.are_best(self, index: Int, subjects: [Use], paths: [Path?]) -> Bool {
  opaque

  claim if result { paths.size == subjects.size }

  @are_real(index, subjects, paths)
    and every from in 0..subjects.size { @has_no_shortcut(subjects, paths, from, subjects.size) }
}

spec fn raised(prices: [Int], paths: [Path?], gain: Int) -> List<Int> {
  range_list(0, prices.size).map(at => if paths.get(at) is some(some(path)) {
    max(prices[at], path.gain - gain)
  } else {
    prices[at]
  })
}

proof fn raising_keeps_bargains(
  task: Task,
  index: Int,
  subjects: [Use],
  paths: [Path?],
  prices: [Int],
  gain: Int,
) {
  require task.are_best(index, subjects, paths), task.is_priced(subjects, prices)
  require every at, each in subjects {
    if each.requirement is none and paths[at] is some(path) { path.gain <= gain }
  }

  claim task.is_priced(subjects, raised(prices, paths, gain))
}

// At the raised prices, each subject on the chosen path is as good a bargain as the one that it
// replaces.
proof fn move_is_a_bargain(
  task: Task,
  index: Int,
  subjects: [Use],
  paths: [Path?],
  prices: [Int],
  gain: Int,
  at: Int,
) {
  spec after = raised(prices, paths, gain)

  require task.are_best(index, subjects, paths), 0 <= at < subjects.size
  require task.is_priced(subjects, prices), task.is_priced(subjects, after)

  claim if paths[at] is some(path) and path.gain - gain >= prices[at] {
    match path.replaces {
      some(from) => from < subjects.size
        and paths[from] is some(earlier)
        and earlier.gain - gain >= prices[from]
        and subjects[from].requirement is some(vacated)
        and task.is_best_bargain(names(subjects), after, vacated, at)
      none => task.is_best_bargain(names(subjects), after, index, at)
    }
  }
}

proof fn picks_are_uses(subjects: [Use], requirement: Int) {
  require subjects.all_distinct(each => each.subject)
  claim count_for(picks_of(subjects), requirement) == used_for(subjects, requirement)
  claim every pick in picks_of(subjects) {
    any each in subjects {
      each.subject == pick.subject and each.requirement is some(own) and own == pick.requirement
    }
  }

  claim picks_of(subjects).all_distinct(pick => pick.subject)

  if subjects.last() is some(last) { picks_are_uses(subjects[..subjects.size - 1], requirement) }
}

// Different subjects cost no more than all of them do.
proof fn cost_at_most_all(picks: [Pick], subjects: [Int], prices: [Int], cost: fn(Pick) -> Int) {
  require picks.all_distinct(pick => pick.subject),
    prices.size == subjects.size,
    every price in prices { price >= 0 }
  require every pick in picks {
    subjects.find(pick.subject) is some(at) and cost(pick) <= prices[at]
  }

  decreases picks.size
  claim picks.sum(cost) <= prices.sum()

  if picks.last() is some(last) and subjects.find(last.subject) is some(at) {
    cost_at_most_all(picks[..picks.size - 1], subjects, prices.with_item_at(at, 0), cost)
  }
}

proof fn uses_cost_all(subjects: [Use], prices: [Int], cost: fn(Pick) -> Int) {
  require prices.size == subjects.size
  require every at, each in subjects {
    prices[at]
      == if each.requirement is some(requirement) {
        cost(Pick { subject: each.subject, requirement })
      } else {
        0
      }
  }

  claim picks_of(subjects).sum(cost) == prices.sum()

  if prices.last() is some(last) {
    uses_cost_all(subjects[..subjects.size - 1], prices[..prices.size - 1], cost)
  }
}

proof fn same_counts_same_total(a: [Pick], b: [Pick], amounts: [Int]) {
  require every index in 0..amounts.size { count_for(a, index) == count_for(b, index) }
  claim total_of(a, amounts) == total_of(b, amounts)

  if amounts.size > 0 {
    same_counts_same_total(a, b, amounts[..amounts.size - 1])
    total_goes_by_counts(a, amounts)
  }
}

proof fn nothing_beats_bargains(task: Task, subjects: [Use], prices: [Int], other: [Pick]) {
  spec own = picks_of(subjects)

  require task.lists(subjects, task.grades.size), task.is_priced(subjects, prices)
  require fills(task.requirements, task.grades, own), fills(task.requirements, task.grades, other)

  claim 0
    <= points_of(task.requirements, task.grades, other)
    <= points_of(task.requirements, task.grades, own)

  bargains =
    range_list(0, task.requirements.size).map(index => task.bargain(subjects, prices, index))
  prove every pick in other {
    names(subjects).find(pick.subject) is some(at) and task.cost(bargains, pick) <= prices[at]
  } by {
    prove task.gain(pick.requirement, pick.subject) >= 0 and names(subjects).has(pick.subject)
    picks_are_uses(subjects, pick.requirement)
  }

  cost_at_most_all(other, names(subjects), prices, pick => task.cost(bargains, pick))
  uses_cost_all(subjects, prices, pick => task.cost(bargains, pick))
  same_counts_same_total(own, other, bargains)
  points_are_costs_and_bargains(task, bargains, other)
}

spec fn Task.bargain(self, subjects: [Use], prices: [Int], index: Int) -> Int {
  opaque

  at = subjects.find_where(each => each.requirement is some(own) and own == index) else return 0
  @gain(index, subjects[at].subject) - (prices.get(at) else 0)
}

spec fn Task.cost(self, bargains: [Int], pick: Pick) -> Int {
  plain_check.gain(@requirements, @grades, pick) - (bargains.get(pick.requirement) else 0)
}

proof fn points_are_costs_and_bargains(task: Task, bargains: [Int], picks: [Pick]) {
  claim points_of(task.requirements, task.grades, picks)
    == picks.sum(pick => task.cost(bargains, pick)) + total_of(picks, bargains)
}

proof fn filled_is_best(task: Task, subjects: [Use], prices: [Int]) {
  require task.lists(subjects, task.grades.size), task.is_priced(subjects, prices)
  require every index, requirement in task.requirements {
    used_for(subjects, index) == requirement.count
  }

  spec own = Arrangement { picks: picks_of(subjects) }
  spec points = points_of(task.requirements, task.grades, own.picks)
  claim fills(task.requirements, task.grades, own.picks) and points == task.points(subjects) >= 0
  claim are_most_points(task.requirements, task.grades, points)

  picks_are_uses(subjects, 0)
  prove every index, requirement in task.requirements {
    count_for(own.picks, index) == requirement.count
  } by {
    picks_are_uses(subjects, index)
  }

  uses_cost_all(
    subjects,
    subjects.map(each => task.points_from(each)),
    pick => plain_check.gain(task.requirements, task.grades, pick),
  )
  prove every other: Arrangement {
    if fills(task.requirements, task.grades, other.picks) {
      0 <= points_of(task.requirements, task.grades, other.picks) <= points
    }
  } by {
    nothing_beats_bargains(task, subjects, prices, other.picks)
  }
}

spec fn Task.points_from(self, each: Use) -> Int {
  if each.requirement is some(index) { @gain(index, each.subject) } else { 0 }
}

spec fn Task.points(self, subjects: [Use]) -> Int { subjects.sum(each => @points_from(each)) }

// If no path ends at an unused subject, the requirements that the paths pass through have more
// places than there are subjects that meet them.
proof fn dead_end_is_final(task: Task, index: Int, subjects: [Use], paths: [Path?], other: [Pick]) {
  require task.lists(subjects, task.grades.size),
    task.are_best(index, subjects, paths),
    task.has_room(subjects, index)
  require every at, each in subjects { each.requirement is not none or paths[at] is none }
  claim not fills(task.requirements, task.grades, other)

  if not fills(task.requirements, task.grades, other) { return }
  own = picks_of(subjects)
  crowded = range_list(0, task.requirements.size)
    .map(each => Int(each == index or is_on_a_path(subjects, paths, each)))
  prices =
    subjects.map(each => if each.requirement is some(used) { crowded.get(used) else 0 } else { 0 })

  cost_at_most_all(other, names(subjects), prices, pick => crowded.get(pick.requirement) else 0)
  uses_cost_all(subjects, prices, pick => crowded.get(pick.requirement) else 0)
  prove every each in 0..crowded.size {
    count_for(own, each) + Int(each == index) <= count_for(other, each)
  } by {
    picks_are_uses(subjects, each)
  }

  fewer_picks_lower_total(own, other, crowded, index)
}

spec fn Task.has_room(self, subjects: [Use], index: Int) -> Bool {
  0 <= index < @requirements.size
    and (every each in subjects { (each.requirement else 0) < @requirements.size })
    and every each, requirement in @requirements {
      used_for(subjects, each) + Int(each == index) <= requirement.count
    }
}

spec fn is_on_a_path(subjects: [Use], paths: [Path?], requirement: Int) -> Bool {
  opaque

  any at, each in subjects {
    paths.get(at) is some(some(_)) and each.requirement is some(own) and own == requirement
  }
}

proof fn fewer_picks_lower_total(fewer: [Pick], more: [Pick], amounts: [Int], short: Int) {
  require every index, amount in amounts {
    0 <= amount <= 1 and count_for(fewer, index) + Int(index == short) <= count_for(more, index)
  }

  claim total_of(fewer, amounts) + (amounts.get(short) else 0) <= total_of(more, amounts)

  if amounts.size > 0 {
    fewer_picks_lower_total(fewer, more, amounts[..amounts.size - 1], short)
    total_goes_by_counts(fewer, amounts)
  }
}
