// Gathers the formulas for many courses' points, so that one plan can serve them all.
import ./courses { Course, Score }
import ./formulas { Formulas, Tree, Value, unmet, zero }
import ./goals { solves }
import ./needs {
  Need, base_of, competing_groups, floor_of, gives_points, goal_of, joined, needs_of, top_of,
}
import ./plan { Plan }
import ./states

// A course with more than this many states in one group, or options in all, gets no plan. Its steps
// would take longer than checking one applicant at a time.
const max_states = 255
const max_options = 2048

// A plan takes no more courses once it has this many values, so that its slots stay in the cache.
const full_size = 4096

// The points that everyone who qualifies has at least.
pub fn base_points(course: Course) -> Score {
  claim result == base_of(course.requirements)

  course.requirements.sum(each => each.count * each.weight * floor_of(each))
}

// The most points that anyone can have above `base_points`.
pub fn spread(course: Course) -> Score {
  claim result == top_of(course.requirements) - base_of(course.requirements)

  Int(course.top_points()) - base_points(course)
}

pub type Planner { known: Formulas = Formulas(), answers: List<Value> = [] }
  claim @known.has_all(@answers)

// The formula for each course that has been added.
pub spec fn Planner.trees(self) -> List<Tree> {
  claim every tree in result { tree.is_tidy() }

  @known.trees_of(@answers)
}

pub fn Planner.new() -> Planner {
  claim result.trees().is_empty()

  Planner {}
}

pub fn Planner.is_full(self) -> Bool { @known.sources.size >= full_size }

// Returns false, and adds nothing, if the course is too tangled to have a plan.
pub fn Planner.add(edit self, course: Course, subject_count: Size) -> Bool {
  claim (old self).trees().is_prefix_of(@trees())
    and @trees().size == (old self).trees().size + Int(result)
  claim if result {
    @trees().last() is some(tree) and gives_points(tree, course.requirements, subject_count)
  }

  all = needs_of(course.requirements, subject_count)
  if all.sum(need => need.terms.size) > max_options { return false }

  spec whole = all
  groups = competing_groups(all)
  if groups.any(group => count_states(group) is none) { return false }

  answer = fill_all(edit @known, groups)
  proof needs.order_is_ignored(@known.trees[answer], joined(groups), whole)
  @answers.push(answer)
  true
}

fn fill_all(edit known: Formulas, groups: [List<Need>]) -> Value {
  proved require needs.are_all_apart(groups)
    and joined(groups).all_distinct(need => need.requirement)
  claim (old known.trees).is_prefix_of(known.trees)
  claim result < known.trees.size and solves(known.trees[result], goal_of(joined(groups)))

  var total = zero
  proof goals.zero_solves_no_places(goal_of([]))
  for done, group in groups {
    spec before = known.trees[total]
    proof needs.distinct_groups(groups, done)
    points = states.fill(edit known, group)
    total = known.best_of(unmet, total, points)
    proof needs.groups_add_up(groups, done, known.trees[total], before, known.trees[points])
  }

  total
}

fn count_states(group: [Need]) -> Size? {
  var count: Size = 1
  for need in group {
    if need.count + 1 > max_states / count { return none }
    count *= need.count + 1
  }

  count
}

// Each of the plan's answers is a course's points above `base_points`, or is negative if a
// requirement isn't met.
pub fn Planner.finish(self) -> Plan {
  claim result.works_out(@trees())

  Plan(@known, @answers)
}
