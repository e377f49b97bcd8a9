// Turns courses' requirements into a list of steps that's the same for every applicant, so that
// vector code can run it for many at once, with no branches.
//
// Courses ask for much the same things, so one plan serves many, and works out each value once.
import ./courses { Course, Score }
import ./formulas { Formula, Formulas, Term, Value, unmet, zero }
import ./needs { Need, competing_groups, distinct_groups, floor_of, needs_of }
import ./states

// A course with more than this many states in one group, or options in all, gets no plan. Its steps
// would take longer than checking one applicant at a time.
const max_states = 255
const max_options = 2048

// A plan takes no more courses once it has this many values, so that its slots stay in the cache.
const full_size = 4096

// A slot holds some points, or a negative number if they can't be had. That's the lowest number of
// its type, plus at most a course's `spread`, so the type has to have room for the spread.
pub type Slot = u16

pub const unmet_slot: Slot = 0
pub const zero_slot: Slot = 1
pub const first_term_slot = 2

// What a step works out from its inputs, a to d. Sums saturate.
pub type Shape =
  | sum         // a + b
  | better      // max(a, b)
  | one_or_sum  // max(a, b + c)
  | two_or_sum  // max(a, b, c + d)
  | sum_or_sum  // max(a + b, c + d)

// An input that the shape doesn't use is `unmet_slot`.
pub data Step { to: Slot, inputs: [Slot; 4] }

pub data Run { shape: Shape, steps: List<Step> }

// The terms go in the slots from `first_term_slot` on. After the steps, each course's slot in
// `answers` holds its points above `base_points`, or is negative if a requirement isn't met.
pub data Plan { terms: List<Term>, runs: List<Run>, answers: List<Slot>, slot_count: Size }

// The points that everyone who qualifies has at least.
pub fn base_points(course: Course) -> Score {
  course.requirements.sum(each => each.count * each.weight * floor_of(each))
}

// The most points that anyone can have above `base_points`.
pub fn spread(course: Course) -> Score { Int(course.top_points()) - base_points(course) }

pub type Planner { formulas: Formulas = Formulas(), answers: List<Value> = [] }

pub fn Planner.new() -> Planner { Planner {} }

pub fn Planner.is_full(self) -> Bool { @formulas.sources.size >= full_size }

// Returns false, and adds nothing, if the course is too tangled to have a plan.
pub fn Planner.add(edit self, course: Course, subject_count: Size) -> Bool {
  needs = needs_of(course.requirements, subject_count)
  if needs.sum(need => need.terms.size) > max_options { return false }

  spec all = needs
  groups = competing_groups(needs)
  if groups.any(group => count_states(group) is none) { return false }

  var answer = zero
  for done, group in groups {
    proof distinct_groups(groups, all, done)
    points = states.fill(edit @formulas, group)
    answer = @formulas.best_of(unmet, answer, points)
  }

  @answers.push(answer)
  true
}

fn count_states(group: [Need]) -> Size? {
  var count: Size = 1
  for need in group {
    if need.count + 1 > max_states / count { return none }
    count *= need.count + 1
  }

  count
}

// A step that hasn't been given slots yet. It's one deeper than the deepest step that it needs.
type Draft { shape: Shape = :sum, inputs: [Value; 4] = [unmet; 4], depth: u32 = 0 }

// Counts how often each value is needed on the way to the answers.
fn Planner.count_uses(self) -> List<u32> {
  var users = List<u32>.filled(@formulas.sources.size, 0)
  for answer in @answers { users[answer] += 1 }
  for value, source in reverse @formulas.sources {
    :formula(Formula { rival, left, right }) = source else continue
    if users[value] == 0 { continue }
    for input in [rival, left, right] { users[input] += 1 }
  }

  users
}

// Returns a draft for each formula that's used. A step's time goes on loads and stores, so where
// there's a shape for it, a step takes in one that nothing else uses.
fn Planner.drafts(self, edit users: [u32]) -> List<Draft> {
  var drafts = List.filled(@formulas.sources.size, Draft {})
  for value, source in @formulas.sources {
    :formula(Formula { rival, left, right }) = source else continue
    if users[value] == 0 { continue }

    [a, b, _, _] = drafts[rival].inputs
    is_only_user = users[rival] == 1 and drafts[rival].depth > 0
    var draft = match drafts[rival].shape {
      _ if rival == unmet => Draft { shape: :sum, inputs: [left, right, unmet, unmet] }
      :sum if is_only_user => Draft { shape: :sum_or_sum, inputs: [a, b, left, right] }
      :better if is_only_user => Draft { shape: :two_or_sum, inputs: [a, b, left, right] }
      _ if left == zero => Draft { shape: :better, inputs: [rival, right, unmet, unmet] }
      else => Draft { shape: :one_or_sum, inputs: [rival, left, right, unmet] }
    }

    if not draft.inputs.has(rival) { users[rival] = 0 }
    for input in draft.inputs { draft.depth = max(draft.depth, drafts[input].depth + 1) }
    drafts[value] = draft
  }

  drafts
}

// Orders the steps by depth, so that few have to wait for the one before, and then by shape. Each
// value gets a slot, which is used again once the value is no longer needed.
pub fn Planner.finish(self) -> Plan {
  var users = @count_uses(), slots = List.filled(@formulas.sources.size, unmet_slot)
  drafts = @drafts(edit users)
  slots[zero] = zero_slot

  var terms = List<Term>(), order = List<Value>()
  for value, source in @formulas.sources {
    if users[value] == 0 or source is :constant { continue }
    if source is :term(term) {
      slots[value] = Slot(first_term_slot + terms.size)
      terms.push(term)
    } else {
      order.push(Value(value))
    }
  }

  order.sort_by_int(value => Int(drafts[value].depth) * Shape.all.size + Int(drafts[value].shape))
  var runs = List<Run>(), free = List<Slot>(), slot_count = first_term_slot + terms.size
  for values in order.chunks_by(value => drafts[value].shape) {
    steps = values.map(value => {
      var step = Step { to: unmet_slot, inputs: [unmet_slot; 4] }
      for at, input in drafts[value].inputs {
        step.inputs[at] = slots[input]
        if input <= zero { continue }
        users[input] -= 1
        if users[input] == 0 { free.push(slots[input]) }
      }

      step.to = free.pop() else Slot(slot_count)
      slots[value] = step.to
      slot_count = max(slot_count, step.to + 1)
      step
    })

    runs.push(Run { shape: drafts[values[0]].shape, steps })
  }

  Plan { terms, runs, answers: @answers.map(answer => slots[answer]), slot_count }
}
