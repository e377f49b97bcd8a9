// Groups courses into tiles that share a plan, and runs the plans with one applicant in each vector
// lane.
import ./courses { Course }
import ./formulas { Term, Tree }
import ./needs { gives_points }
import ./plan { Machine, Plan, Run, Shape, Step, first_term_slot, unmet_slot, zero_slot }
import ./planner { Planner }
import ./tiles { Lane, lanes }

// What a slot of a plan holds. Nearly every course's points fit in a byte, and 64 of those fit in a
// vector.
pub trait SlotNumber {
  // Returns the type's lowest number for none.
  of_points(points: Int?) -> Self
  plus(self, other: Self) -> Self
  number(self) -> Int
  limit() -> Size
}

pub i8 is SlotNumber {
  fn of_points(points: Int?) -> i8 { i8(points else i8.min_value()) }
  fn plus(self, other: i8) -> i8 { @saturating_add(other) }
  fn number(self) -> Int { self }
  fn limit() -> Size { i8.max_value() }
}

pub i32 is SlotNumber {
  fn of_points(points: Int?) -> i32 { i32(points else i32.min_value()) }
  fn plus(self, other: i32) -> i32 { @saturating_add(other) }
  fn number(self) -> Int { self }
  fn limit() -> Size { i32.max_value() }
}

// Courses that share one plan. `worths` says what each of its terms is worth at each grade.
pub type CourseTile<N: SlotNumber + Plain> {
  plan: Plan,
  worths: List<[N; 16]>,
  trees: ProofOnly<List<Tree>>,
}
  claim @plan.works_out(@trees) and @worths.size == @plan.terms.size
  claim every at, term in @plan.terms { are_worths(@worths[at], term) }

spec fn are_worths<N: SlotNumber + Plain>(worths: [N; 16], term: Term) -> Bool {
  opaque

  every grade, worth in worths {
    worth.number() == if term.points_at(grade) < 0 { -N.limit() - 1 } else { term.points_at(grade) }
  }
}

// The formula for each row of points.
pub spec fn trees_in<N: SlotNumber + Plain>(all: [CourseTile<N>]) -> List<Tree> {
  tile = all.last() else return []
  trees_in(all[..all.size - 1]) + tile.trees
}

// Makes the tiles for the courses whose points have one type.
pub type Tiler<N: SlotNumber + Plain> {
  finished: List<CourseTile<N>> = [],
  planner: Planner = Planner(),
  count: Size = 0,
}
  claim @count == trees_in(@finished).size + @planner.trees().size

pub spec fn Tiler.trees<N: SlotNumber + Plain>(self) -> List<Tree> {
  trees_in(@finished) + @planner.trees()
}

pub fn Tiler.new<N: SlotNumber + Plain>() -> Tiler<N> { Tiler {} }

// Returns the row that will have the course's points, or none if it can't have a plan.
pub fn Tiler.add<N: SlotNumber + Plain>(edit self, course: Course, subject_count: Size) -> Size? {
  claim (old self).trees().is_prefix_of(@trees())
  claim if result is some(row) {
    @trees().get(row) is some(tree)
      and tree.is_tidy()
      and gives_points(tree, course.requirements, subject_count)
  }

  if @planner.is_full() { @end_tile() }
  if not @planner.add(course, subject_count) { return none }
  @count += 1
  @count - 1
}

fn Tiler.end_tile<N: SlotNumber + Plain>(edit self) {
  claim trees_in(@finished) == (old self).trees() and @planner.trees().is_empty()

  made = @planner.finish()
  worths = made.terms.map(term => worths_of<N>(term))
  @finished.push(CourseTile { plan: made, worths, trees: proof_only(@planner.trees()) })
  @planner = Planner()
}

fn worths_of<N: SlotNumber + Plain>(term: Term) -> [N; 16] {
  claim are_worths(result, term)

  var worths = [N.of_points(none); 16]
  for grade in 0..16 { worths[grade] = N.of_points(term.worth(grade)) }
  worths
}

pub fn Tiler.finish<N: SlotNumber + Plain>(take self) -> List<CourseTile<N>> {
  claim trees_in(result) == @trees()

  @end_tile()
  @finished
}

// The slots that plans work in, and a row of points for each course.
pub type Rows<N: SlotNumber + Plain> {
  slots: List<[N; lanes]>,
  pub readonly points: List<[N; lanes]>,
}
  claim have_constants(@slots)

spec fn have_constants<N: SlotNumber + Plain>(slots: [[N; lanes]]) -> Bool {
  slots.size >= first_term_slot and every lane: Lane {
    slots[unmet_slot][lane].number() == -N.limit() - 1 and slots[zero_slot][lane].number() == 0
  }
}

pub fn Rows.new<N: SlotNumber + Plain>(all: [CourseTile<N>]) -> Rows<N> {
  slot_count = all.map(tile => tile.plan.slot_count).max() else panic("there's always a tile")
  var slots = List.filled(slot_count, [N.of_points(0); lanes])
  slots[unmet_slot] = [N.of_points(none); lanes]
  slots[zero_slot] = [N.of_points(0); lanes]
  Rows {
    slots,
    points: List.filled(all.sum(tile => tile.plan.answers.size), [N.of_points(0); lanes]),
  }
}

// Only a grade's low four bits are looked at.
pub spec fn low_bits_in(grades: [[u8; lanes]], lane: Lane) -> List<u8> {
  grades.map(row => row[lane] & 15)
}

spec fn number_in<N: SlotNumber + Plain>(slots: [[N; lanes]], slot: Int, lane: Lane) -> Int {
  if slots.get(slot) is some(row) { row[lane].number() } else { 0 }
}

spec fn machine_in<N: SlotNumber + Plain>(
  slots: [[N; lanes]],
  grades: [[u8; lanes]],
  lane: Lane,
) -> Machine {
  opaque

  claim result.grades == low_bits_in(grades, lane) and result.limit == N.limit()
  claim every slot, number in result.slots { number == number_in(slots, slot, lane) }

  Machine {
    grades: low_bits_in(grades, lane),
    limit: N.limit(),
    slots: range_list(0, 1 << 16).map(slot => number_in(slots, slot, lane)),
  }
}

pub spec fn is_row_of<N: SlotNumber + Plain>(
  row: [N; lanes],
  tree: Tree,
  grades: [[u8; lanes]],
) -> Bool {
  opaque

  every lane: Lane {
    row[lane].number() == tree.in_lane(low_bits_in(grades, lane), N.limit())
  }
}

pub spec fn are_rows_of<N: SlotNumber + Plain>(
  rows: [[N; lanes]],
  trees: [Tree],
  grades: [[u8; lanes]],
) -> Bool {
  trees.size <= rows.size and every at, tree in trees { is_row_of(rows[at], tree, grades) }
}

pub simd fn Rows.run_plans<N: SlotNumber + Plain + Ordered>(
  edit self,
  all: [CourseTile<N>],
  grades: [[u8; lanes]],
) {
  claim are_rows_of(@points, trees_in(all), grades)

  var row: Size = 0
  for done, tile in all {
    invariant have_constants(@slots) and row == trees_in(all[..done]).size
    invariant are_rows_of(@points, trees_in(all[..done]), grades)

    run_plan(tile, grades, edit @slots)
    for at, answer in tile.plan.answers {
      invariant row == trees_in(all[..done]).size + at
      invariant are_rows_of(@points, trees_in(all[..done]) + tile.trees[..at], grades)

      @points[row] = @slots[answer]
      row += 1
    }
  }
}

inline fn run_plan<N: SlotNumber + Plain + Ordered>(
  tile: CourseTile<N>,
  grades: [[u8; lanes]],
  edit slots: [[N; lanes]],
) {
  require first_term_slot + tile.plan.terms.size <= 1 << 16
  proved require have_constants(slots)
  claim have_constants(slots)
  claim every at, answer in tile.plan.answers {
    if answer < slots.size { is_row_of(slots[answer], tile.trees[at], grades) }
  }

  for at, term in tile.plan.terms {
    invariant every done in 0..at {
      is_row_of(slots[first_term_slot + done], :term(tile.plan.terms[done]), grades)
    }

    slots[first_term_slot + at] = look_up(tile.worths[at], grades[term.subject])
    prove is_row_of(slots[first_term_slot + at], :term(term), grades)
  }

  spec loaded = slots
  prove every lane: Lane { machine_in(loaded, grades, lane).is_loaded(tile.plan.terms) }
  for done, Run { shape, steps } in tile.plan.runs {
    invariant every lane: Lane {
      machine_in(slots, grades, lane)
        == machine_in(loaded, grades, lane).after(tile.plan.runs[..done])
    }

    // Each shape gets a loop of its own.
    match shape {
      :sum => run(:sum, steps, edit slots, proof_only(grades))
      :better => run(:better, steps, edit slots, proof_only(grades))
      :one_or_sum => run(:one_or_sum, steps, edit slots, proof_only(grades))
      :two_or_sum => run(:two_or_sum, steps, edit slots, proof_only(grades))
      :sum_or_sum => run(:sum_or_sum, steps, edit slots, proof_only(grades))
    }
  }

  prove every lane: Lane {
    end = machine_in(slots, grades, lane)
    end.is_loaded([]) and every at, tree in tile.trees { end.holds(tile.plan.answers[at], tree) }
  }
}

inline fn look_up<N: SlotNumber + Plain>(worths: [N; 16], grades: [u8; lanes]) -> [N; lanes] {
  claim every lane: Lane { result[lane].number() == worths[grades[lane] & 15].number() }

  var found = [worths[0]; lanes]
  for k in 0..lanes { found[k] = worths[grades[k] & 15] }
  found
}

inline fn run<N: SlotNumber + Plain + Ordered>(
  shape: Shape,
  steps: [Step],
  edit slots: [[N; lanes]],
  grades: ProofOnly<List<[u8; lanes]>>,
) {
  claim every lane: Lane {
    machine_in(slots, grades, lane) == machine_in(old slots, grades, lane).after_steps(shape, steps)
  }

  for step in steps { run_step(shape, step, edit slots) }
}

inline fn run_step<N: SlotNumber + Plain + Ordered>(
  shape: Shape,
  step: Step,
  edit slots: [[N; lanes]],
) {
  claim step.to < slots.size
    and every other, row in old slots { other == step.to or identical(slots[other], row) }
  claim every lane: Lane {
    slots[step.to][lane].number() == result_of(shape, step, old slots, lane)
  }

  (low, high) = apply_to_rows(
    shape,
    slots[step.inputs[0]],
    slots[step.inputs[1]],
    slots[step.inputs[min(2, shape.input_count() - 1)]],
    slots[step.inputs[shape.input_count() - 1]],
  )

  store(low, high, edit slots[step.to])
}

spec fn result_of<N: SlotNumber + Plain>(
  shape: Shape,
  step: Step,
  slots: [[N; lanes]],
  lane: Lane,
) -> Int {
  [a, b, c, d] = step.inputs
  shape.apply(
    number_in(slots, a, lane),
    number_in(slots, b, lane),
    number_in(slots, c, lane),
    number_in(slots, d, lane),
    N.limit(),
  )
}

// The result is in halves, since the compiler keeps an array in registers only if it has at most 64
// lanes.
inline fn apply_to_rows<N: SlotNumber + Plain + Ordered>(
  shape: Shape,
  a: [N; lanes],
  b: [N; lanes],
  c: [N; lanes],
  d: [N; lanes],
) -> ([N; 64], [N; 64]) {
  claim every k in 0..64 { identical(result.0[k], apply(shape, a[k], b[k], c[k], d[k])) }
  claim every k in 64..lanes {
    identical(result.1[k - 64], apply(shape, a[k], b[k], c[k], d[k]))
  }

  var low = [N.of_points(0); 64], high = [N.of_points(0); 64]
  for k in 0..64 { low[k] = apply(shape, a[k], b[k], c[k], d[k]) }

  for k in 0..64 {
    high[k] = apply(shape, a[64 + k], b[64 + k], c[64 + k], d[64 + k])
  }

  (low, high)
}

inline fn store<N: Plain>(low: [N; 64], high: [N; 64], edit row: [N; lanes]) {
  claim every lane: Lane {
    identical(row[lane], if lane < 64 { low[lane] } else { high[lane - 64] })
  }

  for k in 0..64 { row[k] = low[k] }
  for k in 0..64 { row[64 + k] = high[k] }
}

inline fn apply<N: SlotNumber + Plain + Ordered>(shape: Shape, a: N, b: N, c: N, d: N) -> N {
  claim result.number() == shape.apply(a.number(), b.number(), c.number(), d.number(), N.limit())

  match shape {
    :sum => a.plus(b)
    :better => max(a, b)
    :one_or_sum => max(a, b.plus(c))
    :two_or_sum => max(max(a, b), c.plus(d))
    :sum_or_sum => max(a.plus(b), c.plus(d))
  }
}
