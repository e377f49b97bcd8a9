// Turns formulas into a list of steps that's the same for every applicant, so that vector code can
// run it for many at once, with no branches.
part proofs/plan

import ./formulas { Formula, Formulas, Term, Tree, Value, saturated, stands_for, unmet, zero }

// A slot holds some points, or a negative number if they can't be had. That's the lowest number of
// its type, plus at most a course's `spread`, so the type has to have room for the spread.
pub type Slot = u16

pub const unmet_slot: Slot = 0
pub const zero_slot: Slot = 1
pub const first_term_slot = 2

// What a step works out from its inputs, a to d. Sums saturate.
pub type Shape =
  | sum         // a + b
  | better      // max(a, b)
  | one_or_sum  // max(a, b + c)
  | two_or_sum  // max(a, b, c + d)
  | sum_or_sum  // max(a + b, c + d)

pub inline fn Shape.input_count(self) -> Int {
  match self {
    :sum | :better => 2
    :one_or_sum => 3
    :two_or_sum | :sum_or_sum => 4
  }
}

// An input that the shape doesn't use is `unmet_slot`.
pub data Step { to: Slot, inputs: [Slot; 4] }

pub data Run { shape: Shape, steps: List<Step> }

// The terms go in the slots from `first_term_slot` on. After the steps, the formulas' values are in
// the slots in `answers`.
pub data Plan { terms: List<Term>, runs: List<Run>, answers: List<Slot>, slot_count: Size }

// One vector lane, as it runs a plan. Its numbers go up to `limit`.
pub spec data Machine { grades: List<u8>, limit: Size, slots: List<Int> }
  where slots.size == 1 << 16

pub spec fn Shape.apply(self, a: Int, b: Int, c: Int, d: Int, limit: Int) -> Int {
  match self {
    :sum => saturated(a + b, limit)
    :better => max(a, b)
    :one_or_sum => max(a, saturated(b + c, limit))
    :two_or_sum => max(max(a, b), saturated(c + d, limit))
    :sum_or_sum => max(saturated(a + b, limit), saturated(c + d, limit))
  }
}

pub spec fn Machine.after_step(self, shape: Shape, step: Step) -> Machine {
  [a, b, c, d] = step.inputs
  Machine {
    ..self,
    slots: @slots.with_item_at(
      step.to,
      shape.apply(@slots[a], @slots[b], @slots[c], @slots[d], @limit),
    ),
  }
}

pub spec fn Machine.after_steps(self, shape: Shape, steps: [Step]) -> Machine {
  claim result.grades == @grades and result.limit == @limit

  step = steps.last() else return self
  @after_steps(shape, steps[..steps.size - 1]).after_step(shape, step)
}

pub spec fn Machine.after(self, runs: [Run]) -> Machine {
  claim result.grades == @grades and result.limit == @limit

  run = runs.last() else return self
  @after(runs[..runs.size - 1]).after_steps(run.shape, run.steps)
}

pub spec fn Machine.holds(self, slot: Int, tree: Tree) -> Bool {
  @slots.get(slot) == tree.in_lane(@grades, @limit)
}

pub spec fn Machine.is_loaded(self, terms: [Term]) -> Bool {
  @holds(unmet_slot, :unmet)
    and @holds(zero_slot, :zero)
    and every at, term in terms { @holds(first_term_slot + at, :term(term)) }
}

// The other slots may start with anything, and the constants are left for the next plan.
pub spec fn Plan.works_out(self, trees: [Tree]) -> Bool {
  opaque

  claim if result { @answers.size == trees.size }

  @answers.size == trees.size and every start: Machine {
    end = start.after(@runs)
    if start.is_loaded(@terms) {
      end.is_loaded([]) and every at, tree in trees { end.holds(@answers[at], tree) }
    }
  }
}

// A step that hasn't been given slots yet. It's one deeper than the deepest step that it needs.
type Draft { shape: Shape = :sum, inputs: [Value; 4] = [unmet; 4], depth: u32 = 0 }

// Counts how often each value is needed on the way to the answers.
fn count_uses(known: Formulas, answers: [Value]) -> List<u32> {
  claim result.size == known.sources.size

  var users = List<u32>.filled(known.sources.size, 0)
  for answer in answers { users[answer] += 1 }
  for value, source in reverse known.sources {
    :formula(Formula { rival, left, right }) = source else continue
    if users[value] == 0 { continue }
    for input in [rival, left, right] { users[input] += 1 }
  }

  users
}

// Returns a draft for each formula that's used.
fn drafts_for(known: Formulas, edit users: [u32]) -> List<Draft> {
  proved require users.size == known.sources.size
  claim are_drafts(result, known)
  claim every value, source in known.sources {
    if source is :formula(_) and users[value] > 0 { result[value].depth > 0 }
  }

  var drafts = List.filled(known.sources.size, Draft {})
  for value, source in known.sources {
    invariant are_drafts(drafts, known)
      and every later in value..drafts.size { drafts[later].depth == 0 }

    :formula(formula) = source else continue
    if users[value] == 0 { continue }

    rival = formula.rival
    is_only_user = users[rival] == 1 and drafts[rival].depth > 0
    (shape, inputs) = shape_of(formula, drafts[rival], is_only_user)
    proof shape_fits(known, value, formula, drafts[rival], is_only_user)
    if not inputs.has(rival) { users[rival] = 0 }
    [a, b, c, d] = inputs
    depth = max(max(drafts[a].depth, drafts[b].depth), max(drafts[c].depth, drafts[d].depth)) + 1
    drafts[value] = Draft { shape, inputs, depth }
  }

  drafts
}

// A step's time goes on loads and stores, so where there's a shape for it, a step takes in its
// rival's, if nothing else uses that.
fn shape_of(formula: Formula, of_rival: Draft, is_only_user: Bool) -> (Shape, [Value; 4]) {
  Formula { rival, left, right } = formula
  [a, b, _, _] = of_rival.inputs
  match of_rival.shape {
    _ if rival == unmet => (:sum, [left, right, unmet, unmet])
    :sum if is_only_user => (:sum_or_sum, [a, b, left, right])
    :better if is_only_user => (:two_or_sum, [a, b, left, right])
    _ if left == zero => (:better, [rival, right, unmet, unmet])
    else => (:one_or_sum, [rival, left, right, unmet])
  }
}

// Gives each value a slot, which is used again once the value is no longer needed.
type Slots { users: List<u32>, of: List<Slot>, free: List<Slot> = [], count: Size }

// Gives the constants and the terms that are used their slots, and returns those terms.
fn load_terms(known: Formulas, take users: List<u32>) -> (Slots, List<Term>) {
  proved require users.size == known.sources.size
  claim result.0.users == users and result.0.has_just_loaded(known, result.1)

  var slots = List.filled(known.sources.size, unmet_slot), terms = List<Term>()
  slots[zero] = zero_slot
  for value, source in known.sources {
    if users[value] > 0 and source is :term(term) {
      slots[value] = Slot(first_term_slot + terms.size)
      terms.push(term)
    }
  }

  (Slots { users, of: slots, count: first_term_slot + terms.size }, terms)
}

// Returns the value's slot, for one of its uses.
fn Slots.use(edit self, value: Value, pending: ProofOnly<List<Value>>) -> Slot {
  proved require @are_apart(pending) and not pending.has(value)
  claim @are_apart(pending) and @of == old @of
  claim (old self).is_live(value, pending) and result == @of[value]
  claim every other in 0..@of.size {
    if @is_live(other, pending) { (old self).is_live(other, pending) }
  }

  if value > zero {
    @users[value] -= 1
    if @users[value] == 0 { @free.push(@of[value]) }
  }

  @of[value]
}

// Returns the step that works out the first of the values that are pending.
fn Slots.step_for(
  edit self,
  value: Value,
  inputs: [Value; 4],
  pending: ProofOnly<List<Value>>,
) -> Step {
  proved require @are_apart(pending) and pending.first() == value and value > zero
  proved require every input in inputs { not pending.has(input) }
  claim @are_apart(pending[1..]) and @follows(old self, result, inputs, pending)

  a = @use(inputs[0], pending)
  b = @use(inputs[1], pending)
  c = @use(inputs[2], pending)
  d = @use(inputs[3], pending)
  prove pending == [value] + pending[1..]
  to = @free.pop() else Slot(@count)
  @of[value] = to
  @count = max(@count, to + 1)
  Step { to, inputs: [a, b, c, d] }
}

// Orders the steps by depth, so that few have to wait for the one before, and then by shape.
fn order_of(drafts: [Draft], users: [u32]) -> List<Value> {
  proved require users.size == drafts.size
  claim is_order(result, drafts, users)

  var order = List<Value>()
  for value, draft in drafts {
    invariant every each: Value {
      order.has(each) == (each < value and users[each] > 0 and drafts[each].depth > 0)
    }

    if users[value] > 0 and draft.depth > 0 { order.push(Value(value)) }
  }

  order.sort_by_int(value => Int(drafts[value].depth) * Shape.all.size + Int(drafts[value].shape))
  order
}

pub fn Plan.new(known: Formulas, answers: [Value]) -> Plan {
  claim result.works_out(known.trees_of(answers))

  var users = count_uses(known, answers)
  drafts = drafts_for(known, edit users)
  order = order_of(drafts, users)
  (loaded, terms) = load_terms(known, users)
  var slots = loaded, runs = List<Run>()
  for done, value in order {
    invariant slots.are_apart(order[done..])
      and slots.hold_their_values(known, terms, runs, order[done..])

    spec (before, earlier) = (slots, runs)
    draft = drafts[value]
    step = slots.step_for(value, draft.inputs, proof_only(order[done..]))
    add_step(edit runs, draft.shape, step)
    proof step_works(before, slots, known, terms, earlier, runs, draft, step, order[done..])
  }

  if not answers.all(answer => answer <= zero or slots.users[answer] > 0) {
    panic("an answer's slot was given up")
  }

  plan = Plan {
    terms,
    runs,
    answers: answers.map(answer => slots.of[answer]),
    slot_count: slots.count,
  }

  proof ends_with_answers(plan, slots, known, answers)
  plan
}

fn add_step(edit runs: List<Run>, shape: Shape, step: Step) {
  claim go_one_further(runs, old runs, shape, step)

  if runs.last()?.shape != shape { runs.push(Run { shape, steps: [] }) }
  runs[runs.size - 1].steps.push(step)
}
