// Why a plan's steps work out its formulas, though they're merged and reordered, and share slots.
part of plan

spec fn gives(shape: Shape, inputs: [Value; 4], value: Int, trees: [Tree]) -> Bool {
  opaque

  claim if result {
    zero < value < trees.size and every input in inputs { input < value }
  }

  [a, b, c, d] = inputs
  zero < value < trees.size and max(max(a, b), max(c, d)) < value and every lane: Machine {
    lane.value_of(trees[value]) == shape.apply(
      lane.value_of(trees[a]),
      lane.value_of(trees[b]),
      lane.value_of(trees[c]),
      lane.value_of(trees[d]),
      lane.limit,
    )
  }
}

spec fn Machine.value_of(self, tree: Tree) -> Int {
  claim -@limit - 1 <= result <= @limit

  tree.in_lane(@grades, @limit)
}

spec fn are_drafts(drafts: [Draft], known: Formulas) -> Bool {
  drafts.size == known.trees.size and every value, draft in drafts {
    if draft.depth > 0 {
      gives(draft.shape, draft.inputs, value, known.trees)
        and every input in draft.inputs { drafts[input].depth < draft.depth }
    }
  }
}

proof fn shape_fits(
  known: Formulas,
  value: Int,
  formula: Formula,
  of_rival: Draft,
  is_only_user: Bool,
) {
  require known.sources.get(value) == :formula(formula)
  require if is_only_user {
    gives(of_rival.shape, of_rival.inputs, formula.rival, known.trees)
  }

  spec found = shape_of(formula, of_rival, is_only_user)
  claim gives(found.0, found.1, value, known.trees)

  prove stands_for(:formula(formula), value, known.trees)
}

spec fn is_order(order: [Value], drafts: [Draft], users: [u32]) -> Bool {
  opaque

  users.size == drafts.size
    and (every value in order { value < drafts.size })
    and (every each: Value {
      order.has(each) == (each < drafts.size and users[each] > 0 and drafts[each].depth > 0)
    })
    and every at, value in order {
      every earlier in 0..at { drafts[order[earlier]].depth <= drafts[value].depth }
    }
}

// The value has been worked out, and is still needed.
spec fn Slots.is_live(self, value: Int, pending: [Value]) -> Bool {
  0 <= value < @of.size == @users.size
    and (value <= zero
      or (@users[value] > 0 and Value.of(value) is some(own) and not pending.has(own)))
}

// Each live value has a slot of its own.
spec fn Slots.are_apart(self, pending: [Value]) -> Bool {
  opaque

  claim if result { @of.size == @users.size > zero }

  @of.size == @users.size > zero
    and @free.all_distinct(slot => slot)
    and (every slot in @free { slot < @count })
    and every value, slot in @of {
      if @is_live(value, pending) {
        slot < @count
          and not @free.has(slot)
          and every other in 0..value { not @is_live(other, pending) or @of[other] != slot }
      }
    }
}

spec fn Slots.hold_their_values(
  self,
  known: Formulas,
  terms: [Term],
  runs: [Run],
  pending: [Value],
) -> Bool {
  opaque

  @of.size == @users.size == known.trees.size
    and @of[unmet] == unmet_slot
    and @of[zero] == zero_slot
    and every start: Machine {
      every value, slot in @of {
        if start.is_loaded(terms) and @is_live(value, pending) {
          start.after(runs).holds(slot, known.trees[value])
        }
      }
    }
}

// The terms before `end` that are used have slots of their own, in order.
spec fn are_loaded(slots: [Slot], users: [u32], known: Formulas, terms: [Term], end: Int) -> Bool {
  end <= slots.size
    and slots.size == users.size == known.sources.size
    and slots[unmet] == unmet_slot
    and slots[zero] == zero_slot
    and every value in 0..end {
      if users[value] > 0 and known.sources[value] is :term(term) {
        terms.get(Int(slots[value]) - first_term_slot) == term and every other in 0..value {
          if users[other] > 0 and known.sources[other] is :term(_) { slots[other] < slots[value] }
        }
      }
    }
}

spec fn Slots.has_just_loaded(self, known: Formulas, terms: [Term]) -> Bool {
  opaque

  @free.is_empty()
    and @count == first_term_slot + terms.size
    and are_loaded(@of, @users, known, terms, @of.size)
}

// The step reads the inputs' slots, and overwrites no value that's still needed.
spec fn Slots.follows(
  self,
  before: Slots,
  step: Step,
  inputs: [Value; 4],
  pending: [Value],
) -> Bool {
  opaque

  pending.size > 0
    and @of.size == @users.size == before.of.size
    and (every at, input in inputs {
      before.is_live(input, pending) and step.inputs[at] == before.of[input]
    })
    and every value, slot in @of {
      if value == pending[0] {
        slot == step.to
      } else if @is_live(value, pending[1..]) {
        before.is_live(value, pending) and slot == before.of[value] and slot != step.to
      } else {
        true
      }
    }
}

spec fn go_one_further(runs: [Run], earlier: [Run], shape: Shape, step: Step) -> Bool {
  opaque

  every start: Machine {
    start.after(runs) == start.after(earlier).after_step(shape, step)
  }
}

proof fn step_works(
  before: Slots,
  slots: Slots,
  known: Formulas,
  terms: [Term],
  earlier: [Run],
  runs: [Run],
  draft: Draft,
  step: Step,
  pending: [Value],
) {
  require pending.size > 0, gives(draft.shape, draft.inputs, pending[0], known.trees)
  require before.hold_their_values(known, terms, earlier, pending)
  require slots.follows(before, step, draft.inputs, pending),
    go_one_further(runs, earlier, draft.shape, step)
  claim slots.hold_their_values(known, terms, runs, pending[1..])
}

proof fn ends_with_answers(plan: Plan, slots: Slots, known: Formulas, answers: [Value]) {
  require slots.hold_their_values(known, plan.terms, plan.runs, []),
    plan.answers.size == answers.size
  require every at, answer in answers {
    slots.is_live(answer, []) and plan.answers[at] == slots.of[answer]
  }

  claim plan.works_out(known.trees_of(answers))
}
