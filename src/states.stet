// The formula for a group of needs, which is a dynamic program. A state says how many places of
// each need are filled, and its value is the most points that can fill just those. Subjects that
// several needs want are taken one at a time, and each can move a state on by one place, so none is
// used twice.
part proofs/states

import ./best_sums { are_best_sums, best_sums }
import ./courses { Subject }
import ./formulas { Formulas, Term, Tree, Value, unmet, zero }
import ./goals { Goal, Use, Way, goal_for, is_unbeaten, places_for, solves, uses_of }
import ./needs { Need, goal_of }

spec fn state_count(group: [Need]) -> Int {
  claim result >= 1

  last = group.last() else return 1
  state_count(group[..group.size - 1]) * (last.count + 1)
}

// A state's number has a digit for each need, which counts its filled places.
spec fn places_in(group: [Need], state: Int) -> List<Size> {
  opaque

  last = group.last() else return []
  earlier = group[..group.size - 1]
  places_in(earlier, state % state_count(earlier))
    + places_for(last.requirement, state / state_count(earlier))
}

spec fn solve_states(trees: [Tree], group: [Need], options: [Use]) -> Bool {
  opaque

  claim if result { trees.size == state_count(group) }

  trees.size == state_count(group) and every state, tree in trees {
    solves(tree, Goal { options, places: places_in(group, state) })
  }
}

// Returns the most points that fill every place in the group.
pub fn fill(edit known: Formulas, group: [Need]) -> Value {
  proved require group.all_distinct(need => need.requirement)
  claim (old known.trees).is_prefix_of(known.trees)
  claim result < known.trees.size and solves(known.trees[result], goal_of(group))

  var states: List<Value> = [zero], contested = List<Subject>()
  spec var options = List<Use>()
  proof nothing_is_filled(known.trees_of(states))
  for done, need in group {
    invariant (old known.trees).is_prefix_of(known.trees) and known.has_all(states)

    // Each state has the most points that the uncontested subjects can give it.
    invariant solve_states(known.trees_of(states), group[..done], options)
    invariant are_sorted_out(group, done, options, contested)

    spec (before, listed) = (known.trees_of(states), contested)
    own = own_terms(group, need, edit contested)
    sums = best_sums(edit known, need.requirement, own, need.count)
    spec sum_trees = known.trees_of(sums)
    prove known.trees_of(states) == before
    add_digit(edit known, edit states, sums, need.count)
    proof sorts_out_one(group, done, options, listed, own, contested)
    proof digit_is_solved(
      group[..done + 1],
      options,
      own,
      before,
      sum_trees,
      known.trees_of(states),
    )
    spec options = options + uses_of(need.requirement, own)
  }

  for done, subject in contested {
    invariant solve_states(known.trees_of(states), group, options)

    // The subjects that are still to come fill no place yet, so each is used at most once.
    invariant are_all_but(options, group, contested[done..])

    spec before = known.trees_of(states)
    states = offer_subject(edit known, group, states, subject)
    proof adds_one_subject(options, group, contested[done..])
    proof subject_is_solved(group, options, subject, before, known.trees_of(states))
    spec options = options + uses_for(group, subject)
  }

  proof last_state_is_full(group, options, known.trees_of(states))
  states[states.size - 1]
}

// Returns the need's terms whose subjects no other need wants, and lists the rest as contested.
fn own_terms(group: [Need], need: Need, edit contested: List<Subject>) -> List<Term> {
  claim is_split(group, need.terms, result, old contested, contested)

  var own = List<Term>()
  for done, term in need.terms {
    invariant is_split(group, need.terms[..done], own, old contested, contested)

    if is_uncontested(group, term.subject) {
      own.push(term)
    } else {
      contested.push_unique(term.subject)
    }
  }

  own
}

fn is_uncontested(group: [Need], subject: Subject) -> Bool {
  claim result == has_one_taker(group, subject)

  group.count(each => each.accepts(subject)) == 1
}

// Adds a copy of the states for each number of places that one more need can fill from its own
// terms.
fn add_digit(edit known: Formulas, edit states: List<Value>, sums: [Value], count: Size) {
  proved require known.has_all(states) and known.has_all(sums) and states.size > 0
  claim (old known.trees).is_prefix_of(known.trees) and known.has_all(states)
  claim states.size == old states.size * (count + 1)
  claim are_products(
    known.trees_of(states),
    (old known).trees_of(old states),
    (old known).trees_of(sums),
  )

  spec (before, sum_trees) = (known.trees_of(states), known.trees_of(sums))
  digit_value = states.size
  for filled in 1..count + 1 {
    invariant states.size == digit_value * filled
      and are_products(known.trees_of(states), before, sum_trees)

    for state in 0..digit_value {
      invariant (old known.trees).is_prefix_of(known.trees) and known.has_all(states)
      invariant states.size == digit_value * filled + state
        and are_products(known.trees_of(states), before, sum_trees)

      spec trees = known.trees_of(states)
      value = known.best_of(unmet, states[state], sums.get(filled) else unmet)
      states.push(value)
      proof one_more_product(trees, before, sum_trees, filled, state, known.trees[value])
      prove known.trees_of(states) == trees + [known.trees[value]]
    }
  }
}

// Returns the states' values once one more subject can go to any need that accepts it.
fn offer_subject(
  edit known: Formulas,
  group: [Need],
  states: [Value],
  subject: Subject,
) -> List<Value> {
  proved require known.has_all(states)
  claim (old known.trees).is_prefix_of(known.trees) and known.has_all(result)
  claim are_offered(known.trees_of(result), (old known).trees_of(states), group, subject)

  spec before = known.trees_of(states)
  var after = copy states, digit_value = 1
  for done, need in group {
    invariant digit_value == state_count(group[..done])

    spec earlier = known.trees_of(after)
    period = digit_value * (need.count + 1)
    if need.term_for(subject) is some(term) {
      prove known.trees_of(states) == before
      offer_term(edit known, edit after, states, term, digit_value, period)
    }

    proof offers_to_one_more(known.trees_of(after), earlier, before, group[..done + 1], subject)
    digit_value = period
  }

  after
}

// Lets the term fill the last place of its need, in each state where that need's digit isn't 0.
fn offer_term(
  edit known: Formulas,
  edit after: [Value],
  states: [Value],
  term: Term,
  digit_value: Size,
  period: Size,
) {
  proved require known.has_all(states)
    and known.has_all(after)
    and after.size == states.size
    and period > 0
  claim (old known.trees).is_prefix_of(known.trees) and known.has_all(after)
  claim every to, tree in known.trees_of(after) {
    takes_term(
      tree,
      (old known).trees_of(old after)[to],
      (old known).trees_of(states),
      to,
      term,
      digit_value,
      period,
    )
  }

  spec (rivals, before) = (known.trees_of(after), known.trees_of(states))
  worth = known.value_of(term)
  spec with_term = known.trees
  for to in 0..states.size {
    invariant with_term.is_prefix_of(known.trees)
      and known.has_all(after)
      and after[to..] == (old after)[to..]
    invariant every done in 0..to {
      takes_term(known.trees[after[done]], rivals[done], before, done, term, digit_value, period)
    }

    if to % period < digit_value { continue }
    after[to] = known.best_of(after[to], states[to - digit_value], worth)
  }
}
