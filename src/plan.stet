// Turns a course's requirements into a list of steps that's the same for every applicant, so that
// vector code can run it for many at once, with no branches.
//
// The steps are a dynamic program. A state says how many places of each requirement are filled, and
// its slot holds the most points that can fill just those. Subjects are taken one at a time, and
// each can move a state on by one place, so none is used twice.
import ./courses { Course, Grade, Requirement, Subject }

pub const slot_count = 256
pub const term_count = 256

// What a slot holds if its state can't be reached. Adding all of a course's points leaves it
// negative, since a course that can give more than `max_points` gets no plan.
pub const unmet: i16 = -32_768
const max_points = 32_767

// No step writes to these two.
pub const unmet_slot: u8 = 0
pub const zero_slot: u8 = 1

// A term is worth the grade in `subject` times `weight`, or `unmet` below the minimum.
pub data Term { subject: Subject, minimum: Grade, weight: i16 }

// slots[to] = max(slots[rival], slots[from] + terms[term]), with a sum that saturates.
pub data Step { to: u8, rival: u8, from: u8, term: u8 }

// After the steps, the slot `answer` holds the points, or is negative if a requirement isn't met.
pub data Plan { terms: List<Term> = [], steps: List<Step> = [], answer: u8 = zero_slot }

// A requirement, with a term for each subject that can meet it.
type Need { count: Size, terms: List<Term> }

// Using one subject to get from one state to another.
type Move { from: Size, to: Size, term: Term }

// Returns none if the course needs more points, slots or terms than the vector code has room for.
pub fn for_course(course: Course, subject_count: Size) -> Plan? {
  if course.top_points() > max_points { return none }

  var needs = course.requirements.map(requirement => need_of(requirement, subject_count))
  reserve_compulsory_subjects(edit needs)

  var plan = Plan {}
  for group in competing_groups(needs) {
    // The group starts from the answer so far, and its other states take the slots after that.
    start = Int(plan.answer)
    state_count = try count_states(group, slot_count - start)
    moves = useful_moves(all_moves(group, state_count, subject_count), state_count)
    if moves.is_empty() { return Plan { answer: unmet_slot } }

    var is_written = List.filled(state_count, false)
    for move in moves {
      plan.terms.push_unique(move.term)
      to = u8(start + move.to)
      plan.steps.push(Step {
        to,
        rival: if is_written[move.to] { to } else { unmet_slot },
        from: u8(start + move.from),
        term: try u8.of(plan.terms.find(move.term) else panic("it was just added")),
      })

      is_written[move.to] = true
    }

    plan.answer = u8(start + state_count - 1)
  }

  plan
}

fn need_of(requirement: Requirement, subject_count: Size) -> Need {
  var terms = List<Term>()
  for subject in 0..subject_count {
    minimum = requirement.minimum_in(subject) else continue
    terms.push(Term { subject, minimum, weight: i16(requirement.weight) })
  }

  Need { count: requirement.count, terms }
}

fn Need.term_for(self, subject: Subject) -> Term? {
  @terms.first_where(term => term.subject == subject)
}

// A need with no subject to spare has to get all of its own, so no other need can use them. This
// keeps "any subject" from competing with every compulsory one, which would multiply the states.
fn reserve_compulsory_subjects(edit needs: [Need]) {
  for owner in 0..needs.size {
    if needs[owner].terms.size > needs[owner].count { continue }
    reserved = needs[owner].terms.map(term => term.subject)
    for other in 0..needs.size {
      if other != owner {
        needs[other].terms.retain(term => not reserved.has(term.subject))
      }
    }
  }
}

// Splits the needs into groups that have no subject in common, and so can be filled separately.
fn competing_groups(needs: [Need]) -> List<List<Need>> {
  var groups = List<List<Need>>()
  for need in needs {
    var merged: List<Need> = [need], apart = List<List<Need>>()
    for group in take groups {
      competes =
        group.any(other => other.terms.any(term => need.term_for(term.subject) is not none))
      if competes { merged.append(group) } else { apart.push(group) }
    }

    groups = apart + [merged]
  }

  groups
}

fn count_states(group: [Need], limit: Int) -> Size? {
  var count: Size = 1
  for need in group {
    if need.count + 1 > limit / count { return none }
    count *= need.count + 1
  }

  count
}

// A state's number has a digit for each need, which counts its filled places. For each subject, the
// states are written from the highest down, so no move reads what the same subject wrote.
fn all_moves(group: [Need], state_count: Size, subject_count: Size) -> List<Move> {
  var moves = List<Move>(), is_reached = List.filled_by(state_count, state => state == 0)
  for subject in 0..subject_count {
    terms = group.map(need => need.term_for(subject))
    for to in reverse 0..state_count {
      var digit_value = 1
      for index, need in group {
        has_filled_place = to / digit_value % (need.count + 1) > 0
        if terms[index] is some(term) and has_filled_place and is_reached[to - digit_value] {
          moves.push(Move { from: to - digit_value, to, term })
          is_reached[to] = true
        }

        digit_value *= need.count + 1
      }
    }
  }

  moves
}

// Keeps the moves that can lead to the last state, in which every place is filled.
fn useful_moves(moves: [Move], state_count: Size) -> List<Move> {
  var useful = List<Move>()
  var is_wanted = List.filled_by(state_count, state => state == state_count - 1)
  for move in reverse moves {
    if not is_wanted[move.to] { continue }
    is_wanted[move.from] = true
    useful.push(move)
  }

  useful.reverse()
  useful
}
