// A course's requirements as the planner sees them: lists of terms, in groups that don't compete.
part proofs/needs

import ./courses { Grade, Requirement, Subject, best_grade }
import ./formulas { Term, Tree }
import ./goals { Goal, Use, Way, goal_for, solves }
import ./plain_check {
  Arrangement, Pick, are_most_points, count_for, fills, gain, meets, points_of, total_of,
}

// The requirement at a position, with a term for each subject that can meet it, in the order of the
// subjects.
pub type Need {
  pub readonly requirement: Size,
  pub readonly count: Size,
  pub readonly terms: List<Term>,
}
  claim @terms.all_distinct(term => term.subject)

pub fn Need.term_for(self, subject: Subject) -> Term? {
  @terms.first_where(term => term.subject == subject)
}

pub fn Need.accepts(self, subject: Subject) -> Bool {
  claim result == any term in @terms { term.subject == subject }

  @terms.any(term => term.subject == subject)
}

// Filling all the places of these needs.
pub spec fn goal_of(needs: [Need]) -> Goal {
  opaque

  claim every each: Use {
    result.options.has(each) == any need in needs {
      need.requirement == each.requirement and need.terms.has(each.term)
    }
  }

  claim every place: Size {
    result.places.count_of(place)
      == needs.sum(need => if need.requirement == place { Int(need.count) } else { 0 })
  }

  last = needs.last() else return Goal { options: [], places: [] }
  goal_of(needs[..needs.size - 1]).and_also(goal_for(last.requirement, last.terms, last.count))
}

pub fn floor_of(requirement: Requirement) -> Grade {
  claim every each in requirement.alternatives { result <= each.minimum }

  requirement.alternatives.min_by(each => each.minimum)?.minimum else best_grade
}

// The points that everyone who qualifies has at least.
pub spec fn base_of(requirements: [Requirement]) -> Int {
  requirements.sum(each => each.count * (each.weight * floor_of(each)))
}

// The points that nobody can have more than.
pub spec fn top_of(requirements: [Requirement]) -> Int {
  requirements.sum(each => each.count * (each.weight * best_grade))
}

pub spec fn are_grades(grades: [u8], subject_count: Int) -> Bool {
  grades.size == subject_count and every grade in grades { grade <= best_grade }
}

// The tree gives the plain check's points, less the base.
pub spec fn gives_points(tree: Tree, requirements: [Requirement], subject_count: Int) -> Bool {
  opaque

  base = base_of(requirements)
  (tree.points([]) < 0 or base + tree.points([]) <= top_of(requirements))
    and every grades: List<u8> {
      if are_grades(grades, subject_count) {
        are_most_points(
          requirements,
          grades,
          if tree.points(grades) < 0 { -1 } else { base + tree.points(grades) },
        )
      }
    }
}

pub fn needs_of(requirements: [Requirement], subject_count: Size) -> List<Need> {
  claim result.all_distinct(need => need.requirement)
  claim every tree: Tree {
    if solves(tree, goal_of(result)) { gives_points(tree, requirements, subject_count) }
  }

  var needs = List.filled_by(requirements.size, at => need_of(requirements[at], at, subject_count))
  spec whole = needs
  reserve_compulsory_subjects(edit needs)
  prove every tree: Tree {
    if solves(tree, goal_of(needs)) { gives_points(tree, requirements, subject_count) }
  } by {
    goals.same_ways_same_solution(tree, goal_of(needs), goal_of(whole))
    Translation { needs: whole, requirements, subject_count }.keeps_points(tree)
  }

  needs
}

spec fn Need.stands_for(self, requirement: Requirement, position: Int, subject_count: Int) -> Bool {
  @requirement == position
    and @count == requirement.count
    and are_terms_of(@terms, requirement, subject_count)
}

spec fn are_terms_of(terms: [Term], requirement: Requirement, subject_count: Int) -> Bool {
  opaque

  (every term in terms {
    term.subject < subject_count
      and term.floor == floor_of(requirement)
      and term.weight == requirement.weight
      and every grade: u8 {
        meets(requirement, term.subject, grade) == (grade >= term.minimum)
      }
  })
    and every subject in 0..subject_count {
      if meets(requirement, subject, best_grade) {
        any term in terms { term.subject == subject }
      }
    }
}

fn need_of(requirement: Requirement, position: Size, subject_count: Size) -> Need {
  claim result.stands_for(requirement, position, subject_count)

  floor = floor_of(requirement)
  var terms = List<Term>()
  for subject in 0..subject_count {
    invariant are_terms_of(terms, requirement, subject) and terms.all_distinct(term => term.subject)

    minimum = requirement.minimum_in(subject) else continue
    terms.push(Term { subject, minimum, floor, weight: u32(requirement.weight) })
  }

  Need { requirement: position, count: requirement.count, terms }
}

// A need with no subject to spare has to get all of its own, so no other need can use them. This
// keeps "any subject" from competing with every compulsory one, which would multiply the states.
fn reserve_compulsory_subjects(edit needs: [Need]) {
  proved require are_numbered(needs)
  claim are_numbered(needs) and goal_of(needs).has_the_ways_of(goal_of(old needs))

  for owner in 0..needs.size {
    invariant are_numbered(needs) and goal_of(needs).has_the_ways_of(goal_of(old needs))

    if needs[owner].terms.size > needs[owner].count { continue }
    for other in 0..needs.size {
      if other == owner { continue }
      spec before = needs
      needs.edit_two(owner, other, (edit compulsory, edit need) => need.give_way_to(compulsory))
      proof reserving_loses_no_way(before, needs, owner, other)
    }
  }
}

spec fn are_numbered(needs: [Need]) -> Bool {
  every at, need in needs { need.requirement == at }
}

spec fn Need.is_left_of(self, whole: Need, compulsory: Need) -> Bool {
  @requirement == whole.requirement and @count == whole.count and every term: Term {
    @terms.has(term) == (whole.terms.has(term) and not compulsory.accepts(term.subject))
  }
}

fn Need.give_way_to(edit self, compulsory: Need) {
  claim @is_left_of(old self, compulsory)

  @terms.retain(term => not compulsory.accepts(term.subject))
}

spec fn Need.competes_with(self, other: Need) -> Bool {
  opaque

  any own in @terms {
    any term in other.terms { own.subject == term.subject }
  }
}

pub spec fn are_apart(group: [Need], others: [Need]) -> Bool {
  every need in group {
    every other in others {
      not need.competes_with(other) and not other.competes_with(need)
    }
  }
}

pub spec fn are_all_apart(groups: [List<Need>]) -> Bool {
  every at, group in groups {
    every earlier in 0..at { are_apart(groups[earlier], group) }
  }
}

pub spec fn joined(groups: [List<Need>]) -> List<Need> { groups.flat_map(group => group) }

// Splits the needs into groups that have no subject in common, and so can be filled separately.
pub fn competing_groups(take needs: List<Need>) -> List<List<Need>> {
  claim is_permutation(joined(result), needs) and are_all_apart(result)

  var groups = List<List<Need>>()
  for done, need in take needs {
    invariant is_permutation(joined(groups), (old needs)[..done]) and are_all_apart(groups)

    add_to_groups(edit groups, need)
  }

  groups
}

// Merges the need with each group that it competes with.
fn add_to_groups(edit groups: List<List<Need>>, take need: Need) {
  proved require are_all_apart(groups)
  claim is_permutation(joined(groups), joined(old groups) + [need]) and are_all_apart(groups)

  var merged = List<Need>()
  for at in reverse 0..groups.size {
    invariant at <= groups.size and is_permutation(joined(groups) + merged, joined(old groups))
    invariant are_all_apart(groups) and every group in groups { are_apart(group, merged) }
    invariant every kept in at..groups.size { are_apart(groups[kept], [need]) }

    if competes(groups[at], need) {
      proof removing_a_group(groups, at)
      merged.append(groups.remove(at))
    }
  }

  merged.push(need)
  groups.push(merged)
}

fn competes(group: [Need], need: Need) -> Bool {
  claim result or are_apart(group, [need])

  group.any(other => other.terms.any(term => need.accepts(term.subject)))
}
