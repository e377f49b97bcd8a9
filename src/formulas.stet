// The formulas that give courses' points from an applicant's grades. Courses ask for much the same
// things, so each formula is kept once.
import ./courses { Grade, Subject, best_grade }

// Using one subject for a requirement. Only the points above `floor` count, which keeps them small.
pub data Term { subject: Subject, minimum: Grade, floor: Grade, weight: u32 } where floor <= minimum

pub fn Term.worth(self, grade: Int) -> Int? {
  claim (result else -1) == @points_at(grade) and (result else 0) >= 0

  if @minimum <= grade <= best_grade { (grade - @floor) * @weight } else { none }
}

// In proofs, points that can't be had are -1.
pub spec fn Term.points_at(self, grade: Int) -> Int {
  opaque

  claim -1 <= result <= (Int(best_grade) - @floor) * @weight
  claim (result >= 0) == (@minimum <= grade <= best_grade)

  if @minimum <= grade <= best_grade { (grade - @floor) * @weight } else { -1 }
}

// With an empty list of grades, this is the most that anyone can get.
pub spec fn Term.points(self, grades: [u8]) -> Int {
  @points_at(grades.get(@subject) else best_grade)
}

// What a value stands for. `best(rival, left, right)` is max(rival, left + right).
pub spec type Tree = unmet | zero | term(Term) | best(Tree, Tree, Tree)

// The points, worked out with no limit on their size.
pub spec fn Tree.points(self, grades: [u8]) -> Int {
  claim result >= -1

  match self {
    :unmet => -1
    :zero => 0
    :term(term) => term.points(grades)
    :best(rival, left, right) =>
      max(rival.points(grades), both(left.points(grades), right.points(grades)))
  }
}

pub spec fn both(left: Int, right: Int) -> Int {
  if left < 0 or right < 0 { -1 } else { left + right }
}

pub spec fn Tree.is_best_of(self, rival: Tree, left: Tree, right: Tree) -> Bool {
  opaque

  every grades: List<u8> {
    @points(grades) == max(rival.points(grades), both(left.points(grades), right.points(grades)))
  }
}

// What a vector lane works out, if its numbers go from `-limit - 1` to `limit`. Its sums saturate,
// and its lowest number stands for points that can't be had.
pub spec fn Tree.in_lane(self, grades: [u8], limit: Int) -> Int {
  claim if limit >= 0 { -limit - 1 <= result <= limit }

  match self {
    :unmet => -limit - 1
    :zero => 0
    :term(term) =>
      saturated(if term.points(grades) < 0 { -limit - 1 } else { term.points(grades) }, limit)
    :best(rival, left, right) => max(
      rival.in_lane(grades, limit),
      saturated(left.in_lane(grades, limit) + right.in_lane(grades, limit), limit),
    )
  }
}

pub spec fn saturated(number: Int, limit: Int) -> Int { max(-limit - 1, min(number, limit)) }

// No sum has a part that nobody can get.
pub spec fn Tree.is_tidy(self) -> Bool {
  :best(rival, left, right) = self else return true
  rival.is_tidy()
    and left.is_tidy()
    and right.is_tidy()
    and left.points([]) >= 0
    and right.points([]) >= 0
}

// If the most points that anyone can get fit in a lane, its size and its saturating sums never
// change an answer.
pub proof fn Tree.lanes_are_exact(self, grades: [u8], limit: Int) {
  require @is_tidy(), limit >= 0, @points([]) <= limit
  claim max(@in_lane(grades, limit), -1) == @points(grades)

  // What's added to the lowest number is too little to bring it up to 0.
  claim @points(grades) <= @points([])
  claim @points(grades) >= 0 or @in_lane(grades, limit) <= -limit - 1 + max(@points([]), 0)

  if self is :best(rival, left, right) {
    rival.lanes_are_exact(grades, limit)
    left.lanes_are_exact(grades, limit)
    right.lanes_are_exact(grades, limit)
  }
}

// A position in the list of sources. Unlike a plan's slot, it's never used for anything else.
pub type Value = u32

pub const unmet: Value = 0
pub const zero: Value = 1

pub data Formula { rival: Value, left: Value, right: Value }

pub type Source = constant | term(Term) | formula(Formula)

pub type Formulas {
  pub readonly sources: List<Source> = [:constant, :constant],
  pub readonly trees: ProofOnly<List<Tree>> = proof_only([:unmet, :zero]),
  terms: Map<Term, Value> = Map(),
  formulas: Map<Formula, Value> = Map(),
}
  claim @trees.size == @sources.size >= 2 and @trees[unmet] == :unmet and @trees[zero] == :zero
  claim every value, source in @sources { stands_for(source, value, @trees) }
  claim every value, tree in @trees { tree.is_tidy() and (value == unmet or tree.points([]) >= 0) }
  claim every term, value in @terms { @sources.get(value) == :term(term) }
  claim every formula, value in @formulas { @sources.get(value) == :formula(formula) }

pub spec fn stands_for(source: Source, value: Int, trees: [Tree]) -> Bool {
  0 <= value < trees.size and match source {
    :constant => value <= zero
    :term(term) => trees[value] == :term(term)
    :formula(Formula { rival, left, right }) => max(rival, max(left, right)) < value
      and trees[value] == :best(trees[rival], trees[left], trees[right])
  }
}

pub fn Formulas.new() -> Formulas { Formulas {} }

pub spec fn Formulas.has_all(self, values: [Value]) -> Bool {
  every value in values { value < @trees.size }
}

pub spec fn Formulas.trees_of(self, values: [Value]) -> List<Tree> {
  values.map(value => @trees.get(value) else :unmet)
}

pub fn Formulas.value_of(edit self, term: Term) -> Value {
  claim (old @trees).is_prefix_of(@trees)
  claim result < @trees.size and @trees[result] == :term(term)

  value = copy @terms.get_or_insert(term, Value(@sources.size))
  if value == @sources.size {
    @sources.push(:term(term))
    @trees = proof_only(@trees + [Tree.term(term)])
  }

  value
}

// Returns the value of max(rival, left + right).
pub fn Formulas.best_of(edit self, rival: Value, left: Value, right: Value) -> Value {
  require rival < @sources.size and left < @sources.size and right < @sources.size
  claim (old @trees).is_prefix_of(@trees)
  claim result < @trees.size
    and @trees[result].is_best_of(@trees[rival], @trees[left], @trees[right])

  formula = Formula { rival, left: min(left, right), right: max(left, right) }
  if formula.left == unmet { return rival }
  if formula.left == zero and rival == unmet { return formula.right }

  value = copy @formulas.get_or_insert(formula, Value(@sources.size))
  if value == @sources.size {
    @sources.push(:formula(formula))
    @trees =
      proof_only(@trees + [Tree.best(@trees[rival], @trees[formula.left], @trees[formula.right])])
  }

  value
}
