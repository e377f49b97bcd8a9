// Why the ways to meet a course's needs are the arrangements of the plain check.
part of needs

proof fn removing_a_group(groups: [List<Need>], at: Int) {
  require 0 <= at < groups.size
  claim is_permutation(joined(groups.without(at)) + groups[at], joined(groups))

  prove groups == groups[..at] + [groups[at]] + groups[at + 1..]
}

proof fn numbered_goal(needs: [Need]) {
  require are_numbered(needs)
  claim every place: Size {
    goal_of(needs).places.count_of(place) == (needs.get(place)?.count else 0)
  }

  claim every each: Use {
    goal_of(needs).options.has(each)
      == (needs.get(each.requirement) is some(need) and need.terms.has(each.term))
  }

  if needs.size > 0 { numbered_goal(needs[..needs.size - 1]) }
}

proof fn reserving_loses_no_way(before: [Need], after: [Need], owner: Size, other: Size) {
  require owner < before.size, other < before.size, owner != other, after.size == before.size
  require are_numbered(before), before[owner].terms.size <= before[owner].count
  require every at, need in after {
    if at == other { need.is_left_of(before[at], before[owner]) } else { need == before[at] }
  }

  claim goal_of(after).has_the_ways_of(goal_of(before))

  numbered_goal(before)
  numbered_goal(after)
  prove every grades: List<u8> {
    every way: Way {
      way.meets(goal_of(after), grades) == way.meets(goal_of(before), grades)
    }
  } by {
    if way.meets(goal_of(before), grades) { takes_all_its_subjects(way, before[owner]) }
  }
}

proof fn takes_all_its_subjects(way: Way, need: Need) {
  require way.taken.all_distinct(each => each.term.subject),
    need.terms.size <= way.count(need.requirement)
  require every each in way.taken {
    if each.requirement == need.requirement { need.terms.has(each.term) }
  }

  claim every each in way.taken {
    if need.accepts(each.term.subject) { each.requirement == need.requirement }
  }

  own = way.taken.filter(each => each.requirement == need.requirement)
  subjects = need.terms.map(term => term.subject)
  pigeonhole(own, each => each.term.subject, subjects)
}

spec data Translation { needs: List<Need>, requirements: List<Requirement>, subject_count: Size }
  where needs.size == requirements.size
    and every at, need in needs { need.stands_for(requirements[at], at, subject_count) }

spec fn picks_of(way: Way) -> List<Pick> {
  way.taken.map(each => Pick { subject: each.term.subject, requirement: each.requirement })
}

spec fn Translation.allows(self, each: Use) -> Bool {
  @needs.get(each.requirement) is some(need) and need.terms.has(each.term)
}

spec fn Translation.use_of(self, pick: Pick) -> Use {
  opaque

  claim if @needs.get(pick.requirement) is some(need)
      and any term in need.terms { term.subject == pick.subject } {
    @allows(result)
      and result.requirement == pick.requirement
      and result.term.subject == pick.subject
  }

  if @needs.get(pick.requirement) is some(need)
      and need.terms.first_where(each => each.subject == pick.subject) is some(term) {
    return Use { requirement: need.requirement, term }
  }

  Use { requirement: 0, term: Term { subject: 0, minimum: 1, floor: 1, weight: 0 } }
}

spec fn Translation.floors(self) -> List<Int> {
  @requirements.map(each => each.weight * floor_of(each))
}

spec fn Translation.tops(self) -> List<Int> { @requirements.map(each => each.weight * best_grade) }

proof fn Translation.keeps_gain(self, each: Use, grades: [u8]) {
  require @allows(each)

  spec points = each.term.points(grades)
  claim 0 <= @floors()[each.requirement]
    and points + @floors()[each.requirement] <= @tops()[each.requirement]
  claim if are_grades(grades, @subject_count) {
    gain(@requirements, grades, Pick { subject: each.term.subject, requirement: each.requirement })
      == if points < 0 { -1 } else { points + @floors()[each.requirement] }
  }
}

proof fn Translation.keeps_sums(self, way: Way, grades: [u8]) {
  require every each in way.taken { @allows(each) and each.term.points(grades) >= 0 }
  decreases way.taken.size

  spec points = way.points(grades) + total_of(picks_of(way), @floors())
  claim 0 <= points <= total_of(picks_of(way), @tops())
  claim if are_grades(grades, @subject_count) {
    points == points_of(@requirements, grades, picks_of(way))
  }

  claim every place: Size { count_for(picks_of(way), place) == way.count(place) }

  if way.taken.last() is some(last) {
    earlier = Way { taken: way.taken[..way.taken.size - 1] }
    @keeps_sums(earlier, grades)
    @keeps_gain(last, grades)
  }
}

proof fn total_of_filled(
  picks: [Pick],
  requirements: [Requirement],
  amount: fn(Requirement) -> Int,
) {
  require every index, requirement in requirements { count_for(picks, index) == requirement.count }
  claim total_of(picks, requirements.map(amount))
    == requirements.sum(each => each.count * amount(each))

  if requirements.last() is some(last) {
    earlier = requirements[..requirements.size - 1]
    total_of_filled(picks, earlier, amount)
    plain_check.total_goes_by_counts(picks, requirements.map(amount))
  }
}

proof fn Translation.way_is_arrangement(self, way: Way, grades: [u8]) {
  require way.meets(goal_of(@needs), grades)

  spec points = base_of(@requirements) + way.points(grades)
  claim 0 <= points <= top_of(@requirements)
  claim if are_grades(grades, @subject_count) {
    fills(@requirements, grades, picks_of(way))
      and points_of(@requirements, grades, picks_of(way)) == points
  }

  numbered_goal(@needs)
  @keeps_sums(way, grades)
  prove every index, requirement in @requirements {
    count_for(picks_of(way), index) == requirement.count
  } by {
    prove way.count(@needs[index].requirement) == requirement.count
  }

  total_of_filled(picks_of(way), @requirements, each => each.weight * floor_of(each))
  total_of_filled(picks_of(way), @requirements, each => each.weight * best_grade)
  if are_grades(grades, @subject_count) {
    prove every at, pick in picks_of(way) { gain(@requirements, grades, pick) >= 0 } by {
      @keeps_gain(way.taken[at], grades)
    }
  }
}

proof fn Translation.arrangement_is_way(self, picks: [Pick], grades: [u8]) {
  require are_grades(grades, @subject_count), fills(@requirements, grades, picks)

  spec way = Way { taken: picks.map(pick => @use_of(pick)) }
  claim way.meets(goal_of(@needs), grades) and picks_of(way) == picks

  prove every pick in picks {
    each = @use_of(pick)
    @allows(each)
      and each.term.points(grades) >= 0
      and pick == Pick { subject: each.term.subject, requirement: each.requirement }
  } by {
    prove meets(@requirements[pick.requirement], pick.subject, best_grade)
  }

  prove picks_of(way) == picks
  numbered_goal(@needs)
  @keeps_sums(way, grades)
}

proof fn Translation.keeps_points(self, tree: Tree) {
  require solves(tree, goal_of(@needs))
  claim gives_points(tree, @requirements, @subject_count)

  prove every grades: List<u8> {
    if are_grades(grades, @subject_count) {
      are_most_points(
        @requirements,
        grades,
        if tree.points(grades) < 0 { -1 } else { base_of(@requirements) + tree.points(grades) },
      )
    }
  } by {
    @keeps_points_for(tree, grades)
  }
}

proof fn Translation.keeps_points_for(self, tree: Tree, grades: [u8]) {
  require solves(tree, goal_of(@needs)), grades.size <= Size.max_items()

  spec points = if tree.points(grades) < 0 {
    -1
  } else {
    base_of(@requirements) + tree.points(grades)
  }

  claim tree.points(grades) < 0 or points <= top_of(@requirements)
  claim if are_grades(grades, @subject_count) { are_most_points(@requirements, grades, points) }

  prove tree.points(grades) < 0 or goal_of(@needs).can_give(grades, tree.points(grades))
  prove every way: Way {
    if way.meets(goal_of(@needs), grades) and way.points(grades) == tree.points(grades) {
      points <= top_of(@requirements)
        and if are_grades(grades, @subject_count) {
          any each: Arrangement {
            fills(@requirements, grades, each.picks)
              and points_of(@requirements, grades, each.picks) == points
          }
        }
    }
  } by {
    @way_is_arrangement(way, grades)
  }

  if are_grades(grades, @subject_count) {
    prove every each: Arrangement {
      if fills(@requirements, grades, each.picks) {
        0 <= points_of(@requirements, grades, each.picks) <= points
      }
    } by {
      @arrangement_is_way(each.picks, grades)
      @way_is_arrangement(Way { taken: each.picks.map(pick => @use_of(pick)) }, grades)
    }
  }
}

pub proof fn distinct_groups(groups: [List<Need>], at: Int) {
  require 0 <= at < groups.size, joined(groups).all_distinct(need => need.requirement)
  claim groups[at].all_distinct(need => need.requirement)
  claim every need in joined(groups[..at]) {
    every other in groups[at] { need.requirement != other.requirement }
  }
}

pub proof fn groups_add_up(groups: [List<Need>], at: Int, tree: Tree, left: Tree, right: Tree) {
  require 0 <= at < groups.size,
    are_all_apart(groups),
    joined(groups).all_distinct(need => need.requirement)

  spec earlier = joined(groups[..at])

  require tree.is_best_of(:unmet, left, right),
    solves(left, goal_of(earlier)),
    solves(right, goal_of(groups[at]))

  claim solves(tree, goal_of(joined(groups[..at + 1])))

  distinct_groups(groups, at)
  prove are_apart(earlier, groups[at])
  prove every each in goal_of(earlier).options { goal_of(earlier).options.has(each) }
  prove every each in goal_of(groups[at]).options { goal_of(groups[at]).options.has(each) }

  goals.sum_solves_both(tree, left, goal_of(earlier), right, goal_of(groups[at]))
  goals_join(earlier, groups[at])
}

proof fn goals_join(left: [Need], right: [Need]) {
  decreases right.size
  claim goal_of(left + right) == goal_of(left).and_also(goal_of(right))

  if right.size > 0 { goals_join(left, right[..right.size - 1]) }
}

pub proof fn order_is_ignored(tree: Tree, shuffled: [Need], whole: [Need]) {
  require solves(tree, goal_of(shuffled)), is_permutation(shuffled, whole)
  claim solves(tree, goal_of(whole))

  goals.order_is_ignored(goal_of(shuffled), goal_of(whole))
  goals.same_ways_same_solution(tree, goal_of(shuffled), goal_of(whole))
}
