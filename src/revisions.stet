// Revises the courses' places, and refuses a cut that would cost someone their offer.
part of season

fn revised(take places: List<Size>, revisions: [Revision]) -> List<Size> {
  claim are_revised(result, old places, revisions)

  for done, revision in revisions {
    invariant are_revised(places, old places, revisions[..done])

    places[revision.course] = revision.places
  }

  places
}

// Says whether each course would still have room, with these numbers of places, for all the offers
// that it has made. If so, the round can't cost anyone an offer (src/proofs/season.stet), and
// needn't be checked by `refuse_lost_offers`.
fn Season.offers_fit(self, places: [Size]) -> Bool {
  claim if result { @has_room_in(places) }

  for course, count in places {
    if @outcome.admitted(course).size > count { return false }
  }

  true
}

fn Season.offers(self) -> List<Bid?> {
  claim @are_offers(result)

  parallel.filled_by(@histories.size, applicant => @standing(applicant).offer)
}

// `earlier` has each applicant's offer before the round. A course may be cut below the offers that
// it had made, since their holders may have left or moved up.
fn Season.refuse_lost_offers(self, earlier: [Bid?], revisions: [Revision]) fails Mistake {
  proved require earlier.size == @histories.size
  claim succeeds == @keeps(earlier)

  offers = @offers()
  for at, history in @histories {
    if is_lost(earlier[at], offers[at], history) { fail @mistaken_cut(earlier, offers, revisions) }
  }
}

fn is_lost(earlier: Bid?, now: Bid?, history: History) -> Bool {
  held = earlier else return false
  not history.choices[held.choice].is_given_up
    and not (now is some(offer) and offer.choice <= held.choice)
}

// Those whom one cut displaces can push others out of courses whose own revisions are harmless. So
// this looks for a course that has too few places for its own holders.
fn Season.mistaken_cut(self, earlier: [Bid?], offers: [Bid?], revisions: [Revision]) -> Mistake {
  var needed = List.filled(@outcome.courses.size, 0), first_losers = Map<Size, Size>()
  for at, offer in earlier {
    held = offer else continue
    if is_lost(held, offers[at], @histories[at]) {
      _ = first_losers.get_or_insert(held.course, at)
    } else if offers[at]?.choice != held.choice {
      continue
    }

    needed[held.course] += 1
  }

  cut = revisions.first_where(each => each.places < needed[each.course])
    else panic("whoever is displaced first is displaced by their course's other holders")
  loser = first_losers.get(cut.course) else panic("a course doesn't exceed its places")
  (id, code) = (@applicants[loser].id, @outcome.courses[cut.course].code)
  places = cut.places.with_noun("place", "places")
  Mistake {
    line: cut.line,
    message: "in round {@round}, cutting {code} to {places} would take away {id}'s offer",
  }
}
