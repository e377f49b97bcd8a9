// Turns the choices that stand into bids, leaving out those that the applicant doesn't qualify for.
import ./bids { Bid, BidList }
import ./history { History }
import ./labels { Label, Location }
import ./merits { Merits }

// Returns a list for each section. `histories` and `locations` have an item for each applicant.
pub fn bid_lists(
  histories: [History],
  locations: [Location],
  section_count: Size,
) -> List<BidList> {
  merits = Merits(histories)
  var lists = List.filled(section_count, BidList())
  for at, location in locations {
    add_bids(histories[at], location.label, merits, edit lists[location.section])
  }

  lists
}

fn add_bids(history: History, applicant: Label, merits: Merits, edit list: BidList) {
  first = list.size()
  for at, choice in history.choices {
    if choice.is_given_up { continue }
    score = choice.score else continue
    list.push(Bid {
      applicant,
      is_first: list.size() == first,
      is_accepted: history.status is :accepted,
      choice: u32(at),
      course: u32(choice.course),
      score,
      merit: merits.of(choice.round, score),
    })
  }
}
