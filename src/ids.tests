import random

// There's a space between ids, and a bar between sections.
fn differ(text: Str) -> Bool {
  surely_differ(text.split('|').map(section => {
    var labels = Labels(true)
    labels.make_room(section.size)
    for id in section.words() { _ = labels.add(id, "Ada") }
    labels
  }))
}

test differ {
  ""                                      => true
  "8 9||10"                               => true
  "10 9|8"                                => true
  "1 2||2 3"                              => false
  "1 3|2 3"                               => false
  "U1 u1"                                 => false
  "ID1|id1"                               => false
  "2027/ENG/00000001 2027/ENG/00000002"   => true
  "2027/ENG/0000000A 1|2027/eng/0000000a" => false
}

test "ids differ just if a Set says so" (seed: u32) {
  var rng = random.new(seed)
  prefix = "x".repeat(rng.below(18))
  var ids =
    List.filled_by(rng.below(8), _ => "{prefix}{["a", "A", "b"][rng.below(3)]}{rng.below(9)}")
  if rng.below(2) == 0 { ids.sort() }
  text = ids.map(id => "{id}{[" ", "|"][rng.below(2)]}").join("")
  expect differ(text) == (Set.of(ids.map(id => id.upper_ascii())).size == ids.size)
}
