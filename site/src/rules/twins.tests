import ./chance { is_evenly_spread }
import ./child { Child, Haircut }
import ./playing { calls_of }
import ./roster { ClassNumber, enroll }

// Finds the twins by their looks alone.
fn pairs_in(id: ClassId) -> List<(Child, Child)> {
  children = enroll(id).map(pupil => pupil.child)
  var pairs = List<(Child, Child)>()
  for seat, child in children {
    for earlier in children[..seat] {
      if earlier.hair.cut == child.hair.cut { pairs.push((earlier, child)) }
    }
  }

  pairs
}

test "a class of 4 or 6 has a pair of each kind, and a class of 8 has two" (number: ClassNumber) {
  (size, of_each) = each((ClassSize.small, 1), (ClassSize.medium, 1), (ClassSize.large, 2))
  pairs = pairs_in(ClassId { number, size, day: :twins })
  expect pairs.size == 2 * of_each and pairs.all(((one, other)) => one != other)
  expect pairs.count(((one, other)) => Child { ..one, features: other.features } == other)
    == of_each
  expect pairs.count(((one, other)) => Child { ..one, spacing: other.spacing } == other) == of_each
}

test "twins differ above the mouth, at the mouth or both, each a third of the time" {
  size = each(ClassSize.small, :medium, :large)
  var outcomes = List<Int>()
  for number in 1..=600 {
    for (one, other) in pairs_in(ClassId { number, size, day: :twins }) {
      (a, b) = (one.spacing, other.spacing)
      above = one.features.nose != other.features.nose
        or a.eye_gap != b.eye_gap
        or a.eye_drop != b.eye_drop
      below = one.features.mouth != other.features.mouth or a.mouth_drop != b.mouth_drop
      outcomes.push(3 * Int(a == b) + Int(above) + 2 * Int(below) - 1)
    }
  }

  expect is_evenly_spread(outcomes, 2 * 3)
}

test "the introductions don't say which twin is which, or how a pair differs" {
  size = each(ClassSize.small, :medium, :large)
  var outcomes = List<Int>()
  for number in 1..=1000 {
    id = ClassId { number, size, day: :twins }
    (pupils, first) = (enroll(id), introductions(id)[0])
    outcomes.push(2 * first + Int(pupils[first].name < pupils[neighbor(first)].name))
  }

  expect is_evenly_spread(outcomes, 2 * size.pupils)
}

// Later calls to a lineup can be worked out from its first verdict, as README.md says.
test "without the name, a pair's first call is a toss-up, whichever way up it is" {
  set_time_limit(120s)
  size = each(ClassSize.small, :medium, :large)
  var outcomes = List<Int>()
  for number in 1..=500 {
    id = ClassId { number, size, day: :twins }
    (pupils, order) = (enroll(id), introductions(id))
    var seen = Set<Haircut>()
    for call in calls_of(id).filter(call => call.shows_both_twins()) {
      cut = call.lineup.pupil.hair.cut
      if seen.has(cut) { continue }
      seen.add(cut)
      met_first = order.first_where(seat => pupils[seat].child.hair.cut == cut)
      is_inverted = call.orientation == :inverted
      outcomes.push(Int(met_first == call.seat) + 2 * Int(is_inverted))
    }
  }

  // The roll call begins on the ceiling, so the two ways up aren't equally common.
  for way_up in [0, 1] {
    expect is_evenly_spread(outcomes.filter(it => it / 2 == way_up).map(it => it % 2), 2)
  }
}
