import ./chance { is_evenly_spread }
import ./child { Child }
import ./roster { ClassNumber, enroll }

// Finds the twins by their looks alone.
fn pairs_in(id: ClassId) -> List<(Child, Child)> {
  children = enroll(id).map(pupil => pupil.child)
  var pairs = List<(Child, Child)>()
  for seat, child in children {
    for earlier in children[..seat] {
      if earlier.hair.cut == child.hair.cut { pairs.push((earlier, child)) }
    }
  }

  pairs
}

test "a class of 4 or 6 has a pair of each kind, and a class of 8 has two" (number: ClassNumber) {
  (size, of_each) = each((ClassSize.small, 1), (ClassSize.medium, 1), (ClassSize.large, 2))
  pairs = pairs_in(ClassId { number, size, day: :twins })
  expect pairs.size == 2 * of_each and pairs.all(((one, other)) => one != other)
  expect pairs.count(((one, other)) => Child { ..one, features: other.features } == other)
    == of_each
  expect pairs.count(((one, other)) => Child { ..one, spacing: other.spacing } == other) == of_each
}

test "twins differ above the mouth, at the mouth or both, each a third of the time" {
  size = each(ClassSize.small, :medium, :large)
  var outcomes = List<Int>()
  for number in 1..=600 {
    for (one, other) in pairs_in(ClassId { number, size, day: :twins }) {
      (a, b) = (one.spacing, other.spacing)
      above = one.features.nose != other.features.nose
        or a.eye_gap != b.eye_gap
        or a.eye_drop != b.eye_drop
      below = one.features.mouth != other.features.mouth or a.mouth_drop != b.mouth_drop
      outcomes.push(3 * Int(a == b) + Int(above) + 2 * Int(below) - 1)
    }
  }

  expect is_evenly_spread(outcomes, 2 * 3)
}

test "the introductions don't say which twin is which, or how a pair differs" {
  size = each(ClassSize.small, :medium, :large)
  var outcomes = List<Int>()
  for number in 1..=1000 {
    id = ClassId { number, size, day: :twins }
    (pupils, first) = (enroll(id), introductions(id)[0])
    outcomes.push(2 * first + Int(pupils[first].name < pupils[neighbor(first)].name))
  }

  expect is_evenly_spread(outcomes, 2 * size.pupils)
}
