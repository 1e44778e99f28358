import ./chance { is_evenly_spread }

test "a class's number always gives the same class" (id: ClassId) {
  expect enroll(id) == enroll(id)
}

test "another number, size or day gives other children" {
  children = enroll(ClassId { number: 7, size: :small }).map(pupil => pupil.child)
  other = each(
    ClassId { number: 8, size: :small },
    ClassId { number: 7, size: :medium },
    ClassId { number: 7, size: :small, day: :twins },
  )
  expect not enroll(other).any(pupil => children.has(pupil.child))
}

test "classmates share no initial or note, and only twins a haircut or a color of clothes" (
  id: ClassId,
) {
  pupils = enroll(id)
  for seat, pupil in pupils {
    for other, earlier in pupils[..seat] {
      expect earlier.name[0] != pupil.name[0] and earlier.note != pupil.note
      expect id.day == :twins or earlier.name < pupil.name
      is_twin = other == neighbor(seat) and pair_kind(id, seat) is not none
      expect (earlier.child.hair.cut == pupil.child.hair.cut) == is_twin
      expect (earlier.child.clothes.cloth == pupil.child.clothes.cloth) == is_twin
    }
  }
}

test "pupils have every spacing about equally often, so an ordinary face is no clue" {
  pupils = List
    .filled_by(150, index => enroll(ClassId { number: index + 1, size: :small }))
    .flat_map(class => class)
  for notch in 0..6 {
    expect 70 <= pupils.count(pupil => pupil.child.spacing.eye_gap == notch) <= 130
    expect 70 <= pupils.count(pupil => pupil.child.spacing.eye_drop == notch) <= 130
    expect 70 <= pupils.count(pupil => pupil.child.spacing.mouth_drop == notch) <= 130
  }
}

// Numbers the 30 ordered pairs of two different choices out of six.
fn number_pair(own: Int, other: Int) -> Int { 5 * own + (other - own).floor_mod(6) - 1 }

// If every pupil and pair of changes is as common as any other, then each of a lineup's four faces
// is as likely to be its pupil.
test "seeing all four faces gives no hint of which one the lineup was made from" {
  set_time_limit(120s)
  size = each(ClassSize.small, :medium, :large)
  var by_features = List<Int>(), by_spacing = List<Int>()

  // A pair's two seats are tried apart, as they share a lineup.
  (day, sides) = each<(Day, List<Int>)>((:ordinary, [0, 1]), (:twins, [0]), (:twins, [1]))
  for number in 1..=2000 {
    for seat, pupil in enroll(ClassId { number, size, day }) {
      if not sides.has(seat % 2) { continue }
      Child { features, spacing, .. } = pupil.child
      unlike = pupil.by_features.members
          .map(member => member.features)
          .first_where(other => other.nose != features.nose and other.mouth != features.mouth)
        else panic("one visitor has both changes")
      noses = number_pair(Int(features.nose), Int(unlike.nose))
      by_features.push(30 * noses + number_pair(Int(features.mouth), Int(unlike.mouth)))

      notches = 36 * spacing.eye_gap + 6 * spacing.eye_drop + spacing.mouth_drop
      has_two_gaps =
        pupil.by_spacing.members.any(member => member.spacing.eye_gap != spacing.eye_gap)
      by_spacing.push(2 * notches + Int(has_two_gaps))
    }
  }

  expect is_evenly_spread(by_features, 30 * 30)
  expect is_evenly_spread(by_spacing, 6 * 6 * 6 * 2)
}

test "an ordinary class is saved as it always was, and a twins class under another word" {
  size = each(ClassSize.small, :medium, :large)
  (day, word) = each((Day.ordinary, "{size.name}"), (Day.twins, "twins_{size.name}"))
  saved = `{"number":417,"size":"` + word + `"}`
  expect json.encode(ClassId { number: 417, size, day }) == saved
  expect json.try_decode<ClassId>(saved) == ClassId { number: 417, size, day }
}
