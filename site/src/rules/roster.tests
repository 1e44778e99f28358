test "a class's number always gives the same class" (id: ClassId) {
  expect enroll(id) == enroll(id)
}

test "another number, or another size, gives other children" {
  children = enroll(ClassId { number: 7, size: :small }).map(pupil => pupil.child)
  other = each(ClassId { number: 8, size: :small }, ClassId { number: 7, size: :medium })
  expect not enroll(other).any(pupil => children.has(pupil.child))
}

test "classmates share no initial, note, haircut or color of clothes" (id: ClassId) {
  pupils = enroll(id)
  for seat, pupil in pupils {
    for earlier in pupils[..seat] {
      expect earlier.name[0] < pupil.name[0] and earlier.note != pupil.note
      expect earlier.child.hair.cut != pupil.child.hair.cut
      expect earlier.child.clothes.cloth != pupil.child.clothes.cloth
    }
  }
}

test "pupils have every spacing about equally often, so an ordinary face is no clue" {
  pupils = List
    .filled_by(150, index => enroll(ClassId { number: index + 1, size: :small }))
    .flat_map(class => class)
  for notch in 0..6 {
    expect 70 <= pupils.count(pupil => pupil.child.spacing.eye_gap == notch) <= 130
    expect 70 <= pupils.count(pupil => pupil.child.spacing.eye_drop == notch) <= 130
    expect 70 <= pupils.count(pupil => pupil.child.spacing.mouth_drop == notch) <= 130
  }
}
