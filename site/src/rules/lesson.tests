import ./playing { place_of_pupil, start_calling }

test "each pupil is met in turn, and then the class goes up" {
  var lesson = Lesson(ClassId { number: 1, size: :small })
  var stages: List<Stage> = []
  for _ in 0..7 {
    stages.push(lesson.stage)
    lesson.move_on()
  }

  expect stages
    == [:meeting(0), :meeting(1), :meeting(2), :meeting(3), :levitating, :calling, :calling]
}

test "only the pupil's place is a right answer" (id: ClassId, place: Place) {
  var lesson = start_calling(id)
  lesson.point_at(place)
  expect lesson.answers[0].is_right()
    == (lesson.call().lineup.members[place] == lesson.pupils[0].child)
}

test "pointing again doesn't change an answer" (id: ClassId) {
  var lesson = start_calling(id)
  lesson.point_at(2)
  lesson.point_at(3)
  expect lesson.answers.map(answer => answer.place) == [2] and lesson.turn() == 0
}

test "the report comes after four calls for each pupil" (id: ClassId) {
  var lesson = start_calling(id)
  for turn in 0..4 * id.size.pupils {
    expect lesson.stage == :calling and lesson.turn() == turn
    lesson.point_at(place_of_pupil(lesson.call()))
    lesson.move_on()
  }

  expect lesson.stage == :reporting and lesson.answers.all(answer => answer.is_right())
}
