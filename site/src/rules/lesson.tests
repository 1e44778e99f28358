import ./chance { is_evenly_spread }
import ./playing { calls_of, count_differences, place_of_pupil, start_calling }
import ./roster { Day }
import ./schedule { ClassSize }

test "each pupil is met in turn, and then the class goes up" {
  var lesson = Lesson(ClassId { number: 1, size: :small })
  var stages: List<Stage> = []
  for _ in 0..7 {
    stages.push(lesson.stage)
    lesson.move_on()
  }

  expect stages
    == [:meeting(0), :meeting(1), :meeting(2), :meeting(3), :levitating, :calling, :calling]
}

test "only the pupil's place is a right answer" (id: ClassId, place: Place) {
  var lesson = start_calling(id)
  lesson.point_at(place)
  expect lesson.answers[0].is_right()
    == (lesson.call().lineup.members[place] == lesson.pupils[lesson.call().seat].child)
}

test "pointing again doesn't change an answer" (id: ClassId) {
  var lesson = start_calling(id)
  lesson.point_at(2)
  lesson.point_at(3)
  expect lesson.answers.map(answer => answer.place) == [2] and lesson.turn() == 0
}

test "the report comes after four calls for each pupil" (id: ClassId) {
  var lesson = start_calling(id)
  for turn in 0..4 * id.size.pupils {
    expect lesson.stage == :calling and lesson.turn() == turn
    lesson.point_at(place_of_pupil(lesson.call()))
    lesson.move_on()
  }

  expect lesson.stage == :reporting and lesson.answers.all(answer => answer.is_right())
}

// Gets the first half right, and answers the second from the first's places, without looking.
// Returns the second half's answers.
fn answer_by_rote(id: ClassId, place_after: [Place]) -> List<Answer> {
  var lesson = start_calling(id)
  half = id.size.calls() / 2
  for turn in 0..2 * half {
    if turn < half {
      lesson.point_at(place_of_pupil(lesson.call()))
    } else {
      lesson.point_at(place_after[lesson.answers[turn - half].place])
    }

    lesson.move_on()
  }

  lesson.answers[half..]
}

test "repeating, shifting or mirroring the first half's keys is no better than guessing" {
  size = each(ClassSize.small, :medium, :large)
  place_after: [Place; 4] =
    each([0, 1, 2, 3], [1, 2, 3, 0], [2, 3, 0, 1], [3, 0, 1, 2], [3, 2, 1, 0])
  var answers = List<Answer>()
  for number in 1..=200 {
    answers.append(answer_by_rote(ClassId { number, size }, place_after))
  }

  right = answers.count(answer => answer.is_right())
  expect 21 * answers.size <= 100 * right <= 29 * answers.size
}

// Numbers the order that a lineup stands in, from 0 to 23. A member is known by which half of the
// face differs from the pupil's, so a number means the same in every lineup.
fn order_of(lineup: Lineup) -> Int {
  pupil = lineup.pupil
  roles = lineup.members.map(member => {
    has_other_mouth = member.features.mouth != pupil.features.mouth
      or member.spacing.mouth_drop != pupil.spacing.mouth_drop
    (count_differences(member, pupil), has_other_mouth)
  })

  var order = 0
  for place, role in roles {
    order = order * (roles.size - place) + roles[place..].count(other => other < role)
  }

  order
}

test "each of the 24 orders is as likely at every call, whatever an earlier call's was" {
  set_time_limit(120s)
  size = each(ClassSize.small, :medium, :large)
  day = each(Day.ordinary, :twins)
  classes = List.filled_by(1200, index => {
    calls_of(ClassId { number: index + 1, size, day }).map(call => order_of(call.lineup))
  })

  for turn in 0..size.calls() {
    expect is_evenly_spread(classes.map(orders => orders[turn]), 24)
    for earlier in 0..turn {
      expect is_evenly_spread(classes.map(orders => 24 * orders[earlier] + orders[turn]), 24 * 24)
    }
  }
}
