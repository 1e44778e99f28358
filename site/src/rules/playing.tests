// Helpers for the tests that play through a lesson.
import ./career { Taught }
import ./child { Child }
import ./lesson { Call, Lesson }
import ./lineup { Place }
import ./marks { Comparison, Marks, Tally }
import ./roster { ClassId, ClassNumber, Day }

pub fn start_calling(id: ClassId) -> Lesson {
  var lesson = Lesson(id)
  while lesson.stage != :calling { lesson.move_on() }
  lesson
}

pub fn place_of_pupil(call: Call) -> Place {
  call.lineup.members.find(call.lineup.pupil) else panic("a lineup has its pupil")
}

// The calls that a teacher who gets them all right is asked.
pub fn calls_of(id: ClassId) -> List<Call> {
  var lesson = start_calling(id)
  while lesson.stage == :calling {
    lesson.point_at(place_of_pupil(lesson.call()))
    lesson.move_on()
  }

  lesson.answers.map(answer => answer.call)
}

// Plays a class of four. The script has a digit for each call, which is how many parts of the
// picked face differ from the pupil's, so 0 is a right answer. Spaces are ignored.
//
// On an ordinary day, the pupils are called in the same order at each of the four readings. A call
// is upright (U) or inverted (I), and its visitors differ in features (F) or in spacing (S):
//
//     IF UF IS US   US IS UF IF   UF IF US IS   IS US IF UF
pub fn play(script: Str, number: ClassNumber = 1) -> Lesson {
  var lesson = start_calling(ClassId { number, size: :small })
  for digit in script.replace(" ", "").bytes {
    lineup = lesson.call().lineup
    place =
      lineup.members.find_where(member => count_differences(member, lineup.pupil) == digit - '0')
    lesson.point_at(place else panic("a lineup has such a member"))
    lesson.move_on()
  }

  lesson
}

pub fn count_differences(a: Child, b: Child) -> Int {
  [
    a.features.nose != b.features.nose,
    a.features.mouth != b.features.mouth,
    a.spacing.eye_gap != b.spacing.eye_gap,
    a.spacing.eye_drop != b.spacing.eye_drop,
    a.spacing.mouth_drop != b.spacing.mouth_drop,
  ].count(differs => differs)
}

// The right answers in each bar: upright and inverted for features, and then the same for spacing.
pub fn out_of(asked: Int, rights: [Int]) -> Marks {
  tallies = rights.map(right => Tally { right, asked })
  Marks {
    features: Comparison { upright: tallies[0], inverted: tallies[1] },
    spacing: Comparison { upright: tallies[2], inverted: tallies[3] },
  }
}

// A finished class of four, with a different mark in each bar.
pub fn taught(number: Int, day: Day = :ordinary) -> Taught {
  Taught { id: ClassId { number, size: :small, day }, marks: out_of(4, [4, 3, 2, 1]) }
}
