// Helpers for the tests that play through a lesson.
import ./lesson { Call, Lesson }
import ./lineup { Place }
import ./roster { ClassId }

pub fn start_calling(id: ClassId) -> Lesson {
  var lesson = Lesson(id)
  while lesson.stage != :calling { lesson.move_on() }
  lesson
}

pub fn place_of_pupil(call: Call) -> Place {
  call.lineup.members.find(call.lineup.pupil) else panic("a lineup has its pupil")
}
