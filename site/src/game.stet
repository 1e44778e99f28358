// The lesson that's being played, and the only ways to change it.
import storage
import ./rules/career { Career, Taught, read_career }
import ./rules/lesson { Lesson }
import ./rules/lineup { Place }
import ./rules/looks { Looks, read_looks }
import ./rules/marks { mark }
import ./rules/roster { ClassId, last_class_number }
import ./rules/schedule { ClassSize }

pub var lesson: Lesson? = none
pub live is_under_way = @lesson is some(lesson) and lesson.stage != :reporting

live saved = storage.slot("career", Career {}, from_text: read_career)
pub live career = @saved.value

// Returns true once for each time that saved marks have been lost.
pub fn take_news_of_loss() -> Bool {
  @career.has_untold_loss and @saved.change(it => replace(edit it.has_untold_loss, false))
}

// A failed save here loses nothing of the teacher's, so it needs no notice.
live looks = storage.slot("looks", Looks {}, from_text: read_looks, shows_notice: false)

// Marks that an older page saved have no look beside them.
pub fn has_met(id: ClassId) -> Bool { @looks.value.classes.has(id) or @career.has_taught(id) }

// Returns false if the class has been met, even in a tab that this one hasn't heard from yet.
pub fn take_first_look(id: ClassId) -> Bool {
  not has_met(id) and @looks.change(it => it.use_up(id))
}

// Nothing in a lesson can be undone, so presses are ignored while someone is still coming in.
// Otherwise a double click would use up the only look at a pupil.
action settle() {
  restart if running

  await sleep(500ms)
}

pub live is_settling = settle.running

fn draw_class(size: ClassSize) -> ClassId {
  ClassId { number: 1 + Random.below(last_class_number), size }
}

pub fn begin_new_class(size: ClassSize) { begin(draw_class(size)) }

// Begins this class, or a new one of its size if it has been met.
pub fn begin(wanted: ClassId) {
  var id = wanted
  while not take_first_look(id) { id = draw_class(wanted.size) }
  @lesson = Lesson(id)
  settle()
}

pub fn leave() { @lesson = none }

pub fn move_on() {
  if settle.running { return }
  if edit @lesson is some(lesson) { lesson.move_on() }
  settle()
}

pub fn point_at(place: Place) {
  if settle.running { return }
  if edit @lesson is some(lesson) { lesson.point_at(place) }
}

task call_next_name {
  run while @lesson?.stage == :answered

  await sleep(1200ms)
  move_on()
  if @lesson is some(lesson) and lesson.stage == :reporting { record(lesson) }
}

fn record(finished: Lesson) {
  proved require finished.stage == :reporting

  class = Taught { id: finished.id, marks: mark(finished.answers) }
  @saved.change(it => it.add(class))
}
