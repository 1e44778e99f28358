// The lesson that's being played, and the only ways to change it.
import storage
import tab as own_tab
import widgets/dialog
import ./marking
import ./met
import ./reconciling { reconcile_saves }
import ./rules/bookmark { Bookmark, unfinished_lesson }
import ./rules/lesson { Lesson }
import ./rules/lineup { Place }
import ./rules/roster { ClassId, Day, last_class_number }
import ./rules/schedule { ClassSize }
import ./shelf

pub const leaving_question = "Leave this class?"

pub var lesson: Lesson? = none
pub live is_under_way = @lesson is some(lesson) and lesson.stage != :reporting

// Whether the latest step of this tab's lesson was saved. If not, the tab plays on by itself.
pub var is_kept = false

// Nothing in a lesson can be undone, so presses are ignored while someone is still coming in.
// Otherwise a double click would use up the only look at a pupil.
action settle() {
  restart if running

  await sleep(500ms)
}

pub live is_settling = settle.running

fn draw_class(size: ClassSize, day: Day) -> ClassId {
  ClassId { number: 1 + Random.below(last_class_number), size, day }
}

// Begins the class that's wanted, or a new one of this size and day if there's none or it's been
// met.
pub action begin(size: ClassSize, day: Day, wanted: ClassId? = none) {
  skip if running

  // Another tab may begin a class while the question is open, and that one needs a yes too.
  while unfinished_lesson(shelf.read()) is some(unfinished) {
    if not await confirm_giving_up("Give up your unfinished class?", "Give it up", "Keep it") {
      return
    }

    give_up(unfinished)
  }

  var id = wanted else draw_class(size, day)
  while not met.take_first_look(id) { id = draw_class(size, day) }
  @lesson = Lesson(id)
  keep()
  settle()
}

pub fn carry_on() {
  reconcile_saves()
  resume(shelf.read() else return)
}

fn resume(bookmark: Bookmark) {
  resumed = Lesson.resume(bookmark)
  if resumed.is_finished() { marking.record(resumed) }
  @lesson = resumed
  @is_kept = true
  settle()
}

// Leaving during the last verdict gives nothing up, so long as the report is kept for later.
pub action leave() {
  skip if running

  left = @lesson else return
  if left.stage == :reporting {
    if shelf.read() == left.bookmark() { shelf.clear() }
  } else if not left.is_finished() or not @is_kept {
    if not await confirm_giving_up(leaving_question, "Leave", "Stay") { return }
    give_up(left.id)
  }

  @lesson = none
}

fn confirm_giving_up(question: Str, accept: Str, decline: Str) -> Bool {
  await dialog.confirm(
    question,
    detail: "You won’t get a report for it.",
    accept: accept,
    decline: decline,
  )
}

// The class stays met, even if its look wasn't saved when it began.
pub fn give_up(id: ClassId) {
  met.use_up_look(id)
  if unfinished_lesson(shelf.read()) == id { shelf.clear() }
}

fn keep() {
  now = (@lesson else return).bookmark()
  @is_kept = now.may_replace(shelf.read()) and shelf.put(now)
}

live other_tabs = storage.watch(shelf.key, on.outside_change: hear_other_tabs())

// A tab that's frozen in the background misses what the others save.
task hear_on_waking {
  run while own_tab.visible

  hear_other_tabs()
}

// Damage waits for the next step or visit, so that its notice goes to a tab that someone is using.
fn hear_other_tabs() {
  if not shelf.is_damaged() { _ = catch_up() }
}

// Returns true if another tab has played on from what this one shows, or has given it up.
fn catch_up() -> Bool {
  kept = shelf.read()
  own = (@lesson else return false).bookmark()
  if kept == own or own.is_finished() { return false }

  if kept is some(later) and later.follows(own) {
    resume(later)
    return true
  }

  if @is_kept { @lesson = none }
  @is_kept
}

pub fn move_on() {
  if settle.running or catch_up() { return }
  if edit @lesson is some(lesson) { lesson.move_on() }
  keep()
  settle()
}

pub fn point_at(place: Place) {
  if settle.running or catch_up() or @lesson?.stage != :calling { return }
  if edit @lesson is some(lesson) { lesson.point_at(place) }
  keep()
  if @lesson is some(lesson) and lesson.is_finished() { marking.record(lesson) }
}

// There's nothing to save here, as a bookmark is past a call as soon as that's answered.
task call_next_name {
  run while @lesson?.stage == :answered

  await sleep(1200ms)
  if catch_up() { return }
  if edit @lesson is some(lesson) { lesson.move_on() }
  settle()
}
