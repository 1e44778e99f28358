// The kept lesson, the marks and the met classes are three saves, and each can fail or be damaged
// without the others. This brings them back into agreement before a kept lesson is offered or used.
import ./marking
import ./met
import ./rules/bookmark { waiting_report }
import ./rules/lesson { Lesson }
import ./rules/marks { mark }
import ./shelf

// The welcome screen has a notice for this, which lasts until the saves are next reconciled.
pub var has_dropped_lesson = false

pub fn reconcile_saves() {
  // This tab may not have heard yet of the saves that went with the kept lesson.
  marking.read_marks_and_met_classes()
  drop_cleared_report()

  resumed = shelf.read().map(kept => Lesson.resume(kept))
  @has_dropped_lesson = is_unsound(resumed)
  if @has_dropped_lesson {
    shelf.clear()
  } else if resumed is some(lesson) and lesson.is_finished() {
    // The last answer was saved, but the marks that followed it may not have been.
    marking.record(lesson)
  }
}

// A report that has outlasted its cleared marks is no loss, so it goes without a notice.
fn drop_cleared_report() {
  if waiting_report(shelf.read()) is some(id) and marking.career.cleared.has(id) { shelf.clear() }
}

// Whether the shelf has a lesson that can't be read, or that no play could have left there.
fn is_unsound(resumed: Lesson?) -> Bool {
  lesson = resumed else return shelf.is_damaged()

  // A class that has marks was finished with just those, and one that's finished was once begun.
  match marking.career.classes.first_where(class => class.id == lesson.id) {
    some(class) => class.marks != mark(lesson.answers)
    none => lesson.is_finished() and not met.looks.classes.has(lesson.id)
  }
}
