// "Clear my marks": when it's offered, what it asks, and what the page says afterwards.
import widgets/dialog
import widgets/toasts
import ./marking
import ./rules/roster { ClassId }
import ./shelf

pub live has_marks = not marking.career.marked_classes(shelf.bookmark).is_empty()

pub action ask_then_clear() {
  skip if running

  var counted = read_marked_classes()
  if counted.is_empty() { return }

  // Another tab may finish a class while the question is open, and that one needs a yes too.
  loop {
    if not await confirm_clearing(counted.size) { return }
    agreed = Set.of(counted)
    counted = read_marked_classes()
    if counted.all(id => agreed.has(id)) { break }
  }

  if marking.clear_without_asking() {
    toasts.show("Your marks have been cleared.", kind: :success)
  } else {
    toasts.show("Your marks couldn’t be cleared.", kind: :error)
  }
}

fn read_marked_classes() -> List<ClassId> {
  marking.read_marks_and_met_classes()
  marking.career.marked_classes(shelf.read())
}

fn confirm_clearing(count: Int) -> Bool {
  claim if result { dialog.confirm returned true }

  await dialog.confirm(
    "Clear the marks of {count.with_noun("class", "classes")}?",
    accept: "Clear them",
    decline: "Keep them",
    is_destructive: true,
  )
}
