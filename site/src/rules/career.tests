import json
import ./career_reader { read_career }
import ./markbook { Markbook }
import ./playing { taught }

test "saved marks are refused if a class couldn't have earned them" {
  class = taught(7)
  saved = json.encode(Career { classes: [class] })
  expect json.try_decode<Career>(saved) == Career { classes: [class] }

  (good, bad) = each(
    (`"right":1`, `"right":5`),
    (`"right":1`, `"right":-1`),
    (`"right":1,"asked":4`, `"right":1,"asked":5`),
    ("small", "large"),
  )
  expect json.try_decode<Career>(saved.replace(good, bad)) is none
}

fn after_calls(calls: Int, class: Taught) -> Bookmark {
  Bookmark { id: class.id, progress: :calling(List.filled(calls, 0)) }
}

test "clearing takes both days and a kept report, and none of them can be added again" {
  (ordinary, twins, waiting, fresh) = (taught(1), taught(1, day: :twins), taught(2), taught(3))
  before = Career { classes: [ordinary, twins], has_untold_loss: true }
  career = before.after_clearing(after_calls(16, waiting))
  expect career == Career { cleared: [ordinary.id, twins.id, waiting.id] }
  expect read_career(json.encode(career)) == career

  var book = Markbook(career)
  for class in [ordinary, twins, waiting, fresh] { book.add(class) }
  expect book.career().classes == [fresh]
  expect book.career().after_clearing(none).cleared == [ordinary.id, twins.id, waiting.id, fresh.id]
}

test "a kept lesson counts as a marked class only if it's finished, and only once" {
  career = Career { classes: [taught(1)], cleared: [taught(2).id] }
  (calls, number, marked) =
    each<(Int, Int, List<Int>)>((15, 3, [1]), (16, 3, [1, 3]), (16, 1, [1]), (16, 2, [1]))
  expect career.marked_classes(after_calls(calls, taught(number))).map(id => Int(id.number))
    == marked
}
