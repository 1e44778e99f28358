import json
import ./markbook { Markbook }
import ./playing { out_of }

test "saved marks are refused if a class couldn't have earned them" {
  class = Taught { id: ClassId { number: 7, size: :small }, marks: out_of(4, [4, 3, 2, 1]) }
  saved = json.encode(Career { classes: [class] })
  expect json.try_decode<Career>(saved) == Career { classes: [class] }

  (good, bad) = each(
    (`"right":1`, `"right":5`),
    (`"right":1`, `"right":-1`),
    (`"right":1,"asked":4`, `"right":1,"asked":5`),
    ("small", "large"),
  )
  expect json.try_decode<Career>(saved.replace(good, bad)) is none
}

test "marks that an older page saved are read whole" {
  tally = `{"right":3,"asked":4}`
  pair = `{"upright":` + tally + `,"inverted":` + tally + "}"
  marks = `{"features":` + pair + `,"spacing":` + pair + "}"
  class = Taught { id: ClassId { number: 7, size: :small }, marks: out_of(4, [3, 3, 3, 3]) }
  expect read_career(`{"classes":[{"id":{"number":7,"size":"small"},"marks":` + marks + "}]}")
    == Career { classes: [class] }
}

test "marks that are cut short keep each class before the cut" {
  classes = [1, 2].map(number => Taught {
    id: ClassId { number, size: :small },
    marks: out_of(4, [4, 3, 2, 1]),
  })

  saved = json.encode(Career { classes })
  for cut in 0..saved.size {
    whole = classes.filter(class => saved[..cut].contains(json.encode(class)))
    has_untold_loss = cut < record_start(saved)
    expect read_career(saved[..cut]) == Career { classes: whole, has_untold_loss }
  }
}

test "a class that's there twice counts once" {
  first = Taught { id: ClassId { number: 7, size: :small }, marks: out_of(4, [4, 3, 2, 1]) }
  second = Taught { ..first, marks: out_of(4, [4, 4, 4, 4]) }
  expect read_career(json.pretty(json.encode(Career { classes: [first, second] })))
    == Career { classes: [first], has_untold_loss: true }
}

test "a damaged name for the list costs no class" {
  class = Taught { id: ClassId { number: 7, size: :small }, marks: out_of(4, [4, 3, 2, 1]) }
  expect read_career(json.encode(Career { classes: [class] }).replace("classes", "clashes"))
    == Career { classes: [class], has_untold_loss: true }
}

test "no damaged character moves a class to the other day" {
  id = ClassId { number: 7, size: :small, day: each(Day.ordinary, :twins) }
  class = Taught { id, marks: out_of(4, [4, 3, 2, 1]) }
  saved = json.encode(Career { classes: [class] })
  smudge = each("", "x", `"`, ",", "\{", "}")
  for at in 0..saved.size {
    career = read_career("{saved[..at]}{smudge}{saved[at + 1..]}") else panic("it reads any text")
    expect career.classes == [class] or career == Career { has_untold_loss: true }
  }
}

fn taught(number: Int, day: Day = :ordinary) -> Taught {
  Taught { id: ClassId { number, size: :small, day }, marks: out_of(4, [4, 3, 2, 1]) }
}

fn after_calls(calls: Int, class: Taught) -> Bookmark {
  Bookmark { id: class.id, progress: :calling(List.filled(calls, 0)) }
}

test "clearing takes both days and a kept report, and none of them can be added again" {
  (ordinary, twins, waiting, fresh) = (taught(1), taught(1, day: :twins), taught(2), taught(3))
  before = Career { classes: [ordinary, twins], has_untold_loss: true }
  career = before.after_clearing(after_calls(16, waiting))
  expect career == Career { cleared: [ordinary.id, twins.id, waiting.id] }
  expect read_career(json.encode(career)) == career

  var book = Markbook(career)
  for class in [ordinary, twins, waiting, fresh] { book.add(class) }
  expect book.career().classes == [fresh]
  expect book.career().after_clearing(none).cleared == [ordinary.id, twins.id, waiting.id, fresh.id]
}

test "a kept lesson counts as a marked class only if it's finished, and only once" {
  career = Career { classes: [taught(1)], cleared: [taught(2).id] }
  (calls, number, marked) =
    each<(Int, Int, List<Int>)>((15, 3, [1]), (16, 3, [1, 3]), (16, 1, [1]), (16, 2, [1]))
  expect career.marked_classes(after_calls(calls, taught(number))).map(id => Int(id.number))
    == marked
}

test "damage to a class's marks doesn't forget which classes were cleared" {
  career = Career { classes: [taught(1), taught(2, day: :twins)], cleared: [taught(3).id] }
  expect read_career(json.encode(career).replace("twins_small", "chalk dust"))
    == Career { classes: [taught(1)], has_untold_loss: true, cleared: [taught(3).id] }
}

// Where the marks end, and the record of cleared classes begins.
fn record_start(saved: Str) -> Int { saved.find_bytes(`,"cleared"`) else panic("it's saved last") }

test "wherever a save is damaged, lost marks are told, and the record of cleared ones is no loss" {
  classes: List<Taught> = each<List<Taught>>([], [taught(1), taught(2, day: :twins)])
  has_untold_loss = each(false, true)
  cleared: List<ClassId> = [taught(3).id, taught(417, day: :twins).id]
  saved = json.encode(Career { classes, has_untold_loss, cleared })
  smudge = each("", "x", "7", `"`, ",", "\{", "}", "]", "false")
  for at in 0..saved.size {
    for end in [at + 1, min(at + 5, saved.size), saved.size] {
      career = read_career("{saved[..at]}{smudge}{saved[end..]}") else panic("it reads any text")
      expect career.classes.size == classes.size or career.has_untold_loss
      expect classes.all(class => not career.cleared.has(class.id))
      if at >= record_start(saved) {
        expect career.classes == classes and career.has_untold_loss == has_untold_loss
      }
    }
  }
}
