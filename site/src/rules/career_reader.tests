import ./playing { out_of, taught }
import ./roster { Day }

test "marks that an older page saved are read whole" {
  tally = `{"right":3,"asked":4}`
  pair = `{"upright":` + tally + `,"inverted":` + tally + "}"
  marks = `{"features":` + pair + `,"spacing":` + pair + "}"
  class = Taught { ..taught(7), marks: out_of(4, [3, 3, 3, 3]) }
  expect read_career(`{"classes":[{"id":{"number":7,"size":"small"},"marks":` + marks + "}]}")
    == Career { classes: [class] }
}

test "marks that are cut short keep each class before the cut" {
  classes = [1, 2].map(number => taught(number))
  saved = json.encode(Career { classes })
  for cut in 0..saved.size {
    whole = classes.filter(class => saved[..cut].contains(json.encode(class)))
    has_untold_loss = cut < record_start(saved)
    expect read_career(saved[..cut]) == Career { classes: whole, has_untold_loss }
  }
}

test "a class that's there twice counts once" {
  first = taught(7)
  second = Taught { ..first, marks: out_of(4, [4, 4, 4, 4]) }
  expect read_career(json.pretty(json.encode(Career { classes: [first, second] })))
    == Career { classes: [first], has_untold_loss: true }
}

test "a damaged name for the list costs no class" {
  class = taught(7)
  expect read_career(json.encode(Career { classes: [class] }).replace("classes", "clashes"))
    == Career { classes: [class], has_untold_loss: true }
}

test "no damaged character moves a class to the other day" {
  class = taught(7, day: each(Day.ordinary, :twins))
  saved = json.encode(Career { classes: [class] })
  smudge = each("", "x", `"`, ",", "\{", "}")
  for at in 0..saved.size {
    career = read_career("{saved[..at]}{smudge}{saved[at + 1..]}")
    expect career.classes == [class] or career == Career { has_untold_loss: true }
  }
}

expect read_career(`{}`) == Career { has_untold_loss: true }

test "damage to a class's marks doesn't forget which classes were cleared" {
  career = Career { classes: [taught(1), taught(2, day: :twins)], cleared: [taught(3).id] }
  expect read_career(json.encode(career).replace("twins_small", "chalk dust"))
    == Career { classes: [taught(1)], has_untold_loss: true, cleared: [taught(3).id] }
}

// Where the marks end, and the record of cleared classes begins.
fn record_start(saved: Str) -> Int { saved.find_bytes(`,"cleared"`) else panic("it's saved last") }

test "wherever a save is damaged, lost marks are told, and the record of cleared ones is no loss" {
  classes: List<Taught> = each<List<Taught>>([], [taught(1), taught(2, day: :twins)])
  has_untold_loss = each(false, true)
  cleared: List<ClassId> = [taught(3).id, taught(417, day: :twins).id]
  saved = json.encode(Career { classes, has_untold_loss, cleared })
  smudge = each("", "x", "7", `"`, ",", "\{", "}", "]", "false")
  for at in 0..saved.size {
    for end in [at + 1, min(at + 5, saved.size), saved.size] {
      career = read_career("{saved[..at]}{smudge}{saved[end..]}")
      expect career.classes.size == classes.size or career.has_untold_loss
      expect classes.all(class => not career.cleared.has(class.id))
      if at >= record_start(saved) {
        expect career.classes == classes and career.has_untold_loss == has_untold_loss
      }
    }
  }
}
