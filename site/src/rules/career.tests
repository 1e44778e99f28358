import json
import ./playing { out_of }

test "saved marks are refused if a class couldn't have earned them" {
  class = Taught { id: ClassId { number: 7, size: :small }, marks: out_of(4, [4, 3, 2, 1]) }
  saved = json.encode(Career { classes: [class] })
  expect json.try_decode<Career>(saved) == Career { classes: [class] }

  (good, bad) = each(
    (`"right":1`, `"right":5`),
    (`"right":1`, `"right":-1`),
    (`"right":1,"asked":4`, `"right":1,"asked":5`),
    ("small", "large"),
  )
  expect json.try_decode<Career>(saved.replace(good, bad)) is none
}
