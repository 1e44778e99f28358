import ./playing { play }

// Gives the turns of the worst mistakes. Those on the ceiling are 0, 2, 5, 7, 9, 11, 12 and 14.
fn worst_turns(script: Str) -> List<Int> {
  lesson = play(script)
  worst_mistakes(lesson).filter_map(mistake => lesson.answers.find(mistake))
}

expect worst_turns("0000 0000 0000 0000") == []

test "a mistake on the floor is already the right way up" {
  expect worst_turns("0202 2020 2020 0202") == []
}

test "two differences are worse than one, and a tie goes to the earlier call" {
  expect worst_turns("1010 0101 0102 1020") == [11, 14, 0]
}

test "it's worse to miss a lineup that was got right on the floor" {
  expect worst_turns("1010 0000 1000 0000") == [2, 0]
  expect worst_turns("2010 0000 1000 0000") == [0, 2]
}
