import ./playing { out_of, play }

// The script misses 0, 1, 2 and 3 calls of the four bars. `play` has the order of the calls.
test "each answer is counted under its own condition" {
  expect mark(play("1021 1200 0001 0000").answers) == out_of(4, [4, 3, 2, 1])
}

expect Tally { right: 1, asked: 6 }.percent() == 17
expect Tally { right: 5, asked: 6 }.percent() == 83

expect out_of(4, [4, 4, 4, 4]).finding() == :flawless
expect out_of(4, [4, 4, 3, 4]).finding() == :unharmed
expect out_of(4, [0, 0, 0, 0]).finding() == :unharmed
expect out_of(4, [4, 3, 3, 1]).finding() == :spacing_suffered
expect out_of(4, [3, 4, 2, 1]).finding() == :spacing_suffered
expect out_of(4, [4, 3, 1, 1]).finding() == :features_suffered
expect out_of(4, [4, 3, 2, 1]).finding() == :both_suffered
