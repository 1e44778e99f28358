import ./playing { play }

// The right answers out of four: upright and inverted for features, and then the same for spacing.
fn out_of_four(rights: [Int]) -> Marks {
  tallies = rights.map(right => Tally { right, asked: 4 })
  Marks {
    features: Comparison { upright: tallies[0], inverted: tallies[1] },
    spacing: Comparison { upright: tallies[2], inverted: tallies[3] },
  }
}

// By initials, the calls go: IF UF IS US, US IS UF IF, UF IF US IS, IS US IF UF.
test "each answer is counted under its own condition" {
  expect mark(play("1021 1200 0001 0000").answers) == out_of_four([4, 3, 2, 1])
}

expect Tally { right: 1, asked: 6 }.percent() == 17
expect Tally { right: 5, asked: 6 }.percent() == 83

expect out_of_four([4, 4, 4, 4]).finding() == :flawless
expect out_of_four([4, 4, 3, 4]).finding() == :unharmed
expect out_of_four([0, 0, 0, 0]).finding() == :unharmed
expect out_of_four([4, 3, 3, 1]).finding() == :spacing_suffered
expect out_of_four([3, 4, 2, 1]).finding() == :spacing_suffered
expect out_of_four([4, 3, 1, 1]).finding() == :features_suffered
expect out_of_four([4, 3, 2, 1]).finding() == :both_suffered
