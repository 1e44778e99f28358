fn slots(size: ClassSize) -> List<Slot> {
  List.filled_by(size.calls(), turn => slot_at(size, turn))
}

test "the roll call begins on the ceiling" (size: ClassSize) {
  expect slot_at(size, 0).condition.orientation == :inverted
}

test "nobody is called twice running" (size: ClassSize) {
  for turn in 1..size.calls() {
    expect slot_at(size, turn).seat != slot_at(size, turn - 1).seat
  }
}

test "half of each kind of lineup is met upside down first" (size: ClassSize, disguise: Disguise) {
  firsts = List.filled_by(size.pupils, seat => {
    slots(size).first_where(slot => slot.seat == seat and slot.condition.disguise == disguise)
  })

  expect firsts.count(slot => slot?.condition.orientation == :inverted) * 2 == size.pupils
}
