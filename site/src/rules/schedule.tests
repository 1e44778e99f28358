import ./chance { is_evenly_spread }
import ./twins { neighbor }

test "the roll call begins on the ceiling" (id: ClassId) {
  expect schedule(id)[0].condition.orientation == :inverted
}

test "nobody is called twice running" (id: ClassId) {
  slots = schedule(id)
  for turn in 1..slots.size { expect slots[turn].seat != slots[turn - 1].seat }
}

test "each reading of the register calls everyone" (id: ClassId) {
  for reading in schedule(id).chunks(id.size.pupils) {
    expect reading.map(slot => slot.seat).sorted() == List.filled_by(id.size.pupils, seat => seat)
  }
}

test "half of each kind of lineup is met upside down first, and by one of each pair" (
  id: ClassId,
  disguise: Disguise,
) {
  firsts = List.filled_by(id.size.pupils, seat => {
    schedule(id).first_where(slot => slot.seat == seat and slot.condition.disguise == disguise)
  })

  expect firsts.count(slot => slot?.condition.orientation == :inverted) * 2 == id.size.pupils
  for seat, first in firsts {
    expect first?.condition.orientation != firsts[neighbor(seat)]?.condition.orientation
  }
}

test "on twins day, a later reading's turn is as likely for either twin, whoever came before" {
  set_time_limit(120s)
  size = each(ClassSize.small, :medium, :large)
  classes =
    List.filled_by(1000, index => schedule(ClassId { number: index + 1, size, day: :twins }))
  for turn in size.pupils..size.calls() {
    expect is_evenly_spread(classes.map(slots => slots[turn].seat), size.pupils)
    for earlier in 0..turn - turn % size.pupils {
      // This allows five standard deviations, since there are hundreds of these counts.
      expect 420 <= classes.count(slots => slots[turn].seat % 2 == slots[earlier].seat % 2) <= 580
    }
  }
}
