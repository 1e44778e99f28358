// Who is whose twin. Pupils sit two to a desk, and twins share theirs. A seat decides which way
// up each call is, so nothing that the teacher sees may say which twin has which.
import ./lineup { Disguise }
import ./roster { ClassId, Day }
import ./schedule { ClassSize }

pub fn desk_of(seat: Int) -> Int { seat / 2 }

// The other seat at this one's desk.
pub fn neighbor(seat: Int) -> Int {
  if seat % 2 == 0 { seat + 1 } else { seat - 1 }
}

// The order in a large class gives it some calls with both twins at every reading of the register.
table pair_at(day: Day, size: ClassSize, desk: Int) -> Disguise? {
  :twins | _      | 0 => :features
  :twins | _      | 1 => :spacing
  :twins | :large | 2 => :spacing
  :twins | :large | 3 => :features
  _      | _      | _ => none
}

// How this pupil differs from their twin, if they have one. They share the lineup of that kind.
pub fn pair_kind(id: ClassId, seat: Int) -> Disguise? { pair_at(id.day, id.size, desk_of(seat)) }

// How many pupils are in a pair of each kind.
pub spec fn twins_of_a_kind(id: ClassId) -> Int {
  if id.day == :ordinary { 0 } else if id.size == :large { 4 } else { 2 }
}

pub proof fn has_equal_pairs_of_each_kind(id: ClassId, kind: Disguise) {
  claim range_list(0, id.size.pupils).count(seat => pair_kind(id, seat) == kind)
    == twins_of_a_kind(id)
}

// The seats, in the order that their pupils are introduced. On twins day the desks come in any
// order, and either of a desk's two may be first.
pub fn introductions(id: ClassId) -> List<Int> {
  claim result.size == id.size.pupils and result.all_distinct(seat => seat)
  claim every seat in result { 0 <= seat < id.size.pupils }
  claim if id.day == :ordinary {
    every index, seat in result { seat == index }
  }

  claim every index, seat in result { result[neighbor(index)] == neighbor(seat) }

  count = id.size.pupils
  if id.day == :ordinary { return List.filled_by(count, seat => seat) }

  var rng = id.rng_for(:ordering_introductions)
  var desks = List.filled_by(count / 2, desk => desk), seats = List<Int>()
  rng.shuffle(edit desks)
  prove desks.all_distinct(desk => desk)
  for at, desk in desks {
    invariant seats.size == 2 * at
    invariant every index, seat in seats {
      seat >= 0
        and desk_of(seat) == desks[desk_of(index)]
        and seats[neighbor(index)] == neighbor(seat)
    }

    first = 2 * desk + rng.below(2)
    seats.extend([first, neighbor(first)])
  }

  seats
}
