// Who is whose twin. Pupils sit two to a desk, and twins share theirs. Nothing shows a pupil's
// seat on twins day, since it would tell the two apart.
import ./lineup { Disguise }
import ./roster { ClassId, Day }
import ./schedule { ClassSize }

pub fn desk_of(seat: Int) -> Int { seat / 2 }

// The other seat at this one's desk.
pub fn neighbor(seat: Int) -> Int {
  if seat % 2 == 0 { seat + 1 } else { seat - 1 }
}

// The order in a large class gives it some calls with both twins at every reading of the register.
table pair_at(day: Day, size: ClassSize, desk: Int) -> Disguise? {
  :twins | _      | 0 => :features
  :twins | _      | 1 => :spacing
  :twins | :large | 2 => :spacing
  :twins | :large | 3 => :features
  _      | _      | _ => none
}

// How this pupil differs from their twin, if they have one. They share the lineup of that kind.
pub fn pair_kind(id: ClassId, seat: Int) -> Disguise? { pair_at(id.day, id.size, desk_of(seat)) }

// How many pupils are in a pair of each kind.
pub spec fn twins_of_a_kind(id: ClassId) -> Int {
  if id.day == :ordinary { 0 } else if id.size == :large { 4 } else { 2 }
}

pub proof fn has_equal_pairs_of_each_kind(id: ClassId, kind: Disguise) {
  claim range_list(0, id.size.pupils).count(seat => pair_kind(id, seat) == kind)
    == twins_of_a_kind(id)
}
