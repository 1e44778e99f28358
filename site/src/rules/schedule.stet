// The order of the roll call. The register is read four times over, so that each pupil is called
// once under each condition, and the report compares the same children every time.
import json { Json }
import ./lineup { Disguise }
import ./roster { ClassId }
import ./twins { desk_of }

pub type Orientation = upright | inverted

pub data Condition { orientation: Orientation, disguise: Disguise }

pub table ClassSize | pupils: Size {
  small             | 4
  medium            | 6
  large             | 8
}

pub ClassSize is Json

const readings = 4

pub fn ClassSize.calls(self) -> Int { @pupils * readings }

// A seat is a pupil's position in the class's list.
pub data Slot { seat: Int, condition: Condition }

// This is a Latin square, so that practice and forgetting fall evenly on both orientations. Two
// who share a desk have the same kind of lineup at each reading, and opposite ways up.
table condition_for(group: Int, reading: Int) -> (Orientation, Disguise) {
  0 | 0 => (:inverted, :features)
  0 | 1 => (:upright, :spacing)
  0 | 2 => (:upright, :features)
  0 | _ => (:inverted, :spacing)
  1 | 0 => (:upright, :features)
  1 | 1 => (:inverted, :spacing)
  1 | 2 => (:inverted, :features)
  1 | _ => (:upright, :spacing)
  2 | 0 => (:inverted, :spacing)
  2 | 1 => (:upright, :features)
  2 | 2 => (:upright, :spacing)
  2 | _ => (:inverted, :features)
  _ | 0 => (:upright, :spacing)
  _ | 1 => (:inverted, :features)
  _ | 2 => (:inverted, :spacing)
  _ | _ => (:upright, :features)
}

// An ordinary day's calls, which go round the seats in turn.
fn in_seat_order(size: ClassSize) -> List<Slot> {
  List.filled_by(size.calls(), turn => {
    seat = turn % size.pupils
    (orientation, disguise) = condition_for(seat % 4, turn / size.pupils)
    Slot { seat, condition: Condition { orientation, disguise } }
  })
}

// Twins day has the same calls, but each reading is shuffled, so a turn can't stand in for a name.
pub fn schedule(id: ClassId) -> List<Slot> {
  claim result.size == id.size.calls() and is_permutation(result, in_seat_order(id.size))
  claim every slot in result { 0 <= slot.seat < id.size.pupils }

  plain = in_seat_order(id.size)
  if id.day == :ordinary { return plain }

  var rng = id.rng_for(:ordering_calls), slots = List<Slot>()
  for reading in plain.chunks(id.size.pupils) {
    var order: List<Slot> = reading
    rng.shuffle(edit order)
    opener = order.find_where(slot => may_open_reading(slot, slots.last()))
    order.swap(0, opener else panic("a reading has two desks, and both ways up"))
    slots.append(order)
  }

  slots
}

// The roll call begins on the ceiling, and nobody is called twice running. Their neighbor can't
// come next either, or a lineup with both twins could only be for that one.
fn may_open_reading(slot: Slot, previous: Slot?) -> Bool {
  match previous {
    some(last) => desk_of(slot.seat) != desk_of(last.seat)
    none => slot.condition.orientation == :inverted
  }
}

pub proof fn is_called_once_in_each_condition(id: ClassId, slot: Slot) {
  require 0 <= slot.seat < id.size.pupils
  claim schedule(id).has(slot)
  claim schedule(id).all_distinct(other => other)
}

pub proof fn has_a_call_per_pupil(condition: Condition, id: ClassId) {
  claim schedule(id).count(slot => slot.condition == condition) == id.size.pupils
}
