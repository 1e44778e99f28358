// The order of the roll call. The register is read four times over, so that each pupil is called
// once under each condition, and the report compares the same children every time.
import json { Json }
import ./lineup { Disguise }

pub type Orientation = upright | inverted

pub data Condition { orientation: Orientation, disguise: Disguise }

pub table ClassSize | pupils: Size {
  small             | 4
  medium            | 6
  large             | 8
}

pub ClassSize is Json

const readings = 4

pub fn ClassSize.calls(self) -> Int { @pupils * readings }

// A seat is a pupil's position in the register.
pub data Slot { seat: Int, condition: Condition }

// This is a Latin square, so that practice and forgetting fall evenly on both orientations.
table condition_for(group: Int, reading: Int) -> (Orientation, Disguise) {
  0 | 0 => (:inverted, :features)
  0 | 1 => (:upright, :spacing)
  0 | 2 => (:upright, :features)
  0 | _ => (:inverted, :spacing)
  1 | 0 => (:upright, :features)
  1 | 1 => (:inverted, :spacing)
  1 | 2 => (:inverted, :features)
  1 | _ => (:upright, :spacing)
  2 | 0 => (:inverted, :spacing)
  2 | 1 => (:upright, :features)
  2 | 2 => (:upright, :spacing)
  2 | _ => (:inverted, :features)
  _ | 0 => (:upright, :spacing)
  _ | 1 => (:inverted, :features)
  _ | 2 => (:inverted, :spacing)
  _ | _ => (:upright, :features)
}

pub fn slot_at(size: ClassSize, turn: Int) -> Slot {
  require 0 <= turn < size.calls()
  claim 0 <= result.seat < size.pupils

  seat = turn % size.pupils
  (orientation, disguise) = condition_for(seat % 4, turn / size.pupils)
  Slot { seat, condition: Condition { orientation, disguise } }
}

pub proof fn is_called_once_in_each_condition(size: ClassSize, slot: Slot) {
  require 0 <= slot.seat < size.pupils
  claim any turn in 0..size.calls() { slot_at(size, turn) == slot }
  claim every later in 0..size.calls() {
    every earlier in 0..later { slot_at(size, earlier) != slot_at(size, later) }
  }

  // The pupil's turns come a whole class apart.
  (seat, gap) = (slot.seat, size.pupils)
  prove slot_at(size, seat) == slot
    or slot_at(size, seat + gap) == slot
    or slot_at(size, seat + 2 * gap) == slot
    or slot_at(size, seat + 3 * gap) == slot
}

// How many of the first `turns` calls are in this condition.
pub spec fn calls_in(condition: Condition, size: ClassSize, turns: Int) -> Int {
  if turns <= 0 or turns > size.calls() { return 0 }
  calls_in(condition, size, turns - 1) + Int(slot_at(size, turns - 1).condition == condition)
}

pub proof fn has_a_call_per_pupil(condition: Condition, size: ClassSize) {
  claim calls_in(condition, size, size.calls()) == size.pupils

  prove calls_in(condition, :small, 16) == 4
  prove calls_in(condition, :medium, 24) == 6
  prove calls_in(condition, :large, 32) == 8
}
