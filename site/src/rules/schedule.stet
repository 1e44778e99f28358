// The order of the roll call. The register is read four times over, so that each pupil is called
// once under each condition, and the report compares the same children every time.
import json { Json }
import random { Rng }
import ./lineup { Disguise }
import ./roster { ClassId }
import ./twins { desk_of, pair_kind, twins_of_a_kind }

pub type Orientation = upright | inverted

pub data Condition { orientation: Orientation, disguise: Disguise }

pub table ClassSize | pupils: Size {
  small             | 4
  medium            | 6
  large             | 8
}

pub ClassSize is Json

const readings = 4

pub fn ClassSize.calls(self) -> Int { @pupils * readings }

// A seat is a pupil's position in the class's list.
pub data Slot { seat: Int, condition: Condition }

// This is a Latin square, so that practice and forgetting fall evenly on both orientations. Two
// who share a desk have the same kind of lineup at each reading, and opposite ways up.
table condition_for(group: Int, reading: Int) -> (Orientation, Disguise) {
  0 | 0 => (:inverted, :features)
  0 | 1 => (:upright, :spacing)
  0 | 2 => (:upright, :features)
  0 | _ => (:inverted, :spacing)
  1 | 0 => (:upright, :features)
  1 | 1 => (:inverted, :spacing)
  1 | 2 => (:inverted, :features)
  1 | _ => (:upright, :spacing)
  2 | 0 => (:inverted, :spacing)
  2 | 1 => (:upright, :features)
  2 | 2 => (:upright, :spacing)
  2 | _ => (:inverted, :features)
  _ | 0 => (:upright, :spacing)
  _ | 1 => (:inverted, :features)
  _ | 2 => (:inverted, :spacing)
  _ | _ => (:upright, :features)
}

// An ordinary day's calls go round the seats in turn.
fn slot_at(size: ClassSize, turn: Int) -> Slot {
  require 0 <= turn < size.calls()
  claim 0 <= result.seat < size.pupils

  seat = turn % size.pupils
  (orientation, disguise) = condition_for(seat % 4, turn / size.pupils)
  Slot { seat, condition: Condition { orientation, disguise } }
}

fn in_seat_order(size: ClassSize) -> List<Slot> {
  List.filled_by(size.calls(), turn => slot_at(size, turn))
}

// Twins day has the same calls, but each reading is shuffled, so a turn can't stand in for a name.
pub fn schedule(id: ClassId) -> List<Slot> {
  claim never panics
  claim result.size == id.size.calls() and is_permutation(result, in_seat_order(id.size))
  claim every slot in result { 0 <= slot.seat < id.size.pupils }

  plain = in_seat_order(id.size)
  if id.day == :ordinary { return plain }

  var rng = id.rng_for(:ordering_calls), slots = List<Slot>()
  for reading in 0..readings {
    invariant slots.size == reading * id.size.pupils
    invariant is_permutation(slots, plain[..slots.size])

    in_order = plain[slots.size..slots.size + id.size.pupils]
    prove may_open_reading(in_order[0], slots.last()) or may_open_reading(in_order[2], slots.last())
    slots.append(shuffle_reading(in_order, slots.last(), edit rng))
  }

  slots
}

fn shuffle_reading(reading: [Slot], previous: Slot?, edit rng: Rng) -> List<Slot> {
  require reading.any(slot => may_open_reading(slot, previous))
  claim never panics
  claim is_permutation(result, reading)

  var order: List<Slot> = reading
  rng.shuffle(edit order)
  opener = order.find_where(slot => may_open_reading(slot, previous))
  order.swap(0, opener else panic("a shuffle loses no call"))
  order
}

// The roll call begins on the ceiling, and nobody is called twice running. Their neighbor can't
// come next either, or a lineup with both twins could only be for that one.
fn may_open_reading(slot: Slot, previous: Slot?) -> Bool {
  match previous {
    some(last) => desk_of(slot.seat) != desk_of(last.seat)
    none => slot.condition.orientation == :inverted
  }
}

pub proof fn is_called_once_in_each_condition(id: ClassId, slot: Slot) {
  require 0 <= slot.seat < id.size.pupils
  claim schedule(id).has(slot)
  claim schedule(id).all_distinct(other => other)

  // In seat order, the pupil's turns come a whole class apart.
  (plain, seat, gap) = (in_seat_order(id.size), slot.seat, id.size.pupils)
  prove plain[seat] == slot
    or plain[seat + gap] == slot
    or plain[seat + 2 * gap] == slot
    or plain[seat + 3 * gap] == slot
}

// How many of the first `turns` calls in seat order are in this condition.
spec fn calls_in(condition: Condition, size: ClassSize, turns: Int) -> Int {
  if turns <= 0 or turns > size.calls() { return 0 }
  calls_in(condition, size, turns - 1) + Int(slot_at(size, turns - 1).condition == condition)
}

pub proof fn has_a_call_per_pupil(condition: Condition, id: ClassId) {
  claim schedule(id).count(slot => slot.condition == condition) == id.size.pupils

  plain = in_seat_order(id.size)
  prove calls_in(condition, :small, 16) == 4
  prove calls_in(condition, :medium, 24) == 6
  prove calls_in(condition, :large, 32) == 8
  prove every turns in 0..=plain.size {
    plain[..turns].count(slot => slot.condition == condition) == calls_in(condition, id.size, turns)
  }
}

// Whether this call is to the lineup that its pupil shares with a twin.
pub spec fn is_shared(id: ClassId, slot: Slot) -> Bool {
  pair_kind(id, slot.seat) == slot.condition.disguise
}

spec fn shared_calls_in(condition: Condition, id: ClassId, turns: Int) -> Int {
  if turns <= 0 or turns > id.size.calls() { return 0 }
  slot = slot_at(id.size, turns - 1)
  shared_calls_in(condition, id, turns - 1)
    + Int(slot.condition == condition and is_shared(id, slot))
}

pub proof fn has_a_shared_call_per_twin(condition: Condition, id: ClassId) {
  claim schedule(id).count(slot => slot.condition == condition and is_shared(id, slot))
    == twins_of_a_kind(id)

  plain = in_seat_order(id.size)
  prove shared_calls_in(condition, ClassId { ..id, size: :small }, 16) == 2 * Int(id.day)
  prove shared_calls_in(condition, ClassId { ..id, size: :medium }, 24) == 2 * Int(id.day)
  prove shared_calls_in(condition, ClassId { ..id, size: :large }, 32) == 4 * Int(id.day)
  prove every turns in 0..=plain.size {
    plain[..turns].count(slot => slot.condition == condition and is_shared(id, slot))
      == shared_calls_in(condition, id, turns)
  }
}
