// Makes up a class. The same number always gives the same pupils and the same visitors.
import json { Json }
import random { Rng }
import ./child {
  Brows, Child, Cloth, Clothes, Eyes, Features, Hair, HairColor, Haircut, Head, Iris, Jaw, Mouth,
  Neckwear, Nose, Skin, Spacing,
}
import ./lineup { Disguise, Lineup }
import ./names { names, notes }
import ./schedule { ClassSize }
import ./twins { neighbor, pair_kind }

pub const last_class_number = 99_999

pub type ClassNumber = Int where 1 <= it <= last_class_number

pub type Day = ordinary | twins

pub data ClassId { number: ClassNumber, size: ClassSize, day: Day = :ordinary }

// The day is saved in one word with the size. If it had a field of its own, then damage to that
// field's name, or a tab that still has an older page, would make a twins class an ordinary one.
table SavedSize | size: ClassSize | day: Day {
  small         | :small          | :ordinary
  medium        | :medium         | :ordinary
  large         | :large          | :ordinary
  twins_small   | :small          | :twins
  twins_medium  | :medium         | :twins
  twins_large   | :large          | :twins
}

data SavedId { number: ClassNumber, size: SavedSize }
pub SavedId is Json

pub ClassId is StandIn {
  fn stand_in(self) -> SavedId {
    size = SavedSize.all.first_where(saved => saved.size == @size and saved.day == @day)
    SavedId { number: @number, size: size else panic("each day has every size") }
  }

  fn from_stand_in(take saved: SavedId) -> ClassId? {
    ClassId { number: saved.number, size: saved.size.size, day: saved.size.day }
  }
}

// What a class needs random numbers for. At each call, they place the children.
pub type Purpose = ordering_introductions | ordering_calls | enrolling | call(turn: Int)

// Each purpose has a stream of its own, which no class of another size or day shares.
pub fn ClassId.rng_for(self, purpose: Purpose) -> Rng {
  hundreds = match purpose {
    :ordering_introductions => -2
    :ordering_calls => -1
    :enrolling => 0
    :call(turn) => turn + 1
  }

  random.stream(@number, 100 * hundreds + 10 * Int(@day) + @size.pupils)
}

// A pupil has the same visitors on the ceiling as on the floor, so that being upside down is the
// only thing that can make one call harder than the other.
pub type Pupil {
  pub readonly name: Text,
  pub readonly note: Text,
  pub readonly child: Child,
  by_features: Lineup,
  by_spacing: Lineup,
}
  claim @by_features.pupil == @child and @by_features.disguise == :features
  claim @by_spacing.pupil == @child and @by_spacing.disguise == :spacing

pub fn Pupil.lineup(self, disguise: Disguise) -> Lineup {
  claim result.pupil == @child and result.disguise == disguise

  match disguise {
    :features => @by_features
    :spacing => @by_spacing
  }
}

fn Pupil.new(name: Str, note: Str, child: Child, edit rng: Rng) -> Pupil {
  by_features = Lineup(child, :features, edit rng)
  by_spacing = Lineup(child, :spacing, edit rng)
  Pupil { name, note, child, by_features, by_spacing }
}

// A twin is one of the look-alikes in this pupil's lineup, so the two can share it.
fn Pupil.twin(self, kind: Disguise, name: Str, note: Str, edit rng: Rng) -> Pupil {
  claim result.name == name and are_twins(result, self, kind)
  claim result.child.hair == @child.hair and result.child.clothes == @child.clothes

  shared = @lineup(kind).for_twin(edit rng)
  twin = Pupil(name, note, shared.pupil, edit rng)
  match kind {
    :features => Pupil { ..twin, by_features: shared }
    :spacing => Pupil { ..twin, by_spacing: shared }
  }
}

spec fn are_twins(one: Pupil, other: Pupil, kind: Disguise) -> Bool {
  one.child != other.child and one.lineup(kind).members == other.lineup(kind).members
}

// Twins share a lineup, and nobody else shares a haircut or a color of clothes.
pub spec fn are_classmates(id: ClassId, pupils: [Pupil], seat: Int, other: Int) -> Bool {
  if other == neighbor(seat) and pair_kind(id, seat) is some(kind) {
    are_twins(pupils[seat], pupils[other], kind)
  } else {
    pupils[seat].child.hair.cut != pupils[other].child.hair.cut
      and pupils[seat].child.clothes.cloth != pupils[other].child.clothes.cloth
  }
}

// The seat whose haircut and clothes this pupil has.
spec fn outfit_of(id: ClassId, seat: Int) -> Int {
  if pair_kind(id, seat) is none { seat } else { min(seat, neighbor(seat)) }
}

// Returns the pupils by seat. On an ordinary day, that's in alphabetical order.
pub fn enroll(id: ClassId) -> List<Pupil> {
  claim result.size == id.size.pupils
  claim result.all_distinct(pupil => pupil.name)
  claim every seat in 0..result.size {
    every earlier in 0..seat { are_classmates(id, result, seat, earlier) }
  }

  count = id.size.pupils
  var rng = id.rng_for(:enrolling)
  chosen_names = choose_names(count, id.day, edit rng)
  chosen_notes = rng.sample(notes, count)
  haircuts = rng.sample(Haircut.all, count)
  cloths = rng.sample(Cloth.all, count)

  var pupils = List<Pupil>()
  for seat in 0..count {
    invariant pupils.size == seat
    invariant every earlier, pupil in pupils { pupil.name == chosen_names[earlier] }
    invariant every earlier, pupil in pupils {
      pupil.child.hair.cut == haircuts[outfit_of(id, earlier)]
        and pupil.child.clothes.cloth == cloths[outfit_of(id, earlier)]
    }

    invariant every later, pupil in pupils {
      if later % 2 == 1 and pair_kind(id, later) is some(kind) {
        are_twins(pupil, pupils[later - 1], kind)
      }
    }

    (name, note) = (chosen_names[seat], chosen_notes[seat])
    pupil = if neighbor(seat) < seat and pair_kind(id, seat) is some(kind) {
      pupils[neighbor(seat)].twin(kind, name, note, edit rng)
    } else {
      child = invent_child(haircuts[seat], cloths[seat], edit rng)
      Pupil(name, note, child, edit rng)
    }

    pupils.push(pupil)
  }

  pupils
}

pub data Twin { name: Text, child: Child }

pub fn twin_of(id: ClassId, pupils: [Pupil], seat: Int) -> Twin? {
  require pupils.size == id.size.pupils and 0 <= seat < pupils.size

  if pair_kind(id, seat) is none { return none }
  Twin { name: pupils[neighbor(seat)].name, child: pupils[neighbor(seat)].child }
}

fn choose_names(count: Size, day: Day, edit rng: Rng) -> List<Text> {
  claim result.all_distinct(name => name)

  chosen = rng.sample(names, count)
  if day == :ordinary { chosen.sorted() } else { chosen }
}

fn invent_child(cut: Haircut, cloth: Cloth, edit rng: Rng) -> Child {
  Child {
    head: Head {
      skin: pick(Skin.all, edit rng),
      jaw: pick(Jaw.all, edit rng),
      has_freckles: rng.chance(0.3),
    },
    features: Features {
      eyes: pick(Eyes.all, edit rng),
      iris: pick(Iris.all, edit rng),
      brows: pick(Brows.all, edit rng),
      nose: pick(Nose.all, edit rng),
      mouth: pick(Mouth.all, edit rng),
    },
    spacing: Spacing { eye_gap: rng.below(6), eye_drop: rng.below(6), mouth_drop: rng.below(6) },
    hair: Hair { cut, color: pick(HairColor.all, edit rng) },
    clothes: Clothes { cloth, neckwear: pick(Neckwear.all, edit rng) },
  }
}

fn pick<T: Copy>(choices: [T], edit rng: Rng) -> T {
  require choices.size > 0

  choices[rng.below(choices.size)]
}
