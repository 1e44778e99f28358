// Makes up a class. The same number always gives the same pupils and the same visitors.
import json { Json }
import random { Rng }
import ./child {
  Brows, Child, Cloth, Clothes, Eyes, Features, Hair, HairColor, Haircut, Head, Iris, Jaw, Mouth,
  Neckwear, Nose, Skin, Spacing,
}
import ./lineup { Disguise, Lineup }
import ./names { names, notes }
import ./schedule { ClassSize }

pub const last_class_number = 99_999

pub type ClassNumber = Int where 1 <= it <= last_class_number

pub data ClassId { number: ClassNumber, size: ClassSize }
pub ClassId is Json

// This is more than any class has pupils, so that classes of different sizes share no stream.
const stream_gap = 100

// The random numbers that place the children at this call. Each call has a stream of its own, apart
// from the one that `enroll` uses.
pub fn ClassId.rng_for_call(self, turn: Int) -> Rng {
  random.stream(@number, @size.pupils + (turn + 1) * stream_gap)
}

// A pupil has the same visitors on the ceiling as on the floor, so that being upside down is the
// only thing that can make one call harder than the other.
pub type Pupil {
  pub readonly name: Text,
  pub readonly note: Text,
  pub readonly child: Child,
  by_features: Lineup,
  by_spacing: Lineup,
}
  claim @by_features.pupil == @child and @by_features.disguise == :features
  claim @by_spacing.pupil == @child and @by_spacing.disguise == :spacing

pub fn Pupil.lineup(self, disguise: Disguise) -> Lineup {
  claim result.pupil == @child and result.disguise == disguise

  match disguise {
    :features => @by_features
    :spacing => @by_spacing
  }
}

// Returns the pupils in the register's order, which is alphabetical.
pub fn enroll(id: ClassId) -> List<Pupil> {
  claim result.size == id.size.pupils
  claim result.all_distinct(pupil => pupil.name)

  count = id.size.pupils
  var rng = random.stream(id.number, count)
  chosen_names = choose_names(count, edit rng)
  chosen_notes = rng.sample(notes, count)
  haircuts = rng.sample(Haircut.all, count)
  cloths = rng.sample(Cloth.all, count)

  var pupils = List<Pupil>()
  for seat in 0..count {
    invariant pupils.size == seat
    invariant every earlier, pupil in pupils { pupil.name == chosen_names[earlier] }

    child = invent_child(haircuts[seat], cloths[seat], edit rng)
    by_features = Lineup(child, :features, edit rng)
    by_spacing = Lineup(child, :spacing, edit rng)
    pupils.push(Pupil {
      name: chosen_names[seat],
      note: chosen_notes[seat],
      child,
      by_features,
      by_spacing,
    })
  }

  pupils
}

fn choose_names(count: Size, edit rng: Rng) -> List<Text> {
  claim result.all_distinct(name => name)

  rng.sample(names, count).sorted()
}

fn invent_child(cut: Haircut, cloth: Cloth, edit rng: Rng) -> Child {
  Child {
    head: Head {
      skin: pick(Skin.all, edit rng),
      jaw: pick(Jaw.all, edit rng),
      has_freckles: rng.chance(0.3),
    },
    features: Features {
      eyes: pick(Eyes.all, edit rng),
      iris: pick(Iris.all, edit rng),
      brows: pick(Brows.all, edit rng),
      nose: pick(Nose.all, edit rng),
      mouth: pick(Mouth.all, edit rng),
    },
    spacing: Spacing { eye_gap: rng.below(6), eye_drop: rng.below(6), mouth_drop: rng.below(6) },
    hair: Hair { cut, color: pick(HairColor.all, edit rng) },
    clothes: Clothes { cloth, neckwear: pick(Neckwear.all, edit rng) },
  }
}

fn pick<T: Copy>(choices: [T], edit rng: Rng) -> T {
  require choices.size > 0

  choices[rng.below(choices.size)]
}
