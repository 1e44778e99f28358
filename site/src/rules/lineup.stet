// A lineup hides one pupil among three visiting look-alikes.
//
// If each visitor had a change of their own, the pupil would be the face that the others all
// resemble, and could be found without remembering anything. So a lineup is a square: two changes
// are chosen, and its members have neither, one, the other and both.
import random { Rng }
import ./child { Child, Features, Mouth, Nose, Notch, Spacing }

pub const lineup_size = 4

pub type Place = Int where 0 <= it < lineup_size

// The way in which a lineup's visitors differ from its pupil.
pub type Disguise = features | spacing

// One of a lineup's two changes is above the mouth, and the other is to the mouth.
spec fn is_alike_above(a: Child, b: Child) -> Bool {
  a.features.nose == b.features.nose
    and a.spacing.eye_gap == b.spacing.eye_gap
    and a.spacing.eye_drop == b.spacing.eye_drop
}

spec fn is_alike_below(a: Child, b: Child) -> Bool {
  a.features.mouth == b.features.mouth and a.spacing.mouth_drop == b.spacing.mouth_drop
}

// Whatever has moved has gone three notches, and the eyes have moved in one direction at most.
spec fn has_even_moves(a: Spacing, b: Spacing) -> Bool {
  (a.eye_gap - b.eye_gap).abs() is 0 | 3
    and (a.eye_drop - b.eye_drop).abs() is 0 | 3
    and (a.mouth_drop - b.mouth_drop).abs() is 0 | 3
    and (a.eye_gap == b.eye_gap or a.eye_drop == b.eye_drop)
}

pub type Lineup {
  pub readonly pupil: Child,
  pub readonly disguise: Disguise,
  pub readonly members: List<Child>,
}
  claim @members.size == lineup_size
  // The pupil is there exactly once, and no two visitors are alike either.
  claim @members.count(member => member == @pupil) == 1
  claim every later in 0..@members.size {
    every earlier in 0..later { @members[earlier] != @members[later] }
  }
  // A visitor differs in features or in spacing, and never in both.
  claim every member in @members {
    member == @pupil or (member.features != @pupil.features) != (member.spacing != @pupil.spacing)
  }
  // Which of those it is matches the heading that the report counts the lineup under.
  claim every member in @members {
    match @disguise {
      :features => member.spacing == @pupil.spacing
      :spacing => member.features == @pupil.features
    }
  }
  // Of the features, only the nose and the mouth ever differ.
  claim every member in @members {
    member.features
      == Features { ..@pupil.features, nose: member.features.nose, mouth: member.features.mouth }
  }
  // Nothing else can settle it.
  claim every member in @members {
    member.hair == @pupil.hair and member.clothes == @pupil.clothes and member.head == @pupil.head
  }
  // No face is the odd one out, or the one that the others resemble: each half of each face is
  // shared by exactly two. As all four differ, they are two changes in all four combinations.
  claim every member in @members {
    @members.count(other => is_alike_above(member, other)) == 2
      and @members.count(other => is_alike_below(member, other)) == 2
  }
  // Nor does the size of a move say which face is the original.
  claim every member in @members {
    every other in @members { has_even_moves(member.spacing, other.spacing) }
  }

pub fn Lineup.new(pupil: Child, disguise: Disguise, edit rng: Rng) -> Lineup {
  claim result.pupil == pupil and result.disguise == disguise

  members = match disguise {
    :features => vary_features(pupil, edit rng)
    :spacing => vary_spacing(pupil, edit rng)
  }

  // Each call shuffles them again. But the rest of the class is drawn from `rng` after this, so
  // without this shuffle, links that have been sent would lead to other children.
  Lineup { pupil, disguise, members }.shuffled(edit rng)
}

// The same children in any order, which may be the one that they're in.
pub fn Lineup.shuffled(self, edit rng: Rng) -> Lineup {
  claim result.pupil == @pupil and result.disguise == @disguise
  claim is_permutation(result.members, @members)

  var members = @members
  rng.shuffle(edit members)
  Lineup { ..self, members }
}

// The same four children, with any one of the three visitors as the pupil.
pub fn Lineup.for_twin(self, edit rng: Rng) -> Lineup {
  claim result.pupil != @pupil and result.disguise == @disguise and result.members == @members

  own = @members.find(@pupil) else panic("a lineup has its pupil")
  Lineup { ..self, pupil: @members[other_index(own, lineup_size, edit rng)] }
}

fn vary_features(pupil: Child, edit rng: Rng) -> List<Child> {
  own = pupil.features
  nose = Nose.all[other_index(Int(own.nose), Nose.all.size, edit rng)]
  mouth = Mouth.all[other_index(Int(own.mouth), Mouth.all.size, edit rng)]
  [
    pupil,
    Child { ..pupil, features: Features { ..own, nose } },
    Child { ..pupil, features: Features { ..own, mouth } },
    Child { ..pupil, features: Features { ..own, nose, mouth } },
  ]
}

fn vary_spacing(pupil: Child, edit rng: Rng) -> List<Child> {
  own = pupil.spacing
  mouth_drop = opposite(own.mouth_drop)
  moved_eyes = if rng.chance(0.5) {
    Spacing { ..own, eye_gap: opposite(own.eye_gap) }
  } else {
    Spacing { ..own, eye_drop: opposite(own.eye_drop) }
  }

  [
    pupil,
    Child { ..pupil, spacing: moved_eyes },
    Child { ..pupil, spacing: Spacing { ..own, mouth_drop } },
    Child { ..pupil, spacing: Spacing { ..moved_eyes, mouth_drop } },
  ]
}

fn other_index(index: Int, count: Int, edit rng: Rng) -> Int {
  require 0 <= index < count and count >= 2
  claim 0 <= result < count and result != index

  drawn = rng.below(count - 1)
  if drawn < index { drawn } else { drawn + 1 }
}

// The notches are paired off, so every move is the same size, and a visitor is no likelier than a
// pupil to have an extreme face.
fn opposite(notch: Notch) -> Notch {
  claim (result - notch).abs() == 3

  (notch + 3) % 6
}
