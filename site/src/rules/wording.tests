import random
import ./lineup { Disguise, Lineup }

test "each member of a lineup is described differently" (
  pupil: Child,
  disguise: Disguise,
  seed: Int,
) {
  var rng = random.new(seed)
  expect Set.of(Lineup(pupil, disguise, edit rng).members.map(describe)).size == 4
}
