import random
import ./playing { count_differences }

fn lineup_for(pupil: Child, disguise: Disguise, seed: Int) -> Lineup {
  var rng = random.new(seed)
  Lineup(pupil, disguise, edit rng)
}

test "no member is more typical than another" (pupil: Child, disguise: Disguise, seed: Int) {
  members = lineup_for(pupil, disguise, seed).members
  for member in members {
    expect members.map(other => count_differences(member, other)).sorted() == [0, 1, 1, 2]
  }
}

test "the pupil stands in each place about as often" (pupil: Child, disguise: Disguise) {
  places = List.filled_by(200, seed => lineup_for(pupil, disguise, seed).members.find(pupil))
  for place in 0..lineup_size { expect 30 <= places.count(found => found == place) <= 70 }
}

test "a notch is the opposite of its opposite" (notch: Notch) {
  expect opposite(opposite(notch)) == notch
}
