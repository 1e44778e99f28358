import codec
import sha256 { Sha256 }
import ./child { Child }
import ./playing { calls_of }
import ./roster { enroll }
import ./twins { introductions }

fn spell_out(child: Child) -> Text {
  Child { head, features, spacing, hair, clothes } = child
  [
    "{head.skin.name} {head.jaw.name} {head.has_freckles}",
    "{features.eyes.name} {features.iris.name} {features.brows.name}",
    "{features.nose.name} {features.mouth.name}",
    "{spacing.eye_gap} {spacing.eye_drop} {spacing.mouth_drop}",
    "{hair.cut.name} {hair.color.name} {clothes.cloth.name} {clothes.neckwear.name}",
  ].join(" ")
}

// Sums up all that the first hundred links of this size give, apart from where the children stand.
fn fingerprint(size: ClassSize) -> Text {
  var hash = Sha256()
  for number in 1..=100 {
    id = ClassId { number, size }
    for pupil in enroll(id) {
      hash.add("{pupil.name} {pupil.note} {spell_out(pupil.child)}\n")
    }

    for call in calls_of(id) {
      members = call.lineup.members.map(spell_out).sorted().join(", ")
      hash.add("{call.name} {call.orientation.name} {members}\n")
    }
  }

  codec.hex(hash.digest()[..8])
}

// If this fails, links that people have sent lead to other children. One draw more or fewer in
// `enroll` is enough to do that.
test "a link keeps its pupils, its visitors and its order of calls" {
  expect ClassSize.all.map(fingerprint)
    == ["463dc33983d3a826", "33462a5c35c6fc01", "7b2b7757dcf8f302"]
}

// A kept lesson's answers are places, so if this fails, it comes back with other marks.
test "a link keeps where its children stand at each call" {
  fingerprints = ClassSize.all.map(size => {
    var hash = Sha256()
    for number in 1..=100 {
      for call in calls_of(ClassId { number, size }) {
        hash.add(call.lineup.members.map(spell_out).join(", "))
      }
    }

    codec.hex(hash.digest()[..8])
  })

  expect fingerprints == ["284e3522f20f10da", "20dfd59aee2ffc42", "b373976651e62ef2"]
}

test "a twins link keeps all of that too, and its order of introductions" {
  fingerprints = ClassSize.all.map(size => {
    var hash = Sha256()
    for number in 1..=100 {
      id = ClassId { number, size, day: :twins }
      pupils = enroll(id)
      for seat in introductions(id) {
        hash.add("{pupils[seat].name} {pupils[seat].note} {spell_out(pupils[seat].child)}\n")
      }

      for call in calls_of(id) {
        hash.add(
          "{call.name} {call.orientation.name} {call.lineup.members.map(spell_out).join(", ")}\n"
        )
      }
    }

    codec.hex(hash.digest()[..8])
  })

  expect fingerprints == ["27288f706155c50c", "01a2b126c7e85cc7", "b3d24eb7fca144bc"]
}
