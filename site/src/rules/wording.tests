import random
import ./child { Features, Spacing }
import ./lineup { Lineup }

test "each member of a lineup is described differently" (
  pupil: Child,
  disguise: Disguise,
  seed: Int,
) {
  var rng = random.new(seed)
  expect Set.of(Lineup(pupil, disguise, edit rng).members.map(describe)).size == 4
}

test "a difference is told from the pupil's side" (anyone: Child) {
  ada = Child {
    ..anyone,
    features: Features { ..anyone.features, nose: :long, mouth: :grin },
    spacing: Spacing { eye_gap: 4, eye_drop: 0, mouth_drop: 5 },
  }

  kit = Child {
    ..anyone,
    features: Features { ..anyone.features, nose: :snub, mouth: :smirk },
    spacing: Spacing { eye_gap: 1, eye_drop: 3, mouth_drop: 2 },
  }

  expect describe(ada) == "high, wide-set eyes, a long nose, and a wide grin near the chin"
  expect Difference.all.map(difference => explain(difference, kit, ada, "Ada")) == [
    "Ada has a long nose, not a snub nose.",
    "Ada has a wide grin, not a lopsided smirk.",
    "Ada’s eyes are further apart.",
    "Ada’s eyes sit higher.",
    "Ada’s mouth sits lower.",
  ]
  expect Difference.all[2..].map(difference => explain(difference, ada, kit, "Kit"))
    == ["Kit’s eyes are closer together.", "Kit’s eyes sit lower.", "Kit’s mouth sits higher."]
}
