// Puts faces and calls into words.
import ./child { Child }
import ./lineup { Disguise }
import ./mistakes { Difference }
import ./schedule { Orientation }

pub table disguise_label(disguise: Disguise) -> Str {
  :features => "Different nose or mouth"
  :spacing  => "Different spacing"
}

pub table orientation_label(orientation: Orientation) -> Str {
  :upright  => "upright"
  :inverted => "upside down"
}

// This is a face for someone who can't see it. A notch and its opposite are never in the same half
// of the range, so no two members of a lineup sound alike.
pub fn describe(child: Child) -> Text {
  (features, spacing) = (child.features, child.spacing)
  gap = if spacing.eye_gap < 3 { "close-set" } else { "wide-set" }
  eyes = if spacing.eye_drop < 3 { "high" } else { "low" }
  mouth = if spacing.mouth_drop < 3 { "near the nose" } else { "near the chin" }
  "{eyes}, {gap} eyes, {features.nose.phrase}, and {features.mouth.phrase} {mouth}"
}

// Says how a visitor differs from the pupil who has this name.
pub fn explain(difference: Difference, visitor: Child, pupil: Child, name: Str) -> Text {
  (seen, real) = (visitor.spacing, pupil.spacing)
  match difference {
    :nose => "{name} has {pupil.features.nose.phrase}, not {visitor.features.nose.phrase}."
    :mouth => "{name} has {pupil.features.mouth.phrase}, not {visitor.features.mouth.phrase}."
    :eye_gap if real.eye_gap > seen.eye_gap => "{name}’s eyes are further apart."
    :eye_gap => "{name}’s eyes are closer together."
    :eye_drop if real.eye_drop > seen.eye_drop => "{name}’s eyes sit lower."
    :eye_drop => "{name}’s eyes sit higher."
    :mouth_drop if real.mouth_drop > seen.mouth_drop => "{name}’s mouth sits lower."
    :mouth_drop => "{name}’s mouth sits higher."
  }
}
