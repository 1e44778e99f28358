// Puts faces and calls into words.
import ./child { Child }
import ./lineup { Disguise }
import ./schedule { Orientation }

pub table disguise_label(disguise: Disguise) -> Str {
  :features => "Different nose or mouth"
  :spacing  => "Different spacing"
}

pub table orientation_label(orientation: Orientation) -> Str {
  :upright  => "upright"
  :inverted => "upside down"
}

// This is a face for someone who can't see it. A notch and its opposite are never in the same half
// of the range, so no two members of a lineup sound alike.
pub fn describe(child: Child) -> Text {
  (features, spacing) = (child.features, child.spacing)
  gap = if spacing.eye_gap < 3 { "close-set" } else { "wide-set" }
  eyes = if spacing.eye_drop < 3 { "high" } else { "low" }
  mouth = if spacing.mouth_drop < 3 { "near the nose" } else { "near the chin" }
  "{eyes}, {gap} eyes, {features.nose.phrase}, and {features.mouth.phrase} {mouth}"
}
