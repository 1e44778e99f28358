// Turns a spacing into positions on a face whose middle is the origin.
import ../rules/child { Spacing }

pub const nose_y = 19

// The eyes are at `eye_x` on either side of the middle.
pub data Landmarks { eye_x: Int, eye_y: Int, mouth_y: Int }

pub fn landmarks(spacing: Spacing) -> Landmarks {
  Landmarks {
    eye_x: 23 + 3 * spacing.eye_gap,
    eye_y: -18 + 3 * spacing.eye_drop,
    mouth_y: 45 + 3 * spacing.mouth_drop,
  }
}

// Otherwise a lineup could have its pupil once and still seem to have them twice.
pub proof fn every_change_of_spacing_shows(a: Spacing, b: Spacing) {
  claim (landmarks(a) == landmarks(b)) == (a == b)
}
