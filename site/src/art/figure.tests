// These compare the whole of the SVG's text, for generated children.
import ../rules/child { Features, Mouth, Nose, Spacing }
import ../helpers/tracing { traced_attributes, traced_tags }

// A drawing's tags, without their opening brackets.
fn tags_of(child: Child) -> List<Text> {
  Drawing.html(child).text().split('<').list()[1..].map(tag => "{tag}")
}

// Each of a drawing's tags is in just one of these.
data Pieces { nose: Text = "", mouth: Text = "", positions: Text = "", rest: Text = "" }

fn take_apart(child: Child) -> Pieces {
  var pieces = Pieces {}, group = ""
  for tag in tags_of(child) {
    if tag == "/g>" { group = "" }

    if group.starts_with(`g class="nose"`) {
      pieces.nose += tag
    } else if group.starts_with(`g class="mouth"`) {
      pieces.mouth += tag
    } else if tag.starts_with(`g class="eye"`) or tag.starts_with(`g class="mouth"`) {
      pieces.positions += tag
    } else {
      pieces.rest += tag
    }

    if tag.starts_with("g ") { group = tag }
  }

  pieces
}

test "another nose and mouth show, and change nothing else in a drawing" (child: Child) {
  before = take_apart(child)
  for nose in Nose.all {
    for mouth in Mouth.all {
      after = take_apart(Child { ..child, features: Features { ..child.features, nose, mouth } })
      expect after == Pieces { ..before, nose: after.nose, mouth: after.mouth }
      expect (after.nose == before.nose) == (nose == child.features.nose)
      expect (after.mouth == before.mouth) == (mouth == child.features.mouth)
    }
  }
}

test "another spacing shows, and changes nothing else in a drawing" (child: Child) {
  (own, before) = (child.spacing, take_apart(child))
  for notch in 0..=5 {
    for spacing in [
      Spacing { ..own, eye_gap: notch },
      Spacing { ..own, eye_drop: notch },
      Spacing { ..own, mouth_drop: notch },
    ] {
      after = take_apart(Child { ..child, spacing })
      expect after == Pieces { ..before, positions: after.positions }
      expect (after.positions == before.positions) == (spacing == own)
    }
  }
}

test "a spacing only moves the eyes and the mouth, and the eyes are mirror images" (anyone: Child) {
  child = Child { ..anyone, spacing: Spacing { eye_gap: 1, eye_drop: 2, mouth_drop: 5 } }
  expect take_apart(child).positions
    == [
      `g class="eye" transform="translate(-26 -12) scale(-1 1)">`,
      `g class="eye" transform="translate(26 -12) scale(1 1)">`,
      `g class="mouth" transform="translate(0 60)">`,
    ].join("")
}

// Otherwise the page tests would overlook a part of the drawing.
test "a Tracing knows every tag and attribute that a drawing uses" (child: Child) {
  for tag in tags_of(child) {
    if tag.starts_with("/") { continue }
    (name, attributes) = tag.cut(' ')
    expect traced_tags.has(name)

    // Names and values take turns between the quotes.
    for pair in (attributes else "").split('"').list().chunks(2) {
      if pair.size == 2 {
        expect traced_attributes.has(pair[0].trim().replace("=", ""))
      }
    }
  }
}
