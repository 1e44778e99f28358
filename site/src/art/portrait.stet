import ../rules/child { Child }
import ../rules/mistakes { Difference }
import ./figure { Drawing }
import ./landmarks { landmarks, nose_y }

// A head in a round frame, turned by `degrees`. The children are drawn over it, and don't turn.
pub view Portrait(child: Child, degrees: Int = 0, children: view() = view() {}) {
  <svg class="portrait" viewBox="-128 -134 256 256" aria-hidden="true">
    <g class="turning" transform="rotate({degrees} 0 -6)"><Drawing child={child}/></g>
    children()
  </svg>
}

// The teacher's red pen. It always marks where the pupil's part is, even on a visitor's face.
pub view Guide(difference: Difference, pupil: Child) {
  at = landmarks(pupil.spacing)

  <g class="guide">
    match difference {
      :nose => <ellipse cy={nose_y - 4} rx="23" ry="21"/>
      :mouth => <ellipse cy={at.mouth_y + 4} rx="32" ry="16"/>
      :eye_gap => <path d="M{-at.eye_x} -58 V36 M{at.eye_x} -58 V36"/>
      :eye_drop => <path d="M-128 {at.eye_y} H128"/>
      :mouth_drop => <path d="M-128 {at.mouth_y} H128"/>
    }
  </g>
}
