// Draws a face round the origin. Each part's shape comes only from the features, and its position
// only from the spacing, so a change to one can't show up as a change to the other.
import ../rules/child { Brows, Child, Eyes, Features, Mouth, Nose, Spacing }
import ./colors { iris_color, skin_paint }
import ./landmarks { landmarks, nose_y }

pub view Face(child: Child) {
  at = landmarks(child.spacing)
  shade = skin_paint(child.head.skin).shade

  <g class="face">
    for side in [-1, 1] {
      <g class="eye" transform="translate({side * at.eye_x} {at.eye_y}) scale({side} 1)">
        <Eye features={child.features} shade={shade}/>
      </g>
    }
    <g class="nose" transform="translate(0 {nose_y})">
      <NoseShape nose={child.features.nose} shade={shade}/>
    </g>
    <g class="mouth" transform="translate(0 {at.mouth_y})">
      <MouthShape mouth={child.features.mouth}/>
    </g>
  </g>
}

table eye_outline(eyes: Eyes) -> Literal {
  :round or :lashed => "M-10 0 A10 10 0 1 1 10 0 A10 10 0 1 1 -10 0 Z"
  :almond           => "M-13 1 C-8 -11 7 -11 14 -1 C8 11 -7 11 -13 1 Z"
  :sleepy           => "M-11 -2 C-10 -12 10 -12 11 -2 C11 12 -11 12 -11 -2 Z"
}

table brow_line(brows: Brows) -> (Literal, Int) {
  :arched  => ("M-9 -17 Q1 -25 12 -16", 3)
  :level   => ("M-10 -17 L11 -18", 4)
  :bushy   => ("M-8 -17 Q2 -22 11 -17", 6)
  :worried => ("M-9 -21 Q0 -16 12 -15", 3)
}

view Eye(features: Features, shade: Literal) {
  (brow, thickness) = brow_line(features.brows)

  <path d={eye_outline(features.eyes)} fill="white" stroke-width="2"/>
  <circle r="7" fill={iris_color(features.iris)} stroke="none"/>
  <circle r="4.4" fill="currentColor" stroke="none"/>
  <circle cy="-3" r="1.9" fill="white" stroke="none"/>
  if features.eyes == :sleepy {
    <path d="M-11 -2 C-10 -12 10 -12 11 -2 Z" fill={shade} stroke-width="2"/>
  }
  if features.eyes == :lashed {
    <path d="M9 -5 l6 -3 M6 -8 l4 -4 M10 -1 l6 -1" stroke-width="2"/>
  }
  <path d={brow} stroke-width={thickness}/>
}

view NoseShape(nose: Nose, shade: Literal) {
  match nose {
    :button => <path d="M-6 1 C-6 9 6 9 6 1" fill={shade}/>
    :broad => <path d="M-9 -4 C-20 -1 -18 9 -9 7 Q0 13 9 7 C18 9 20 -1 9 -4" fill={shade}/>
    :pointed => <path d="M-2 -16 L12 5 L-3 9" fill={shade}/>
    :snub => {
      <path d="M-10 6 C-13 -10 13 -10 10 6" fill={shade}/>
      <path d="M-3.5 3 v2 M3.5 3 v2" stroke-width="3.5"/>
    }
    :long => <path d="M-4 -20 L-7 2 C-8 12 8 12 7 2 L4 -20" fill={shade}/>
    :round => <path d="M-5 -11 A11 11 0 1 0 5 -11" fill={shade}/>
  }
}

view MouthShape(mouth: Mouth) {
  match mouth {
    :smile => <path d="M-19 -3 Q0 14 19 -3 M-22 -1 l5 -4 M22 -1 l-5 -4"/>
    :grin => {
      <path d="M-21 -5 Q0 -1 21 -5 C17 16 -17 16 -21 -5 Z" fill="#7c2a35"/>
      <path d="M-21 -5 Q0 -1 21 -5 L18 2 Q0 6 -18 2 Z" fill="white" stroke-width="1.5"/>
    }
    :rosebud => {
      <path d="M-13 0 Q-6 -7 0 -3 Q6 -7 13 0 Q0 15 -13 0 Z" fill="#a8323c66" stroke-width="2"/>
      <path d="M-16 -1 Q0 5 16 -1" stroke-width="2"/>
    }
    :toothy => {
      <path d="M-7 1 v9 h14 v-9 M0 2 v8" fill="white" stroke-width="2"/>
      <path d="M-17 -3 Q0 6 17 -3"/>
    }
    :smirk => <path d="M-14 4 Q6 7 17 -5 M14 -7 l6 4"/>
    :open => {
      <path d="M-8 2 C-8 -9 8 -9 8 2 C8 13 -8 13 -8 2 Z" fill="#7c2a35"/>
      <ellipse cy="6" rx="4.5" ry="2.6" fill="#e98389" stroke="none"/>
    }
  }
}
