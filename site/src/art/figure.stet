// Draws a whole child. Nothing here knows who is a pupil, or which way up they are.
import ../rules/child { Child, Clothes, Head, Jaw, Neckwear }
import ./colors { Paint, cloth_paint, skin_paint }
import ./face { Face }
import ./hair { BackHair, FrontHair }

const cream = "#fff6e0"

// A wider head looks younger.
const plump = "scale(1.12 1)"

// A child who `is_reading` has a book where their face would be.
pub view Figure(child: Child, is_reading: Bool = false) {
  <svg class="figure" viewBox="-120 -130 240 346" aria-hidden="true">
    <Drawing child={child} is_reading={is_reading}/>
  </svg>
}

// The face is at the origin, and the soles are 215 below it.
pub view Drawing(child: Child, is_reading: Bool = false) {
  <g
    class="drawing"
    fill="none"
    stroke="currentColor"
    stroke-width="2.6"
    stroke-linecap="round"
    stroke-linejoin="round"
  >
    <g transform={plump}><BackHair hair={child.hair}/></g>
    <Body clothes={child.clothes} skin={skin_paint(child.head.skin)}/>
    <BareHead head={child.head}/>
    <g transform={plump}><FrontHair hair={child.hair}/></g>
    if is_reading { <Spellbook/> } else { <Face child={child}/> }
  </g>
}

table jawline(jaw: Jaw) -> Literal {
  :round   => "C76 58 42 90 0 90 C-42 90 -76 58 -70 -10"
  :oval    => "C70 50 38 93 0 93 C-38 93 -70 50 -70 -10"
  :square  => "C70 30 70 56 54 74 C42 87 20 89 0 89 C-20 89 -42 87 -54 74 C-70 56 -70 30 -70 -10"
  :pointed => "C72 36 56 62 28 83 Q0 103 -28 83 C-56 62 -72 36 -70 -10"
}

view BareHead(head: Head) {
  skin = skin_paint(head.skin)

  <g class="head" transform={plump}>
    <path d="M-68 -6 C-90 -16 -88 28 -66 24 Z M68 -6 C90 -16 88 28 66 24 Z" fill={skin.shade}/>
    <path
      d="M-70 -10 C-70 -70 -40 -92 0 -92 C40 -92 70 -70 70 -10 {jawline(head.jaw)} Z"
      fill={skin.base}
    />
    for side in [-1, 1] {
      <g transform="scale({side} 1)">
        <ellipse cx="44" cy="30" rx="13" ry="9" fill="#f0605c" opacity="0.2" stroke="none"/>
        if head.has_freckles {
          <path
            d="M37 25 h0 M46 23 h0 M53 28 h0 M42 32 h0 M49 35 h0"
            stroke="#6e3a1c"
            opacity="0.5"
          />
        }
      </g>
    }
  </g>
}

view Body(clothes: Clothes, skin: Paint) {
  cloth = cloth_paint(clothes.cloth)

  <g class="clothes">
    for side in [-1, 1] {
      <g transform="scale({side} 1)">
        <path d="M9 176 h17 v26 h-17 Z" fill={cream}/>
        <path d="M8 200 h19 q14 3 13 14 h-32 Z" fill="#54382c"/>
        <circle cx="62" cy="158" r="10" fill={skin.base}/>
        <path d="M26 90 Q54 98 74 146 L49 158 L28 122 Z" fill={cloth.shade}/>
      </g>
    }
    <path
      class="robe"
      d="M-28 84 H28 Q42 120 47 178 Q0 190 -47 178 Q-42 120 -28 84 Z"
      fill={cloth.base}
    />
    <path d="M0 110 V182 M16 152 h17 M-16 152 h-17" stroke={cloth.shade}/>
    <Neck neckwear={clothes.neckwear} color={cloth.shade}/>
  </g>
}

view Neck(neckwear: Neckwear, color: Literal) {
  match neckwear {
    :tie => {
      <path d="M-26 84 L0 126 L26 84 Z" fill={cream}/>
      <path d="M-6 94 h12 l-2 10 l6 26 l-10 11 l-10 -11 l6 -26 Z" fill={color}/>
    }
    :bow => {
      <path d="M0 106 L-24 95 V119 Z M0 106 L24 95 V119 Z" fill={cream}/>
      <circle cy="106" r="5.5" fill={color}/>
    }
    :scarf => {
      <path d="M10 100 h18 l4 46 h-19 Z" fill={cream}/>
      <path d="M-34 78 H34 L35 98 Q0 118 -35 98 Z" fill={cream}/>
      <path d="M15 122 h11 M16 134 h11" stroke={color} stroke-width="5"/>
    }
    :collar => <path d="M0 92 C-4 122 -42 114 -30 82 Z M0 92 C4 122 42 114 30 82 Z" fill={cream}/>
  }
}

view Spellbook() {
  <path d="M-70 -46 Q-30 -62 0 -40 Q30 -62 70 -46 V0 H-70 Z" fill={cream}/>
  <path d="M-78 -44 L0 -32 L78 -44 V70 L0 82 L-78 70 Z M0 -32 V82" fill="#4b3287"/>
  <g fill="#f7d774" stroke="none">
    <path d="M39 -10 l17 22 h-10 v28 h-14 v-28 h-10 Z"/>
    <path d="M-39 -4 q2 20 20 22 q-18 2 -20 22 q-2 -20 -20 -22 q18 -2 20 -22 Z"/>
  </g>
}
