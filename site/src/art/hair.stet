// Each haircut has a part behind the head and a part in front. No fringe reaches the highest brows.
import ../rules/child { Hair, Haircut }
import ./colors { hair_paint }

table behind(cut: Haircut) -> Literal? {
  :bob      => "M-80 -30 C-84 -130 84 -130 80 -30 C84 10 98 50 80 70 Q0 88 -80 70 C-98 50 -84 10 -80 -30 Z"
  :curls    => "M-70 22 A22 22 0 0 1 -90 -16 A24 24 0 0 1 -85 -60 A25 25 0 0 1 -56 -97 A25 25 0 0 1 -20 -113 A26 26 0 0 1 20 -113 A25 25 0 0 1 56 -97 A25 25 0 0 1 85 -60 A24 24 0 0 1 90 -16 A22 22 0 0 1 70 22 Z"
  :pigtails => "M-62 -62 C-112 -84 -112 0 -98 48 C-78 24 -84 -20 -62 -40 Z M62 -62 C112 -84 112 0 98 48 C78 24 84 -20 62 -40 Z"
  :buns     => "M-84 -88 a26 26 0 1 1 52 0 a26 26 0 1 1 -52 0 Z M32 -88 a26 26 0 1 1 52 0 a26 26 0 1 1 -52 0 Z"
  :long     => "M-78 -30 C-82 -130 82 -130 78 -30 C80 10 96 30 88 62 C82 88 98 104 78 126 Q0 140 -78 126 C-98 104 -82 88 -88 62 C-96 30 -80 10 -78 -30 Z"
  else      => none
}

table in_front(cut: Haircut) -> Literal {
  :bob               => "M-73 6 C-88 -80 -46 -104 0 -104 C46 -104 88 -80 73 6 Q62 -20 59 -50 Q36 -55 20 -54 L16 -66 L10 -54 Q-30 -56 -59 -50 Q-62 -20 -73 6 Z"
  :curls             => "M-71 -14 C-88 -70 -46 -104 0 -104 C46 -104 88 -70 71 -14 A15 15 0 0 1 62 -42 A15 15 0 0 1 41 -60 A16 16 0 0 1 14 -66 A16 16 0 0 1 -14 -66 A16 16 0 0 1 -41 -60 A15 15 0 0 1 -62 -42 A15 15 0 0 1 -71 -14 Z"
  :spikes            => "M-70 -8 L-86 -52 L-73 -54 L-80 -88 L-58 -83 L-54 -114 L-32 -100 L-16 -126 L2 -104 L26 -124 L34 -99 L62 -110 L60 -83 L84 -84 L73 -56 L86 -48 L70 -8 L59 -52 L42 -62 L30 -52 L16 -65 L0 -53 L-16 -65 L-32 -53 L-44 -62 L-59 -50 Z"
  :pigtails or :long => "M-72 -2 C-86 -76 -46 -102 0 -101 C46 -102 86 -76 72 -2 Q68 -30 58 -46 Q18 -52 0 -78 Q-18 -52 -58 -46 Q-68 -30 -72 -2 Z"
  :swoop             => "M-70 -6 C-88 -50 -76 -92 -46 -94 C-30 -128 44 -122 78 -100 Q68 -98 66 -90 C88 -70 80 -36 70 -6 Q66 -32 58 -50 C20 -44 -22 -54 -42 -72 Q-64 -52 -70 -6 Z"
  :buns              => "M-71 -6 C-82 -74 -46 -100 0 -100 C46 -100 82 -74 71 -6 Q66 -36 54 -56 Q36 -46 20 -60 Q0 -44 -20 -60 Q-36 -46 -54 -56 Q-66 -36 -71 -6 Z"
  :crop              => "M-70 -10 C-78 -50 -74 -90 -52 -100 Q0 -114 52 -100 C74 -90 78 -50 70 -10 L62 -26 Q62 -54 50 -62 Q0 -70 -50 -62 Q-62 -54 -62 -26 Z"
}

pub view BackHair(hair: Hair) {
  outline = behind(hair.cut) else return

  <path d={outline} fill={hair_paint(hair.color).shade}/>
}

pub view FrontHair(hair: Hair) {
  <path class="fringe" d={in_front(hair.cut)} fill={hair_paint(hair.color).base}/>
  <path d="M18 -90 Q36 -88 48 -77" stroke="white" stroke-width="5" opacity="0.25"/>
}
