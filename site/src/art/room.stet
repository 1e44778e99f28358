// The classroom. Its children are drawn between the floor and the ceiling.

type Prop = books | apple | ink | globe

// `is_enchanted` tints the air, and `is_floating` lifts whatever is loose.
pub view Room(is_enchanted: Bool = false, is_floating: Bool = false, children: view()) {
  <div class="room" class.enchanted={is_enchanted} class.floating={is_floating}>
    <Wall/>
    <div class="haze">
      for spark in 0..18 {
        <svg
          class="spark"
          viewBox="-10 -10 20 20"
          aria-hidden="true"
          style.left="{spark * 37 % 100}%"
          style.top="{spark * 53 % 90}%"
          style.animation-delay="{spark * -410}ms"
        >
          <path d="M0 -10 Q1 -1 10 0 Q1 1 0 10 Q-1 1 -10 0 Q-1 -1 0 -10 Z"/>
        </svg>
      }
    </div>
    for prop in Prop.all {
      <svg class="prop prop-{prop.name}" viewBox="0 0 100 100" aria-hidden="true">
        <PropShape prop={prop}/>
      </svg>
    }
    <div class="scene">children()</div>
  </div>
}

view Wall() {
  <svg
    class="wall"
    viewBox="-2000 0 4000 600"
    preserveAspectRatio="xMidYMax slice"
    aria-hidden="true"
  >
    <rect x="-2000" y="450" width="4000" height="150" fill="#6d9a8e"/>
    <rect x="-2000" y="442" width="4000" height="14" fill="#e9e3cb"/>
    <rect x="-2000" y="580" width="4000" height="20" fill="#527c72"/>
    for panel in -14..14 {
      <rect x={panel * 140 + 14} y="478" width="112" height="80" rx="4" fill="#638f84"/>
    }
    for x in [-1650, -1100, -550, 0, 550, 1100, 1650] {
      <g transform="translate({x} 0)"><ArchedWindow/></g>
    }
  </svg>
}

view ArchedWindow() {
  arch = "M-90 390 V170 A90 90 0 0 1 90 170 V390 Z"

  <path d={arch} fill="#dcf0f2"/>
  <path d="M-90 390 V335 Q-40 295 10 335 Q50 308 90 322 V390 Z" fill="#bfdcb4"/>
  <path d="M-62 215 a16 16 0 0 1 14 -26 a24 24 0 0 1 46 -2 a15 15 0 0 1 18 28 Z" fill="white"/>
  <path
    d="{arch} M0 80 V390 M-90 250 H90 M-106 394 H106"
    fill="none"
    stroke="#e9e3cb"
    stroke-width="11"
  />
}

view PropShape(prop: Prop) {
  match prop {
    :books => {
      <rect x="8" y="78" width="82" height="20" rx="3" fill="#4460ab"/>
      <rect x="18" y="60" width="76" height="18" rx="3" fill="#e3b23a"/>
      <rect x="12" y="43" width="70" height="17" rx="3" fill="#cf4a41"/>
      <path d="M22 83 v10 M76 83 v10 M32 69 h46 M24 48 v7 M70 48 v7" stroke="#fff6e0"/>
    }
    :apple => {
      <path d="M50 60 C20 46 22 102 50 97 C78 102 80 46 50 60 Z" fill="#cf4a41"/>
      <path d="M50 60 Q50 42 66 44 Q64 56 50 57" fill="#77a049"/>
    }
    :ink => {
      <path d="M50 68 Q46 26 80 6 Q84 44 50 62" fill="#fff6e0"/>
      <path d="M40 66 h20 v8 q12 2 12 24 h-44 q0 -22 12 -24 Z" fill="#4460ab"/>
    }
    :globe => {
      <path d="M30 98 q20 -20 40 0 Z M50 88 v-12 M22 64 A36 36 0 0 0 78 16" fill="none"/>
      <circle cx="50" cy="40" r="29" fill="#6ab5e0"/>
      <path
        d="M32 28 q12 -14 20 -2 q-10 8 -6 20 q-16 -2 -14 -18 Z M58 42 q14 -10 15 4 q-4 16 -14 14 Z"
        fill="#77a049"
        stroke="none"
      />
    }
  }
}
