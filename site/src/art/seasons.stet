// The view from the kennel's yard, which changes with the month.
import ../rules/calendar { Season, is_christmas, season_of }

pub view Backdrop(month: Int) {
  live season = season_of(month)

  <svg
    class="backdrop in-{@season.name}"
    viewBox="0 0 1200 300"
    preserveAspectRatio="xMidYMax slice"
    aria-hidden="true"
  >
    <rect class="sky" width="1200" height="300"/>
    <circle class="sun" cx="330" cy="62" r="30"/>
    <g class="clouds">
      for i, (x, y) in [(90, 62), (560, 44), (820, 84)] key i {
        <path d="M {x} {y} a 14 14 0 0 1 12 -20 a 22 22 0 0 1 42 -4 a 15 15 0 0 1 20 24 Z"/>
      }
    </g>
    <path
      class="skyline"
      d="M 560 170 v -40 l 16 -14 l 16 14 v -12 h 22 v -22 l 11 -42 l 11 42 v 36 l 18 -16 l 18 16 h 8 v -34 h 16 v 30 l 20 -14 l 20 14 v 42 Z M 150 160 l 6 -66 h -4 l 13 -16 l 13 16 h -4 l 6 66 Z"
    />
    <path
      class="hills"
      d="M 0 160 Q 150 118 330 160 Q 480 170 600 146 T 900 164 T 1200 140 V 300 H 0 Z"
    />
    <Tree season={@season}/>
    <g class="fence">
      <path d="M 0 194 H 1200 v 6 H 0 Z M 0 216 H 1200 v 6 H 0 Z"/>
      for i in 0..50 { <path d="M {i * 24 + 4} 236 v -50 l 7 -9 l 7 9 v 50 Z"/> }
    </g>
    <path class="lawn" d="M 0 232 Q 300 224 600 230 T 1200 228 V 300 H 0 Z"/>
    if is_christmas(month) { <FairyLights/> }
    for i in 0..26 {
      <circle
        class="falling"
        cx={i * 173 % 1200}
        cy={i * 67 % 230}
        r={2 + i % 2}
        style.animation-delay="{i * -730}ms"
      />
    }
  </svg>
}

view Tree(season: Season) {
  <path class="trunk" d="M 1112 232 V 96 M 1112 150 l -38 -46 M 1112 132 l 36 -44"/>
  if season is not :winter {
    <g class="leaves">
      <circle cx="1066" cy="88" r="36"/>
      <circle cx="1110" cy="62" r="46"/>
      <circle cx="1156" cy="84" r="38"/>
    </g>
  }
}

view FairyLights() {
  for swag in 0..6 {
    <g class="lights" transform="translate({swag * 200} 0)">
      <path d="M 0 2 Q 100 58 200 2"/>
      for i, y in [19, 31, 35, 31, 19] key i {
        <circle cx={(i + 1) * 33} cy={y} r="5" fill="hsl({(swag * 5 + i) * 67} 85% 62%)"/>
      }
    </g>
  }
}
