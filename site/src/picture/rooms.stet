// The cutaway house, and the furniture that makes no sound.
import ../rules/floor_plan { stairs_x }
import ../rules/outdoors { Windows }

const timber: Literal = "#1a1428"
const wood: Literal = "#7a5548"
const dark_wood: Literal = "#553a3a"

pub view Rooms(windows: Windows) {
  <pattern id="stripes" width="22" height="10" patternUnits="userSpaceOnUse">
    <rect width="9" height="10" fill="white" opacity="0.035"/>
  </pattern>
  <pattern id="tiles" width="18" height="18" patternUnits="userSpaceOnUse">
    <rect width="16.5" height="16.5" fill="white" opacity="0.06"/>
  </pattern>
  <pattern id="bricks" width="44" height="32" patternUnits="userSpaceOnUse">
    <path d="M0 0h42v14H0ZM0 16h20v14H0ZM22 16h22v14H22Z" fill="white" opacity="0.035"/>
  </pattern>
  <path d="M68 175H832V486H792V624H168V486H68Z" fill={timber}/>
  <Attic/>
  <Bedroom windows={windows}/>
  <Bathroom windows={windows}/>
  <Parlor windows={windows}/>
  <Kitchen/>
  <Cellar/>
  <Stairs/>
}

view Attic() {
  <path d="M640 70V24h-6V14h52v10h-6V80Z" fill="#4a2c3f"/>
  <path d="M66 177L160 62 450 18 740 62 834 177Z" fill="#382c44"/>
  <path
    d="M160 62V175M280 44V175M620 44V175M740 62V175M160 66H740"
    stroke="#2a2036"
    stroke-width="8"
  />
  <path
    d="M52 190L158 60 450 16 742 60 848 190"
    fill="none"
    stroke="#6b3c4c"
    stroke-width="15"
    stroke-linejoin="round"
    stroke-linecap="round"
  />
  <rect x="70" y="175" width="760" height="10" fill={timber}/>
  <path d="M748 175v-26h42v26ZM754 147v-17h24v17Z" fill="#5d4852"/>
}

view Bedroom(windows: Windows) {
  <rect x="80" y="185" width="312" height="140" fill="#343a74"/>
  <rect x="80" y="185" width="312" height="140" fill="url(#stripes)"/>
  <Pane x={222} y={197} windows={windows}/>

  // The curtains are tied back from an open window.
  <path
    d={
      if windows == :open {
        "M192 191h16q0 34-9 62h-7ZM306 191h-16q0 34 9 62h7Z"
      } else {
        "M212 193h22q0 34-15 60h-7ZM286 193h-22q0 34 15 60h7Z"
      }
    }
    fill="#7d6bb0"
  />
}

view Bathroom(windows: Windows) {
  <rect x="508" y="185" width="312" height="140" fill="#23475c"/>
  <rect x="508" y="252" width="312" height="73" fill="url(#tiles)"/>
  <Pane x={735} y={197} windows={windows}/>
  <ellipse cx="552" cy="222" rx="16" ry="21" fill="#4d7890" stroke="#a88c5c" stroke-width="3"/>
  <path d="M545 224l11-12M549 230l10-11" stroke="#9fc3d4" stroke-width="1.5"/>
}

view Parlor(windows: Windows) {
  <rect x="80" y="335" width="312" height="140" fill="#502f50"/>
  <rect x="80" y="335" width="312" height="95" fill="url(#stripes)"/>
  <rect x="80" y="430" width="312" height="45" fill="#412642"/>
  <Pane x={108} y={350} windows={windows}/>
  <rect x="218" y="350" width="54" height="34" fill="#35506e" stroke="#a88c5c" stroke-width="3"/>
  <path d="M220 382l15-19 10 11 8-7 17 15Z" fill="#6d8f8a"/>
}

view Kitchen() {
  <rect x="508" y="335" width="312" height="140" fill="#344c48"/>
  <rect x="508" y="396" width="312" height="79" fill="url(#tiles)"/>
  <rect x="596" y="430" width="128" height="45" fill={dark_wood}/>
  <path d="M602 436h55v33h-55ZM663 436h55v33h-55Z" fill={wood}/>
  <rect x="592" y="424" width="136" height="7" rx="2" fill="#b9a58c"/>
  <rect x="640" y="370" width="84" height="4" fill={wood}/>
  <rect x="648" y="352" width="14" height="18" rx="3" fill="#b0705c"/>
  <rect x="668" y="347" width="14" height="23" rx="3" fill="#b8a060"/>
  <rect x="690" y="356" width="24" height="14" rx="5" fill="#7596a8"/>
}

view Cellar() {
  <rect x="180" y="485" width="600" height="127" fill="#2c283e"/>
  <rect x="180" y="485" width="600" height="127" fill="url(#bricks)"/>
  <path d="M182 612q8-34 22-26t22 26Z" fill="#161422"/>
}

view Pane(x: Int, y: Int, windows: Windows) {
  <g transform="translate({x} {y})" stroke="#8b8fb8" stroke-width="2.5">
    <rect width="54" height="48" fill="#161d4a"/>
    if windows == :open {
      <path
        class="casements"
        d="M0 0l-16-7v62L0 48ZM54 0l16-7v62l-16-7ZM0 24h-16M54 24h16"
        fill="#aac8f066"
        stroke="#c9cdf0"
        stroke-linejoin="round"
      />
      <path
        d="M9 17q9-6 18 0t18 0M9 31q9-6 18 0t18 0"
        fill="none"
        stroke="#aab6ee"
        stroke-width="2"
        stroke-linecap="round"
      />
    } else {
      <path d="M27 0v48M0 24h54"/>
    }
  </g>
}

view Stairs() {
  <rect x="400" y="185" width="100" height="140" fill="#2b2545"/>
  <rect x="400" y="335" width="100" height="140" fill="#2b2545"/>
  for tread in 0..36 {
    angle = 0.62 * F64(tread) + 0.3
    <path
      d="M{stairs_x} {180 + tread * 12}h{42.0 * angle.sin()}"
      stroke={if angle.cos() > 0.0 { wood } else { dark_wood }}
      stroke-width="6"
      stroke-linecap="round"
    />
  }
  <path d="M{stairs_x} 140V612" stroke={wood} stroke-width="6"/>
  <circle cx={stairs_x} cy="138" r="6" fill={wood}/>
}
