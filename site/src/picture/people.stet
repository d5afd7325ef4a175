// The sleeper in her bed, and the small ghost who keeps house for her.
import ../rules/sleeper { Mood }

const ink: Literal = "#3a2638"

pub view Bed(mood: Mood) {
  <g class="bed {mood.name}" transform="translate(92 325)">
    <path d="M4-2v-84M200-2v-52M4-18h196" stroke="#94624a" stroke-width="8"/>
    <rect x="8" y="-38" width="188" height="18" rx="6" fill="#d9d6ec"/>
    <rect x="10" y="-57" width="62" height="22" rx="11" fill="#f1eefb"/>
    <g class="head">
      <rect x="36" y="-48" width="34" height="26" rx="10" fill="#f1eefb"/>
      <g transform="translate(48 -62)"><Face mood={mood}/></g>
    </g>
    <g class="quilt">
      <path d="M60-16q-4-36 16-44q26-8 52 2t50 2q18 0 18 22v18Z" fill="#cf7f86"/>
      <path
        d="M100-60v42M132-54v36M164-52v34M70-37h123"
        stroke="#eab0a8"
        stroke-width="2"
        stroke-dasharray="3 5"
      />
      <path d="M62-19q-4-32 14-39" fill="none" stroke="#f1eefb" stroke-width="8"/>
    </g>
    if mood is :deep | :restless {
      for index in 0..3 {
        <path class="snore" d="M72-92h8l-8 9h8" style.animation-delay="{-index * 1600}ms"/>
      }
    }
  </g>
}

// Her face is centered on the origin, and fits in a radius of 30.
pub view Face(mood: Mood) {
  <g class="face">
    <circle cx="-15" cy="-16" r="9" fill="#6b3f3a"/>
    <circle r="21" fill="#6b3f3a"/>
    <path d="M-17 0q16-2 22-13q4 9 13 12a17.5 19 0 0 1-35 1" fill="#f0c3a2"/>
    <path d="M-11 10h1M11 10h1" stroke="#ea9c90" stroke-width="6"/>
    <path d={features(mood)} fill="none" stroke={ink} stroke-width="1.8"/>
    if mood is :stirring | :awake { <circle cx="8" cy="4" r="2.8" fill={ink}/> }
    if mood == :awake { <circle cx="-7" cy="4" r="2.8" fill={ink}/> }
  </g>
}

// The lines of any closed eyes, and then of her mouth.
table features(mood: Mood) -> Str {
  :deep     => "M-11 4q4 4 8 0M4 4q4 4 8 0M-2 12q3 3 6 0"
  :restless => "M-11 4q4 2 8 0M4 4q4 2 8 0M-2 13h5"
  :stirring => "M-11 3l7 2-7 2M-3 14q3-3 7 0"
  :awake    => "M-1 13a2 2.5 0 1 0 0-0.1"
}

pub view Ghost(x: F64, y: F64, faces_left: Bool) {
  <radialGradient id="candlelight">
    <stop offset="0" stop-color="#ffd98c" stop-opacity="0.42"/>
    <stop offset="1" stop-color="#ffd98c" stop-opacity="0"/>
  </radialGradient>
  <g class="ghost" transform="translate({x.to_fixed(1)} {y.to_fixed(1)})">
    <g class="sheet" class.faces-left={faces_left}>
      <circle cx="22" cy="-46" r="95" fill="url(#candlelight)"/>
      <path d="M-17-8v-34a16 17 0 0 1 32 0v34q-4 5-8 0t-8 0-8 0-8 0" fill="#f6f3ff"/>
      <path d="M0-45v3M9-45v3" stroke={ink} stroke-width="3.5"/>
      <path d="M12-27l10-3" stroke="#f6f3ff" stroke-width="6"/>
      <path d="M23-33v-9" stroke="#f3dcae" stroke-width="5"/>
      <path d="M23-57q8 11 0 12q-8-1 0-12" fill="#ffc247"/>
    </g>
  </g>
}
