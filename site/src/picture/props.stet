// A drawing of each noisy thing. Its origin is on the floor, below its middle.
import ../rules/thing { Thing }

pub view Prop(thing: Thing, is_sounding: Bool) {
  <g
    class="prop {thing.source.kind.name}"
    class.on={thing.is_on()}
    class.sounding={is_sounding}
    class.faltering={thing.countdown is not none}
  >
    match thing.source {
      :clock => <TallClock/>
      :tap => <Bath/>
      :chime => <Chime/>
      :radio => <Radio/>
      :vase => <Vase/>
      :radiator => <Radiator/>
      :shutter => <Shutter/>
      :rocker => <Rocker/>
      :fan => <Fan/>
      :pan => <Pan/>
      :fridge => <Fridge/>
      :pipe => <Pipe/>
      :furnace => <Furnace/>
      :door => <Door/>
      :floor | :owl | :dog | :train => {}
    }
  </g>
}

view TallClock() {
  <path d="M-21 0v-16h4v-62h-4v-24a21 21 0 0 1 42 0v24h-4v62h4V0Z" fill="#94624a"/>
  <rect x="-12" y="-74" width="24" height="54" rx="4" fill="#2c1c28"/>
  <g class="pendulum">
    <path d="M0-74v38" stroke="#e6c070" stroke-width="2"/>
    <circle cy="-33" r="6" fill="#e6c070"/>
  </g>
  <circle cy="-100" r="15" fill="#f3e8cc"/>
  <path d="M0-111v11l-5-7" fill="none" stroke="#2c1c28" stroke-width="2"/>
}

view Bath() {
  <path d="M-18 0v-68a13 13 0 0 1 26 0M-26-52h16" fill="none" stroke="#d6b46c" stroke-width="5"/>
  <path class="drop" d="M8-65q7 10 0 11q-7-1 0-11" fill="#a5e4f7"/>
  <path d="M14-10l-5 9M106-10l5 9" stroke="#d6b46c" stroke-width="5"/>
  <path d="M-8-38h136q-2 32-30 32H22q-28 0-30-32" fill="#bccbdc"/>
  <path d="M-9-39h138" stroke="#e4edf6" stroke-width="6"/>
  <path d="M84-52a6 6 0 1 1 10 0l12-2q-1 12-13 12t-9-10M84-58l-6 2 6 2" fill="#f2cd5c"/>
}

view Chime() {
  <g class="dangling">
    <path
      d="M0-106v14l-16 10h32L0-92M-14-82v10M-5-82v10M5-82v10M14-82v10"
      fill="none"
      stroke="#b9a58c"
      stroke-width="1.5"
    />
    <path d="M-14-73v24M-5-73v40M5-73v32M14-73v18" stroke="#b5dcea" stroke-width="5"/>
  </g>
}

view Radio() {
  <path d="M-26-36h52M-18-36l-5 35M18-36l5 35" stroke="#7a5548" stroke-width="5"/>
  <path d="M-20-39v-20a20 20 0 0 1 40 0v20Z" fill="#b07a50"/>
  <path d="M-9-56v-10M0-56v-15M9-56v-10" stroke="#4c302c" stroke-width="4"/>
  <rect class="glow" x="-12" y="-50" width="24" height="7" rx="3"/>
}

view Vase() {
  <rect x="-30" y="-32" width="60" height="32" rx="4" fill="#6f4a44"/>
  <path d="M-18-31v30M18-31v30M-29-21h58" stroke="#a88c5c" stroke-width="2.5"/>
  <g class="precarious" style.transform-origin="0 -32px">
    <path d="M-7-32q-16-22 2-34l-3-9H8l-3 9q18 12 2 34Z" fill="#d5e2f2"/>
    <path d="M-11-50q5 6 11 0t11 0" fill="none" stroke="#4a6fc0" stroke-width="3"/>
  </g>
}

view Radiator() {
  <g class="jumpy">
    <path d="M-36-12h72M-30-42h66v-7M-24-6v5M24-6v5" fill="none" stroke="#94889a" stroke-width="5"/>
    <path d="M-26-48v38M-13-48v38M0-48v38M13-48v38M26-48v38" stroke="#d3c6c4" stroke-width="10"/>
  </g>
}

view Shutter() {
  <rect x="-18" y="-88" width="36" height="56" fill="#161d4a" stroke="#8b8fb8" stroke-width="2.5"/>
  <circle cx="6" cy="-72" r="1.5" fill="#dfe4ff"/>
  <g class="flapping">
    <path d="M-38-90h20v60h-20ZM18-90h20v60H18Z" fill="#5c9088"/>
    <path
      d="M-34-78h12m-12 12h12m-12 12h12m-12 12h12M22-78h12m-12 12h12m-12 12h12m-12 12h12"
      stroke="#375c5c"
      stroke-width="3"
    />
  </g>
}

view Rocker() {
  <g class="rocking" fill="none">
    <path
      d="M-30-9q30 14 62-2M-18-5l3-27h31L26-78M16-32l3 26M-17-32v-17h36"
      stroke="#b9855c"
      stroke-width="5"
    />
    <path d="M-12-37h22l8-32" stroke="#b85c6c" stroke-width="7"/>
  </g>
}

view Fan() {
  <path d="M0-60V-3M-15-3h30" stroke="#8fb5b0" stroke-width="5"/>
  <g transform="translate(0 -68)">
    <circle r="25" fill="#272c5c" stroke="#8fb5b0" stroke-width="2.5"/>
    <g class="blades" fill="#cfe6df">
      for angle in [0, 120, 240] {
        <ellipse cy="-11" rx="7" ry="10" transform="rotate({angle})"/>
      }
    </g>
    <circle r="4" fill="#e6c070"/>
  </g>
}

view Pan() {
  <g class="precarious" style.transform-origin="0 -51px">
    <path d="M-14-68h34v11q0 6-6 6H-8q-6 0-6-6Z" fill="#d98c5c"/>
    <path d="M-14-65l-18-4" stroke="#d98c5c" stroke-width="4"/>
  </g>
  <g class="cat" fill="#15121f">
    <path d="M42-51q-2-14 1-21q-7-5-4-14l-1-9 8 5h6l8-5-1 10q1 6-2 10q15 6 13 24Z"/>
    <path d="M68-54q17 0 13-18" fill="none" stroke="#15121f" stroke-width="5"/>
    <path d="M44-82h1M52-82h1" stroke="#e9e27c" stroke-width="3"/>
  </g>
}

view Fridge() {
  <g class="jumpy">
    <rect x="-29" y="-108" width="58" height="105" rx="12" fill="#b7d8cc"/>
    <path d="M-28-72h56M-20-94v13M-20-62v20M-19-2h4M15-2h4" stroke="#5f827c" stroke-width="3"/>
    <rect x="2" y="-60" width="15" height="18" fill="#f3e8cc" transform="rotate(4)"/>
  </g>
}

view Pipe() {
  <g class="jumpy" fill="none">
    <path d="M22-123v30q0 12-12 12t-12 12V-5" stroke="#b8785a" stroke-width="11"/>
    <path d="M14-106h16M-10-20H6" stroke="#dba27c" stroke-width="5"/>
    <circle cx="-2" cy="-52" r="13" stroke="#d4606a" stroke-width="4"/>
    <path d="M-14-52h24M-2-64v24" stroke="#d4606a" stroke-width="3"/>
  </g>
}

view Furnace() {
  <path d="M-9-127H9v50H-9Z" fill="#4a4860"/>
  <path d="M-32 0v-62q0-24 32-24t32 24V0Z" fill="#615e7a"/>
  <circle cy="-66" r="7" fill="#f3e8cc"/>
  <rect class="glow" x="-19" y="-46" width="38" height="30" rx="5"/>
  <path d="M-9-45v28M0-45v28M9-45v28M0-66l3-3" stroke="#2c283e" stroke-width="3"/>
}

view Door() {
  <path d="M-25 0v-92h50V0" fill="#0c0b18" stroke="#553a3a" stroke-width="5"/>
  <g class="leaf">
    <path d="M-23 0v-90h46V0Z" fill="#85594a"/>
    <path d="M-8-88v86M8-88v86M-21-70h42M-21-20h42" stroke="#553a3a" stroke-width="2"/>
    <circle cx="-15" cy="-44" r="3" fill="#e6c070"/>
  </g>
}
