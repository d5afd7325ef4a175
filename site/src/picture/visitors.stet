// A drawing of each visitor. Its origin is on the ground or the branch, below its middle.
import ../rules/sounds { Source }

pub view Visitor(source: Source, is_calling: Bool) {
  <g class="visitor {source.name}" class.calling={is_calling}>
    match source {
      :owl => <Owl/>
      :dog => <Dog/>
      :train => <Train/>
      else => {}
    }
  </g>
}

view Owl() {
  <path d="M-40-14q30-10 56-8M-22-19l-10-14" fill="none" stroke="#5a4048" stroke-width="6"/>
  <g class="body">
    <path d="M-20-78l9 6h14l9-6q6 22 4 36q-2 20-20 20t-20-20q-2-14 4-36Z" fill="#a8835f"/>
    <ellipse cx="-4" cy="-36" rx="11" ry="13" fill="#e4cfa8"/>
    <path d="M-12-60h0M4-60h0" stroke="#fdf3d0" stroke-width="16"/>
    <path d="M-11-60h0M5-60h0" stroke="#2c1c28" stroke-width="7"/>
    <path d="M-7-54h6l-3 8ZM-12-23h5v4h-5ZM-1-23h5v4h-5Z" fill="#f2b04c"/>
  </g>
}

view Dog() {
  <g class="body">
    <path d="M18-14q11-4 8-20" fill="none" stroke="#d9a86c" stroke-width="5"/>
    <path d="M-14-7v-36l16-4q20 14 20 40Z" fill="#d9a86c"/>
    <path d="M-12-28v19h-5M-2-24v15h-4" fill="none" stroke="#f3e2c0" stroke-width="6"/>
    <circle cx="-6" cy="-55" r="13" fill="#d9a86c"/>
    <path d="M-12-53l-12-3" stroke="#f3e2c0" stroke-width="11"/>
    <path d="M-27-59h0M-10-60h0" stroke="#2c1c28" stroke-width="4.5"/>
    <path d="M1-64q8 4 6 15" fill="none" stroke="#7a5038" stroke-width="8"/>
    <path d="M-13-41l17-3" stroke="#d4606a" stroke-width="4"/>
  </g>
}

view Train() {
  <g class="smoke" fill="#aab6ee">
    <circle cx="14" cy="-66" r="6"/>
    <circle cx="4" cy="-78" r="8"/>
  </g>
  <g class="body">
    <path d="M-30-16v-38h20v14h30q6 0 6 8v8l6 10ZM10-40l-2-16h13l-2 16Z" fill="#c0606c"/>
    <path d="M-32-55h24M-2-39v22M7-39v22" stroke="#e6c070" stroke-width="3"/>
    <path d="M-25-48h10v11h-10ZM25-36h5v7h-5Z" fill="#ffd98c"/>
  </g>
  <g fill="#2c283e" stroke="#c9cdf0" stroke-width="2.5">
    <circle cx="-18" cy="-17" r="9"/>
    <circle cx="2" cy="-14" r="6"/>
    <circle cx="17" cy="-14" r="6"/>
  </g>
}
