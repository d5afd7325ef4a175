// What's outside the house. `progress` runs from 0 at bedtime to 1 at dawn.
import math { pi }
import ../rules/floor_plan { top_y }
import ../rules/house { Weather }

pub view Sky(progress: F64, weather: Weather) {
  dawn = ((progress - 0.8) / 0.2).clamp(0.0, 1.0)

  <linearGradient id="night-sky" x2="0" y2="1">
    <stop offset="0" stop-color="#0d1232"/>
    <stop offset="1" stop-color="#2c3670"/>
  </linearGradient>
  <linearGradient id="dawn-sky" x2="0" y2="1">
    <stop offset="0" stop-color="#5a68b0"/>
    <stop offset="0.55" stop-color="#e89ea0"/>
    <stop offset="1" stop-color="#ffd9a0"/>
  </linearGradient>
  <rect y={top_y} width="900" height={480.0 - top_y} fill="url(#night-sky)"/>
  for star in 0..70 {
    <circle
      cx={star * 257 % 900}
      cy={top_y + F64(star * star * 37 % 380)}
      r={0.7 + 0.35 * F64(star % 3)}
      fill="#dfe4ff"
      opacity="0.7"
    />
  }
  <rect y={top_y} width="900" height={480.0 - top_y} fill="url(#dawn-sky)" opacity={dawn}/>
  <g
    class="moon"
    transform="translate({58.0 + 790.0 * progress} {66.0 - 66.0 * (pi * progress).sin()})"
    fill="#fdf3d0"
  >
    <circle r="44" opacity="0.05"/>
    <circle r="32" opacity="0.09"/>
    <circle r="22"/>
    <circle cx="-7" cy="-5" r="5" fill="#ebdfb6"/>
    <circle cx="8" cy="7" r="3.5" fill="#ebdfb6"/>
  </g>
  <path d="M0 430q50-40 110-10L790 425q60-45 110-15V480H0Z" fill="#171d42"/>
  <path
    d="M4 470l20-48h-11l16-38h-8l12-40 12 40h-8l16 38h-11l20 48ZM846 470l16-40h-8l16-52 16 52h-8l16 40Z"
    fill="#0f1533"
  />
  <Air weather={weather}/>
  <rect y="470" width="900" height="170" fill="#15132a"/>
  <rect
    y="467"
    width="900"
    height="9"
    fill={if weather == :frost { "#b9c6e8" } else { "#22404a" }}
  />
  for stone in 0..40 {
    <ellipse
      cx={stone * 191 % 900}
      cy={495 + stone * stone * 13 % 135}
      rx={4 + stone % 5}
      ry="3"
      fill="#201d3a"
    />
  }
}

view Air(weather: Weather) {
  match weather {
    :still => {}
    :frost => for flake in 0..45 {
      <circle
        class="snowflake"
        cx={flake * 211 % 900}
        cy={top_y}
        r={1.4 + 0.5 * F64(flake % 3)}
        style.animation-delay="{-flake * 730}ms"
      />
    }
    :gale => for gust in 0..14 {
      <path
        class="gust"
        d="M0 {20 + gust * 31}q40-12 80 0t80 0"
        style.animation-delay="{-gust * 1370}ms"
      />
    }
  }
}
