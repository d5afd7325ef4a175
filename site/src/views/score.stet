// The latest bar, with a row for each source: a ring for what Ida expected, and a dot for what she
// heard.
import icons { Icon }
import ../rules/hearing { Beat }
import ../rules/sleeper { Entry, latest_beats }
import ../rules/sounds { Loudness, PitchRange, Source, steps_per_bar }

// `diary` ends at the step that's sounding.
pub view Score(diary: [Entry]) {
  live bar = latest_beats(diary, steps_per_bar)
  live first_step = diary.size - @bar.size
  live voices = diary.last()?.voices else []
  live sources = Source.all.filter(source => @bar.any(beat => beat.impression(source) != :nothing))

  <section class="panel score" aria-label="What she expects and hears">
    <header>
      <h2>"In her ear"</h2>
      <span class="key expected">"expected"</span>
      <span class="key heard">"heard"</span>
      <span class="key masked">"masked"</span>
      <span class="key jolt">"a jolt"</span>
    </header>
    for range in PitchRange.all {
      <div class="range {range.name}">
        <h3>{range.label}</h3>
        <ul>
          for source in @sources if source.range == range {
            <Row
              source={source}
              bar={@bar}
              first_step={@first_step}
              is_voice={@voices.has(source)}
            />
          }
        </ul>
      </div>
    }
  </section>
}

view Row(source: Source, bar: [Beat], first_step: Int, is_voice: Bool) {
  <li class={source.name} class.voice={is_voice}>
    <span>
      {source.label} if is_voice { <Icon name={icons.music}/> }
    </span>
    <svg viewBox="0 0 240 18" aria-hidden="true">
      <path d="M0 9H240"/>
      for index, beat in bar key first_step + index {
        slot = (first_step + index) % steps_per_bar
        <g
          class="step slot-{slot} {beat.impression(source).name}"
          transform="translate({15 + 30 * slot} 9)"
        >
          if index == bar.size - 1 { <rect x="-15" y="-9" width="30" height="18"/> }
          <circle class="dot" r={radius(beat.heard.level(source))}/>
          <circle class="ring" r={radius(beat.expected.level(source))}/>
        </g>
      }
    </svg>
  </li>
}

// A circle's area is in proportion to its loudness.
fn radius(loudness: Loudness) -> Text { F64(loudness).sqrt().to_fixed(1) }
