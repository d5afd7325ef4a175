// The sounds themselves, so that the game can be played without hearing it.
import ../rules/floor_plan { Spot, spot_of }
import ../rules/sleeper { Entry }
import ../rules/sounds { Source }

// A ripple's animation is over within this many steps.
const lifetime_steps = 4

pub view Ripples(diary: [Entry], ghost: Spot) {
  for step in max(0, diary.size - lifetime_steps)..diary.size {
    entry = diary.get(step) else continue
    for source in Source.all if source.kind != :hum or step % lifetime_steps == 0 {
      <Ripple
        entry={entry}
        source={source}
        spot={if source == :floor { ghost } else { spot_of(source) }}
      />
    }
  }
}

view Ripple(entry: Entry, source: Source, spot: Spot) {
  impression = entry.beat.impression(source)

  if impression == :nothing { return }

  <g class={source.range.name} transform="translate({spot.x} {spot.y - 55.0})">
    <circle class="ripple {impression.name}" r={24 + entry.beat.peak(source)}/>
    if entry.voices.has(source) and entry.beat.heard.level(source) > 0 {
      <path class="note" d="M26-24v-17q8 2 8 9q-2-4-6-4v13a4.5 3.5 0 1 1-2-3Z"/>
    }
  </g>
}
