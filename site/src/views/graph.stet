// The night as a graph of how near Ida was to waking, with a numbered mark for each time she woke
// or nearly did.
import ../rules/night { Night, steps_per_night, time_at }
import ../rules/report { passages, players, stretches_awake, visits_begun }
import ../rules/sleeper { Entry }
import ../rules/stirs { Stir, percent_awake, stirring_unrest }

const hours = ["11", "12", "1", "2", "3", "4", "5", "6"]

// How far across the graph a step is, as a percentage.
pub fn across(step: Int) -> F64 { 100.0 * F64(step) / F64(steps_per_night) }

pub view UnrestGraph(night: Night) {
  live ida = night.sleeper
  live points = List
    .filled_by(@ida.diary.size, step => "{step},{100 - @ida.diary[step].wakefulness()}")
    .join(" ")

  <div class="graph">
    <div class="level waking"><span>"awake"</span></div>
    <div class="level" style.bottom="{percent_awake(stirring_unrest)}%">
      <span>"almost awake"</span>
    </div>
    <div class="level"><span>"sound asleep"</span></div>
    <svg
      viewBox="0 0 {steps_per_night} 100"
      preserveAspectRatio="none"
      role="img"
      aria-label="A graph of how near she came to waking"
    >
      <g>
        for visit in visits_begun(night) {
          <rect
            class="visit {visit.visitor.range.name}"
            x={visit.start}
            width={min(visit.end(), night.step()) - visit.start}
            height="100"
          />
        }
      </g>
      <polygon points="0,100 {@points} {night.step()},100"/>
      // Like the line, a band ends at the last step that she was awake.
      for stretch in stretches_awake(@ida.diary) {
        <rect
          class="lying-awake"
          x={stretch.start}
          width={stretch.end - 1 - stretch.start}
          height="100"
        />
      }
      <polyline points={@points}/>
    </svg>
    for visit in visits_begun(night) {
      <span class="visit-name {visit.visitor.range.name}" style.left="{across(visit.start)}%">
        {visit.visitor.label}
      </span>
    }
    for index, stir in @ida.stirs.in_order() key index { <Mark stir={stir} number={index + 1}/> }
    <div class="hours" aria-hidden="true">
      for hour in hours { <span>{hour}</span> }
    </div>
  </div>
}

view Mark(stir: Stir, number: Int) {
  <span
    class="mark stir-number"
    class.awakening={stir.is_awakening()}
    style.left="{across(stir.step)}%"
    style.bottom="{percent_awake(stir.unrest)}%"
    tabindex="0"
    data-tip="{time_at(stir.step)}: {stir.cause.describe()}"
  >
    "{number}"
  </span>
}

// A lane for each rhythm, which is filled in wherever that was part of the music.
pub view MusicLanes(diary: [Entry]) {
  <div class="lanes" role="img" aria-label="When each sound was part of the music">
    for source in players(diary) {
      <div class="lane {source.range.name}">
        <span>{source.label}</span>
        <svg viewBox="0 0 {steps_per_night} 1" preserveAspectRatio="none" class={source.name}>
          for passage in passages(diary, source) {
            <rect x={passage.start} width={passage.end - passage.start} height="1"/>
          }
        </svg>
      </div>
    }
  </div>
}
