// The night as a graph of how near Ida was to waking, with a numbered mark for each time she woke
// or nearly did.
import ../rules/mark_rows { rows_for }
import ../rules/night { Night, steps_per_night }
import ../rules/report { passages, players, stretches_awake, visits_begun }
import ../rules/sleeper { Entry }
import ../rules/sounds { time_at }
import ../rules/stirs { Stir, percent_awake, stirring_unrest }

const hours = ["11", "12", "1", "2", "3", "4", "5", "6"]

// How many steps wide a mark can be, on the smallest phone's graph and on one of 32rem or more. The
// style sheet picks between the two.
const narrow_mark_steps = 72
const wide_mark_steps = 25

// How far across the graph a step is, as a percentage.
pub fn across(step: Int) -> F64 { 100.0 * F64(step) / F64(steps_per_night) }

pub view UnrestGraph(night: Night) {
  live ida = night.sleeper
  live points = List
    .filled_by(@ida.diary.size, step => "{step},{100 - @ida.diary[step].wakefulness()}")
    .join(" ")
  live stirs = @ida.stirs.in_order()
  live narrow_rows = rows_for(@stirs, narrow_mark_steps)
  live wide_rows = rows_for(@stirs, wide_mark_steps)

  <div class="frame">
    <div
      class="graph"
      style.--narrow-row={@narrow_rows.max() else 0}
      style.--wide-row={@wide_rows.max() else 0}
    >
      <div class="level waking"><span>"awake"</span></div>
      <div class="level" style.bottom="{percent_awake(stirring_unrest)}%">
        <span>"almost awake"</span>
      </div>
      <div class="level"><span>"sound asleep"</span></div>
      <svg
        viewBox="0 0 {steps_per_night} 100"
        preserveAspectRatio="none"
        role="img"
        aria-label="A graph of how near she came to waking"
      >
        <g>
          for visit in visits_begun(night) {
            <rect
              class="visit {visit.visitor.range.name}"
              x={visit.start}
              width={min(visit.end(), night.step()) - visit.start}
              height="100"
            />
          }
        </g>
        <polygon points="0,100 {@points} {night.step()},100"/>
        // Like the line, a band ends at the last step that she was awake.
        for stretch in stretches_awake(@ida.diary) {
          <rect
            class="lying-awake"
            x={stretch.start}
            width={stretch.end - 1 - stretch.start}
            height="100"
          />
        }
        <polyline points={@points}/>
      </svg>
      for visit in visits_begun(night) {
        <span class="visit-name {visit.visitor.range.name}" style.left="{across(visit.start)}%">
          {visit.visitor.label}
        </span>
      }
      for index, stir in @stirs key index {
        <Mark
          stir={stir}
          number={index + 1}
          narrow_row={@narrow_rows[index]}
          wide_row={@wide_rows[index]}
        />
      }
      <div class="hours" aria-hidden="true">
        for hour in hours { <span>{hour}</span> }
      </div>
    </div>
  </div>
}

// A mark that's been lifted into a row has a stem down to its peak.
view Mark(stir: Stir, number: Int, narrow_row: Size, wide_row: Size) {
  <span
    class="peak"
    class.lifted-if-narrow={narrow_row > 0}
    class.lifted-if-wide={wide_row > 0}
    style.--narrow-row={narrow_row}
    style.--wide-row={wide_row}
  >
    <span
      class="stem"
      style.left="{across(stir.step)}%"
      style.bottom="{percent_awake(stir.unrest)}%"
    ></span>
    <span
      class="mark stir-number"
      class.awakening={stir.is_awakening()}
      style.left="{across(stir.step)}%"
      style.bottom="{percent_awake(stir.unrest)}%"
      tabindex="0"
      data-tip="{time_at(stir.step)}: {stir.cause.describe()}"
    >
      "{number}"
    </span>
  </span>
}

// A lane for each rhythm, which is filled in wherever that was part of the music.
pub view MusicLanes(diary: [Entry]) {
  <div class="lanes" role="img" aria-label="When each sound was part of the music">
    for source in players(diary) {
      <div class="lane {source.range.name}">
        <span>{source.label}</span>
        <svg viewBox="0 0 {steps_per_night} 1" preserveAspectRatio="none" class={source.name}>
          for passage in passages(diary, source) {
            <rect x={passage.start} width={passage.end - passage.start} height="1"/>
          }
        </svg>
      </div>
    }
  </div>
}
