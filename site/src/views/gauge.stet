// How near Ida is to waking, and why.
import ../game
import ../picture/people { Face }
import ../rules/sleeper { Sleeper }

pub view Gauge() {
  live mood = game.tonight.sleeper.mood()
  live percent = game.tonight.sleeper.wakefulness()

  <section class="panel gauge {@mood.name}" aria-label="Ida">
    <svg viewBox="-30 -30 60 60" aria-hidden="true"><Face mood={@mood}/></svg>
    <h2 aria-live="polite">"Ida is {@mood.label}"</h2>
    <div class="track" role="meter" aria-label="How near she is to waking" aria-valuenow={@percent}>
      <div class="fill" style.width="{@percent}%"></div>
    </div>
    <p class="reason">{reason(game.tonight.sleeper)}</p>
  </section>
}

fn reason(ida: Sleeper) -> Text {
  if ida.is_awake() and ida.stirs.awakenings.last() is some(awakening) {
    return "Woken by {awakening.cause.describe()}."
  }

  if ida.mood() != :deep and ida.unrest.main_cause() is some(cause) {
    return "Troubled by {cause.describe()}."
  }

  count = ida.voices().size
  if count == 0 {
    "There’s no music to lull her."
  } else {
    "Lulled by {count.with_noun("familiar sound", "familiar sounds")}."
  }
}
