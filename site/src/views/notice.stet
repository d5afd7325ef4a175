// The warning of a visit. It's there all night, so that the controls below it stay put, and so that
// a screen reader hears it change.
import ../game
import ../rules/sounds { time_at }

pub view Notice() {
  live visit = game.tonight.announced_visit()

  <div class="notice" role="status">
    if @visit is some(visit) {
      visitor = visit.visitor
      arrival = if visit.is_under_way(game.tonight.step()) { "came at" } else { "due at" }
      <p class={visitor.range.name}>
        "{visitor.label} {arrival} {time_at(visit.start)}. Cover it with {visitor.covering_hum().noun()}."
      </p>
    } else {
      <p class="quiet">"Nobody is outside."</p>
    }
  </div>
}
