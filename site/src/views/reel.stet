// The playhead on the morning's graph, and the choice of where to listen from.
import browser
import ../game
import ../rules/night { steps_per_night }
import ../rules/sounds { time_at }
import ./graph { across }

// A browser has decided whether to scroll by the time that a finger has gone this many pixels.
const sure_drag_pixels = 20.0

// If it's lifted sooner, it was a drag if it had gone this many, and otherwise it may be a tap.
const short_drag_pixels = 8.0

// A finger or a mouse that's down: where it landed in the window, and the last step that it chose.
data Press { id: Int, x: F64, y: F64, step: Int? = none }

// A browser's own slider moves as soon as a finger lands on it, even one that has come to scroll.
// So the slider here is only for the keys and for screen readers.
pub view Reel() {
  var press: Press? = none

  // A touch that stops the page from gliding looks like a tap, but no click follows it.
  var tapped_step: Int? = none

  fn land(event: PointerEvent) {
    @tapped_step = none

    // Two fingers have come to zoom or to scroll.
    if @press is not none or event.button != 0 { return let_go() }
    @press = Press { id: event.id, x: event.client_x, y: event.client_y }
    if not (event.touch or event.pen) { choose(step_under(event)) }
  }

  fn follow(event: PointerEvent, least_pixels: F64) {
    held = @press else return
    if held.id != event.id { return }
    (right, down) = ((event.client_x - held.x).abs(), (event.client_y - held.y).abs())
    if held.step is not none or (right >= least_pixels and right > down) {
      choose(step_under(event))
    }
  }

  fn lift(event: PointerEvent) {
    follow(event, short_drag_pixels)
    if @press is some(held) and held.step is none { @tapped_step = step_under(event) }
    let_go()
  }

  fn let_go() { @press = none }

  fn choose(step: Int) {
    if edit @press is some(held) and held.step != step {
      held.step = step
      game.listen_from(step)
    }
  }

  <div
    class="reel"
    on.pointerdown={land(event)}
    on.pointermove={follow(event, sure_drag_pixels)}
    on.pointerup={lift(event)}
    on.pointercancel={let_go()}
    on.contextmenu={let_go()}
    on.mousedown.prevent={focus_slider()}
    on.click={if @tapped_step.take() is some(step) { game.listen_from(step) }}
  >
    <input
      id="listen-from"
      type="range"
      aria-label="Listen from"
      aria-valuetext={time_at(game.playhead)}
      min="0"
      max={steps_per_night}
      value={game.playhead}
      on.input={game.listen_from(value)}
    />
    <div class="playhead" style.left="{across(game.playhead)}%"></div>
  </div>
}

fn step_under(event: PointerEvent) -> Int {
  (F64(steps_per_night) * event.x / event.width).round().to_int_clamped(0, steps_per_night)
}

// The keys go on from where the mouse chose. Window.focus would scroll the graph from under it.
fn focus_slider() {
  slider = document.get_element_by_id("listen-from") else panic("the reel has a slider")
  slider.focus(focus_visible: false, prevent_scroll: true)
}
