// The page's state: which night is being played, and whether it's running.
import ./audio/speaker { Speaker }
import ./rules/sounds { step_ms }
import ./rules/tune { notes_for }
import ./rules/house { Weather }
import ./rules/night { Move, Night }

pub type Phase = evening | playing | morning

// A hidden tab gets no frames, so a longer gap than this counts as only this long.
const longest_frame_ms = 250

pub var phase = Phase.evening
pub var tonight = Night(:still, 0)

pub var is_muted = false

pub fn toggle_mute() { @is_muted = not @is_muted }

pub fn choose(weather: Weather) {
  @tonight = Night(weather, 0)
  @phase = :evening
}

pub fn begin() {
  Speaker.switch_on()
  @tonight = Night(@tonight.house.weather, Random.below(1_000_000))
  @phase = :playing
}

pub fn make(move: Move) {
  if @phase == :playing { @tonight.make(move) }
}

task pass_time {
  run while @phase == :playing

  var last_frame = await next_frame_ms()
  while @tonight.ending() is none {
    now = await next_frame_ms()
    first_new_step = @tonight.sleeper.diary.size
    @tonight.advance((now - last_frame).clamp(0, longest_frame_ms))
    for step in first_new_step..@tonight.sleeper.diary.size { sound(step, @tonight.elapsed_ms) }
    last_frame = now
  }

  @phase = :morning
}

// The player is played the sleeper's own record of the step, so the two can't disagree.
fn sound(step: Size, now_ms: Int) {
  if @is_muted { return }
  Speaker.play(notes_for(@tonight.sleeper.diary[step].beat, step), now_ms - step * step_ms)
}

fn next_frame_ms() -> Int { (await Window.next_frame()).to_int_clamped() }
