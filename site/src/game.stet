// The page's state: which night is being played, and whether it's running.
import ./audio/speaker { Speaker }
import ./frame_timer { FrameTimer, start_timer }
import ./records
import ./rules/house { Weather }
import ./rules/night { Move, Night }
import ./rules/outdoors { Windows }
import ./rules/report { stars }
import ./rules/sleeper { Entry }
import ./rules/sounds { step_ms }
import ./rules/tune { notes_for }

pub type Phase = evening | playing | paused | morning

// A replay waits this long before its first note, so that dragging across the graph is silent.
const seek_delay_ms = 150

// Sound that's still suspended after this long won't start by itself, and needs a click.
const longest_start_up_ms = 1000

pub var phase = Phase.evening
pub var tonight = Night(:still, 0)

pub live windows = @tonight.outdoors.windows

pub var is_muted = false

// Whether the pause is one that the browser forced, by suspending the sound.
pub var has_lost_sound = false

// The step that the morning's replay has got to.
pub var playhead = 0
pub live is_listening = replay.running

pub live diary_to_playhead: List<Entry> =
  @tonight.sleeper.diary[..min(@playhead + 1, @tonight.sleeper.diary.size)]

pub fn toggle_mute() { @is_muted = not @is_muted }

pub fn choose(weather: Weather) {
  replay.stop()
  @tonight = Night(weather, 0, @windows)
  @phase = :evening
}

pub fn set_windows(choice: Windows) {
  if @phase == :evening { @tonight = Night(@tonight.house.weather, 0, choice) }
}

pub fn begin() {
  // A browser starts or resumes sound only for a click or a key, so each one that leads to sound
  // asks.
  claim Speaker.switch_on called

  replay.stop()
  Speaker.switch_on()
  @tonight = Night(@tonight.house.weather, Random.below(1_000_000), @windows)
  @phase = :playing
}

pub fn make(move: Move) {
  if @phase == :playing { @tonight.make(move) }
}

pub fn pause() {
  if @phase == :playing { @phase = :paused }
}

fn pause_for_sound() {
  @has_lost_sound = true
  pause()
}

pub fn resume() {
  claim Speaker.switch_on called

  Speaker.switch_on()
  @has_lost_sound = false
  if @phase == :paused { @phase = :playing }
}

pub fn resume_muted() {
  @is_muted = true
  resume()
}

task pause_when_hidden {
  loop {
    await Window.wait_for(["visibilitychange"])
    if not Window.is_visible() { pause() }
  }
}

task pass_time {
  run while @phase == :playing

  var timer = await start_timer()
  while @tonight.ending() is none {
    frame_ms = await next_audible_frame(edit timer) else return pause_for_sound()
    first_new_step = @tonight.sleeper.diary.size
    @tonight.advance(frame_ms)
    for step in first_new_step..@tonight.sleeper.diary.size { sound(step, @tonight.elapsed_ms) }
  }

  records.add(@tonight.house.weather, @windows, stars(@tonight).size)

  // The wait lets the last sound ring out, and keeps a late click from landing on the report.
  await sleep(2s)
  @playhead = @tonight.step()
  @phase = :morning
}

pub fn listen_from(step: Int) {
  claim Speaker.switch_on called

  Speaker.switch_on()
  replay(step.clamp(0, @tonight.step()))
}

pub fn toggle_listening() {
  if @is_listening {
    replay.stop()
  } else {
    listen_from(if @playhead == @tonight.step() { 0 } else { @playhead })
  }
}

action replay(first_step: Int) {
  restart if running

  @playhead = first_step
  var timer = await start_timer(), position_ms = first_step * step_ms - seek_delay_ms
  for step in first_step..=@tonight.step() {
    while position_ms < step * step_ms {
      position_ms += (await next_audible_frame(edit timer) else return)
    }

    @playhead = step
    sound(step, position_ms)
  }
}

// Time stands still while the browser holds the sound back, unless the player has muted it anyway.
// This returns the length of the next frame that counts, or none if the sound doesn't come back.
fn next_audible_frame(edit timer: FrameTimer) -> Int? {
  var waited_ms = 0
  while waited_ms < longest_start_up_ms {
    frame_ms = await timer.next_frame()
    if @is_muted or not Speaker.is_suspended() { return frame_ms }
    waited_ms += frame_ms
  }

  none
}

// The player is played the sleeper's own record of the step, so the two can't disagree.
fn sound(step: Size, now_ms: Int) {
  claim Speaker.play.calls.size == if old @is_muted { 0 } else { 1 }
  claim before Speaker.play(notes, _) {
    notes == notes_for((old @tonight).sleeper.diary[step].beat, step)
  }

  if @is_muted { return }
  Speaker.play(notes_for(@tonight.sleeper.diary[step].beat, step), now_ms - step * step_ms)
}
