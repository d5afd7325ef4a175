// The page's state: which night is being played, and whether it's running.
import ./rules/house { Weather }
import ./rules/night { Move, Night }

pub type Phase = evening | playing | morning

// A hidden tab gets no frames, so a longer gap than this counts as only this long.
const longest_frame_ms = 250

pub var phase = Phase.evening
pub var tonight = Night(:still, 0)

pub fn choose(weather: Weather) {
  @tonight = Night(weather, 0)
  @phase = :evening
}

pub fn begin() {
  @tonight = Night(@tonight.house.weather, Random.below(1_000_000))
  @phase = :playing
}

pub fn make(move: Move) {
  if @phase == :playing { @tonight.make(move) }
}

task pass_time {
  run while @phase == :playing

  var last_frame = await next_frame_ms()
  while @tonight.ending() is none {
    now = await next_frame_ms()
    @tonight.advance((now - last_frame).clamp(0, longest_frame_ms))
    last_frame = now
  }

  @phase = :morning
}

fn next_frame_ms() -> Int { (await Window.next_frame()).to_int_clamped() }
