// Measures time in the frames that are drawn.

// A hidden tab gets no frames, so a longer gap than this counts as only this long.
const longest_frame_ms = 250

pub type FrameTimer { last_frame: Int }

pub fn start_timer() -> FrameTimer { FrameTimer { last_frame: await frame_time() } }

// Waits for a frame, and returns the milliseconds since the one before.
pub fn FrameTimer.next_frame(edit self) -> Int {
  now = await frame_time()
  (now - replace(edit @last_frame, now)).clamp(0, longest_frame_ms)
}

fn frame_time() -> Int { (await Window.next_frame()).to_int_clamped() }
