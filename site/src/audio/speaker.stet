// The page's one way to make a sound. It's a port so that tests can listen in.
import browser
import ../rules/tune { Note }
import ./synth { Synth }

// Notes are scheduled this far ahead, so that they keep time even though frames don't.
const lead_ms = 60

pub port Speaker {
  // A browser allows sound only if this is called for a click or a key press.
  switch_on()

  // Whether the browser is holding the sound back, or hasn't yet started it.
  is_suspended() -> Bool

  // Plays one step's notes. `late_ms` is how long ago that step began. Don't call this while the
  // sound is suspended, since the browser would save the notes up and play them all at once later.
  play(notes: [Note], late_ms: Int)
}

pub data BrowserSpeaker {}

var audio: (AudioContext, Synth)? = none

fn start_audio() {
  if @audio is none and window.supports("AudioContext") {
    context = AudioContext()
    @audio = (context, Synth(context))
  }

  resume_audio()
}

// A phone suspends the sound when it's locked, or takes a call.
action resume_audio() {
  restart if running

  (context, _) = @audio else return
  await context.resume()
}

fn is_audio_suspended() -> Bool { @audio is some((context, _)) and context.state != :running }

fn schedule(notes: [Note], late_ms: Int) {
  claim before Synth.play_step(_, played, _) { played == notes }

  (context, synth) = @audio else return
  start = context.current_time + F64(max(0, lead_ms - late_ms)) / 1000.0
  synth.play_step(notes, start)
}

pub BrowserSpeaker is Speaker {
  fn switch_on(self) { start_audio() }
  fn is_suspended(self) -> Bool { is_audio_suspended() }
  fn play(self, notes: [Note], late_ms: Int) { schedule(notes, late_ms) }
}
