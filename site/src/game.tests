import random
import test_tabs { css, open_tab, wait }
import ./playing { QuietSpeaker, begin_night, meter, neglect, played, stop_the_clock }
import ./rules/tune { Note }

with test_tabs, Speaker = QuietSpeaker {}

test "the player hears the clock on every other step, until the page is muted" {
  tab = begin_night()
  wait(900ms)
  expect played().map(notes => notes.map(note => note.source)) == [[:clock], [], [:clock], []]
  tab.click("Mute")
  wait(900ms)
  expect played().size == 4
  tab.click("Mute")
  wait(300ms)
  expect played().size == 5

  // Each step is played in the frame that it falls in, and the frames here are 50 ms apart.
  expect Speaker.play.calls.all(call => 0 <= call.args.late_ms <= 50)
}

test "each click that leads to sound switches the speaker on" {
  tab = open_tab("/")
  tab.click("Put out the light")
  expect Speaker.switch_on.calls.size == 1
  tab.click("Pause")
  tab.click("Carry on")
  expect Speaker.switch_on.calls.size == 2

  neglect(tab)
  for index, button in ["Listen to the night", "Hear it: 11:36 pm", "Play this night again"] {
    tab.click(button)
    expect Speaker.switch_on.calls.size == 3 + index
  }
}

test "she hears a muted night all the same" {
  mutes = each(false, true)
  tab = begin_night()
  if mutes { tab.click("Mute") }
  stop_the_clock(tab)
  wait(900ms)
  expect meter(tab, "How near she is to waking") == 43
  expect played().size == if mutes { 1 } else { 5 }
}

test "a pause is no silence to her, since the night stands still" {
  tab = begin_night()
  tab.click("Clock")
  wait(600ms)
  tab.press("p")
  tab.press("x")
  wait(1m)
  expect played().size == 3
  tab.click("Carry on")
  wait(900ms)
  expect played().size == 6
  expect meter(tab, "Loudness") == 6 and meter(tab, "How near she is to waking") == 0
}

test "when frames stall, the night slows down, so that its steps never sound all at once" {
  tab = begin_night()
  tab.set_frame_rate(1)

  // This ends on the twelfth frame. Each counts as a quarter of a second, so ten more steps sound.
  wait(11_850ms)
  expect played().size == 11
  expect Speaker.play.calls.all(call => 0 <= call.args.late_ms <= 250)
}

test "leaving the tab pauses the night" {
  tab = begin_night()
  tab.hide()
  wait(1m)
  tab.show()
  wait(1s)
  expect played().size == 1 and tab.is_visible("Carry on")
  tab.press("escape")
  expect not tab.is_visible("Carry on")
}

// The browser suspends this speaker's sound for about a third of the time, in half seconds.
data FitfulSpeaker {}

FitfulSpeaker is Speaker {
  fn switch_on(self) {}

  fn is_suspended(self) -> Bool {
    var rng = random.new(Clock.now().ms() / 500)
    rng.chance(0.35)
  }

  fn play(self, _notes: [Note], _late_ms: Int) {
    if @is_suspended() { panic("the player can't hear this step") }
  }
}

test "however the sound comes and goes, a night and its replay are heard to the end"
    with Speaker = FitfulSpeaker {} {
  set_time_limit(120s)

  // Each run meets a different stretch of the speaker's fits.
  wait(each(0h, 1h, 2h))
  tab = begin_night()
  tab.set_frame_rate(5)
  while tab.count(css(".verdict")) == 0 {
    if tab.count(css("dialog")) == 1 { tab.click("Carry on") }
    wait(1s)
  }

  // Left alone, she gives up at step 144.
  expect played().size == 145

  tab.click("Listen to the night")
  while tab.value("Listen from") != "144" {
    if tab.is_visible("Listen to the night") { tab.click("Listen to the night") }
    wait(1s)
  }
}

// A browser that has nothing to play through never starts its sound.
data DeadSpeaker {}

DeadSpeaker is Speaker {
  fn switch_on(self) {}
  fn is_suspended(self) -> Bool { true }
  fn play(self, _notes: [Note], _late_ms: Int) {}
}

test "if the sound never starts, the page says so and can be played muted"
    with Speaker = DeadSpeaker {} {
  tab = begin_night()
  for button in ["Carry on", "Carry on muted"] {
    wait(800ms)
    expect tab.count(css("dialog")) == 0
    wait(1s)
    expect tab.is_visible("Your browser isn’t playing the sound.")
    tab.click(button)
  }

  wait(2600ms)
  expect tab.texts(css(".time")) == ["11:05 pm"] and played().is_empty()
  tab.click("Pause")
  expect tab.texts(css("dialog p, dialog button")) == ["Carry on"]
}

test "P carries on from a pause for lost sound, and M first lets the night go on without it"
    with Speaker = DeadSpeaker {} {
  tab = begin_night()
  wait(2s)
  tab.press("p")
  expect tab.count(css("dialog")) == 0 and Speaker.switch_on.calls.size == 2

  wait(2s)
  tab.press("m")
  expect tab.is_visible("Your browser isn’t playing the sound.")
  tab.press("p")
  wait(2600ms)
  expect tab.texts(css(".time")) == ["11:05 pm"] and played().is_empty()
  tab.press("p")
  expect tab.texts(css("dialog p, dialog button")) == ["Carry on"]
}

test "no run of random clicks breaks the page" {
  set_time_limit(120s)
  tab = begin_night()
  wait(2400ms)
  tab.run_random_steps(60)
}

test "no run of random clicks breaks the page while a visitor is outside" {
  set_time_limit(120s)
  tab = begin_night(:still, :open)
  tab.set_frame_rate(5)
  wait(25s)
  expect tab.count(css(".outside")) == 1
  tab.run_random_steps(60)
}
