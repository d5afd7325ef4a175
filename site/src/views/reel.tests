import random { Rng }
import test_tabs { BrowserTab, css, wait }
import ../audio/speaker { Speaker }
import ../playing {
  QuietSpeaker, begin_night, begin_night_in, neglect, open_phone, played, text_of,
}

with test_tabs, Speaker = QuietSpeaker {}

// The report on a still night that was left alone, which ends at 12:23 am.
fn report_on_a_phone() -> BrowserTab {
  tab = begin_night_in(open_phone(390, 844))
  neglect(tab)
  tab
}

// How many pixels along the graph a step is.
fn x_of(tab: BrowserTab, step: Int) -> F64 {
  tab.bounding_box(css(".graph")).width * F64(step) / 672.0
}

fn graph_top(tab: BrowserTab) -> F64 { tab.bounding_box(css(".graph")).y }

// A finger comes down halfway up the graph, and passes through each of these offsets from there.
fn stroke(tab: BrowserTab, step: Int, path: [(F64, F64)]) {
  (x, y) = (x_of(tab, step), 90.0)
  tab.finger_down(css(".reel"), x, y)
  for (right, down) in path { tab.finger_move(css(".reel"), x + right, y + down) }
  tab.finger_up()
}

test "a swipe up from the graph scrolls the report, and plays nothing" {
  set_time_limit(120s)
  tab = report_on_a_phone()
  (night, top) = (played(), graph_top(tab))
  stroke(tab, 336, [(0.0, -200.0)])
  expect graph_top(tab) < top - 100.0
  wait(3s)
  expect played().size == night.size
  expect text_of(tab, ".recording button, .playhead-time") == "Listen to the night | 12:23 am"
}

test "a tap or a sideways drag chooses where to listen from, and a swipe lets the replay go on" {
  set_time_limit(120s)
  tab = report_on_a_phone()
  night = played()
  stroke(tab, 336, [(0.0, -200.0)])
  stroke(tab, 48, [])
  expect text_of(tab, ".recording button, .playhead-time") == "Stop listening | 11:30 pm"

  top = graph_top(tab)
  stroke(tab, 8, [(0.0, 100.0)])
  expect graph_top(tab) > top + 50.0
  wait(2400ms)
  expect played()[night.size..] == night[48..56]

  // The shortest of these is a few pixels.
  for from in [336, 48, 8] {
    stroke(tab, from, [(x_of(tab, 24) - x_of(tab, from), 0.0)])
    count = played().size
    wait(900ms)
    expect played()[count..] == night[24..27]
  }
}

// Scrolls by a wheel, or by one finger or two, from somewhere on the graph. A finger may wobble
// first, may go at a slant, and may turn sideways once the page is moving.
fn scroll_somehow(tab: BrowserTab, edit rng: Rng) {
  reel = css(".reel")
  (x, y) = (F64(rng.between(0, 200)), F64(rng.between(70, 150)))
  down = F64(rng.between(50, 120)) * (if graph_top(tab) < 300.0 { 1.0 } else { -1.0 })
  if rng.chance(0.15) { return tab.scroll_by(reel, 0.0, -down) }

  fingers = if rng.chance(0.25) { 2 } else { 1 }
  slant = down * F64(rng.between(-7, 7)) / 10.0
  for finger in 1..=fingers { tab.finger_down(reel, x + 30.0 * F64(finger - 1), y, finger) }
  tab.finger_move(reel, x + F64(rng.between(-10, 10)), y)
  if rng.chance(0.5) { wait(300ms) }
  for finger in 1..=fingers {
    tab.finger_move(reel, x + 30.0 * F64(finger - 1) + slant, y + down, finger)
  }

  if fingers == 1 and rng.chance(0.3) { tab.finger_move(reel, x - 100.0, y) }
  for finger in 1..=fingers { tab.finger_up(finger) }
}

// A night takes seconds to play, so the scrolls are drawn from one seed.
test "scrolling never starts, moves or stops the replay" {
  set_time_limit(240s)
  var rng = random.new(1)
  tab = report_on_a_phone()
  night = played()
  for is_listening in [false, true] {
    if is_listening { tab.tap("Listen to the night") }
    for _ in 0..16 {
      scroll_somehow(tab, edit rng)
      wait(300ms)
      replay = copy played()[night.size..]
      expect replay.is_empty() != is_listening and replay == night[..replay.size]
      expect tab.is_visible("Stop listening") == is_listening
      expect tab.value("Listen from")
        == "{(if is_listening { replay.size } else { night.size }) - 1}"
    }
  }
}

test "the mouse chooses as it's pressed and dragged, and the keys go on from there" {
  set_time_limit(120s)
  tab = begin_night()
  neglect(tab)
  night = played()
  reel = css(".reel")

  // The lower part of the graph is off the screen, and stays there.
  tab.resize(1280, 560)
  tab.point_at(reel, x_of(tab, 48), 90.0)
  top = graph_top(tab)
  expect top + tab.bounding_box(reel).height > 560.0
  expect tab.is_visible("Listen to the night")
  tab.pointer_down()
  expect tab.value("Listen from") == "48" and graph_top(tab) == top
  tab.point_at(reel, -40.0, -40.0)
  expect tab.value("Listen from") == "0"
  tab.point_at(reel, x_of(tab, 24), 90.0)
  wait(600ms)
  tab.pointer_up()
  tab.point_at(reel, x_of(tab, 100), 90.0)
  wait(600ms)
  expect played()[night.size..] == night[24..28]

  tab.press("left")
  expect tab.value("Listen from") == "26"
}

test "Home and End play from either end of the night, and a right click chooses nothing" {
  set_time_limit(120s)
  tab = begin_night()
  neglect(tab)
  night = played()
  controls = ".recording button, .playhead-time"

  tab.press_in("Listen from", "home")
  expect text_of(tab, controls) == "Stop listening | 11:00 pm"
  wait(600ms)
  expect played()[night.size..] == night[..2]

  tab.press("end")
  wait(600ms)
  expect played()[night.size + 2..] == night[night.size - 1..]
  expect tab.value("Listen from") == "{night.size - 1}" and tab.is_visible("Listen to the night")

  tab.click("Listen to the night")
  expect text_of(tab, controls) == "Stop listening | 11:00 pm"
  wait(600ms)
  tab.click("Stop listening")
  tab.point_at(css(".reel"), x_of(tab, 48), 90.0)
  tab.right_click(css(".reel"))
  wait(1s)
  expect played()[night.size + 3..] == night[..2]
  expect tab.value("Listen from") == "1" and tab.is_visible("Listen to the night")
}
