import test_tabs { BrowserTab, css, wait }
import ../audio/speaker { Speaker }
import ../playing { QuietSpeaker, begin_night_in, neglect, open_phone, played, text_of }

with test_tabs, Speaker = QuietSpeaker {}

// The report on a still night that was left alone, which ends at 12:23 am.
fn report_on_a_phone() -> BrowserTab {
  tab = begin_night_in(open_phone(390, 844))
  neglect(tab)
  tab
}

// How many pixels along the graph a step is.
fn x_of(tab: BrowserTab, step: Int) -> F64 {
  tab.bounding_box(css(".graph")).width * F64(step) / 672.0
}

fn graph_top(tab: BrowserTab) -> F64 { tab.bounding_box(css(".graph")).y }

// A finger comes down halfway up the graph, and passes through each of these offsets from there.
fn stroke(tab: BrowserTab, step: Int, path: [(F64, F64)]) {
  (x, y) = (x_of(tab, step), 90.0)
  tab.finger_down(css(".reel"), x, y)
  for (right, down) in path { tab.finger_move(css(".reel"), x + right, y + down) }
  tab.finger_up()
}

test "a swipe up from the graph scrolls the report, and plays nothing" {
  set_time_limit(120s)
  tab = report_on_a_phone()
  (night, top) = (played(), graph_top(tab))
  stroke(tab, 336, [(0.0, -200.0)])
  expect graph_top(tab) < top - 100.0
  wait(3s)
  expect played().size == night.size
  expect text_of(tab, ".recording button, .playhead-time") == "Listen to the night | 12:23 am"
}

test "a tap or a sideways drag chooses where to listen from, and a swipe lets the replay go on" {
  set_time_limit(120s)
  tab = report_on_a_phone()
  night = played()
  stroke(tab, 336, [(0.0, -200.0)])
  stroke(tab, 48, [])
  expect text_of(tab, ".recording button, .playhead-time") == "Stop listening | 11:30 pm"

  top = graph_top(tab)
  stroke(tab, 8, [(0.0, 100.0)])
  expect graph_top(tab) > top + 50.0
  wait(2400ms)
  expect played()[night.size..] == night[48..56]

  // The shortest of these is a few pixels.
  for from in [336, 48, 8] {
    stroke(tab, from, [(x_of(tab, 24) - x_of(tab, from), 0.0)])
    count = played().size
    wait(900ms)
    expect played()[count..] == night[24..27]
  }
}
