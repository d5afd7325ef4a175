// How the page fits a phone's screen.
import test_tabs { BoundingBox, BrowserTab, css, open_tab, wait }
import ./audio/speaker { Speaker }
import ./playing { QuietSpeaker, begin_night, begin_night_in, neglect, open_phone, tend, text_of }

with test_tabs, Speaker = QuietSpeaker {}

// The matches that aren't wholly on a screen of this size.
fn out_of_view(tab: BrowserTab, selector: Str, width: Int, height: Int) -> List<BoundingBox> {
  tab.bounding_boxes(css(selector)).filter(
    box => min(box.x, box.y) < 0.0
      or box.x + box.width > F64(width)
      or box.y + box.height > F64(height)
  )
}

test "on a phone, the night opens with the house and its controls in view" {
  set_time_limit(120s)
  tab = open_tab("/")
  tab.resize(360, 700)
  tab.click("Put out the light")
  wait(1s)
  expect tab.bounding_box(css("h1")).y >= 0.0
  controls = tab.bounding_box(css(".tending"))
  expect controls.y + controls.height <= 700.0
  expect not tab.overflows_horizontally(css("html"))
}

test "on a phone, the controls are in view, and the longest notice doesn't push them down" {
  set_time_limit(120s)
  tab = begin_night(:still, :open)
  tab.resize(360, 700)
  (controls, strip) = (tab.bounding_box(css(".tending")), tab.bounding_box(css(".notice")))
  expect controls.y + controls.height <= 700.0

  tab.set_frame_rate(4)
  wait(43_500ms)
  expect text_of(tab, ".notice[role=status]")
    == "Train came at 12:30 am. Cover it with the furnace."
  expect tab.bounding_box(css(".notice")) == strip
  expect not tab.overflows_horizontally(css("html"))
}

test "on its side, a phone shows the house and its controls together, and it can be turned upright" {
  set_time_limit(120s)
  (width, height) = each((844, 390), (667, 375))
  tab = begin_night_in(open_phone(width, height), :still, :open)
  wait(2400ms)
  tab.tap("Go to the radiator: it’s getting louder")
  wait(2400ms)
  for part in [".stage", ".notice", ".track", ".dial", ".nudge", ".elsewhere"] {
    expect out_of_view(tab, part, width, height) == []
  }

  tab.tap("Furnace")
  wait(4800ms)
  expect text_of(tab, ".time, .tending h2") == "11:20 pm | Furnace" and tab.is_enabled("Louder")

  tab.resize(height, width)
  wait(2400ms)
  expect text_of(tab, ".time, .tending h2") == "11:25 pm | Furnace" and tab.is_enabled("Louder")
  expect out_of_view(tab, ".stage, .dial", height, width) == []
}

const sideways_screens: List<(Int, Int)> = [
  (568, 320), (640, 340), (667, 331), (667, 375), (740, 360), (844, 340), (844, 390), (956, 440),
]

// The lower screens are what's left below a browser's own bars.
test "on its side, any phone has all that's needed to play in view, whatever the night brings" {
  set_time_limit(240s)
  tab = begin_night_in(open_phone(844, 390), :frost, :open)
  needed = "#top-bar > *, .stage, .notice, .gauge, .tending, .tending button"

  // That's until the first visitor has come and gone.
  for pulse in 0..60 {
    (width, height) = sideways_screens[pulse % sideways_screens.size]
    tab.resize(width, height)
    expect out_of_view(tab, needed, width, height) == []

    // None is squeezed or covered to make room.
    parts = tab.bounding_boxes(css(".stage, #top-bar, .notice, .gauge, .tending"))
    for index, part in parts {
      expect part.width >= 0.4 * F64(width)
        and not parts[..index].any(other => other.overlaps(part))
    }

    tend(tab, 1)
  }
}

test "on its side, the smallest phone keeps the game in view through a visit, and drops the title" {
  set_time_limit(240s)
  tab = begin_night_in(open_phone(568, 320), :frost, :open)
  needed = ".stage, .notice, .track, .dial, .main-move, .elsewhere, #top-bar > *"
  var has_had_a_visit = false
  for _ in 0..60 {
    expect out_of_view(tab, needed, 568, 320) == []
    expect tab.is_visible(css(".time")) and tab.is_visible(css(".eyes"))
    expect tab.is_visible("Pause") and tab.is_visible("Mute") and not tab.is_visible(css("h1"))
    if text_of(tab, ".notice").contains("came at") { has_had_a_visit = true }
    tend(tab, 1)
  }

  expect has_had_a_visit and text_of(tab, ".notice") == "Nobody is outside."
  tab.resize(844, 390)
  expect tab.is_visible(css("h1"))
}

test "on the narrowest phones, the clock's notches can be seen, and every button is on the screen" {
  set_time_limit(120s)
  tab = begin_night_in(if each(true, false) { open_phone(320, 700) } else { open_tab("/") })
  tab.click("Clock")
  wait(300ms)
  for width in [320, 344, 360] {
    tab.resize(width, 700)
    notches = tab.bounding_boxes(css(".notch"))
    expect notches.size == 7 and tab.count(css(".notch.lit")) == 6
    expect (try notches.map(notch => notch.width).min()) >= 6.0
    expect out_of_view(tab, ".dial button, #top-bar button", width, 700) == []
    expect not tab.overflows_horizontally(css("html"))
  }
}

fn check_width(tab: BrowserTab, width: Int, height: Int) {
  tab.resize(width, height)
  boxes = tab.bounding_boxes(css("main :not(svg *, .vigil, .column)"))
  expect boxes.filter(box => box.x < 0.0 or box.x + box.width > F64(width)) == []
  for holder in ["html", "#top-bar", ".panel", ".panel > :is(header, .dial, .outcome)"] {
    if tab.count(css(holder)) > 0 { expect not tab.overflows_horizontally(css(holder)) }
  }

  if tab.count(css(".notch")) > 0 {
    expect tab.bounding_boxes(css(".notch")).filter(notch => notch.width < 6.0) == []
  }
}

test "from 320 pixels up, no notch is too thin to see and nothing sticks out, on any screen" {
  set_time_limit(240s)
  upright: List<(Int, Int)> = [320, 344, 360, 375, 390, 430].map(width => (width, 700))
  screens = upright + sideways_screens
  tab = open_phone(320, 700)
  for (width, height) in screens { check_width(tab, width, height) }

  // Every other pulse is on the narrowest screen.
  _ = begin_night_in(tab, :frost, :open)
  for pulse in 0..60 {
    (width, height) = screens[if pulse % 2 == 0 { 0 } else { pulse / 2 % screens.size }]
    check_width(tab, width, height)
    tend(tab, 1)
  }

  tab.tap("Pause")
  for (width, height) in screens { check_width(tab, width, height) }
  tab.tap("Carry on")
  neglect(tab)
  for (width, height) in screens { check_width(tab, width, height) }
}
