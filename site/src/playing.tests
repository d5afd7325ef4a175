// Steps that the page tests share.
import test_tabs { BrowserTab, css, open_blank_tab, open_tab, wait }
import ./audio/speaker { Speaker }
import ./rules/house { Weather }
import ./rules/outdoors { Windows }
import ./rules/sounds { Source }
import ./rules/tune { Note }
import ./views/evening { title }

pub data QuietSpeaker {}

pub QuietSpeaker is Speaker {
  fn switch_on(self) {}
  fn is_suspended(self) -> Bool { false }
  fn play(self, _notes: [Note], _late_ms: Int) {}
}

// The notes of each step that has been played.
pub fn played() -> List<List<Note>> { Speaker.play.calls.map(call => call.args.notes) }

// How loud this source was in each step that has been played.
pub fn loudness_of(source: Source) -> List<Int> {
  played().map(notes => Int(notes.first_where(note => note.source == source)?.loudness else 0))
}

// Returns a tab that's a tenth of a second into a night. From there, a wait of whole steps keeps
// clear of their edges, and a wait of whole pulses is in time for a nudge.
pub fn begin_night(weather: Weather = :still, windows: Windows = :shut) -> BrowserTab {
  begin_night_in(open_tab("/"), weather, windows)
}

pub fn begin_night_in(
  tab: BrowserTab,
  weather: Weather = :still,
  windows: Windows = :shut,
) -> BrowserTab {
  tab.set_frame_rate(20)
  tab.click(title(weather))
  if windows == :open { tab.click("Open the windows") }
  tab.click("Put out the light")
  wait(150ms)
  tab
}

// A page's random numbers are the same on every run, but differ from one of a test's tabs to the
// next. So this is how a test gets another night.
pub fn skip_tabs(count: Size) {
  for _ in 0..count { open_tab("/").close() }
}

pub fn begin_with_the_owl_first() -> BrowserTab {
  skip_tabs(1)
  begin_night(:still, :open)
}

pub fn open_phone(width: Int, height: Int) -> BrowserTab {
  tab = open_blank_tab()
  tab.add_touch_screen()
  tab.resize(width, height)
  tab.visit("/")
  tab
}

pub fn text_of(tab: BrowserTab, selector: Str) -> Text { tab.texts(css(selector)).join(" | ") }

pub fn meter(tab: BrowserTab, label: Str) -> Int {
  tab.attribute(css("[role=meter][aria-label='{label}']"), "aria-valuenow")?.to_int()
    else panic("there's no such meter")
}

// The steps at a rectangle's two edges, on a chart that has one unit for each step.
pub data Edges { left: Int, right: Int }

// The selector has to match a row of rectangles, with no others before them in their parent.
pub fn rectangles(tab: BrowserTab, selector: Str) -> List<Edges> {
  List.filled_by(tab.count(css(selector)), index => {
    rectangle = css("{selector}:nth-of-type({index + 1})")
    left = tab.attribute(rectangle, "x")?.to_int() else panic("a rectangle has no place")
    width = tab.attribute(rectangle, "width")?.to_int() else panic("a rectangle has no width")
    Edges { left, right: left + width }
  })
}

pub fn steps(first: Int, count: Size) -> List<Int> { List.filled_by(count, index => first + index) }

// The ghost starts one step's walk from the clock.
pub fn stop_the_clock(tab: BrowserTab) {
  tab.click("Clock")
  wait(300ms)
  tab.click("Stop")
}

// Leaves the house to itself until the report shows.
pub fn neglect(tab: BrowserTab) {
  tab.set_frame_rate(5)
  while tab.count(css(".verdict")) == 0 { wait(5s) }
  tab.set_frame_rate(20)
}

// Does what the page says to do, once on each pulse. A hum that's no longer needed is lowered by
// hand, unless it's to be left on.
pub fn tend(tab: BrowserTab, pulses: Int, leaves_hums_on: Bool = false) {
  tab.set_frame_rate(5)
  for _ in 0..pulses {
    if next_click(tab, leaves_hums_on) is some(selector) { tab.click(css(selector)) }
    wait(1200ms)
  }
}

fn next_click(tab: BrowserTab, leaves_hums_on: Bool) -> Text? {
  if text_of(tab, ".main-move").starts_with("Hurry") { return none }
  match text_of(tab, ".condition") {
    "no longer needed" if leaves_hums_on => {}
    "getting louder" | "no longer needed" => return ".dial button:first-child"
    "needed" => return ".notches + button"
    else => {}
  }

  for selector in [".main-move", ".elsewhere button"] {
    label = text_of(tab, selector)
    is_for_a_hum = label == "Let it fade" or label.ends_with("no longer needed")
    if tab.count(css(selector)) == 1 and not (leaves_hums_on and is_for_a_hum) { return selector }
  }

  none
}
