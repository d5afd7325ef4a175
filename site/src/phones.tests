// How the page fits a phone's screen.
import test_tabs { BoundingBox, BrowserTab, css, wait }
import ./audio/speaker { Speaker }
import ./playing { QuietSpeaker, begin_night_in, open_phone, text_of }

with test_tabs, Speaker = QuietSpeaker {}

// The matches that aren't wholly on a screen of this size.
fn out_of_view(tab: BrowserTab, selector: Str, width: Int, height: Int) -> List<BoundingBox> {
  tab.bounding_boxes(css(selector)).filter(
    box => min(box.x, box.y) < 0.0
      or box.x + box.width > F64(width)
      or box.y + box.height > F64(height)
  )
}

test "on its side, a phone shows the house and its controls together, and it can be turned upright" {
  set_time_limit(120s)
  (width, height) = each((844, 390), (667, 375))
  tab = begin_night_in(open_phone(width, height), :still, :open)
  wait(2400ms)
  tab.tap("Go to the radiator: it’s getting louder")
  wait(2400ms)
  for part in [".stage", ".notice", ".track", ".dial", ".nudge", ".elsewhere"] {
    expect out_of_view(tab, part, width, height) == []
  }

  tab.tap("Furnace")
  wait(4800ms)
  expect text_of(tab, ".time, .tending h2") == "11:20 pm | Furnace" and tab.is_enabled("Louder")

  tab.resize(height, width)
  wait(2400ms)
  expect text_of(tab, ".time, .tending h2") == "11:25 pm | Furnace" and tab.is_enabled("Louder")
  expect out_of_view(tab, ".stage, .dial", height, width) == []
}
