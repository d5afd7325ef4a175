import test_tabs { BrowserTab, css, open_tab, wait }
import ./audio/speaker { Speaker }
import ./playing { QuietSpeaker, neglect, text_of }
import ./rules/good_ghost { next_move }
import ./rules/night { Night }

with test_tabs, Speaker = QuietSpeaker {}

test "a bad night doesn't take away the stars of a better one" {
  tab = open_tab("/")
  tab.store(:local, "records", `{"stars":{"gale":2}}`)
  tab.click("The gale")
  tab.click("Put out the light")
  neglect(tab)
  expect text_of(tab, ".verdict hgroup p") == "The gale"
  tab.reload()
  expect tab.count(css("[aria-label='The gale'] .earned")) == 2 and tab.count(css(".earned")) == 2
}

test "records that can't be read count as none" {
  tab = open_tab("/")
  tab.store(:local, "records", "nonsense")
  tab.reload()
  expect tab.count(css(".best")) == 3 and tab.count(css(".earned")) == 0
}

// A page's random numbers are the same on every run, and this is the seed of a test's first night.
const first_seed = 359_800

// Makes the good ghost's moves on the page, by keeping a copy of the night in step with it.
fn follow_advice_on(tab: BrowserTab, take night: Night) {
  tab.set_frame_rate(20)
  tab.click("Put out the light")
  wait(150ms)
  night.advance(100)
  tab.set_frame_rate(5)
  while night.ending() is none {
    if next_move(night, is_bold: true) is some(move) {
      night.make(move)
      match move {
        :go_to(source) => tab.click(source.label)
        :softer => tab.press("down")
        :louder => tab.press("up")
        else => tab.press("space")
      }
    }

    wait(400ms)
    night.advance(400)
  }

  wait(3s)
}

test "stars with the windows open are kept apart, and a weather's name alone means shut" {
  set_time_limit(120s)
  tab = open_tab("/")
  tab.store(:local, "records", `{"stars":{"frost":2}}`)
  expect tab.count(css("[aria-label='First frost'] .earned")) == 2
  tab.click("Open the windows")
  expect tab.count(css(".earned")) == 0
  expect tab.attribute("First frost", "aria-description")
    == "The cold gets into the pipes. Your best with the windows open is 0 of 3 stars."

  tab.click("First frost")
  follow_advice_on(tab, Night(:frost, first_seed, :open))
  expect tab.count(css(".earned")) == 3

  tab.reload()
  expect not tab.is_checked("Open the windows")
  expect tab.count(css("[aria-label='First frost'] .earned")) == 2
    and tab.count(css(".earned")) == 2
  tab.click("Open the windows")
  expect tab.count(css("[aria-label='First frost'] .earned")) == 3
    and tab.count(css(".earned")) == 3
}
