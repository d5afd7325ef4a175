// Steps that the page tests share.
import test_tabs { BrowserTab, css, open_tab, wait }
import ./audio/speaker { Speaker }
import ./rules/tune { Note }

pub data QuietSpeaker {}

pub QuietSpeaker is Speaker {
  fn switch_on(self) {}
  fn play(self, _notes: [Note], _late_ms: Int) {}
}

// Returns a tab that's a tenth of a second into a still night. From there, a wait of whole steps
// keeps clear of their edges, and a wait of whole pulses is in time for a nudge.
pub fn begin_night() -> BrowserTab {
  tab = open_tab("/")
  tab.set_frame_rate(20)
  tab.click("Put out the light")
  wait(150ms)
  tab
}

pub fn text_of(tab: BrowserTab, selector: Str) -> Text { tab.texts(css(selector)).join(" | ") }

pub fn meter(tab: BrowserTab, label: Str) -> Int {
  tab.attribute(css("[role=meter][aria-label='{label}']"), "aria-valuenow")?.to_int()
    else panic("there's no such meter")
}
