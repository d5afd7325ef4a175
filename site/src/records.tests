import test_tabs { css, open_tab }
import ./audio/speaker { Speaker }
import ./playing { QuietSpeaker, neglect, text_of }

with test_tabs, Speaker = QuietSpeaker {}

test "a bad night doesn't take away the stars of a better one" {
  tab = open_tab("/")
  tab.store(:local, "records", `{"stars":{"gale":2}}`)
  tab.click("The gale")
  tab.click("Put out the light")
  neglect(tab)
  expect text_of(tab, ".verdict hgroup p") == "The gale"
  tab.reload()
  expect tab.count(css("[aria-label='The gale'] .earned")) == 2 and tab.count(css(".earned")) == 2
}

test "records that can't be read count as none" {
  tab = open_tab("/")
  tab.store(:local, "records", "nonsense")
  tab.reload()
  expect tab.count(css(".best")) == 3 and tab.count(css(".earned")) == 0
}

test "stars from before the windows could open count as shut" {
  tab = open_tab("/")
  tab.store(:local, "records", `{"stars":{"frost":2}}`)
  tab.reload()
  expect tab.count(css("[aria-label='First frost'] .earned")) == 2
  tab.click("Open the windows")
  expect tab.count(css(".earned")) == 0
  expect tab.attribute("First frost", "aria-description")
    == "The cold gets into the pipes. Your best with the windows open is 0 of 3 stars."
}
