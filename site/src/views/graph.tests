import test_tabs { css, wait }
import ../audio/speaker { Speaker }
import ../playing { QuietSpeaker, begin_night }

with test_tabs, Speaker = QuietSpeaker {}

test "the graph climbs with each missing tick, and marks the near awakening until it wakes her" {
  set_time_limit(120s)
  tab = begin_night()
  tab.click("Clock")
  wait(300ms)
  tab.click("Stop")
  expect tab.count(css(".mark")) == 0

  // Her unrest goes 0, 0, 225, 216, 432, 419, 631, 614.
  wait(1800ms)
  expect tab.attribute(css("polyline"), "points") == "0,100 1,100 2,78 3,79 4,57 5,59 6,37 7,39"
  expect tab.attribute(css(".mark"), "data-tip") == "11:03 pm: the missing tick of the clock"
  style = tab.attribute(css(".mark"), "style") else ""
  expect style.contains("left: 0.89") and style.contains("bottom: 63%")
  expect tab.count(css(".mark.awakening")) == 0

  wait(1800ms)
  expect tab.count(css(".mark")) == 1 and tab.count(css(".mark.awakening")) == 1
}
