import test_tabs { css }
import ../audio/speaker { Speaker }
import ../playing { QuietSpeaker, begin_night, tend, text_of }

with test_tabs, Speaker = QuietSpeaker {}

test "the moon and its halo are inside the picture all night" {
  set_time_limit(120s)
  tab = begin_night()
  expect tab.attribute(css(".stage > svg"), "viewBox") == "0 -48 900 688"
  expect tab.attribute(css(".moon circle:first-child"), "r") == "44"
  for _ in 0..=42 {
    place = tab.attribute(css(".moon"), "transform") else panic("the moon has no place")
    [x, y] = place
        .replace("translate(", "")
        .replace(")", "")
        .words()
        .list()
        .filter_map(word => word.to_float())
      else panic("that isn't a place")
    expect 44.0 <= x <= 900.0 - 44.0 and y - 44.0 >= -48.0
    tend(tab, 4)
  }

  expect text_of(tab, ".verdict h2") == "Ida slept right through."
}
