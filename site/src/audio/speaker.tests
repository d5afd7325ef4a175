import test_tabs { css, wait }
import ../playing { begin_night, text_of }

test "the night runs with the browser's own audio" with test_tabs {
  set_time_limit(120s)
  tab = begin_night()
  tab.click("Fan")
  tab.click("Hurry, and let the floor squeak")
  wait(1200ms)
  tab.click("Louder")
  wait(3600ms)
  expect text_of(tab, ".time") == "11:10 pm"
}
