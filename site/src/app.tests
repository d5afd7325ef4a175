import test_tabs { becomes_true, css, open_tab, wait }
import ./plain_sleeper { sleep_through }
import ./playing { QuietSpeaker, begin_night, meter, neglect, played, stop_the_clock, text_of }

with test_tabs, Speaker = QuietSpeaker {}

test "at bedtime she's asleep, and only the clock is going" {
  tab = open_tab("/")
  expect tab.count(css(".bed.deep")) == 1
  expect tab.count(css(".prop.on")) == 1 and tab.count(css(".prop.on .pendulum")) == 1
}

test "stopping the clock wakes her, and the page says why" {
  tab = begin_night()
  stop_the_clock(tab)

  // Two ticks of 60 go missing, at 225 each, and 18 wears off between them.
  wait(900ms)
  expect meter(tab, "How near she is to waking") == 43
  expect text_of(tab, ".gauge h2, .reason")
    == "Ida is restless | Troubled by the missing tick of the clock."

  wait(2700ms)
  expect text_of(tab, ".gauge h2, .reason")
    == "Ida is awake | Woken by the missing tick of the clock."
  expect tab.count(css(".eyes .open")) == 1 and tab.count(css(".bed.awake")) == 1
}

test "each awakening is counted, and announced with its own cause" {
  tab = begin_night()
  stop_the_clock(tab)
  tab.set_frame_rate(5)
  var announced = List<Text>()
  for count in 1..=3 {
    expect tab.attribute(css(".eyes"), "aria-label") == "{count - 1} of 3 awakenings"
    expect becomes_true(1m, () => tab.count(css(".eyes .open")) == count)
    announced.push(text_of(tab, ".reason"))
  }

  expect announced == sleep_through(played()).causes.map(cause => "Woken by {cause}.")
  expect announced[0] != announced[1]
}

test "the windows are shut at first, and stay as they're set through any night and the next" {
  tab = open_tab("/")
  expect not tab.is_checked("Open the windows") and tab.count(css(".casements")) == 0
  tab.click("Open the windows")
  tab.click(each("A still night", "First frost", "The gale"))
  expect tab.is_checked("Open the windows") and tab.count(css(".casements")) == 3

  for button in ["Put out the light", "Play this night again"] {
    tab.click(button)
    expect tab.count(css("[role=switch]")) == 0 and tab.count(css(".casements")) == 3
    neglect(tab)
    expect text_of(tab, ".verdict hgroup p").ends_with(", with the windows open")
    expect tab.count(css("[role=switch]")) == 0 and tab.count(css(".casements")) == 3
  }

  tab.click("Choose a night")
  expect tab.is_checked("Open the windows")
  tab.click("Open the windows")
  expect tab.count(css(".casements")) == 0
}
