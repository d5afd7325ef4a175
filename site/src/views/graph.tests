import random
import test_tabs { BrowserTab, css, wait }
import ../audio/speaker { Speaker }
import ../playing {
  QuietSpeaker, begin_night, meter, neglect, played, rectangles, steps, stop_the_clock, tend,
  text_of,
}
import ../rules/house { Weather }

with test_tabs, Speaker = QuietSpeaker {}

// How high the line is at each step, from 0 at "sound asleep" to 100 at "awake".
fn line(tab: BrowserTab) -> List<Int> {
  points = tab.attribute(css(".graph polyline"), "points") else panic("there's no line")
  var heights = List<Int>()
  for point in points.words() {
    depth = point.strip_prefix("{heights.size},")?.to_int() else panic("a step is out of place")
    heights.push(100 - depth)
  }

  heights
}

fn steps_at_awake(tab: BrowserTab) -> List<Int> {
  heights = line(tab)
  steps(0, heights.size).filter(step => heights[step] == 100)
}

// Every step that a red band covers, edges included.
fn steps_in_bands(tab: BrowserTab) -> List<Int> {
  rectangles(tab, ".lying-awake").flat_map(band => steps(band.left, band.right - band.left + 1))
}

test "the graph climbs with each missing tick, and marks the near awakening until it wakes her" {
  set_time_limit(120s)
  tab = begin_night()
  stop_the_clock(tab)
  expect tab.count(css(".mark")) == 0

  // Her unrest goes 0, 0, 225, 216, 432, 419, 631, 614.
  wait(1800ms)
  expect tab.attribute(css("polyline"), "points") == "0,100 1,100 2,78 3,79 4,57 5,59 6,37 7,39"
  expect tab.attribute(css(".mark"), "data-tip") == "11:03 pm: the missing tick of the clock"
  style = tab.attribute(css(".mark"), "style") else ""
  expect style.contains("left: 0.89") and style.contains("bottom: 63%")
  expect tab.count(css(".mark.awakening")) == 0

  wait(1800ms)
  expect tab.count(css(".mark")) == 1 and tab.count(css(".mark.awakening")) == 1
}

test "the line stays at awake while she lies awake, and comes down when she falls asleep" {
  tab = begin_night()
  stop_the_clock(tab)

  // She wakes at step 13, and it's now step 44.
  wait(12_900ms)
  expect text_of(tab, ".gauge h2") == "Ida is awake"
  expect line(tab)[..8] == [0, 0, 22, 21, 43, 41, 63, 61]
  expect steps_at_awake(tab) == steps(13, 32) and steps_in_bands(tab) == steps(13, 32)

  // She drops off on a knock of 40 where she expected 15, which startles her by 40.
  wait(300ms)
  expect text_of(tab, ".gauge h2") == "Ida is sound asleep"
  expect line(tab)[44..] == [100, 4] and steps_in_bands(tab) == steps(13, 32)
  expect tab.attribute(css(".mark"), "data-tip") == "11:08 pm: the missing tick of the clock"
  expect tab.count(css(".mark")) == 1
}

test "the morning's line is at awake for each stretch that she lay awake, and ends there" {
  tab = begin_night()
  neglect(tab)

  // She woke at 11:36 pm, 12:05 am and 12:30 am.
  expect steps_at_awake(tab) == steps(59, 32) + steps(104, 32) + [144]
  expect steps_in_bands(tab) == steps_at_awake(tab)
  expect line(tab).size == 145 and played().size == 145
  expect tab.count(css(".mark.awakening")) == 3
  expect tab.texts(css(".stirs p")).count(row => row.starts_with("Woken by")) == 3
}

test "a night that ends while she's awake is drawn at awake up to its last step, and no further" {
  set_time_limit(120s)
  tab = begin_night()
  tend(tab, 155)

  // Losing the clock and then gaining the radio wakes her with ten steps still to come.
  tab.click("Clock")
  wait(7200ms)
  tab.set_frame_rate(10)
  tab.click("Stop")
  tab.click("Radio")
  wait(3300ms)
  for _ in 0..4 { tab.click("Louder") }
  wait(300ms)
  tab.click("Louder")
  neglect(tab)

  expect text_of(tab, ".verdict h2") == "Ida woke once, and was still awake at six."
  expect line(tab).size == 672 and line(tab)[660] == 99
  expect steps_at_awake(tab) == steps(661, 11) and steps_in_bands(tab) == steps(661, 11)
  expect tab.count(css(".mark.awakening")) == 1
}

test "on a phone, a stretch awake fills the graph's height, and begins under its mark" {
  set_time_limit(120s)
  tab = begin_night()
  tab.resize(360, 700)
  stop_the_clock(tab)
  wait(13_200ms)

  band = tab.bounding_box(css(".lying-awake"))
  mark = tab.bounding_box(css(".mark"))
  expect band.width >= 10.0 and band.height == tab.bounding_box(css(".graph")).height

  // A step is about a third of a pixel wide here.
  expect (mark.x + mark.width / 2.0 - band.x).abs() < 0.1
}

test "the meter, the marks and the line for almost awake are drawn as high as their numbers" {
  set_time_limit(120s)
  tab = begin_night()
  stop_the_clock(tab)

  // She peaked at 63% on step 6, and is now at 61%.
  wait(1800ms)
  expect tab.attribute(css(".gauge .fill"), "style") == "width: 61%;"
  expect percent_up(tab, ".mark") == 63 and percent_up(tab, ".level.waking") == 100
  expect percent_up(tab, ".level:nth-of-type(2)") == 50
  expect text_of(tab, ".level") == "awake | almost awake | sound asleep"

  // Her unrest passes the limit as she wakes, but its mark stays on the graph.
  wait(1800ms)
  expect tab.attribute(css(".gauge .fill"), "style") == "width: 100%;"
  expect percent_up(tab, ".mark.awakening") == 100
}

// How far up the graph a mark's middle is, or the lower edge of a line that's one pixel thick.
fn percent_up(tab: BrowserTab, selector: Str) -> Int {
  (graph, box) = (tab.bounding_box(css(".graph")), tab.bounding_box(css(selector)))
  middle = box.y + (if box.height > 1.0 { box.height / 2.0 } else { 1.0 })
  (100.0 * (graph.y + graph.height - middle) / graph.height).round().to_int_clamped()
}

// A night takes seconds to play, so the keys are drawn from a few seeds.
test "the graph keeps what her meter showed, and is at awake just when she was" {
  set_time_limit(120s)
  weather = each(Weather.all)
  var rng = random.new(each(0..2) * Weather.all.size + Int(weather))
  tab = begin_night(weather)
  tab.set_frame_rate(10)
  var shown = List<Int>()
  while Speaker.play.calls.size > shown.size {
    shown.push(meter(tab, "How near she is to waking"))
    heights = line(tab)
    expect (heights.last() == 100) == (text_of(tab, ".gauge h2") == "Ida is awake")
    expect heights == shown

    if rng.chance(0.3) {
      tab.press(try rng.choice(["n", "h", "left", "right", "down", "up", "space", "x"]))
    }

    wait(300ms)
  }

  wait(2s)
  expect tab.count(css(".morning .graph")) == 1 and line(tab) == shown
  expect steps_in_bands(tab) == steps_at_awake(tab)
}

test "on any phone, marks that are close in time don't hide each other's numbers" {
  set_time_limit(120s)
  tab = begin_night()
  tab.click("Clock")
  wait(2400ms)
  tab.click("Stop")

  // She wakes at 11:10 and 11:41 pm, and then gives up at 12:06 am.
  tab.set_frame_rate(4)
  wait(25s)
  for (panel, count) in [(".so-far", 2), (".recording", 3)] {
    for width in [320, 360, 430, 680, 800] {
      tab.resize(width, 700)
      marks = tab.bounding_boxes(css(".mark"))
      expect marks.size == count
      for index, mark in marks {
        expect mark.y >= tab.bounding_box(css(panel)).y
        expect not marks[..index].any(other => other.overlaps(mark))
      }
    }

    neglect(tab)
  }

  // The second mark is lifted, and its stem runs from its middle down to its peak.
  tab.resize(360, 700)
  (mark, graph) = (tab.bounding_box(css(".mark", text: "2")), tab.bounding_box(css(".graph")))
  stem = tab.bounding_box(css(".lifted-if-narrow .stem"))
  expect (stem.x + stem.width / 2.0 - mark.x - mark.width / 2.0).abs() < 0.1
  expect (stem.y - mark.y - mark.height / 2.0).abs() < 0.1 and stem.y + stem.height == graph.y

  // With room for them all, each is on its peak.
  tab.resize(1280, 700)
  expect tab.count(css(".lifted-if-wide")) == 0
    and percent_up(tab, ".lifted-if-narrow .mark") == 100
}
