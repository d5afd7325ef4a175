import random
import test_tabs { BrowserTab, css, wait }
import ../audio/speaker { Speaker }
import ../plain_sleeper { Outcome, sleep_through }
import ../playing {
  QuietSpeaker, begin_night, neglect, played, rectangles, steps, stop_the_clock, tend, text_of,
}
import ../rules/good_ghost { follow_advice }
import ../rules/house { Weather }
import ../rules/memory { Memory }
import ../rules/sounds { Mix, Source }

with test_tabs, Speaker = QuietSpeaker {}

fn check_report(tab: BrowserTab, outcome: Outcome) {
  points = List.filled_by(
    outcome.unrest.size,
    step => "{step},{if outcome.is_awake[step] { 0 } else { 100 - outcome.unrest[step] / 10 }}",
  )
  expect tab.attribute(css(".graph polyline"), "points") == points.join(" ")
  expect tab.attribute(css(".graph polygon"), "points")
    == "0,100 {points.join(" ")} {points.size - 1},100"

  awakenings = tab.texts(css(".stirs p")).filter(line => line.starts_with("Woken"))
  expect awakenings == outcome.causes.map(cause => "Woken by {cause}")
  expect tab.count(css(".mark.awakening")) == outcome.causes.size
  expect tab.count(css(".lying-awake")) == outcome.causes.size
  expect tab.texts(css(".stirs .stir-number")) == tab.texts(css(".mark"))

  all_steps = steps(0, outcome.voices.size)
  for source in Source.all {
    expect steps_in_lane(tab, source) == all_steps.filter(step => outcome.voices[step].has(source))
  }

  check_peaks(tab, outcome)
  check_verdict(tab, outcome)
}

// Each awakening and near awakening has a row in the list, and a mark on the graph.
fn check_peaks(tab: BrowserTab, outcome: Outcome) {
  expect tab.texts(css(".stirs p")) == outcome.peaks.map(
    peak => "{if peak.unrest >= 1000 { "Woken" } else { "Almost woken" }} by {peak.cause}"
  )
  expect tab.texts(css(".stirs small"))
    == outcome.peaks.map(peak => "{time_at(peak.step)}, {min(100, peak.unrest / 10)}% awake")
  expect tab.count(css(".mark")) == outcome.peaks.size

  for index, peak in outcome.peaks {
    mark = css(".mark", text: "{index + 1}")
    expect tab.attribute(mark, "data-tip") == "{time_at(peak.step)}: {peak.cause}"
    expect tab.attribute(mark, "class")?.contains("awakening") == (peak.unrest >= 1000)
  }
}

fn check_verdict(tab: BrowserTab, outcome: Outcome) {
  woken = outcome.causes.size
  expect text_of(tab, "dd") == "{woken} | {outcome.peaks.size - woken} | {outcome.music_percent}%"

  // The night ends at six, or else at the very step of the third awakening.
  last_step = if woken == 3 { outcome.peaks[outcome.peaks.size - 1].step } else { 671 }
  expect woken <= 3 and outcome.unrest.size == last_step + 1
  expect text_of(tab, ".verdict h2").starts_with("Ida gave up") == (woken == 3)

  var labels = List<Text>()
  if woken < 3 { labels.push("Reach the morning") }
  if woken == 0 { labels.push("Never wake her") }
  if woken < 3 and outcome.music_percent >= 75 { labels.push("Make a whole night 75% music") }
  expect tab.texts(css(".stars .earned")) == labels
}

fn steps_in_lane(tab: BrowserTab, source: Source) -> List<Int> {
  passages = rectangles(tab, ".lane .{source.name} rect")
  passages.flat_map(passage => steps(passage.left, passage.right - passage.left))
}

test "the report on a clumsy night follows from the notes that were played" {
  tab = begin_night()
  stop_the_clock(tab)
  tab.click("Fan")
  tab.click("Hurry, and let the floor squeak")
  for _ in 0..3 {
    wait(1200ms)
    tab.click("Louder")
  }

  neglect(tab)

  outcome = sleep_through(played())
  check_report(tab, outcome)
  expect outcome.causes.size == 3 and outcome.causes[0] == "the missing tick of the clock"
  expect text_of(tab, ".verdict h2") == "Ida gave up on sleep at {time_at(played().size - 1)}."
  expect tab.count(css(".earned")) == 0
}

test "a night that's tended as the page advises ends in music, and its report follows from the notes" {
  set_time_limit(120s)
  tab = begin_night()
  tend(tab, 172)

  outcome = sleep_through(played())
  check_report(tab, outcome)
  expect text_of(tab, ".verdict h2") == "Ida slept right through."
  expect tab.count(css(".earned")) == 3 and tab.count(css("li.voice")) == 6

  // The six rhythms start 0, 1, 13, 25, 37 and 49 bars into the 84.
  music = 100 * outcome.voices.sum(voices => voices.size) / (379 * 8)
  expect text_of(tab, "dd") == "0 | 1 | {music}%"

  peak = try outcome.unrest.max()
  expect text_of(tab, ".stirs small")
    == "{time_at(try outcome.unrest.find(peak))}, {peak / 10}% awake"

  tab.reload()
  expect tab.count(css("[aria-label='A still night'] .earned")) == 3
}

test "in frost or a gale, the report on a tended night follows from the notes that were played" {
  set_time_limit(120s)

  // One click on each pulse is enough for the frost, but too slow for the gale.
  (weather, rhythms, awakenings, peaks) = each((Weather.frost, 7, 0, 2), (Weather.gale, 8, 3, 4))
  tab = begin_night(weather)
  tend(tab, 172)

  outcome = sleep_through(played())
  check_report(tab, outcome)

  // Every noise got its turn, and there was something to compare.
  expect tab.count(css(".lane")) == rhythms
  expect outcome.causes.size == awakenings and outcome.peaks.size == peaks

  // Its stars are kept for this kind of night, and no other.
  earned = tab.count(css(".earned"))
  tab.reload()
  expect tab.count(css("[aria-label='{title(weather)}'] .earned")) == earned
  expect tab.count(css(".earned")) == earned
}

test "a close call that she barely comes down from is on both graphs, listed, counted and heard" {
  set_time_limit(120s)
  tab = begin_night(:gale)
  tab.set_frame_rate(5)
  wait(4800ms)
  tend(tab, 25)

  // She was 84% awake at step 51, dipped under the line but not under 40%, and woke at step 110.
  unrest = sleep_through(played()).unrest
  expect unrest[51] == 842 and 400 <= (try unrest[51..110].min()) < 500 and unrest[110] == 1062
  close_call = css(".mark:not(.awakening)")
  tip = "11:31 pm: an unexpected knock from the radiator"
  expect tab.texts(css(".mark")) == ["1", "2"] and tab.attribute(close_call, "data-tip") == tip

  neglect(tab)
  expect tab.attribute(close_call, "data-tip") == tip
  expect tab.texts(css(".stirs small"))[..2] == ["11:31 pm, 84% awake", "12:08 am, 100% awake"]
  expect tab.texts(css("dd"))[..2] == ["3", "1"]
  tab.click("Hear it: 11:31 pm")
  expect text_of(tab, ".playhead-time") == "11:16 pm"
}

// A night takes seconds to play, so the keys are drawn from a few seeds.
test "in any weather, the report on a night of random keys follows from the notes that were played" {
  set_time_limit(120s)
  weather = each(Weather.all)
  var rng = random.new(each(0..2) * Weather.all.size + Int(weather))
  tab = begin_night(weather)
  tab.set_frame_rate(5)
  while tab.count(css(".verdict")) == 0 {
    tab.press(try rng.choice(["n", "h", "left", "right", "down", "up", "up", "space", "x"]))
    wait(600ms)
  }

  check_report(tab, sleep_through(played()))
}

test "the headline counts her awakenings" {
  ida = follow_advice(:frost, 1, 3000).sleeper
  expect headline(ida) == "Ida woke twice, but slept till morning."
}

// Each lull is a number of silent steps, and a crash comes between one and the next.
test "the headline agrees with her face and her awakenings" (lulls: List<Lull>) {
  var mixes = List<Mix>()
  for index, lull in lulls {
    if index > 0 { mixes.push(Mix.of([(:pan, 100), (:door, 100)])) }
    mixes.grow_by(lull, Mix.silence())
  }

  var ida = Sleeper(Memory.of([Mix.silence(); steps_per_bar]))
  for heard in mixes {
    if not ida.has_given_up() { ida.hear(heard) }
  }

  (words, woken) = (headline(ida), ida.stirs.awakenings.size)
  expect words.contains("slept") == (ida.mood() != :awake)
  expect words.contains(["right through", "woke once", "woke twice", "gave up"][woken])
}

type Lull = Int where 0 <= it <= 64

test "listening plays the same night again, and then stops" {
  tab = begin_night()
  neglect(tab)
  night = played()
  tab.set_frame_rate(5)
  tab.click("Listen to the night")
  wait(2m)
  expect played() == night + night and tab.is_visible("Listen to the night")
}

test "an awakening is played from a quarter of an hour before it" {
  tab = begin_night()
  neglect(tab)
  night = played()
  tab.double_click("Hear it: 11:36 pm")
  expect text_of(tab, ".playhead-time") == "11:21 pm"
  wait(900ms)
  expect played()[night.size..] == night[35..38]
}

test "listening can move, stop and go on, but not past the end of the night" {
  tab = begin_night()
  neglect(tab)
  last_step = played().size - 1
  tab.type("Listen from", "2")
  wait(600ms)
  tab.click("Stop listening")
  wait(3s)
  expect tab.value("Listen from") == "3" and text_of(tab, ".score li") == "Clock"
  tab.click("Listen to the night")
  wait(600ms)
  expect tab.value("Listen from") == "4"
  tab.type("Listen from", "672")
  expect tab.value("Listen from") == "{last_step}"
}

test "leaving the report stops the replay, and the next night starts afresh" {
  (button, new_steps) = each(("Choose a night", 0), ("Play this night again", 4))
  tab = begin_night()
  neglect(tab)
  tab.click("Listen to the night")
  wait(1s)
  count = played().size
  tab.click(button)
  wait(1100ms)
  expect played()[count..] == played()[..new_steps]
  expect tab.count(css(".eyes .open, .mark")) == 0
}

// Each shaded stretch of the graph, as its name and the steps at its two edges.
fn shading(tab: BrowserTab) -> List<Text> {
  (names, bands) = (tab.texts(css(".visit-name")), rectangles(tab, ".graph .visit"))
  expect bands.size == names.size
  List.filled_by(names.size, index => "{names[index]} {bands[index].left} to {bands[index].right}")
}

// A page's random numbers are the same on every run. They bring the train, the owl and then the
// dog.
test "a night that's covered as advised shades each visit as it goes, and no call startles her" {
  set_time_limit(120s)
  tab = begin_night(:still, :open)
  tend(tab, 35)
  expect text_of(tab, ".time") == "12:27 am" and shading(tab) == []
  tend(tab, 5)
  expect shading(tab) == ["Train 144 to 160"]
  tend(tab, 132)

  check_report(tab, sleep_through(played()))
  expect shading(tab) == ["Train 144 to 208", "Owl 336 to 400", "Dog 528 to 592"]
  expect tab.texts(css(".visits p")) == [
    "The train, 12:30 am: 0 of 32 clanks startled her",
    "The owl, 2:30 am: 0 of 32 hoots startled her",
    "The dog, 4:30 am: 0 of 32 barks startled her",
  ]
  expect tab.texts(css(".lane"))
    == ["Clock", "Tap", "Wind chime", "Radiator", "Rocking chair", "Refrigerator"]

  night = played()
  tab.set_frame_rate(20)
  tab.click("Hear it: the owl, 2:30 am")
  expect text_of(tab, ".playhead-time") == "2:30 am"
  wait(2400ms)
  expect played()[night.size..] == night[336..344] and text_of(tab, ".score li.owl") == "Owl"
}

// The hums are left on, and so drown most of the music.
test "a night with no near awakening says so, and a screen reader hears which star wasn't earned" {
  set_time_limit(120s)
  tab = begin_night(:still, :open)
  tend(tab, 172, leaves_hums_on: true)

  check_report(tab, sleep_through(played()))
  expect text_of(tab, "dd") == "0 | 0 | 43%"
  expect tab.is_visible("Nothing came close to waking her.") and tab.count(css(".mark")) == 0
  expect tab.texts(css(".stars li"))
    == ["Reach the morning", "Never wake her", "Make a whole night 75% music (not earned)"]
  expect text_of(tab, ".stars .sr-only") == "(not earned)"
}

test "a night that ends during the first warning has no visit in its report" {
  tab = begin_night(:still, :open)
  tab.click("Clock")
  wait(2400ms)
  tab.click("Stop")
  tab.click("Furnace")
  wait(12s)
  for _ in 0..5 { tab.click("Louder") }
  neglect(tab)
  expect text_of(tab, ".verdict h2") == "Ida gave up on sleep at 12:00 am."
  expect tab.count(css(".visits, .visits-title")) == 0 and shading(tab) == []
}

test "a night that ends at the last step of a visit's third bar counts 12 calls, and shades no more" {
  tab = begin_night(:still, :open)
  tab.click("Fan")
  wait(3600ms)
  for _ in 0..5 { tab.click("Louder") }
  tab.click("Clock")
  wait(16_800ms)
  tab.click("Stop")
  neglect(tab)

  outcome = sleep_through(played())
  check_report(tab, outcome)
  startles = outcome.startled_by.count(source => source == :train)
  expect played().size == 168 and startles > 0
  expect text_of(tab, ".visits p") == "The train, 12:30 am: {startles} of 12 clanks startled her"
  expect shading(tab) == ["Train 144 to 167"]
}

test "a night that ends at a visit's first step has a line for it" {
  tab = begin_night(:still, :open)
  neglect(tab)
  expect played().size == 145 and shading(tab) == ["Train 144 to 144"]
  expect text_of(tab, ".visits p") == "The train, 12:30 am: 0 of 0 clanks startled her"
}
