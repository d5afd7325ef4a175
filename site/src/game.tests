import test_tabs { wait }
import ./playing { QuietSpeaker, begin_night, played }

with test_tabs, Speaker = QuietSpeaker {}

test "the player hears the clock on every other step, until the page is muted" {
  tab = begin_night()
  wait(900ms)
  expect played().map(notes => notes.map(note => note.source)) == [[:clock], [], [:clock], []]
  tab.click("Mute")
  wait(900ms)
  expect played().size == 4
  tab.click("Mute")
  wait(300ms)
  expect played().size == 5
}
