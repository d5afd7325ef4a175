// Ways to set a night up, which the tests of the rules share.
import ./good_ghost { follow_advice }
import ./night { Night, house_of, play_calm_step }
import ./sounds { Source }
import ./thing { Thing }

// A still night whose visitors come in this order, tended as the page advises up to this step.
pub fn open_night(order: [Source], step: Size) -> Night {
  var seed = 0
  while Night(:still, seed, :open).outdoors.visits.map(visit => visit.visitor) != order {
    seed += 1
  }

  follow_advice(:still, seed, 400, :open, until: step)
}

// Lets a test set a thing up, as the weather or a ghost who's everywhere at once might.
pub fn thing_in(night: Night, source: Source) -> edit Thing { house_of(edit night).thing(source) }

// How loud this source was in the step that sounded last.
pub fn last_heard(night: Night, source: Source) -> Int {
  night.sleeper.diary[night.step()].beat.heard.level(source)
}

// These two let time pass as it does in a game, so the weather may upset something meanwhile.
pub fn wait_in_weather(edit night: Night, last_step: Int) {
  night.advance(last_step * 300 - night.elapsed_ms)
}

pub fn walk_in_weather(edit night: Night, source: Source) {
  night.make(:go_to(source))
  while night.walker.is_walking() { night.advance(100) }
}

// These two keep the weather out, so nothing new goes wrong.
pub fn wait_in_calm(edit night: Night, last_step: Size) {
  while night.sleeper.diary.size <= last_step { play_calm_step(edit night) }
}

pub fn walk_in_calm(edit night: Night, source: Source) {
  night.make(:go_to(source))
  while night.walker.is_walking() { play_calm_step(edit night) }
}
