// One whole night: the house sounds, the sleeper listens, and the player goes from thing to thing.
import ./floor_plan { Walker }
import ./house { House, Weather, bars_per_night }
import ./memory { Memory }
import ./nudge {
  Click, Clicks, forgives_a_double_click, puts_one_beat_right_per_pulse, records_each_lit_click,
}
import ./outdoors { Outdoors, Visit, Windows, hums_cover_visitors, is_quiet_outside }
import ./sleeper { Entry, Sleeper }
import ./sounds { Mix, Source, step_ms, steps_per_bar }
import ./thing { Thing }

pub const steps_per_night = bars_per_night * steps_per_bar

pub type Ending = dawn | gave_up

pub type Move = go_to(Source) | hurry | softer | louder | stop | nudge | rescue | let_fade

pub type Night {
  pub readonly house: House,
  pub readonly outdoors: Outdoors,
  pub readonly sleeper: Sleeper,
  pub readonly walker: Walker = Walker(),
  pub readonly elapsed_ms: Size = 0,
  pub readonly clicks: Clicks = Clicks(),
}
  claim @house.is_in_order()
  claim @sleeper.diary.size <= steps_per_night
  claim (@sleeper.diary.size - 1) * step_ms <= @elapsed_ms
  // She hears a visitor at just the steps that were drawn for it, four notches loud.
  claim every step, entry in @sleeper.diary {
    every source in Source.all {
      if source.kind == :visitor {
        entry.beat.heard.level(source) == if @outdoors.has_call(source, step) { 40 } else { 0 }
      }
    }
  }
  // She never comes to expect a visitor to be louder than that.
  claim every slot in 0..steps_per_bar { is_quiet_outside(@sleeper.memory.expected(slot)) }
  // While she both expects and hears its hum at four notches, a visitor never startles her.
  claim every entry in @sleeper.diary { hums_cover_visitors(entry.beat) }
  claim @clicks.are_no_later_than(@elapsed_ms)

// No call takes the player by surprise: its visitor has been announced for all of the last eight
// bars.
pub proof fn a_call_has_its_whole_warning(night: Night, step: Size, source: Source, earlier: Size) {
  require step < night.sleeper.diary.size and source.kind == :visitor
  require night.sleeper.diary[step].beat.heard.level(source) > 0 and step - 64 <= earlier <= step
  claim step >= 64
    and night.outdoors.announced(earlier) is some(visit)
    and visit.visitor == source
    and visit.start <= step < visit.start + 64
}

pub fn Night.new(weather: Weather, seed: Int, windows: Windows = :shut) -> Night {
  claim result.outdoors.windows == windows

  house = House(weather, seed)
  Night { house, outdoors: Outdoors(windows, seed), sleeper: Sleeper(used_to(house)) }
}

// She goes to bed already knowing how the house's first bar sounds.
fn used_to(take evening: House) -> Memory {
  proved require evening.is_in_order()

  var bar = [Mix.silence(); steps_per_bar]
  for slot in 0..steps_per_bar { bar[slot] = evening.play(slot) }
  Memory.of(bar)
}

pub fn Night.ending(self) -> Ending? {
  claim (result == some(Ending.gave_up)) == (@sleeper.stirs.awakenings.size == 3)
  claim (result == some(Ending.dawn))
    == (@sleeper.stirs.awakenings.size < 3 and @sleeper.diary.size == 672)

  if @sleeper.has_given_up() { return :gave_up }
  if @sleeper.diary.size == steps_per_night { :dawn } else { none }
}

pub fn Night.advance(edit self, ms: Size) {
  // Once the night has ended, nothing more happens in it.
  claim if old @ending() is not none { identical(self, old self) }

  // Until then she hears each step as its time comes, and no sooner. Nothing that she heard
  // changes.
  claim if old @ending() is none { @elapsed_ms == old @elapsed_ms + ms }
  claim if @ending() is none { @sleeper.diary.size == @elapsed_ms / step_ms + 1 }
  claim @sleeper.diary.size >= old @sleeper.diary.size
    and @sleeper.diary[..old @sleeper.diary.size] == old @sleeper.diary

  // Neither time nor a move changes the windows or what the visitors will do.
  claim identical(@outdoors, old @outdoors)

  // Time makes no click on Nudge, and forgets none.
  claim @clicks == old @clicks

  // Time begins no fade and ends none, and takes one step off each for every step that she hears.
  claim every index, thing in @house.things {
    thing.carries_on_from((old @house.things)[index], @sleeper.diary.size - old @sleeper.diary.size)
  }

  claim every index, thing in @house.things {
    is_heard_fading((old @house.things)[index], thing, old @sleeper.diary.size, @sleeper.diary)
  }

  if @ending() is not none { return }
  @elapsed_ms += ms
  @walker.walk(F64(ms) / 1000.0)
  while @ending() is none and @sleeper.diary.size * step_ms <= @elapsed_ms {
    if @walker.is_hurrying { @house.thing(:floor).bump() }
    step = @sleeper.diary.size
    @sleeper.hear(@outdoors.mixed_with(@house.play(step), step))
  }
}

// From the step `first` on, a hum that was fading is never heard louder than in the step before,
// and is silent once its steps have run out. It's left set to what she heard last.
spec fn is_heard_fading(before: Thing, after: Thing, first: Int, diary: [Entry]) -> Bool {
  left = before.fade_steps_left else return true
  0 <= first and every step in first..diary.size {
    heard = diary[step].beat.heard.level(before.source)
    previous = if step == first {
      before.level
    } else {
      diary[step - 1].beat.heard.level(before.source)
    }

    heard <= previous
      and (step + 1 - first < left or heard == 0)
      and (step + 1 < diary.size or heard == after.level)
  }
}

// The step that sounded last.
pub fn Night.step(self) -> Size { max(0, @sleeper.diary.size - 1) }

pub fn Night.announced_visit(self) -> Visit? { @outdoors.announced(@step()) }

// Whether this is a hum that has been left on since its visitor went, with nothing else to be done
// about it.
pub fn Night.can_fade(self, thing: Thing) -> Bool {
  thing.is_on() and not thing.is_troubled() and not thing.is_fading() and @is_left_on(thing.source)
}

// Whether this hum has sounded ever since its visitor left. One that's been turned on again is
// there for some other reason.
fn Night.is_left_on(self, source: Source) -> Bool {
  diary = @sleeper.diary
  @outdoors.visits.any(
    visit => visit.visitor.covering_hum() == source
      and visit.end() < diary.size
      and diary[visit.end()..].all(entry => entry.beat.heard.level(source) > 0)
  )
}

fn Night.thing_in_reach(self) -> Thing? { @house.thing(try @walker.reached()) }

pub fn Night.allows(self, move: Move) -> Bool {
  if @ending() is not none { return false }
  reached = @thing_in_reach()
  match move {
    :go_to(_) => true
    :hurry => @walker.is_walking()
    :softer | :stop => reached is some(thing) and thing.is_on()
    :louder => reached is some(thing) and not thing.is_dormant and not thing.is_at_top()
    :nudge => reached is some(thing) and thing.is_out_of_time()
    :rescue => reached is some(thing) and thing.countdown is not none
    :let_fade => reached is some(thing) and @can_fade(thing)
  }
}

pub fn Night.make(edit self, move: Move) {
  // A move can reach the sleeper only through the sounds that follow from it.
  claim identical(@sleeper, old @sleeper)
  claim identical(@outdoors, old @outdoors)

  // "Let it fade" begins a fade from where the hum stands, and only Softer, Louder or Stop ends it,
  // on a whole notch. Any other move leaves a fading hum be.
  claim every index, thing in @house.things {
    before = (old @house.things)[index]
    is_tended = (old self).allows(move) and (old @walker).reached() == thing.source
    if is_tended and move == :let_fade {
      thing.is_fading() and thing.level == before.level
    } else if is_tended and move is :softer | :louder | :stop {
      thing.fade_steps_left is none and thing.level % 10 == 0
    } else {
      thing.carries_on_from(before, 0) and thing.level == before.level
    }
  }

  // Every move keeps the rules in nudge.stet.
  spec click = (old self).click_for(move)
  claim records_each_lit_click(click, old @clicks, @clicks)
  claim every index, thing in @house.things {
    forgives_a_double_click(click, old @clicks, (old @house.things)[index], thing)
  }

  claim every index, thing in @house.things {
    puts_one_beat_right_per_pulse(click, old @clicks, (old @house.things)[index], thing)
  }

  if not @allows(move) { return }
  match move {
    :go_to(source) if source.kind == :visitor => @walker.head_for(source.covering_hum())
    :go_to(source) => @walker.head_for(source)
    :hurry => @walker.toggle_hurry()
    :softer => @house.thing(@reached()).turn_down()
    :louder => @house.thing(@reached()).turn_up()
    :stop => @house.thing(@reached()).turn_to(0)
    :nudge => @clicks.click_on(edit @house.thing(@reached()), @elapsed_ms)
    :rescue => @house.thing(@reached()).rescue()
    :let_fade => @house.thing(@reached()).let_fade()
  }
}

fn Night.reached(self) -> Source { @walker.reached() else panic("nothing is in reach") }

spec fn Night.click_for(self, move: Move) -> Click? {
  if move == :nudge and @allows(move) and @walker.reached() is some(source) {
    Click { source, at_ms: @elapsed_ms }
  } else {
    none
  }
}
