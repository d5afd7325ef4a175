// The sleeper, who takes in the night one step at a time. What she hears is all that she's given.
//
// Many claims, here and in the other rules, spell out a number such as 32, 40, 64 or 672 though a
// constant has that value. That's on purpose. The number comes from a rule in README.md, so a slip
// in the constant breaks the proof. A claim that used the constant would share the slip.
import ./hearing { Beat }
import ./memory { Memory }
import ./sounds { Mix, Source, steps_per_bar }
import ./spells { are_in_separate_spells, is_marked, lasts_until, marks_are_kept, marks_stay_apart }
import ./stirs { Stirs, max_awakenings, percent_awake, stirring_unrest, waking_unrest }
import ./unrest { Cause, Unrest }

// After waking she lies listening for this long. She goes on learning, but can't be startled.
const steps_awake = 4 * steps_per_bar

// A rhythm has to be this loud to be part of the music.
pub const faintest_voice = 20

// A voice may differ this much from what she expected, so that easing it by a notch keeps it in.
const voice_leeway = 10

// How one step went. `voices` are the sources that were part of the music.
pub data Entry { beat: Beat, unrest: Int, is_awake: Bool, voices: List<Source> }
  where unrest >= 0 and (is_awake or unrest < waking_unrest)

pub table Mood | label: Str {
  deep         | "sound asleep"
  restless     | "restless"
  stirring     | "almost awake"
  awake        | "awake"
}

pub fn Entry.mood(self) -> Mood {
  claim (result == :awake) == @is_awake

  if @is_awake { return :awake }
  if @unrest >= stirring_unrest { return :stirring }
  if @unrest >= stirring_unrest / 2 { :restless } else { :deep }
}

// How near she was to waking, as the percentage that her meter and the graph both show. Unrest
// alone can't say, since waking clears it.
pub fn Entry.wakefulness(self) -> Int {
  claim (result == 100) == (@mood() == :awake)

  // While she's asleep it's her unrest, as a share of the 1,000 that wakes her, rounded down.
  claim if not @is_awake {
    0 <= result < 100 and 10 * result <= @unrest < 10 * (result + 1)
  }

  // Her mood is "almost awake" just when the graph is at or above the line that says so.
  claim (@mood() == :stirring) == (50 <= result < 100)

  if @is_awake { 100 } else { percent_awake(@unrest) }
}

pub type Sleeper {
  pub readonly memory: Memory,
  pub readonly unrest: Unrest = Unrest(),
  pub readonly stirs: Stirs = Stirs(),
  pub readonly diary: List<Entry> = [],
  steps_until_asleep: Size = 0,
}
  // Waking clears her unrest.
  claim 0 <= @unrest.total < waking_unrest
  claim if @steps_until_asleep > 0 { @unrest.total == 0 }
  // Whenever she's shown asleep, she has felt every startle of that step.
  claim every entry in @diary {
    entry.is_awake or entry.unrest >= Source.all.sum(source => Int(entry.beat.startle(source)))
  }
  // Only a rhythm is ever part of the music.
  claim every entry in @diary { entry.voices.all(voice => voice.kind == :rhythm) }
  // Her awakenings are just the steps at which her unrest reached the limit.
  claim every stir in @stirs.awakenings { 0 <= stir.step < @diary.size }
  claim every step in 0..@diary.size {
    @stirs.awakenings.count(stir => stir.step == step)
      == if @diary[step].unrest >= waking_unrest { 1 } else { 0 }
  }
  // She hears nothing after the third.
  claim if @stirs.awakenings.size >= 3 { @stirs.awakenings[2].step == @diary.size - 1 }
  // Each one keeps her awake for four bars, which are 32 steps, and nothing else does.
  claim every step in 0..@diary.size {
    @diary[step].is_awake == any stir in @stirs.awakenings { stir.step <= step < stir.step + 32 }
  }
  // The countdown runs from the latest, and none comes while she's still awake from another.
  claim @steps_until_asleep
    == if @stirs.awakenings.last() is some(stir) { max(0, stir.step + 33 - @diary.size) } else { 0 }
  claim every later in 0..@stirs.awakenings.size {
    every earlier in 0..later {
      @stirs.awakenings[earlier].step + 32 <= @stirs.awakenings[later].step
    }
  }
  // Each mark on the graph is at a step that happened, and has the unrest that she had then.
  claim every stir in @stirs.all() {
    0 <= stir.step < @diary.size and @diary[stir.step].unrest == stir.unrest
  }
  // Each step at which she was half awake or more belongs to a spell that has a mark.
  claim every step in 0..@diary.size {
    if @diary[step].unrest >= 500 { is_marked(step, @stirs, @diary) }
  }
  // No spell has two marks.
  claim every step in 0..@diary.size { @stirs.marks_at(step) <= 1 }
  claim are_in_separate_spells(@stirs.all(), @diary)
  // She hasn't settled since the stir that's still going, and every other one's spell has ended.
  claim if @stirs.current is some(stir) { lasts_until(stir, @diary.size - 1, @diary) }
  claim every stir in @stirs.past_near_awakenings { not lasts_until(stir, @diary.size - 1, @diary) }
  claim every stir in @stirs.awakenings {
    stir.step == @diary.size - 1 or @diary[stir.step + 1].unrest == 0
  }

pub fn Sleeper.new(memory: Memory) -> Sleeper { Sleeper { memory } }

pub fn Sleeper.is_awake(self) -> Bool { @steps_until_asleep > 0 }

pub fn Sleeper.has_given_up(self) -> Bool { @stirs.awakenings.size == max_awakenings }

pub fn Sleeper.mood(self) -> Mood { @diary.last()?.mood() else :deep }

pub fn Sleeper.wakefulness(self) -> Int {
  // Her meter shows the graph's latest height.
  claim result == if @diary.is_empty() { 0 } else { @latest().wakefulness() }

  @diary.last()?.wakefulness() else 0
}

pub fn Sleeper.voices(self) -> List<Source> { @diary.last()?.voices else [] }

pub fn latest_beats(diary: [Entry], count: Size) -> List<Beat> {
  diary[max(0, diary.size - count)..].map(entry => entry.beat)
}

spec fn Sleeper.latest(self) -> Entry { @diary[@diary.size - 1] }

pub fn Sleeper.hear(edit self, heard: Mix) {
  proved require not @has_given_up()
  spec slot = old @diary.size % steps_per_bar
  spec is_still_awake = old @steps_until_asleep > 1

  // The diary gains one entry, with what she heard and what her memory had expected.
  claim @diary.size == old @diary.size + 1
  claim @latest().beat == Beat { expected: (old @memory).expected(slot), heard }

  // She learns every step, awake or asleep.
  claim @memory == (old @memory).having_learned(slot, heard)

  // Asleep, she gains all of this step's startles. Awake, she gains nothing.
  claim @latest().unrest
    == if is_still_awake {
      0
    } else {
      max(0, old @unrest.total - relief(old @unrest.total, @latest().voices.size))
        + Source.all.sum(source => Int(@latest().beat.startle(source)))
    }

  // The next step starts from that unrest, unless it woke her.
  claim @unrest.total == if @latest().unrest >= waking_unrest { 0 } else { @latest().unrest }

  // The diary says truly whether she's awake, and what it says of earlier steps never changes.
  claim (@mood() == :awake) == @is_awake()
  claim @diary[..old @diary.size] == old @diary

  // She wakes exactly when her unrest reaches the limit.
  claim @stirs.awakenings.size
    == old @stirs.awakenings.size + (if @latest().unrest >= waking_unrest { 1 } else { 0 })

  claim @stirs.awakenings[..old @stirs.awakenings.size] == old @stirs.awakenings

  // Each cause's share of her unrest follows its own startles, and an awakening names the largest.
  claim if not is_still_awake
      and after_reacting(old @unrest, @latest().beat, @latest().voices.size) returns felt {
    if @latest().unrest < waking_unrest {
      @unrest == felt
    } else {
      named = @stirs.awakenings[@stirs.awakenings.size - 1].cause
      felt.share_of(named) > 0
        and every other: Cause { felt.share_of(other) <= felt.share_of(named) }
    }
  }

  // Hearing just what she expected never disturbs her.
  claim if heard == (old @memory).expected(slot) { @latest().unrest <= old @unrest.total }

  step = @diary.size
  beat = Beat { expected: @memory.expected(step % steps_per_bar), heard }
  @memory.learn(step % steps_per_bar, heard)

  voices = voices_in(latest_beats(@diary, steps_per_bar - 1) + [beat])
  @steps_until_asleep = max(0, @steps_until_asleep - 1)
  if @steps_until_asleep == 0 { react(edit @unrest, beat, voices.size) }

  unrest = @unrest.total
  @stirs.note(step, @unrest)
  if unrest >= waking_unrest {
    @unrest = Unrest()
    @steps_until_asleep = steps_awake
  }

  @diary.push(Entry { beat, unrest, is_awake: @steps_until_asleep > 0, voices })
  proof marks_are_kept(old @stirs, old @diary, @stirs, @diary)
  proof marks_stay_apart((old @stirs).all(), old @diary, @stirs.all(), @diary)
}

fn react(edit unrest: Unrest, beat: Beat, voice_count: Size) {
  claim unrest.total
    == max(0, old unrest.total - relief(old unrest.total, voice_count))
      + Source.all.sum(source => Int(beat.startle(source)))

  // Each startle is put down to its own cause, and nothing else adds to a cause's share.
  claim every cause: Cause {
    kept = unrest.share_of(cause) - startle_from(cause, beat)
    max(0, old unrest.share_of(cause) - relief(old unrest.total, voice_count))
      <= kept
      <= old unrest.share_of(cause)
  }

  unrest.ease(relief(unrest.total, voice_count))
  spec eased = unrest
  for index, source in Source.all {
    invariant unrest.total == eased.total + Source.all[..index].sum(done => Int(beat.startle(done)))
    invariant every other: Cause {
      unrest.share_of(other)
        == eased.share_of(other)
          + (if Int(other.source) < index { startle_from(other, beat) } else { 0 })
    }

    cause = Cause { source, change: if beat.surprise(source) > 0 { :sound } else { :silence } }
    unrest.add(cause, beat.startle(source))
  }
}

// This is for claims, which can't call a function that edits.
fn after_reacting(take unrest: Unrest, beat: Beat, voice_count: Size) -> Unrest {
  react(edit unrest, beat, voice_count)
  unrest
}

// A sound is to blame only if there was more of it than she expected, and a silence if less.
spec fn startle_from(cause: Cause, beat: Beat) -> Int {
  (heard, expected) = (beat.heard.level(cause.source), beat.expected.level(cause.source))
  is_to_blame = if cause.change == :sound { heard > expected } else { heard < expected }
  if is_to_blame { beat.startle(cause.source) } else { 0 }
}

// How much unrest wears off in a step. Each voice of the music lulls her a little more.
fn relief(unrest: Size, voice_count: Size) -> Size { 5 + unrest / 50 + voice_count }

// A rhythm is part of the music once she has made it out for a whole bar, and all of that bar was
// close to what she expected.
fn voices_in(bar: [Beat]) -> List<Source> {
  Source.all.filter(
    source => source.kind == :rhythm
      and bar.any(beat => stands_out(beat, source))
      and bar.all(
        beat => (beat.heard.level(source) - beat.expected.level(source)).abs() <= voice_leeway
      )
  )
}

fn stands_out(beat: Beat, source: Source) -> Bool {
  loudness = beat.heard.level(source)
  loudness >= faintest_voice and loudness > beat.cover(source)
}
