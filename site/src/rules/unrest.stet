// How near the sleeper is to waking, and what's to blame for it.
import ./sounds { Source }

// Either there was more of a sound than she expected, or there was less.
pub type Change = sound | silence

pub data Cause { source: Source, change: Change }

pub fn Cause.describe(self) -> Text {
  match @change {
    :sound => "an unexpected {@source.noise} from {@source.noun()}"
    :silence => "the missing {@source.noise} of {@source.noun()}"
  }
}

type Jolt { cause: Cause, amount: Int } where amount > 0

// Unrest is the jolts that haven't yet worn off, oldest first, so every bit of it has a cause.
pub type Unrest { jolts: List<Jolt>, pub readonly total: Int }
  claim @total == @jolts.sum(jolt => jolt.amount)

pub fn Unrest.new() -> Unrest { Unrest { jolts: [], total: 0 } }

// How much of it is this cause's doing. Claims use this, so that a slip in `owed_to` can't change
// them.
pub spec fn Unrest.share_of(self, cause: Cause) -> Int {
  @jolts.sum(jolt => if jolt.cause == cause { jolt.amount } else { 0 })
}

pub fn Unrest.owed_to(self, cause: Cause) -> Int {
  claim result == @share_of(cause)

  @jolts.sum(jolt => if jolt.cause == cause { jolt.amount } else { 0 })
}

pub fn Unrest.add(edit self, cause: Cause, amount: Size) {
  claim @total == old @total + amount
  claim @share_of(cause) == (old self).share_of(cause) + amount
  claim every other: Cause {
    other == cause or @share_of(other) == (old self).share_of(other)
  }

  if amount > 0 { @jolts.push(Jolt { cause, amount }) }
  @total += amount
}

// The oldest jolts wear off first.
pub fn Unrest.ease(edit self, relief: Size) {
  claim @total == max(0, old @total - relief)

  // No cause is blamed for more than it was, and none is let off more than the relief.
  claim every cause: Cause {
    (old self).share_of(cause) - relief <= @share_of(cause) <= (old self).share_of(cause)
  }

  @total = max(0, @total - relief)
  var left: Int = relief
  while left > 0 and not @jolts.is_empty() {
    invariant left >= 0 and @jolts.sum(jolt => jolt.amount) - left == old @total - relief

    if @jolts[0].amount > left {
      @jolts[0].amount -= left
      return
    }

    left -= @jolts.remove(0).amount
  }
}

// The cause of the largest share. A tie goes to the one that began first.
pub fn Unrest.main_cause(self) -> Cause? {
  claim (result is none) == (@total == 0)
  claim if result is some(main) {
    every other: Cause { @share_of(other) <= @share_of(main) }
  }

  // Nothing that's blameless is ever named.
  claim if result is some(main) { @share_of(main) > 0 }

  @jolts.max_by(jolt => @owed_to(jolt.cause))?.cause
}
