// How near the sleeper is to waking, and what's to blame for it.
import ./sounds { Source }

// Either there was more of a sound than she expected, or there was less.
pub type Change = sound | silence

pub data Cause { source: Source, change: Change }

pub fn Cause.describe(self) -> Text {
  match @change {
    :sound => "an unexpected {@source.noise} from {@source.noun()}"
    :silence => "the missing {@source.noise} of {@source.noun()}"
  }
}

type Jolt { cause: Cause, amount: Int } where amount > 0

// Unrest is the jolts that haven't yet worn off, oldest first, so every bit of it has a cause.
pub type Unrest { jolts: List<Jolt>, pub readonly total: Int }
  claim @total == @jolts.sum(jolt => jolt.amount)

pub fn Unrest.new() -> Unrest { Unrest { jolts: [], total: 0 } }

pub fn Unrest.owed_to(self, cause: Cause) -> Int {
  @jolts.sum(jolt => if jolt.cause == cause { jolt.amount } else { 0 })
}

pub fn Unrest.add(edit self, cause: Cause, amount: Size) {
  claim @total == old @total + amount
  claim @owed_to(cause) == old @owed_to(cause) + amount

  if amount > 0 { @jolts.push(Jolt { cause, amount }) }
  @total += amount
}

// The oldest jolts wear off first.
pub fn Unrest.ease(edit self, relief: Size) {
  claim @total == max(0, old @total - relief)

  @total = max(0, @total - relief)
  var left: Int = relief
  while left > 0 and not @jolts.is_empty() {
    invariant left >= 0 and @jolts.sum(jolt => jolt.amount) - left == old @total - relief

    if @jolts[0].amount > left {
      @jolts[0].amount -= left
      return
    }

    left -= @jolts.remove(0).amount
  }
}

// The cause of the largest share. A tie goes to the one that began first.
pub fn Unrest.main_cause(self) -> Cause? {
  claim (result is none) == (@total == 0)
  claim if result is some(main) {
    every other: Cause { @owed_to(other) <= @owed_to(main) }
  }

  // Nothing that's blameless is ever named.
  claim if result is some(main) { @owed_to(main) > 0 }

  @jolts.max_by(jolt => @owed_to(jolt.cause))?.cause
}
