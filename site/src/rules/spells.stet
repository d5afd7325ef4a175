// What it means for each spell of unrest to have exactly one mark, and the two lemmas by which
// `Sleeper.hear` keeps that true. None of this runs.
import ./sleeper { Entry }
import ./stirs { Stir, Stirs, spell_floor }

pub spec fn is_marked(step: Int, stirs: Stirs, diary: [Entry]) -> Bool {
  any stir in stirs.all() { stands_for(stir, step, diary) }
}

// A stir stands for a step if it's at least as high, and she never settled between the two. For a
// step at 70% or more, she never even went under the line.
spec fn stands_for(stir: Stir, step: Int, diary: [Entry]) -> Bool {
  (first, last) = (min(step, stir.step), max(step, stir.step))
  0 <= step < diary.size
    and stir.unrest >= diary[step].unrest
    and stays_at_least(spell_floor(diary[step].unrest), first, last, diary)
}

pub spec fn are_in_separate_spells(stirs: [Stir], diary: [Entry]) -> Bool {
  every earlier in stirs {
    every later in stirs {
      if earlier.step < later.step { not lasts_until(earlier, later.step, diary) }
    }
  }
}

// Whether this stir's spell is still going at that step.
pub spec fn lasts_until(stir: Stir, step: Int, diary: [Entry]) -> Bool {
  stays_at_least(spell_floor(stir.unrest), stir.step, step, diary)
}

spec fn stays_at_least(unrest: Int, first: Int, last: Int, diary: [Entry]) -> Bool {
  0 <= first and last < diary.size and every step in first..=last { diary[step].unrest >= unrest }
}

// A stir leaves the record only when the same spell climbs higher, and then that one stands for it.
pub proof fn marks_are_kept(
  stirs: Stirs,
  diary: [Entry],
  later_stirs: Stirs,
  later_diary: [Entry],
) {
  spec now = diary.size

  require later_diary.size == now + 1 and later_diary[..now] == diary
  require later_stirs.takes_in(stirs, now, later_diary[now].unrest)
  require later_stirs.keeps_the_stirs_of(stirs, now, later_diary[now].unrest)
  require if stirs.current is some(stir) { lasts_until(stir, now - 1, diary) and stir.step < now }

  require every step in 0..now {
    if diary[step].unrest >= 500 { is_marked(step, stirs, diary) }
  }

  claim every step in 0..=now {
    if later_diary[step].unrest >= 500 { is_marked(step, later_stirs, later_diary) }
  }
}

// A new stir is recorded only once the spell of every other one has ended.
pub proof fn marks_stay_apart(
  stirs: [Stir],
  diary: [Entry],
  later_stirs: [Stir],
  later_diary: [Entry],
) {
  spec now = diary.size

  require later_diary.size == now + 1 and later_diary[..now] == diary
  require are_in_separate_spells(stirs, diary)
  require every stir in later_stirs { stir.step == now or (stir.step < now and stirs.has(stir)) }
  require if later_stirs.any(stir => stir.step == now) {
    every stir in later_stirs { stir.step == now or not lasts_until(stir, now, later_diary) }
  }

  claim are_in_separate_spells(later_stirs, later_diary)
}
