// The controls for whatever the player is standing at, or walking to.
import icons { Icon }
import ../game
import ../rules/advice {
  accustomed_level, condition_of, main_move, next_errand, summary, what_to_do,
}
import ../rules/night { Move }
import ../rules/nudge { is_lit, ms_past_pulse, pulse_ms }
import ../rules/sounds { Source }
import ../rules/thing { Thing, notch, top_level }

pub view Tending() {
  live goal = game.tonight.walker.goal

  <section class="panel tending" aria-label="Tending" tabindex="-1">
    if @goal is some(source) {
      <Controls source={source}/>
    } else {
      <h2>"You’re the ghost with the candle"</h2>
      <p class="advice">
        "Pick anything in the house to tiptoe over to it. Ida already knows the clock by heart, so think twice before you touch that."
      </p>
      <p class="muted wide-only">
        "Or use the keys: "
        <kbd>"N"</kbd>
        " goes to the next trouble, "
        <kbd>"↓"</kbd>
        " eases it and "
        <kbd>"Space"</kbd>
        " nudges it. "
        <kbd>"P"</kbd>
        " pauses, and lists the rest."
      </p>
    }
    <Elsewhere/>
  </section>
}

view Controls(source: Source) {
  live held = game.tonight.house.thing(source)
  live condition = condition_of(game.tonight, source)

  <header class={source.range.name}>
    <h2>{source.label}</h2>
    <span class="range">{source.range.name}</span>
    <span class="condition" class.trouble={@condition.is_trouble}>
      {summary(source, @condition)}
    </span>
  </header>
  <p class="advice">{what_to_do(game.tonight, source)}</p>
  if source.kind != :accident and not @held.is_dormant { <Dial held={@held}/> }
  <MainButton held={@held}/>
}

view MainButton(held: Thing) {
  live move = main_move(game.tonight)

  match @move {
    some(:hurry) => <MoveButton move={:hurry} class="main-move">
      if game.tonight.walker.is_hurrying {
        "Slow to a tiptoe"
      } else {
        "Hurry, and let the floor squeak"
      }
    </MoveButton>
    some(:rescue) => <MoveButton move={:rescue} class="main-move primary">
      if held.source.kind == :accident { "Catch it" } else { "Keep it going" }
    </MoveButton>
    some(:nudge) => <NudgeButton held={held}/>
    some(:let_fade) => <MoveButton move={:let_fade} class="main-move primary">
      "Let it fade"
    </MoveButton>
    else => {}
  }
}

view MoveButton(move: Move, children: view(), ...button) {
  <button disabled={not game.tonight.allows(move)} on.click={game.make(move)} ...>
    children()
  </button>
}

view Dial(held: Thing) {
  live accustomed = accustomed_level(game.tonight, held.source)

  top = top_level(held.source.kind)

  <div class="dial {held.source.range.name}">
    <MoveButton move={:softer}>"Softer"</MoveButton>
    <div
      class="notches"
      role="meter"
      aria-label="Loudness"
      aria-valuenow={held.level.ceil_div(notch)}
      aria-valuemax={top / notch}
    >
      for index in 0..top / notch {
        <span
          class="notch"
          class.lit={index * notch < held.level}
          style.--filled="{100 * (held.level - index * notch).clamp(0, notch) / notch}%"
          style.height="{8 + 3 * index}px"
        ></span>
      }
      <span class="accustomed" style.left="{100 * min(@accustomed, top) / top}%">"used to"</span>
    </div>
    <MoveButton move={:louder}>"Louder"</MoveButton>
    <MoveButton move={:stop} class="ghost">"Stop"</MoveButton>
  </div>
}

// Two lights slide together, and meet on each pulse.
view NudgeButton(held: Thing) {
  live now_ms = game.tonight.elapsed_ms
  live gap = ms_past_pulse(@now_ms).abs()
  live has_just_bumped = game.tonight.clicks.has_just_bumped(held.source, @now_ms)

  inset = 50.0 - 92.0 * F64(@gap) / F64(pulse_ms)

  <button
    class="main-move nudge"
    class.now={is_lit(@now_ms)}
    aria-label="Nudge"
    on.click={game.make(:nudge)}
  >
    <span class="light" style.left="{inset}%"></span>
    <span class="light" style.left="{100.0 - inset}%"></span>
    if @has_just_bumped {
      "Bumped it! Wait for the lights to meet"
    } else {
      "Nudge it into time: {held.strays} to go"
    }
  </button>
}

view Elsewhere() {
  live errand = next_errand(game.tonight)

  <div class="elsewhere" role="status">
    if @errand is some(source) {
      condition = condition_of(game.tonight, source)
      <button
        class="link"
        class.trouble={condition.is_trouble}
        on.click={game.make(:go_to(source))}
      >
        "Go to {source.noun()}: it’s {summary(source, condition)}"
        <Icon name={icons.arrow_right}/>
      </button>
    } else {
      "Nothing else needs you just now."
    }
  </div>
}
