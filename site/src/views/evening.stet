// The first screen, which explains the game and offers a choice of nights.
import ../game
import ../rules/house { Weather }

pub table title(weather: Weather) -> Str {
  :still => "A still night"
  :frost => "First frost"
  :gale  => "The gale"
}

table blurb(weather: Weather) -> Str {
  :still => "One thing at a time. Start here."
  :frost => "The cold gets into the pipes."
  :gale  => "Everything rattles at once."
}

pub view Evening() {
  <section class="panel evening">
    <h2>"Ida has almost dropped off."</h2>
    <p>
      "She gets used to whatever repeats, and jolts at any change, even a sudden silence. Keep her asleep until six. Three awakenings end the night."
    </p>
    <HowTo/>
    <div class="nights" role="group" aria-label="Choose a night">
      for weather in Weather.all {
        <button
          class="plain"
          aria-label={title(weather)}
          aria-pressed={game.tonight.house.weather == weather}
          on.click={game.choose(weather)}
        >
          <strong>{title(weather)}</strong>
          <small>{blurb(weather)}</small>
        </button>
      }
    </div>
    <button class="primary begin" on.click={game.begin()}>"Put out the light"</button>
    <small class="footnote">"A night takes about three minutes. Turn your sound on."</small>
  </section>
}

pub view HowTo() {
  <ul class="how-to">
    <li><b>"Ease"</b> " new noises down, a notch at a time."</li>
    <li><b>"Nudge"</b> " stray ones into time, and they turn to music."</li>
    <li>
      <b>"Cover"</b>
      " the rest: "
      <span class="high">"high sounds with the radio"</span> ", "
      <span class="middle">"middle ones with the fan"</span>
      " and "
      <span class="low">"low ones with the furnace"</span> "."
    </li>
  </ul>
}
