// The first screen, which explains the game and offers a choice of nights.
import icons { Icon }
import ../game
import ../records
import ../rules/house { Weather }
import ../rules/report { Star }

pub table title(weather: Weather) -> Str {
  :still => "A still night"
  :frost => "First frost"
  :gale  => "The gale"
}

table blurb(weather: Weather) -> Str {
  :still => "One thing at a time. Start here."
  :frost => "The cold gets into the pipes."
  :gale  => "Everything rattles at once."
}

pub view Evening() {
  <section class="panel evening">
    <h2>"Ida has almost dropped off."</h2>
    <p>
      "She gets used to whatever repeats, and jolts at any change, even a sudden silence. Keep her asleep until six. Three awakenings end the night."
    </p>
    <HowTo/>
    <div class="nights" role="group" aria-label="Choose a night">
      for weather in Weather.all {
        best = records.best_stars(weather, game.windows)
        <button
          class="plain"
          aria-label={title(weather)}
          aria-description="{blurb(weather)} Your best with the windows {game.windows.name} is {best} of 3 stars."
          aria-pressed={game.tonight.house.weather == weather}
          on.click={game.choose(weather)}
        >
          <strong>{title(weather)}</strong>
          <small>{blurb(weather)}</small>
          <BestStars count={best}/>
        </button>
      }
    </div>
    <WindowSwitch/>
    <button class="primary begin" on.click={game.begin()}>"Put out the light"</button>
    <small class="footnote">"A night takes about three minutes. Turn your sound on."</small>
  </section>
}

view WindowSwitch() {
  <div class="windows">
    <label>
      <input
        type="checkbox"
        role="switch"
        aria-describedby="windows-hint"
        checked={game.windows == :open}
        on.change={game.set_windows(if checked { :open } else { :shut })}
      />
      "Open the windows"
    </label>
    <small id="windows-hint">"Three visitors come by, and can only be covered."</small>
  </div>
}

view BestStars(count: Int) {
  <span class="best">
    for index in 0..Star.all.size {
      <span class.earned={index < count}><Icon name={icons.star}/></span>
    }
  </span>
}

pub view HowTo() {
  <ul class="how-to">
    <li><b>"Ease"</b> " new noises down, a notch at a time."</li>
    <li><b>"Nudge"</b> " stray ones into time, and they turn to music."</li>
    <li>
      <b>"Cover"</b>
      " the rest: "
      <span class="high">"high sounds with the radio"</span> ", "
      <span class="middle">"middle ones with the fan"</span>
      " and "
      <span class="low">"low ones with the furnace"</span> "."
    </li>
  </ul>
}
