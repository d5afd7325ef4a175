// The report on a night that has ended, and a way to listen to it again.
import icons { Icon }
import ../game
import ../picture/scene { Scene }
import ../rules/outdoors { Visit }
import ../rules/report { Star, music_percent, stars, tally, visits_begun }
import ../rules/sleeper { Entry, Sleeper }
import ../rules/sounds { steps_per_bar, time_at }
import ../rules/stirs { Stir, percent_awake }
import ./evening { title }
import ./graph { MusicLanes, UnrestGraph }
import ./reel { Reel }
import ./score { Score }

// A stir is played from this far before its peak, so that the player hears what led up to it.
const run_up_steps = 3 * steps_per_bar

pub view Morning() {
  <div class="morning">
    <div class="picture"><Scene night={game.tonight}/></div>
    <Verdict/>
    <Recording/>
    <StirList/>
    <Score diary={game.diary_to_playhead}/>
  </div>
}

view Verdict() {
  live ida = game.tonight.sleeper
  live earned = stars(game.tonight)

  <section class="panel verdict">
    <hgroup>
      <p class="muted">
        {title(game.tonight.house.weather)}
        if game.windows == :open { ", with the windows open" }
      </p>
      <h2 tabindex="-1" autofocus>{headline(@ida)}</h2>
    </hgroup>
    <div class="outcome">
      <dl>
        <div><dt>"Awakenings"</dt><dd>"{@ida.stirs.awakenings.size}"</dd></div>
        <div><dt>"Near awakenings"</dt><dd>"{@ida.stirs.near_awakenings().size}"</dd></div>
        <div><dt>"Music"</dt><dd>"{music_percent(@ida.diary)}%"</dd></div>
      </dl>
      <ul class="stars">
        for star in Star.all {
          <li class.earned={@earned.has(star)}>
            <Icon name={icons.star}/>
            {star.label}
            if not @earned.has(star) { <span class="sr-only">" (not earned)"</span> }
          </li>
        }
      </ul>
    </div>
    <div class="row">
      <button class="primary" on.click={game.begin()}>"Play this night again"</button>
      <button on.click={game.choose(game.tonight.house.weather)}>"Choose a night"</button>
    </div>
  </section>
}

fn headline(ida: Sleeper) -> Text {
  ending = if ida.is_awake() { "and was still awake at six" } else { "but slept till morning" }
  match ida.stirs.awakenings.size {
    0 => "Ida slept right through."
    1 => "Ida woke once, {ending}."
    2 => "Ida woke twice, {ending}."
    else => "Ida gave up on sleep at {time_at(ida.stirs.awakenings[2].step)}."
  }
}

view Recording() {
  <section class="panel recording" aria-label="The night">
    <header>
      <button on.click={game.toggle_listening()}>
        <Icon name={if game.is_listening { icons.pause } else { icons.play }}/>
        if game.is_listening { "Stop listening" } else { "Listen to the night" }
      </button>
      <span class="playhead-time">{time_at(game.playhead)}</span>
      <span class="muted wide-only">"Click the graph to listen from there."</span>
    </header>
    <div class="tape">
      <Reel/>
      <UnrestGraph night={game.tonight}/>
      <MusicLanes diary={game.tonight.sleeper.diary}/>
    </div>
  </section>
}

view StirList() {
  live all_stirs = game.tonight.sleeper.stirs.in_order()

  <section class="panel">
    <h2>"What disturbed her"</h2>
    if @all_stirs.is_empty() { <p class="muted">"Nothing came close to waking her."</p> }
    <ol class="stirs">
      for index, stir in @all_stirs { <StirRow stir={stir} number={index + 1}/> }
    </ol>
    <VisitList/>
  </section>
}

view VisitList() {
  live visits = visits_begun(game.tonight)

  if @visits.is_empty() { return }

  <h2 class="visits-title">"Who came by"</h2>
  <ul class="visits">
    for visit in @visits {
      <li>
        <p>{visit_line(visit, game.tonight.sleeper.diary)}</p>
        <button
          class="small"
          aria-label="Hear it: {visit.visitor.noun()}, {time_at(visit.start)}"
          on.click={game.listen_from(visit.start)}
        >
          "Hear it"
        </button>
      </li>
    }
  </ul>
}

fn visit_line(visit: Visit, diary: [Entry]) -> Text {
  (name, noise, count) = (visit.visitor.name, visit.visitor.noise, tally(diary, visit.visitor))
  "The {name}, {time_at(visit.start)}: {count.startles} of {count.calls.with_noun(noise, "{noise}s")} startled her"
}

view StirRow(stir: Stir, number: Int) {
  <li>
    <span class="stir-number" class.awakening={stir.is_awakening()}>"{number}"</span>
    <div>
      <p>
        "{if stir.is_awakening() { "Woken" } else { "Almost woken" }} by {stir.cause.describe()}"
      </p>
      <small class="muted">"{time_at(stir.step)}, {percent_awake(stir.unrest)}% awake"</small>
    </div>
    <button
      class="small"
      aria-label="Hear it: {time_at(stir.step)}"
      on.click={game.listen_from(stir.step - run_up_steps)}
    >
      "Hear it"
    </button>
  </li>
}
