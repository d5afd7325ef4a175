// A game about keeping a creaking house steady enough for someone to sleep in.
import widgets/tooltips
import ./audio/speaker { BrowserSpeaker, Speaker }
import ./game
import ./keys
import ./views/evening { Evening }
import ./views/gauge { Gauge }
import ./views/graph { UnrestGraph }
import ./views/morning { Morning }
import ./views/notice { Notice }
import ./views/pause { PauseDialog }
import ./views/score { Score }
import ./views/stage { Stage }
import ./views/tending { Tending }
import ./views/top_bar { TopBar }

with Speaker = BrowserSpeaker {}

// Nothing reaches the speaker but the steps of her diary.
claim never uses Speaker.play except [game.sound]

// On a phone, the button that changes the screen is far down the page.
task start_each_screen_at_its_top {
  restart on game.phase

  await next_draw()
  Window.scroll_into_view("top-bar")
}

view Page() {
  <main class="dark" on.keydown={keys.press(event)}>
    <TopBar/>
    match game.phase {
      :evening => <Bedtime/>
      :playing | :paused => <Vigil/>
      :morning => <Morning/>
    }
    if game.phase == :paused { <PauseDialog/> }
    <tooltips.Tooltips/>
  </main>
}

view Bedtime() {
  <div class="board">
    <div class="column"><Stage/></div>
    <div class="column"><Evening/></div>
  </div>
}

view Vigil() {
  <div class="board vigil">
    <div class="column">
      <Stage/>
      <section class="panel so-far" aria-label="The night so far">
        <UnrestGraph night={game.tonight}/>
      </section>
    </div>
    <div class="column">
      if game.windows == :open { <Notice/> }
      <Gauge/>
      <Tending/>
      <Score diary={game.tonight.sleeper.diary}/>
    </div>
  </div>
}
