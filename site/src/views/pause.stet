// The dialog that shows while the night is paused, with a reminder of how to play.
import widgets/dialog
import widgets/shortcuts
import ../game
import ../keys
import ./evening { HowTo }

pub view PauseDialog() {
  // A key that's pressed in a dialog doesn't reach the page's own handler.
  <dialog.Dialog aria-label="Paused" on.close={game.resume()} on.keydown={keys.press(event)}>
    <div class="stack">
      <h2>"The house holds its breath."</h2>
      if game.has_lost_sound { <p>"Your browser isn’t playing the sound."</p> }
      <HowTo/>
      <shortcuts.Sheet commands={keys.commands} class="wide-only"/>
      <div class="row">
        <button class="primary" autofocus on.click={game.resume()}>"Carry on"</button>
        if game.has_lost_sound {
          <button on.click={game.resume_muted()}>"Carry on muted"</button>
        }
      </div>
    </div>
  </dialog.Dialog>
}
