// The dialog that shows while the night is paused, with a reminder of how to play.
import widgets/dialog
import widgets/shortcuts
import ../game
import ../keys
import ./evening { HowTo }

pub view PauseDialog() {
  <dialog.Dialog aria-label="Paused" on.close={game.resume()}>
    <div class="stack">
      <h2>"The house holds its breath."</h2>
      <HowTo/>
      <shortcuts.Sheet commands={keys.commands} class="wide-only"/>
      <button class="primary" autofocus on.click={game.resume()}>"Carry on"</button>
    </div>
  </dialog.Dialog>
}
