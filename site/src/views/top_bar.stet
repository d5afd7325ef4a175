// The title, the time of night and the awakenings so far.
import icons { Icon }
import ../game
import ../rules/sounds { time_at }
import ../rules/stirs { max_awakenings }

pub view TopBar() {
  live awakenings = game.tonight.sleeper.stirs.awakenings.size

  <header id="top-bar">
    <h1>"Almost Asleep"</h1>
    if game.phase is :playing | :paused {
      <span class="time">{time_at(game.tonight.step())}</span>
      <span class="eyes" role="img" aria-label="{@awakenings} of {max_awakenings} awakenings">
        for index in 0..max_awakenings {
          <span class.open={index < @awakenings}>
            <Icon name={if index < @awakenings { icons.eye } else { icons.eye_closed }}/>
          </span>
        }
      </span>
      <button
        class="ghost icon"
        aria-label="Pause"
        data-tip="Pause, and see the keys"
        on.click={game.pause()}
      >
        <Icon name={icons.pause}/>
      </button>
    }
    <button
      class="ghost icon"
      aria-label="Mute"
      aria-pressed={game.is_muted}
      on.click={game.toggle_mute()}
    >
      <Icon name={if game.is_muted { icons.volume_x } else { icons.volume_2 }}/>
    </button>
  </header>
}
