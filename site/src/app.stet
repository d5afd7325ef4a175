import ./picture/scene { Scene }
import ./rules/night { Night }

var tonight = Night(:still, 0)

view Page() {
  <main class="dark"><Scene night={@tonight}/></main>
}
