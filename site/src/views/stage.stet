// The picture of the house, with a button over each thing that the player can pick.
import ../game
import ../picture/scene { Scene }
import ../rules/advice { condition_of, summary }
import ../rules/floor_plan { destinations, height, spot_of, top_y, width }
import ../rules/house { warning_steps }
import ../rules/sounds { Source }

pub view Stage() {
  <div class="stage">
    <Scene night={game.tonight}/>
    if game.phase != :evening {
      for source in destinations { <ThingHotspot source={source}/> }
      if game.tonight.announced_visit() is some(visit) { <VisitorHotspot visitor={visit.visitor}/> }
    }
  </div>
}

view ThingHotspot(source: Source) {
  live condition = condition_of(game.tonight, source)
  live countdown = game.tonight.house.thing(source).countdown
  live is_goal = game.tonight.walker.goal == source

  <Hotspot source={source} class.trouble={@condition.is_trouble} aria-pressed={@is_goal}>
    if @condition.is_trouble {
      <span class="flag">
        {summary(source, @condition)}
        if @countdown is some(steps) {
          <span class="fuse" style.width="{100 * steps / warning_steps}%"></span>
        }
      </span>
    }
  </Hotspot>
}

view VisitorHotspot(visitor: Source) {
  <Hotspot
    source={visitor}
    class="outside"
    aria-description="Goes to {visitor.covering_hum().noun()}, which covers it."
  />
}

// A button that lies over this source in the picture, and picks it.
view Hotspot(source: Source, children: view(), ...button) {
  spot = spot_of(source)

  <button
    class="plain hotspot {source.range.name}"
    aria-label={source.label}
    style.left="{100.0 * spot.x / width}%"
    style.top="{100.0 * (spot.y - top_y) / height}%"
    on.click={game.make(:go_to(source))}
    ...
  >
    <span class="name">{source.label}</span>
    children()
  </button>
}
