// The picture of the house, with a button over each thing that the player can pick.
import ../game
import ../picture/scene { Scene }
import ../rules/advice { condition_of, summary }
import ../rules/floor_plan { destinations, height, spot_of, top_y, width }
import ../rules/house { warning_steps }
import ../rules/sounds { Source, hum_of }

pub view Stage() {
  <div class="stage">
    <Scene night={game.tonight}/>
    if game.phase != :evening {
      for source in destinations { <Hotspot source={source}/> }
      if game.tonight.announced_visit() is some(visit) { <VisitorHotspot visitor={visit.visitor}/> }
    }
  </div>
}

view Hotspot(source: Source) {
  live condition = condition_of(game.tonight, source)
  live countdown = game.tonight.house.thing(source).countdown
  live is_goal = game.tonight.walker.goal == source

  spot = spot_of(source)

  <button
    class="plain hotspot {source.range.name}"
    class.trouble={@condition.is_trouble}
    aria-label={source.label}
    aria-pressed={@is_goal}
    style.left="{100.0 * spot.x / width}%"
    style.top="{100.0 * (spot.y - top_y) / height}%"
    on.click={game.make(:go_to(source))}
  >
    <span class="name">{source.label}</span>
    if @condition.is_trouble {
      <span class="flag">
        {summary(source, @condition)}
        if @countdown is some(steps) {
          <span class="fuse" style.width="{100 * steps / warning_steps}%"></span>
        }
      </span>
    }
  </button>
}

view VisitorHotspot(visitor: Source) {
  spot = spot_of(visitor)

  <button
    class="plain hotspot outside {visitor.range.name}"
    aria-label={visitor.label}
    aria-description="Goes to {hum_of(visitor.range).noun()}, which covers it."
    style.left="{100.0 * spot.x / width}%"
    style.top="{100.0 * (spot.y - top_y) / height}%"
    on.click={game.make(:go_to(visitor))}
  >
    <span class="name">{visitor.label}</span>
  </button>
}
