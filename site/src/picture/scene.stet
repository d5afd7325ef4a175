// The whole picture of a night, as it stands.
import ../rules/floor_plan { height, spot_of, top_y, width }
import ../rules/night { Night, steps_per_night }
import ./people { Bed, Ghost }
import ./props { Prop }
import ./ripples { Ripples }
import ./rooms { Rooms }
import ./sky { Sky }
import ./visitors { Visitor }

pub view Scene(night: Night) {
  live step_count = night.sleeper.diary.size
  live heard = night.sleeper.diary.last()?.beat.heard
  live walker = night.walker

  <svg
    viewBox="0 {top_y} {width} {height}"
    role="img"
    aria-label="A house at night with its windows {night.outdoors.windows.name}, cut open to show its rooms"
  >
    <Sky progress={F64(@step_count) / F64(steps_per_night)} weather={night.house.weather}/>
    <Rooms windows={night.outdoors.windows}/>
    <Bed mood={night.sleeper.mood()}/>
    for thing in night.house.things key thing.source {
      spot = spot_of(thing.source)
      <g transform="translate({spot.x} {spot.y})">
        <Prop thing={thing} is_sounding={@heard is some(mix) and mix.level(thing.source) > 0}/>
      </g>
    }
    if night.announced_visit()?.visitor is some(visitor) {
      spot = spot_of(visitor)
      <g transform="translate({spot.x} {spot.y})">
        <Visitor source={visitor} is_calling={@heard is some(mix) and mix.level(visitor) > 0}/>
      </g>
    }
    <Ripples diary={night.sleeper.diary} ghost={@walker.spot}/>
    <Ghost
      x={@walker.spot.x}
      y={@walker.spot.y}
      faces_left={spot_of(@walker.goal else :floor).x < @walker.spot.x}
    />
  </svg>
}
