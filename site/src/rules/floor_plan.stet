// Where things stand in the house, and how the player walks between them. Positions are in the
// picture's units.
import ./sounds { Source }

// app.css has these too, as --house-shape.
pub const width = 900.0
pub const height = 688.0

// The picture's top edge, which leaves the moon room to pass over the roof.
pub const top_y = -48.0

// One spiral staircase joins all the stories.
pub const stairs_x = 450.0

// These are in units a second.
const tiptoe_speed = 150.0
const hurry_speed = 400.0

pub table Story | floor_y: F64 {
  attic         | 175.0
  upstairs      | 325.0
  downstairs    | 475.0
  cellar        | 612.0
}

pub data Spot { x: F64, y: F64 }

table placement(source: Source) -> (Story, F64) {
  :shutter  => (:attic, 215.0)
  :vase     => (:attic, 335.0)
  :rocker   => (:attic, 570.0)
  :chime    => (:attic, 695.0)
  :fan      => (:upstairs, 345.0)
  :tap      => (:upstairs, 640.0)
  :radiator => (:downstairs, 135.0)
  :radio    => (:downstairs, 245.0)
  :clock    => (:downstairs, 350.0)
  :floor    => (:downstairs, stairs_x)
  :pan      => (:downstairs, 600.0)
  :fridge   => (:downstairs, 770.0)
  :furnace  => (:cellar, 260.0)
  :pipe     => (:cellar, 585.0)
  :door     => (:cellar, 725.0)
  :owl      => (:attic, 36.0)
  :dog      => (:downstairs, 866.0)
  :train    => (:downstairs, 34.0)
}

pub fn spot_of(source: Source) -> Spot {
  (story, x) = placement(source)
  Spot { x, y: story.floor_y }
}

// The player tends a thing from the side that's toward the stairs, so as not to hide it.
fn spot_beside(source: Source) -> Spot {
  spot = spot_of(source)
  Spot { ..spot, x: spot.x + (stairs_x - spot.x).clamp(-56.0, 56.0) }
}

// What the player can walk to, from the top left of the house to the bottom right.
pub const destinations: List<Source> = Source.all
  .filter(source => source != :floor and source.kind != :visitor)
  .sorted_by(source => (spot_of(source).y, spot_of(source).x))

pub type Walker {
  pub readonly spot: Spot,
  pub readonly goal: Source? = none,
  pub readonly is_hurrying: Bool = false,
}

pub fn Walker.new() -> Walker { Walker { spot: spot_of(:floor) } }

// The thing that's within reach.
pub fn Walker.reached(self) -> Source? {
  goal = try @goal
  if @spot == spot_beside(goal) { goal } else { none }
}

pub fn Walker.is_walking(self) -> Bool { @goal != @reached() }

pub fn Walker.head_for(edit self, goal: Source) { @goal = goal }

pub fn Walker.toggle_hurry(edit self) { @is_hurrying = @is_walking() and not @is_hurrying }

pub fn Walker.walk(edit self, seconds: F64) {
  target = spot_beside(@goal else return)
  var stride = seconds * (if @is_hurrying { hurry_speed } else { tiptoe_speed })
  if @spot.y != target.y {
    approach(edit @spot.x, stairs_x, edit stride)
    approach(edit @spot.y, target.y, edit stride)
  }

  approach(edit @spot.x, target.x, edit stride)
  if not @is_walking() { @is_hurrying = false }
}

// Moves toward the target, and takes the distance that it covers out of the stride.
fn approach(edit position: F64, target: F64, edit stride: F64) {
  gap = (target - position).abs()
  position = target.clamp(position - stride, position + stride)
  stride = max(0.0, stride - gap)
}
