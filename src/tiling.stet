// Cuts the pipe and the run's time into diamonds, each small enough to be crossed in registers.
//
// A node is where two cells meet, so a joint is one node, though it's two of the route's points. In
// a diamond, `side` forward waves cross `side` backward ones, and each pair meets once:
//
//        step          .             The waves that leave a sweep of diamonds enter the next sweep,
//         ^          .   .           whose diamonds lie between them, `side` steps later.
//         |        .   .   .
//         |          .   .           A wave meets only every other wave that comes toward it, so each
//         +-> node     .             diamond has a twin, one step later, for those that it misses.
//
// A tile is four neighboring diamonds and their twins, one in each lane of a vector.
import ./leeway { Contrast, Leeway, Leeways }
import ./route { Route }

pub const side = 12  // Twice this many vectors have to fit in the processor's 32 registers.
pub const columns = 2 * side - 1
pub const middle = side - 1
pub const lanes = 8
const diamond_pitch = 2 * side
const tile_pitch = diamond_pitch * lanes / 2

// A number for each lane. An odd lane is the twin of the one before it.
pub type Row = [F64; lanes]

// What a section's waves are multiplied by, if it has no friction: so little that they lose
// nothing.
const least_scale = 1e-60

// A forward wave is H + BQ and a backward one is H - BQ, where H is the head above the tank's
// level, Q is the flow and B is the impedance. Each is kept multiplied by its section's `scale`,
// so that when two that differ by d meet, friction takes just d|d| from one and adds it to the
// other.
pub data Medium { scale: F64, impedance: F64 }

// What a node does to waves f and b, whose gap is f - `ratio` b. The flow there makes them differ
// by `before` times the gap on the tank's side of the node, and by `after` times it on the other. A
// head on the first side's scale is multiplied by `onward` to be on the other's.
data Scatter { ratio: F64 = 1.0, before: F64 = 1.0, after: F64 = 1.0, onward: F64 = 1.0 }

// An air vessel or the valve, at the end of `section`. `lane` is the first of its two twins.
// The valve has nothing `after` it.
pub data Device { lane: Size, section: Size, before: Medium, after: Medium? }

// A column of a tile that has a joint in some of its lanes. The first rows are from each Scatter.
pub data Joints {
  ratio: Row,
  before: Row,
  before_squared: Row,
  after: Row,
  after_squared: Row,
  onward: Row,
  inward_ratio: Row,  // These two are from each Inward.
  inward_shift: Row,
  devices: List<Device>,
}

// Carries a wave w over a joint, toward the middle of its diamond, as if the head and flow were the
// same on both sides. It becomes `ratio` w + `shift` d, if that flow's waves differ by d in the
// middle.
data Inward { ratio: F64 = 1.0, shift: F64 = 0.0 }

// `first_node` is that of the first column, in the first lane.
pub data Tile {
  first_node: Int,
  joints: [Box<Joints>?; columns],
  leeways: Leeways,
  has_valve: Bool = false,
  has_vessel: Bool = false,
}

pub fn Tile.node(self, column: Int, lane: Int) -> Int {
  @first_node + column + lane / 2 * diamond_pitch
}

// Returns the route's point for a node of this section. Each earlier joint puts it one further on.
pub fn point_of(node: Int, section: Size) -> Int { node + section }

fn node_of(point: Size, section: Size) -> Int { point - section }

// The tiles reach past both ends of the pipe, where the waves are always 0.
pub type Tiling {
  pub readonly route: read Route,
  media: List<Medium>,                   // One for each section.
  end_nodes: List<Int>,                  // Likewise.
  pub readonly sweeps: [List<Tile>; 2],  // These take turns. The second is nearer the valve.
}

pub fn Tiling.new(route: Route) -> Tiling {
  media = route.grid.reaches.map(reach => Medium {
    scale: max(reach.resistance / (2.0 * reach.impedance).powi(2), least_scale),
    impedance: reach.impedance,
  })

  end_nodes = List.filled_by(media.size, section => node_of(route.last_points[section], section))
  var tiling = Tiling { route, media, end_nodes, sweeps: [[], []] }
  valve_node = node_of(route.valve_point(), media.size - 1)
  count = (valve_node + side).ceil_div(tile_pitch)
  for turn in 0..2 {
    tiles = List.filled_by(count, index => tiling.tile(index * tile_pitch + turn * side - middle))
    tiling.sweeps[turn] = tiles
  }

  tiling
}

// Returns the section of the cell that ends at a node, or none if that's outside the pipe.
pub fn Tiling.section_before(self, node: Int) -> Size? {
  section = @end_nodes.partition_point(end => end < node)
  if node > 0 and section < @end_nodes.size { section } else { none }
}

pub fn Tiling.scale(self, section: Size) -> F64 { @media[section].scale }

// The tank is a joint with an endlessly wide pipe, and a shut valve is one with an endlessly thin
// one.
fn Tiling.scatter(self, node: Int) -> Scatter? {
  match (@section_before(node), @section_before(node + 1)) {
    (none, none) => none
    (none, some(_)) => Scatter { before: 0.0, after: 2.0 }
    (some(_), none) => Scatter { before: 0.0, after: 0.0, onward: 0.0 }
    (some(first), some(second)) if first == second => none
    (some(first), some(second)) => {
      (before, after) = (@media[first], @media[second])
      mean = 0.5 * (before.impedance + after.impedance)
      Scatter {
        ratio: before.scale / after.scale,
        before: before.impedance / mean,
        after: after.impedance / mean * (after.scale / before.scale),
        onward: after.scale / before.scale,
      }
    }
  }
}

fn Tiling.medium_before(self, node: Int) -> Medium? { @media[try @section_before(node)] }

// Returns none where it would need a medium outside the pipe, as such a diamond has no leeway.
fn Tiling.inward(self, node: Int, middle_node: Int) -> Inward? {
  (before, after) = (try @medium_before(node), try @medium_before(node + 1))
  center = try @medium_before(middle_node)
  (from, to) = if node < middle_node { (before, after) } else { (after, before) }
  Inward {
    ratio: to.scale / from.scale,
    shift: to.scale / center.scale * (after.impedance - before.impedance)
      / (2.0 * center.impedance),
  }
}

fn Tiling.leeways(self, first_node: Int) -> Leeways {
  found = List.filled_by(lanes, lane => {
    nodes = List.filled_by(columns + 1, column => first_node + column + lane / 2 * diamond_pitch)
    media = nodes.filter_map(node => @medium_before(node))
    if media.size == nodes.size { Leeway(Contrast(media)) } else { Leeway {} }
  })

  Leeways {
    by_joints: row_of(lane => found[lane].by_joints),
    by_friction: row_of(lane => found[lane].by_friction),
    most: row_of(lane => found[lane].most),
    widest: row_of(lane => found[lane].widest),
  }
}

fn Tiling.device(self, node: Int, lane: Size) -> Device? {
  section = try @section_before(node)
  if node != @end_nodes[section] { return none }
  after = @medium_before(node + 1)
  if after is not none and @route.vessels[section] is none { return none }
  Device { lane, section, before: @media[section], after }
}

fn row_of(f: fn(Int) -> F64) -> Row {
  var row = [0.0; lanes]
  for lane in 0..lanes { row[lane] = f(lane) }
  row
}

fn Tiling.joints(self, tile: Tile, column: Int) -> Joints? {
  found = List.filled_by(lanes, lane => @scatter(tile.node(column, lane)))
  if found.all(scatter => scatter is none) { return none }

  scatters = found.map(scatter => scatter else Scatter {})
  inwards = List.filled_by(lanes, lane => {
    @inward(tile.node(column, lane), tile.node(middle, lane)) else Inward {}
  })

  var devices = List<Device>()
  for lane in 0..lanes by 2 {
    if @device(tile.node(column, lane), lane) is some(device) { devices.push(device) }
  }

  Joints {
    ratio: row_of(lane => scatters[lane].ratio),
    before: row_of(lane => scatters[lane].before),
    before_squared: row_of(lane => scatters[lane].before.powi(2)),
    after: row_of(lane => scatters[lane].after),
    after_squared: row_of(lane => scatters[lane].after.powi(2)),
    onward: row_of(lane => scatters[lane].onward),
    inward_ratio: row_of(lane => inwards[lane].ratio),
    inward_shift: row_of(lane => inwards[lane].shift),
    devices,
  }
}

fn Tiling.tile(self, first_node: Int) -> Tile {
  var tile = Tile { first_node, joints: [none; columns], leeways: @leeways(first_node) }
  for column in 0..columns {
    joints = @joints(tile, column) else continue
    for device in joints.devices {
      if device.after is none { tile.has_valve = true }
      if @route.vessels[device.section] is not none { tile.has_vessel = true }
    }

    tile.joints[column] = Box.of(joints)
  }

  tile
}
