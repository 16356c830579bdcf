// The points along a pipeline, and their state while the flow is steady.
import ./grid { Grid }
import ./pipeline { Bar, Pipeline }
import ./vessel { Vessel }
import ./water

// `section` is an index, and `distance` is along the pipe from the tank.
pub data Place { section: Size, distance: F64, height: F64 }

pub data Route {
  line: Pipeline,
  grid: Grid,
  places: List<Place>,
  steady_heads: List<F64>,  // One for each place.
  vessels: List<Vessel?>,   // One for each section's end.
  last_points: List<Size>,  // Where each section ends. The next one starts at the point after.
}

pub data FlowTooLarge {}

FlowTooLarge is Shown {
  fn text(self) -> LogLine { "the tank is too low to drive flow_l_s out of the valve" }
}

pub fn Route.new(line: Pipeline) -> Route {
  cells = Grid(line)
  flow = grid.flow(line)
  var places = List<Place>(), steady_heads = List<F64>(), last_points = List<Size>()
  var vessels = List<Vessel?>()
  var distance = 0.0, height = line.tank.outlet_height_m, head = line.tank.water_level_m
  places.reserve(cells.point_count())  // If they can't fit in memory, this says so at once.
  steady_heads.reserve(cells.point_count())
  for index, section in line.sections {
    reach = cells.reaches[index]
    section_loss = F64(reach.cells) * reach.resistance * flow * flow
    for point in 0..=reach.cells {
      share = F64(point) / F64(reach.cells)
      places.push(Place {
        section: index,
        distance: distance + share * section.length_m,
        height: height + share * (section.end_height_m - height),
      })

      steady_heads.push(head - share * section_loss)
    }

    last_points.push(places.size - 1)
    distance += section.length_m
    height = section.end_height_m
    head -= section_loss
    vacuum_head = height - water.to_meters(line.air_pressure_bar)
    vessels.push(section.air_vessel.map(given => Vessel(given, head, vacuum_head)))
  }

  if not head > height { fail FlowTooLarge {} }
  Route { line, grid: cells, places, steady_heads, vessels, last_points }
}

// Returns the head that a point has above its own height while the flow is steady.
pub fn Route.steady_pressure_head(self, point: Size) -> F64 {
  @steady_heads[point] - @places[point].height
}

// Returns the pressure at which the water vaporizes, which is negative unless the water is boiling.
pub fn Route.vapor_pressure(self) -> Bar {
  water.vapor_pressure(@line.water_temperature_c) - @line.air_pressure_bar
}
