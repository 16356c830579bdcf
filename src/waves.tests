import ./pipeline { AirVessel, Pipeline, Section }
import ./plain { largest_gap }
import ./route { Route }
import ./samples { textbook }

// Returns a route whose sections have these numbers of cells, and differ from their neighbors.
fn route_of(cells: [Int], vessels: [Int] = []) -> Route {
  sections = List.filled_by(cells.size, index => Section {
    ..textbook().sections[0],
    length_m: 50.0 * F64(cells[index]),
    diameter_mm: 300.0 + 30.0 * F64(index % 3),
    friction_factor: 0.02,
    air_vessel: if vessels.has(index) { AirVessel { volume_l: 9e3, air_l: 2e3 } } else { none },
  })

  Route(Pipeline { ..textbook(), sections })
}

// Stops at each of these steps, and compares the record with the plain version's.
fn expect_plain_records(route: Route, closing_time: F64, stops: [Int]) {
  tiles = Tiling(route)
  var waves = Waves(tiles, closing_time), expected = plain.Simulation(route, closing_time), step = 0
  for stop in stops {
    for _ in step..stop { expected.step() }
    step = stop
    record = waves.run_to(tiles, stop)
    expect largest_gap(record.highest, expected.highest) <= 1e-7
    expect largest_gap(record.lowest, expected.lowest) <= 1e-7
    for section, vessel in expected.vessels {
      expect (record.vessels[section]?.most_air else 0.0).is_near(vessel?.most_air else 0.0, 1e-9)
    }
  }
}

test "the record is exact at every step, wherever that falls in a sweep" {
  route = route_of([9, 30, 4], each(List<Int>(), [0], [1, 2]))
  expect_plain_records(route, each(0.0, 3.0), List.filled_by(150, step => step))
}

test "the valve may be in any column of a tile, or past it" {
  cells = each(1..=110)
  expect_plain_records(route_of([cells]), 0.3, [2 * cells + 30])
}

test "so may a joint or a vessel" {
  cells = each(1..=110)
  expect_plain_records(route_of([cells, 7], each(List<Int>(), [0])), 0.3, [2 * cells + 30])
}

test "joints and vessels may be a cell apart" {
  expect_plain_records(route_of(List.filled(60, 1), [0, 1, 25, 58, 59]), 1.0, [400])
}

test "a long pipe's late peaks are recorded, though most of its tiles are skipped by then" {
  route = route_of([70, 45, 110, 33, 90, 61], each(List<Int>(), [2, 5]))
  expect_plain_records(route, each(0.0, 40.0, 400.0), [5000, 30_000])
}

test "a wave that isn't finite fails the run, and can't pass for a calm one" {
  route = route_of([200])
  tiles = Tiling(route)
  var waves = Waves(tiles, 1.0)
  waves.front.blocks[1].forward[3][4] = each(F64.nan(), F64.infinity())
  expect waves.run_to(tiles, each(1, 1000)) fails NotFinite {}
}
