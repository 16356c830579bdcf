import ./pipeline { AirVessel, Pipeline, Section }
import ./plain { largest_gap }
import ./route { Route }
import ./samples { drawn_main, textbook }

// Returns a route whose sections have these numbers of cells, and differ from their neighbors.
fn route_of(cells: [Int], vessels: [Int] = []) -> Route {
  sections = List.filled_by(cells.size, index => Section {
    ..textbook().sections[0],
    length_m: 50.0 * F64(cells[index]),
    diameter_mm: 300.0 + 30.0 * F64(index % 3),
    friction_factor: 0.02,
    air_vessel: if vessels.has(index) { AirVessel { volume_l: 9e3, air_l: 2e3 } } else { none },
  })

  Route(Pipeline { ..textbook(), sections })
}

// Stops at each of these steps, and compares the record with the plain simulation's.
fn expect_plain_records(route: Route, closing_time: F64, stops: [Int]) {
  tiles = Tiling(route)
  var waves = Waves(tiles, closing_time), expected = plain.Simulation(route, closing_time), step = 0
  for stop in stops {
    for _ in step..stop { expected.step() }
    step = stop
    record = waves.run_to(tiles, stop)
    expect largest_gap(record.highest, expected.highest) <= 1e-7
    expect largest_gap(record.lowest, expected.lowest) <= 1e-7
    for section, vessel in expected.vessels {
      expect (record.vessels[section]?.most_air else 0.0).is_near(vessel?.most_air else 0.0, 1e-9)
    }
  }
}

test "the record is exact at every step, wherever that falls in a sweep" {
  route = route_of([9, 30, 4], each(List<Int>(), [0], [1, 2]))
  expect_plain_records(route, each(0.0, 3.0), List.filled_by(150, step => step))
}

test "the valve may be in any column of a tile, or past it" {
  cells = each(1..=110)
  expect_plain_records(route_of([cells]), 0.3, [2 * cells + 30])
}

test "so may a joint or a vessel" {
  cells = each(1..=110)
  expect_plain_records(route_of([cells, 7], each(List<Int>(), [0])), 0.3, [2 * cells + 30])
}

test "joints and vessels may be a cell apart" {
  expect_plain_records(route_of(List.filled(60, 1), [0, 1, 25, 58, 59]), 1.0, [400])
}

test "a long pipe's late peaks are recorded, though most of its tiles are skipped by then" {
  route = route_of([70, 45, 110, 33, 90, 61], each(List<Int>(), [2, 5]))
  expect_plain_records(route, each(0.0, 40.0, 400.0), [5000, 30_000])
}

test "a main of a real job's size has the plain simulation's record" (seed: u64) {
  line = drawn_main(seed)
  expect_plain_records(Route(line), line.closing_times_s[0], [700, 6000])
}

fn Waves.sweep_once(edit self, tiles: Tiling) { @advance(tiles, @front.first_step + columns) }

// Returns the heads that the sweeps so far have recorded.
fn Waves.recorded(self, tiles: Tiling) -> Record {
  steady = tiles.route.steady_heads
  var record = Record { highest: steady, lowest: steady, vessels: [] }
  for index, tile in tiles.sweeps[0] { record.add(tiles, tile, @seen[index].sums) }
  record
}

// A peak that's lost is often hidden by a later one, so this looks after every sweep.
fn expect_nothing_skipped_matters(line: Pipeline) {
  route = Route(line)
  tiles = Tiling(route)
  var waves = Waves(tiles, line.closing_times_s[0])
  for _ in 0..600 {
    var thorough = copy waves
    for edit seen in thorough.seen { seen.known = [Span.empty(); 2] }  // It then skips no tile.
    thorough.sweep_once(tiles)
    waves.sweep_once(tiles)
    expect waves.front.blocks == thorough.front.blocks
    if waves.seen.map(seen => seen.sums) != thorough.seen.map(seen => seen.sums) {
      (record, expected) = (waves.recorded(tiles), thorough.recorded(tiles))
      expect largest_gap(record.highest, expected.highest) <= 1e-10
      expect largest_gap(record.lowest, expected.lowest) <= 1e-10
    }
  }
}

test "no sweep of a main skips a head that would have been a new extreme" {
  expect_nothing_skipped_matters(drawn_main(u64(each(0..12))))
}

test "nor does one of a generated main" (seed: u64) {
  expect_nothing_skipped_matters(drawn_main(seed))
}

test "a wave that isn't finite fails the run, and can't pass for a calm one" {
  route = route_of([200])
  tiles = Tiling(route)
  var waves = Waves(tiles, 1.0)
  waves.front.blocks[1].forward[3][4] = each(F64.nan(), F64.infinity())
  expect waves.run_to(tiles, each(1, 1000)) fails NotFinite {}
}
