import ./pipeline { AirVessel, Section, Tank }
import ./samples { textbook, village }

test "a joint has a point on each side, at the height that was given" {
  route = Route(village())
  joint = route.last_points[0]
  expect route.places[0] == Place { section: 0, distance: 0.0, height: 156.0 }
  expect route.places[joint] == Place { section: 0, distance: 900.0, height: 118.0 }
  expect route.places[joint + 1] == Place { section: 1, distance: 900.0, height: 118.0 }
  expect route.places.last() == Place { section: 2, distance: 2790.0, height: 84.0 }
}

test "each section's end points are at its ends, and the last of them is the valve's" {
  route = Route(village())
  (section, from, to) = each((0, 0.0, 900.0), (1, 900.0, 1550.0), (2, 1550.0, 2790.0))
  (first, last) = route.end_points(section)
  expect route.places[first].section == section and route.places[first].distance == from
  expect route.places[last].section == section and route.places[last].distance == to
  expect (last == route.valve_point()) == (section == 2)
  expect route.length() == 2790.0
}

test "the steady heads follow Darcy and Weisbach" {
  // By hand, f L/D V²/2g is 2.419 m, 1.747 m and 10.735 m for the three sections.
  route = Route(village())
  (section, head) = each((0, 159.581), (1, 157.834), (2, 147.099))
  expect route.steady_heads[route.last_points[section]].is_near(head, 0.002)
}

test "a flow that the tank can't drive is refused" {
  // The 78 m between the tank's level and the valve are used up at 96.1 l/s.
  expect Route(Pipeline { ..village(), flow_l_s: 96.0 }).places.size > 0
  expect Route(Pipeline { ..village(), flow_l_s: 96.2 }) fails FlowTooLarge {}
}

test "a vessel in a vacuum is refused before a flow that the tank can't drive" {
  var line = Pipeline { ..village(), flow_l_s: 500.0 }
  line.sections[2].air_vessel = AirVessel { volume_l: 900.0, air_l: 300.0 }
  expect Route(line) fails vessel.InVacuum {}
}

// A section that's about upright. It's measured in whole millimeters, so that the rule is exact.
data Riser { length_mm: u16, excess_mm: Int where -2 <= it <= 12, falls: Bool }
type Risers = List<Riser> where 1 <= it.size <= 5

fn with_risers(outlet_mm: Int, risers: Risers) -> Pipeline {
  var sections = List<Section>(), height_mm = outlet_mm
  for riser in risers {
    length_mm = 100 + Int(riser.length_mm)
    height_mm += (length_mm + riser.excess_mm) * if riser.falls { -1 } else { 1 }
    sections.push(Section {
      ..textbook().sections[0],
      length_m: F64(length_mm) / 1000.0,
      end_height_m: F64(height_mm) / 1000.0,
    })
  }

  tank = Tank { water_level_m: 9000.0, outlet_height_m: F64(outlet_mm) / 1000.0 }
  Pipeline { ..textbook(), tank, sections }
}

fn refusal(line: Pipeline) -> Text? {
  _ = Route(line) catch e { return "{e}" }
  none
}

test "the first section that's over 1 cm too short for its heights is refused, and no other" (
  outlet_dm: i16,
  risers: Risers,
) {
  first = risers.find_where(riser => riser.excess_mm > 10)
  expect refusal(with_risers(100 * Int(outlet_dm), risers))
    == first.map(index => "\"sections[{index}]\": rises or falls by more than its length_m")
}

test "a section may be upright, or just 1 cm too short" (outlet_dm: i16, length_mm: u16) {
  riser = Riser { length_mm, excess_mm: each(0, 5, 10), falls: each(true, false) }
  expect refusal(with_risers(100 * Int(outlet_dm), [riser])) is none
}
