import ./pipeline { AirVessel }
import ./samples { Shapes, generated, textbook }

// Returns the textbook's pipe as equal sections.
fn pieces(count: Int) -> List<Section> {
  List.filled(count, Section { ..textbook().sections[0], length_m: 1000.0 / F64(count) })
}

test "a chosen time step gives fine cells, and changes no wave speed by over 1%" (shapes: Shapes) {
  line = Pipeline { ..generated(shapes), time_step_s: none }
  grid = Grid(line)
  expect not grid.is_coarse
  expect grid.reaches.sum(reach => Int(reach.cells)) >= 495
  for index, section in line.sections {
    expect grid.reaches[index].wave_speed.is_near(
      section.wave_speed_m_s,
      0.0101 * section.wave_speed_m_s,
    )
  }
}

test "with any time step, the cells fill the section at the reported speed" (
  shapes: Shapes,
  milliseconds: u8,
) {
  line = Pipeline { ..generated(shapes), time_step_s: (1.0 + F64(milliseconds)) / 1000.0 }
  grid = Grid(line)
  for index, section in line.sections {
    reach = grid.reaches[index]
    expect (F64(reach.cells) * reach.wave_speed * grid.time_step).is_near(section.length_m, 1e-9)
    expect (section.wave_speed_m_s * (1.0 + reach.adjustment)).is_near(reach.wave_speed, 1e-9)
  }
}

test "a section gets the nearest number of cells, and at least one" {
  (time_step, cells) = each((0.1, 10), (0.3, 3), (0.26, 4), (50.0, 1))
  grid = Grid(Pipeline { ..textbook(), time_step_s: time_step })
  expect grid.reaches[0].cells == cells
  expect grid.is_coarse
}

test "heavy friction shortens a chosen step, and refuses a long one" {
  var line = Pipeline { ..textbook(), time_step_s: none }
  line.sections[0].friction_factor = 4.0  // This takes 10% of the flow in 0.01 s.
  expect Grid(line).time_step <= 0.001
  line.time_step_s = 0.06
  expect Grid(line) fails Problem.unstable_step
}

test "the roughest section decides that, wherever it is" {
  var line = Pipeline { ..textbook(), sections: pieces(3), time_step_s: none }
  line.sections[each(0..3)].friction_factor = 4.0
  expect Grid(line).time_step <= 0.001
  line.time_step_s = 0.06
  expect Grid(line) fails Problem.unstable_step
}

test "any step that's longer than the chosen one is coarse" {
  chosen = Grid(Pipeline { ..textbook(), time_step_s: none }).time_step
  expect not Grid(Pipeline { ..textbook(), time_step_s: chosen }).is_coarse
  expect Grid(Pipeline { ..textbook(), time_step_s: 1.001 * chosen }).is_coarse
}

// A piece of pipe is a few cells long, give or take some thousandths of a cell for each.
data Piece { cells: Int where 2 <= it <= 30, excess: Int where -15 <= it <= 15 }

test "a short step is coarse just when some section's waves are over 1.2% too fast or slow" (
  piece: Piece,
) {
  // A cell is 0.1 m, where the chosen one would be the whole piece.
  var sections = List.filled(3, textbook().sections[0])
  sections[each(0..3)].length_m = F64(piece.cells * (1000 + piece.excess)) / 10_000.0
  grid = Grid(Pipeline { ..textbook(), sections, time_step_s: 0.0001 })
  expect grid.time_step < grid.longest_fine_step
  expect grid.is_coarse == (piece.excess.abs() > 12)
}

test "a change of just 1.2% isn't coarse, however the floats were rounded" {
  var sections = List.filled(3, textbook().sections[0])
  sections[1].length_m = F64(each(2..=30) * each(988, 1012)) / 10_000.0
  expect not Grid(Pipeline { ..textbook(), sections, time_step_s: 0.0001 }).is_coarse
}

test "the chosen step isn't coarse when it's written out, though floats made it a hair shorter" {
  var line = Pipeline { ..textbook(), time_step_s: none }
  line.sections[0].length_m = 60.0
  expect Grid(line).time_step < 0.00012
  expect not Grid(Pipeline { ..line, time_step_s: 0.00012 }).is_coarse
  expect Grid(Pipeline { ..line, time_step_s: 0.00012000001 }).is_coarse
}

test "a small air vessel shortens a chosen step" {
  // 50 ml at 160 m takes in 0.26 ml for each meter, so at 3246 s/m² it responds in 0.84 ms.
  var line = Pipeline { ..textbook(), time_step_s: none }
  line.sections[0].air_vessel = AirVessel { volume_l: 1.0, air_l: 0.05 }
  expect Grid(line).time_step.is_near(0.00042, 0.00001)

  // With a pipe on each side, it responds twice as quickly.
  line.sections.push(textbook().sections[0])
  expect Grid(line).time_step.is_near(0.00021, 0.00001)
}

test "the slowest swing is a little over the true one" {
  var line = textbook()
  expect 4.0 <= Grid(line).slowest_swing <= 4.5  // 4L/a

  // A rigid column swings against this air in 2π √(LV/gAnH), which is 51.6 s.
  line.sections[0].air_vessel = AirVessel { volume_l: 9000.0, air_l: 4000.0 }
  expect 51.6 <= Grid(line).slowest_swing <= 52.0
}

// A swing that came out too short would shorten every round, in the plain simulation too.
test "cutting a pipe into sections doesn't change its slowest swing" {
  vessel: AirVessel? = each(none, AirVessel { volume_l: 9000.0, air_l: 4000.0 })
  swings = [1, 2, 5, 20].map(count => {
    var sections = pieces(count)
    sections[count - 1].air_vessel = vessel
    Grid(Pipeline { ..textbook(), sections }).slowest_swing
  })

  expect swings.all(swing => swing.is_near(swings[0], 1e-9))
}

test "absurd sizes are refused" {
  expect Grid(Pipeline { ..textbook(), time_step_s: 1e-300 }) fails Problem.too_many_cells

  var line = Pipeline { ..textbook(), time_step_s: none }
  line.sections.push(Section { ..line.sections[0], length_m: each(1e-300, 5e-324, 1e300) })
  expect Grid(line) fails Problem.too_many_cells
}
