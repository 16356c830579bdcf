// The report's tables and sentences.
import unicode
import ./grid { Grid }
import ./pipeline { Pipeline }

// Writes a number to a few significant digits, with no exponent.
fn rounded(number: F64, digits: Int) -> Text {
  (mantissa, exponent) = number.decimal_digits() else return "{number}"
  extra = max("{mantissa.abs()}".size - digits, 0)
  kept = mantissa.mul_div(1, 10.pow(extra), :half_up) else panic("dividing can't overflow")
  F64.from_decimal(kept, exponent + extra).without_exponent()
}

// Anything below a part in a trillion comes from rounding floats, and not from the cells.
fn adjustment_text(fraction: F64) -> Text {
  if fraction.abs() < 1e-12 { return "none" }
  "{if fraction > 0.0 { "+" } else { "" }}{rounded(100.0 * fraction, 3)}%"
}

fn right_aligned(rows: [List<Text>], columns: Size) -> Text {
  unicode.format_table(rows, List.filled(columns, unicode.Align.right))
}

pub fn cells(line: Pipeline, grid: Grid) -> Text {
  var rows: List<List<Text>> = [["Section", "Length", "Cells", "Wave speed", "Used", "Adjustment"]]
  for index, section in line.sections {
    reach = grid.reaches[index]
    rows.push([
      "{index + 1}",
      "{section.length_m} m",
      "{reach.cells}",
      "{section.wave_speed_m_s} m/s",
      "{reach.wave_speed.to_fixed(1)} m/s",
      adjustment_text(reach.adjustment),
    ])
  }

  var text = "{right_aligned(rows, 6)}The time step is {rounded(grid.time_step, 4)} s.\n"
  if grid.is_coarse {
    text.add("Caution: that's coarse, and may miss peaks. Leave out time_step_s for a finer one.\n")
  }

  text
}
