const impedance = 800.0
const resistance = 30.0

// The textbook's step, in heads and flows, for a pipe whose two ends keep their heads.
fn plain_step(points: [Start]) -> List<Start> {
  List.filled_by(points.size, i => {
    head = points[i].head
    if i == 0 {
      return Start { ..points[i], flow: (head - from_after(points[1])) / impedance }
    }

    plus = from_before(points[i - 1])
    if i == points.size - 1 {
      return Start { ..points[i], flow: (plus - head) / impedance }
    }

    minus = from_after(points[i + 1])
    Start { ..points[i], head: (plus + minus) / 2.0, flow: (plus - minus) / (2.0 * impedance) }
  })
}

fn from_before(point: Start) -> F64 {
  point.head + impedance * point.flow - resistance * point.flow * point.flow.abs()
}

fn from_after(point: Start) -> F64 {
  point.head - impedance * point.flow + resistance * point.flow * point.flow.abs()
}

fn check_against_plain(take start: List<Start>, steps: Size) {
  last = start.size - 1
  var waves = Waves(start), points = start
  var highest = points.map(point => point.head), lowest = points.map(point => point.head)
  waves.advance()  // The first step only sends out the starting values.
  for _ in 0..steps {
    waves.set_first(0, points[0].head)
    waves.set_last(last, points[last].head)
    points = plain_step(points)
    for i, point in points {
      expect (waves.forward_at(i) - waves.backward_at(i)).is_near(
        2.0 * impedance * point.flow,
        1e-8,
      )
      highest[i] = max(highest[i], point.head)
      lowest[i] = min(lowest[i], point.head)
    }

    waves.advance()
  }

  for i in 0..=last {
    expect waves.highest[i].is_near(highest[i], 1e-8)
    expect waves.lowest[i].is_near(lowest[i], 1e-8)
  }
}

fn start(head: u8, flow: i8) -> Start {
  Start { head: F64(head), flow: F64(flow) / 1000.0, impedance, resistance }
}

test "the waves give the textbook's heads and flows" (values: List<(u8, i8)>, steps: u8) {
  check_against_plain(
    [start(90, 5), start(80, 0)] + values.map(((head, flow)) => start(head, flow)),
    steps,
  )
}

test "every size around a vector's agrees, for long enough that the windows slide back" {
  size = each(2, 3, 7, 8, 9, 15, 16, 17, 31, 32, 33, 70)
  check_against_plain(List.filled_by(size, i => start(u8(i * 37 % 200), i8(i % 50))), 2 * slack + 9)
}

test "a NaN stays in the record" {
  var waves = Waves([start(1, 0), start(1, 0)])
  waves.set_first(0, F64.nan())
  waves.advance()
  waves.set_first(0, 1.0)
  waves.advance()
  expect waves.highest[0].is_nan()
}
