import ./pipeline { Pipeline }
import ./samples { village }

test "shutting at once gives both ends of each section their neighbors' swings, and no other point" {
  route = Route(Pipeline { ..village(), time_step_s: 0.1 })
  section = each(0..3)
  last = route.last_points[section]
  first = last - route.grid.reaches[section].cells
  (end, neighbor) = each((first, first + 1), (last, last - 1))
  steady = route.steady_heads
  var followed = Surge { duration: 1.0, highest: steady, lowest: steady, vessels: [] }
  followed.highest[neighbor] += 7.0
  followed.lowest[neighbor] -= 5.0

  widened = with_spots(route, 0.0, followed)
  for point, head in steady {
    (rise, fall) = if point == end or point == neighbor { (7.0, 5.0) } else { (0.0, 0.0) }
    expect widened.highest[point].is_near(head + rise, 1e-9)
    expect widened.lowest[point].is_near(head - fall, 1e-9)
  }

  expect with_spots(route, 0.2, followed) == followed
}
