import ./samples { village }

test "a joint has a point on each side, at the height that was given" {
  route = Route(village())
  joint = route.last_points[0]
  expect route.places[0] == Place { section: 0, distance: 0.0, height: 156.0 }
  expect route.places[joint] == Place { section: 0, distance: 900.0, height: 118.0 }
  expect route.places[joint + 1] == Place { section: 1, distance: 900.0, height: 118.0 }
  expect route.places.last() == Place { section: 2, distance: 2790.0, height: 84.0 }
}

test "the steady heads follow Darcy and Weisbach" {
  // By hand, f L/D V²/2g is 2.419 m, 1.747 m and 10.735 m for the three sections.
  route = Route(village())
  (section, head) = each((0, 159.581), (1, 157.834), (2, 147.099))
  expect route.steady_heads[route.last_points[section]].is_near(head, 0.002)
}

test "a flow that the tank can't drive is refused" {
  // The 78 m between the tank's level and the valve are used up at 96.1 l/s.
  expect Route(Pipeline { ..village(), flow_l_s: 96.0 }).places.size > 0
  expect Route(Pipeline { ..village(), flow_l_s: 96.2 }) fails FlowTooLarge {}
}
