import ./samples { textbook }

test "each run has a panel, and only one that fails has a red mark" {
  picture = plot(Study(Route(textbook())))
  expect picture.contains(">Closing in 0 s: too high at 50 m<")
  expect picture.contains(">Closing in 4 s: within limits (recommended)<")
  expect picture.contains(">Closing in 8 s: within limits<")
  expect picture.count("<path") == 1
}

test "a line goes through every point, from the left edge to the right" {
  route = Route(textbook())
  panel = Panel { route, top: 0, scale: axis.covering(0.0, 10.0, 10) }
  var values = List.filled(21, 0.0)
  values[10] = 10.0
  line = panel.line(values, pen(:highest)).into_text()
  expect line.count(",") == 21
  expect line.contains(`"64.0,210.0 `)
    and line.contains(" 447.0,34.0 ")
    and line.contains(` 830.0,210.0"`)
}
