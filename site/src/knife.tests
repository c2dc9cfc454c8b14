import ./rules/samples { below, right_of }

fn edges_along(points: [(F64, F64)]) -> List<Edge> {
  var stroke = Stroke(Point { x: points[0].0, y: points[0].1 })
  for (x, y) in points { stroke.extend_to(Point { x, y }) }
  stroke.edges
}

test "a stroke follows the lines around corners, even if it's quick and shaky" {
  edges = edges_along([(0.4, 0.6), (2.6, 0.4), (2.4, -0.4), (1.5, -0.6), (1.6, 0.5)])
  expect edges == [below(1, 0), below(2, 0), right_of(2, 0), below(2, -1), right_of(1, 0)]
}

test "a stroke across a square cuts nothing" {
  expect edges_along([(0.5, 0.5), (0.9, 1.1), (1.5, 1.5)]).is_empty()
}

expect nearest_edge(Point { x: 1.4, y: 2.2 }) == right_of(1, 2)
expect nearest_edge(Point { x: 1.2, y: 1.6 }) == below(1, 1)
