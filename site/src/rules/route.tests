import ./geometry { bounds, segments }

test "a route goes over a wall, and keeps near its top" {
  wall = Segment { from: xy(500, 560), to: xy(500, 400) }
  path = find(xy(400, 520), xy(600, 520), room.walls([]) + [wall]) else panic("there's a way")
  expect not segments(path).any(step => step.meets(wall))
  expect 350.0 < bounds(path).top < 385.0
  expect distance(path[0], xy(400, 520)) < 15.0
    and distance(path[path.size - 1], xy(600, 520)) < 15.0
}

test "there's no route through a wall that reaches the ceiling" {
  expect find(xy(400, 520), xy(600, 520), [Segment { from: xy(500, 560), to: xy(500, 0) }]) is none
}
