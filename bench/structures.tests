import ../elimination { solve }

test "a single post bends and shortens as beam theory says" {
  meter = each(1.0, 1000.0)
  post = frame(0, 1, meter)
  unknowns = solve(post.matrix, post.loads).unknowns
  expect (unknowns[0] / meter - 10e3 * 3.5 * 3.5 * 3.5 / (3.0 * 200e9 * 6e-4)).abs() < 1e-12
  expect (unknowns[1] / meter + 120e3 * 3.5 / (200e9 * 0.02)).abs() < 1e-12
}

test "a plate's springs carry its whole load" {
  plate = mesh(6)
  unknowns = solve(plate.matrix, plate.loads).unknowns
  var carried = 0.0
  for number, node in grid.dissect(6, 0, 6, 0, 6) {
    if node < 6 { carried += 1e12 * unknowns[2 * number] }
  }

  expect (carried - plate.loads.sum()).abs() < 1e-6
}
