// Each run goes straight up from the origin, and is followed by a loop that swings out to `x`.
fn after_loops(swings: [F64]) -> Figure {
  var figure = Figure { start: Vector {} }
  for x in swings {
    figure.follow(Vector { x, y: -60.0 })
    figure.follow(Vector {})
    figure = figure.continued_from(Vector {})
  }

  figure
}

test "looping by each side in turn builds flair, up to a limit" {
  expect after_loops([-50.0]).flair == 1 and after_loops([-50.0]).next_side() == some(:right)
  expect after_loops([-50.0, 50.0]).flair == 2
  expect after_loops([50.0, -50.0, 50.0, -50.0, 50.0]).flair == 3
}

test "going round the same side, or straight back, costs flair" {
  twice_right = after_loops([-50.0, 50.0, 50.0])
  expect twice_right.approach == :same_side(:right) and twice_right.flair == 1
  straight = after_loops([-50.0, 50.0, -35.0])
  expect straight.approach == :straight_back and straight.flair == 1
  expect after_loops([0.0]).flair == 0
}

test "starting somewhere else begins a new figure" {
  var figure = after_loops([-50.0, 50.0])
  figure.follow(Vector { x: -50.0 })
  expect figure.continued_from(Vector { y: 52.0 }).flair == 3
  expect figure.continued_from(Vector { y: 53.0 }).flair == 0
}
