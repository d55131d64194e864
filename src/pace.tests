// Asks for a piece at every position from `first` on, and returns each one's position and size.
fn drain(
  first: Size,
  mode: Mode,
  ceiling: Size,
  place: Size = 0,
  is_any_waiting: Bool = false,
) -> List<(Int, Int)> {
  ahead = Ahead { orders: place, fetching: place, is_any_waiting }
  var meter = Meter {}, pieces = List<(Int, Int)>()
  for now in first..1000 {
    progress = Progress { now, end: 1000 }
    while meter.wait_until(progress, ahead) is none {
      size = meter.take_piece(progress, mode, ceiling, 5000) else break
      pieces.push((now, size))
    }
  }

  pieces
}

test "the ceiling is spread evenly over nine tenths of the interval" {
  expect drain(0, :ordinary, 100) == List.filled_by(10, i => (i * 90, 10))
}

test "any ceiling that the link can carry is used to the last byte, before the margin" {
  ceiling = each(1..=900)
  pieces = drain(0, :ordinary, ceiling)
  expect pieces.sum(piece => piece.1) == ceiling
  expect pieces.all(piece => piece.0 < 900)
}

test "a late start makes up no more than the margin" {
  expect drain(800, :ordinary, 900).sum(piece => piece.1) == 300
}

test "a burst fills the link for the whole interval" {
  expect drain(0, :burst, 100) == List.filled_by(10, i => (i * 100, 100))
}

test "an order that's further back gets everything that those ahead leave, a little later" {
  expect drain(0, :ordinary, 100, place: 1) == List.filled_by(10, i => (i * 90 + 25, 10))
  expect drain(0, :ordinary, 900, place: 1_000_000).sum(piece => piece.1) == 900
}

test "giving way to an order that never comes loses nothing" {
  expect drain(0, :ordinary, 100, 1, is_any_waiting: true)
    == List.filled_by(10, i => (i * 90 + 75, 10))
  expect drain(0, :ordinary, 900, 1, is_any_waiting: true).sum(piece => piece.1) == 900
}
