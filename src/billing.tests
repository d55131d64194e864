expect level([], 0) == 0
expect level([5, 90, 7, 80], 0) == 90
expect level([5, 90, 7, 80], 2) == 7
expect level([5, 90, 7, 80], 4) == 0
expect level([9, 9, 9, 1], 2) == 9

// A gigabit a second for five minutes, at 50 cents a megabit.
expect cents(37_500_000_000, 50, Calendar { seconds: 300 }) == 50_000
expect cents(37_500_000_001, 50, Calendar { seconds: 300 }) == 50_001

test "the level is the highest left after crossing out the busiest, one at a time" (
  recorded: List<u8>,
  free: u8,
) {
  var left: List<Size> = recorded.map(volume => Size(volume))
  reported = level(left, free % 8)
  for _ in 0..free % 8 {
    if left.find_max_by(volume => volume) is some(busiest) { _ = left.remove(busiest) }
  }

  expect reported == (left.max() else 0)
}
