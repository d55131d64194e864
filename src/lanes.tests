import ./calendar { Calendar }

const agreed = Terms {
  calendar: Calendar { seconds: 1 },
  free: 1,
  price: 1,
  link: 10_000,
  ceiling: 5_000,
  max_ceiling: none,
}

test "bytes that an older build sent in this interval may have been any site's" {
  var state = State.new()
  state.speeds.put("east", 1_000)
  state.record(agreed, agreed.calendar.interval_at(Moment.epoch()), Meter { bytes: 990 })
  expect lane_of(state, agreed, Moment.from_ms(989), "east")?.piece() == 0
  expect lane_of(state, agreed, Moment.from_ms(990), "east")?.piece() == 10
  expect lane_of(state, agreed, Moment.from_ms(1_000), "east")?.piece() == 25
}
