const five_minutes = Calendar { seconds: 300 }

fn at(text: Str) -> Moment { time.parse("{text}Z") else panic("that isn't a time") }

expect five_minutes.intervals_in(month_of(at("2027-04-30T23:59:59"))) == 8640
expect five_minutes.intervals_in(month_of(at("2028-02-01T00:00:00"))) == 8352

test "a deadline counts only the intervals that end by it, each in its own month" {
  horizon = five_minutes.horizon_at(at("2027-12-31T23:45:00"))
  for (deadline, this_month, next_month) in [
    ("2027-12-31T23:50:00", 0, 0),
    ("2027-12-31T23:54:59.999", 0, 0),
    ("2028-01-01T00:00:00", 2, 0),
    ("2028-01-01T00:07:00", 2, 1),
    ("2028-02-01T00:00:00", 2, 8928),
  ] {
    expect horizon.distance_to(at(deadline)) == Distance { this_month, next_month }
  }

  expect horizon.distance_to(at("2027-12-31T23:49:59.999")) is none
}
