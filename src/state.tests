// These tests break each rule in `State.rules` on purpose, which the server's own changes never do.
import bytes
import codec

const agreed = Terms {
  calendar: Calendar { seconds: 1 },
  free: 1,
  price: 1,
  link: 1_000,
  ceiling: 100,
  max_ceiling: none,
}

fn second(number: Int) -> Interval { agreed.calendar.interval_at(Moment.from_seconds(number)) }

fn raise(from: Size, to: Size) -> Explanation {
  deadline = Moment.from_seconds(9)
  reason: Reason =
    :raise(Raise { cause: :resend, deadline, needed: 30, possible: 20, free_left: 3 })
  Explanation { at: Moment.epoch(), from, to, order: ("east", "shoes"), reason }
}

fn fall(from: Size, to: Size) -> Explanation {
  Explanation { at: Moment.epoch(), from, to, order: ("east", "shoes"), reason: :close }
}

// Returns whether the rules allow this edit, in a month whose one free interval has been spent and
// whose ceiling has been raised to 110.
fn is_allowed(make_edit: fn(edit State, Month)) -> Bool {
  month = second(0).0
  var before = State.new()
  before.record(agreed, second(0), Meter { bytes: 500 })
  before.move_ceiling(agreed, month, raise(100, 110))

  var after = copy before, tx = saved_state.fake_tx("", Moment.epoch())
  make_edit(edit after, month)
  saved_state.run_rules(before, after, edit tx)
  tx.broken_rule is none
}

test "recorded bytes can't be taken back" {
  expect is_allowed((state, _) => state.record(agreed, second(0), Meter { bytes: 501 }))
  expect not is_allowed((state, _) => state.record(agreed, second(0), Meter { bytes: 499 }))
  expect not is_allowed((state, _) => state.intervals.remove(second(0)))
}

test "an interval can't go over the ceiling once its month's free ones are spent" {
  expect is_allowed((state, _) => state.record(agreed, second(1), Meter { bytes: 110 }))
  expect not is_allowed((state, _) => state.record(agreed, second(1), Meter { bytes: 111 }))
  expect is_allowed((state, _) => state.record(agreed, second(31 * 86_400), Meter { bytes: 500 }))
}

test "the ceiling can't move without an explanation, which then can't be changed" {
  expect is_allowed((state, month) => state.move_ceiling(agreed, month, raise(110, 120)))
  expect not is_allowed((state, month) => state.move_ceiling(agreed, month, raise(115, 120)))
  expect not is_allowed((state, month) => state.tariffs.put(month, Tariff {
    free: 1,
    price: 1,
    ceiling: 120,
  }))

  expect not is_allowed((state, month) => state.explanations.remove((month, 0)))
}

test "the ceiling can't fall under the one that its month started with" {
  expect is_allowed((state, month) => state.move_ceiling(agreed, month, fall(110, 100)))
  expect not is_allowed((state, month) => state.move_ceiling(agreed, month, fall(110, 99)))
}

test "the ceiling can't fall under more intervals than are free" {
  month = second(0).0
  var before = State.new()
  before.move_ceiling(agreed, month, raise(100, 110))
  before.record(agreed, second(0), Meter { bytes: 500 })
  before.record(agreed, second(1), Meter { bytes: 105 })

  to = each(104, 105)
  var after = copy before, tx = saved_state.fake_tx("", Moment.epoch())
  after.move_ceiling(agreed, month, fall(110, to))
  saved_state.run_rules(before, after, edit tx)
  expect (tx.broken_rule is none) == (to == 105)
}

test "a raise that was saved before ceilings could fall is read as it was" {
  saved = codec.from_hex(
    "89610ab8158e1a5426f63bad42894b8b5cbb63186e1864c0f7dd14181e001a405489036244656173744573686f6573"
  ) else panic("that's hex")
  expect bytes.read_row<Explanation>(saved) == raise(100, 110)
}
