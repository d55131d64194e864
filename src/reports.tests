import time
import ./calendar { Calendar }
import ./pace { Meter }
import ./state { Explanation, Raise }

test "a whole month's bill is what sorting its pages of intervals gives" {
  terms = Terms {
    calendar: Calendar { seconds: 300 },
    free: none,
    price: 50,
    link: 1_000,
    ceiling: 30,
    max_ceiling: none,
  }

  month = time.Date { year: 2027, month: 1, day: 1 }
  var state = State.new()

  // The month's 8,928 intervals get the volumes 446 to 9,373, shuffled. February gets one too.
  for n in 0..=8_928 {
    interval = terms.calendar.interval_at(month.start_of_day() + 5m * n)
    state.record(terms, interval, Meter { bytes: 446 + n * 5_003 % 8_928 })
  }

  var listed = List<Int>()
  for skip in 0..10_000 by max_lines {
    for line in intervals(state, month, skip).lines()[1..] {
      listed.push(line.words().get(1)?.strip_prefix("bytes=")?.to_int() else panic("no bytes"))
    }
  }

  expect listed.sorted() == List.filled_by(8_928, n => 446 + n)
  expect bill(state, terms, month)
    == "OK month=2027-01 level=8927 cents=1 ceiling=9000 projected_cents=1 free=446 spent=373"
}

test "a fall has its own line in WHY, and the cents add up although each bill is rounded" {
  terms = Terms {
    calendar: Calendar { seconds: 60 },
    free: none,
    price: 1_000_000,
    link: 1_000,
    ceiling: 100,
    max_ceiling: none,
  }

  at = Moment.epoch()
  month = calendar.month_of(at)
  raise = Raise { cause: :order, deadline: at, needed: 2, possible: 1, free_left: 0 }
  rise = Explanation { at, from: 6_000, to: 6_100, order: ("east", "coats"), reason: :raise(raise) }
  fall = Explanation { at, from: 6_100, to: 6_001, order: ("west", "hats"), reason: :close }
  var state = State.new()
  for why in [rise, fall] { state.move_ceiling(terms, month, why) }

  expect explanations(state, terms, month, 0).contains(" from=6000 to=6100 added_cents=14 ")
  expect explanations(state, terms, month, 1)
    == "OK lines=1\nat={at} from=6100 to=6001 added_cents=-13 cause=close site=west bundle=hats"
  expect bill(state, terms, month).contains(" ceiling=6001 projected_cents={800 + 14 - 13} ")
}
