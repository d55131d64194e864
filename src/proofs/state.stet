// Lemmas about counting the intervals that are over a ceiling.
part of state

proof fn keys_over_are_exact(intervals: Intervals, month: Month, ceiling: Int) {
  claim keys_over(intervals, month, ceiling).all_distinct(key => key)
  claim every key in keys_over(intervals, month, ceiling) {
    is_over(intervals, key, month, ceiling)
  }

  claim every key: Interval {
    if is_over(intervals, key, month, ceiling) { keys_over(intervals, month, ceiling).has(key) }
  }
}

// A list that has every one of them is at least as long as their count.
proof fn count_is_within(intervals: Intervals, month: Month, ceiling: Int, keys: [Interval]) {
  require every key: Interval {
    if is_over(intervals, key, month, ceiling) { keys.has(key) }
  }

  claim keys_over(intervals, month, ceiling).size <= keys.size

  keys_over_are_exact(intervals, month, ceiling)
  pigeonhole(keys_over(intervals, month, ceiling), key => key, keys)
}

// Saving one interval adds to the count only if it takes that interval over the ceiling.
proof fn count_after_put(
  was: Intervals,
  now: Intervals,
  key: Interval,
  month: Month,
  ceiling: Int,
) {
  require every other: Interval { other == key or now.row(other) == was.row(other) }

  spec crosses = is_over(now, key, month, ceiling) and not is_over(was, key, month, ceiling)
  claim keys_over(now, month, ceiling).size <= keys_over(was, month, ceiling).size + Int(crosses)

  if crosses {
    count_is_within(now, month, ceiling, keys_over(was, month, ceiling) + [key])
  } else {
    count_is_within(now, month, ceiling, keys_over(was, month, ceiling))
  }
}

proof fn count_falls_as_ceiling_rises(intervals: Intervals, month: Month, from: Int, to: Int) {
  require from <= to
  claim keys_over(intervals, month, to).size <= keys_over(intervals, month, from).size

  count_is_within(intervals, month, to, keys_over(intervals, month, from))
}

spec fn are_rows_of(intervals: Intervals, month: Month, rows: [(Interval, Meter)]) -> Bool {
  rows.all_distinct(row => row.0)
    and every row in rows { row.0.0 == month and intervals.row(row.0) == row.1 }
    and every key: Interval {
      if key.0 == month and intervals.row(key) is not none {
        any row in rows { row.0 == key }
      }
    }
}

proof fn count_of_rows(intervals: Intervals, month: Month, level: Int, rows: [(Interval, Meter)]) {
  require are_rows_of(intervals, month, rows)
  claim rows.map(row => row.1.bytes).count(bytes => bytes > level)
    == keys_over(intervals, month, level).size

  over = rows.filter(row => row.1.bytes > level)
  keys_over_are_exact(intervals, month, level)
  count_is_within(intervals, month, level, over.map(row => row.0))
  pigeonhole(over, row => row.0, keys_over(intervals, month, level))
}
