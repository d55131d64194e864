import ./plays { terms_for, version_of }
import ./state { NextRequest }

fn order_of(size: Size, seconds: Int) -> Order {
  Order { version: version_of(size), deadline: Moment.from_seconds(seconds), reserved: size }
}

test "lost time comes out of the order whose site lagged, even if its deadline is the earlier" {
  (east, west): (OrderKey, OrderKey) = (("east", "coats"), ("west", "hats"))
  var state = State.new()
  state.speeds.put("west", 1_000)

  // Either order still fits in what's left of the ceiling, but both don't.
  now = Moment.from_seconds(10)
  state.orders.put(east, order_of(12_000, 20))
  state.orders.put(west, order_of(18_000, 30))
  (laggard, lag) = (each(east, west), each(200ms, 2s))
  for key in [east, west] {
    state.requests.put(key, NextRequest { at: now, status: :taking })
    lags.excuse(edit state, key, if key == laggard { now - lag } else { now })
  }

  _ = review(edit state, terms_for(10_000, free: 0, cap: :no_raises), now)
  reserved = [east, west].map(key => state.orders.get(key)?.reserved else 0)
  expect reserved == if laggard == east { [11_000, 18_000] } else { [12_000, 17_000] }
}
