import ./calendar { Distance }
import ./pairs { Pair }
import ./plan { Due }
import ./small_worlds { Little, World }

// At the highest, a byte costs eight cents.
fn prices_of(this_month: Price = 1_000_000, next_month: Price = 1_000_000) -> Prices {
  Prices { this_month, next_month, calendar: Calendar { seconds: 1 } }
}

fn with_ceilings(world: World, ceilings: Pair) -> World {
  World { ..world, ceilings: (Little(ceilings.0), Little(ceilings.1)) }
}

test "the ceilings are raised just enough for some schedule to work" (
  world: World,
  limit: Little,
  prices: (Price, Price),
) {
  if not world.is_possible() { return }
  (this_month, next_month) = world.ceilings
  goal = Goal { demand: :on_link(world.dues()) }
  planned = raise_to_meet(world.outlook(), goal, limit, prices_of(prices.0, prices.1)) else {
    highest = (max(this_month, limit), max(next_month, limit))
    expect not World { ..world, ceilings: highest }.has_schedule()
    return
  }

  first = Little(planned.this_month.ceiling)
  second = Little(planned.next_month.ceiling)
  expect World { ..world, ceilings: (first, second) }.has_schedule()
  expect this_month <= first <= max(this_month, limit)
  expect next_month <= second <= max(next_month, limit)
  expect pairs.after_raise(
    (this_month, next_month),
    limit,
    (prices.0, prices.1),
    pair => with_ceilings(world, pair).has_schedule(),
  ) == (first, second)
  if (first, second) == world.ceilings { return }

  lower = (max(this_month, first - 1), max(next_month, second - 1))
  expect not World { ..world, ceilings: lower }.has_schedule()
  reason = goal.demand.shortfall(world.outlook())
  expect reason.needed > reason.possible
}

// Each month has a ceiling of 10 and no free interval, and the current interval is over.
fn ceilings_for(bytes: Size, this_month: Size, next_month: Size) -> (Size, Size)? {
  budget = Budget { ceiling: 10, free: 0, spent: [] }
  outlook = Outlook { peak: 100, used: 0, reach: 0, this_month: budget, next_month: budget }
  due = Due { bytes, distance: Distance { this_month, next_month } }
  planned = try raise_to_meet(outlook, Goal { demand: :on_link([due]) }, 100, prices_of())
  (planned.this_month.ceiling, planned.next_month.ceiling)
}

test "across the end of a month, the raise goes where it does most good" {
  expect ceilings_for(200, this_month: 9, next_month: 1) == (22, 10)
  expect ceilings_for(200, this_month: 1, next_month: 9) == (10, 22)
  expect ceilings_for(900, this_month: 5, next_month: 5) == (90, 90)
  expect ceilings_for(1001, this_month: 5, next_month: 5) is none
}

test "the ceilings come down as far as some schedule works, in the cheapest of three ways" (
  world: World,
  least: (Little, Little),
  prices: (Price, Price),
) {
  floor = World {
    ..world,
    ceilings: (min(least.0, world.ceilings.0), min(least.1, world.ceilings.1)),
  }

  if not floor.is_possible() { return }

  fallen = pairs.after_fall(
    (world.ceilings.0, world.ceilings.1),
    (floor.ceilings.0, floor.ceilings.1),
    (prices.0, prices.1),
    pair => with_ceilings(world, pair).has_schedule(),
  )

  Outlook { this_month, next_month, .. } = floor.outlook()
  floors = Floors { this_month, next_month }
  expect lower_to_meet(
    world.outlook(),
    floors,
    :on_link(world.dues()),
    prices_of(prices.0, prices.1),
  ) == with_ceilings(world, fallen).outlook()
}

// Both ceilings were raised from 10 to 50, and each month has five intervals before the deadline.
fn fallen_for(bytes: Size, prices: Prices = prices_of()) -> (Size, Size) {
  (floor, high) =
    (Budget { ceiling: 10, free: 0, spent: [] }, Budget { ceiling: 50, free: 0, spent: [] })
  outlook = Outlook { peak: 100, used: 0, reach: 0, this_month: high, next_month: high }
  due = Due { bytes, distance: Distance { this_month: 5, next_month: 5 } }
  planned =
    lower_to_meet(outlook, Floors { this_month: floor, next_month: floor }, :on_link([due]), prices)
  (planned.this_month.ceiling, planned.next_month.ceiling)
}

test "where every fall costs the same, this month's ceiling comes down first" {
  expect fallen_for(500) == (50, 50)
  expect fallen_for(401) == (31, 50)
  expect fallen_for(200) == (10, 30)
  expect fallen_for(1) == (10, 10)
}

test "the dearer month's ceiling comes down first" {
  expect fallen_for(401, prices_of(this_month: 500_000)) == (50, 31)
  expect fallen_for(401, prices_of(next_month: 500_000)) == (31, 50)
}
