import ./calendar { Distance }
import ./small_worlds { Little, World }

test "the ceilings are raised just enough for some schedule to work" (world: World, limit: Little) {
  if not world.is_possible() { return }
  (this_month, next_month) = world.ceilings
  planned = raise_to_meet(world.outlook(), Goal { demand: :on_link(world.dues()) }, limit) else {
    highest = (max(this_month, limit), max(next_month, limit))
    expect not World { ..world, ceilings: highest }.has_schedule()
    return
  }

  first = Little(planned.this_month.ceiling)
  second = Little(planned.next_month.ceiling)
  expect World { ..world, ceilings: (first, second) }.has_schedule()
  expect this_month <= first <= max(this_month, limit)
  expect next_month <= second <= max(next_month, limit)
  if (first, second) == world.ceilings { return }

  lower = (max(this_month, first - 1), max(next_month, second - 1))
  expect not World { ..world, ceilings: lower }.has_schedule()
  reason = shortfall(world.outlook(), :on_link(world.dues()))
  expect reason.needed > reason.possible
}

// Each month has a ceiling of 10 and no free interval, and the current interval is over.
fn ceilings_for(bytes: Size, this_month: Size, next_month: Size) -> (Size, Size)? {
  budget = Budget { ceiling: 10, free: 0, spent: [] }
  outlook = Outlook { peak: 100, used: 0, reach: 0, this_month: budget, next_month: budget }
  due = Due { bytes, distance: Distance { this_month, next_month } }
  planned = try raise_to_meet(outlook, Goal { demand: :on_link([due]) }, 100)
  (planned.this_month.ceiling, planned.next_month.ceiling)
}

test "across the end of a month, the raise goes where it does most good" {
  expect ceilings_for(200, this_month: 9, next_month: 1) == (22, 10)
  expect ceilings_for(200, this_month: 1, next_month: 9) == (10, 22)
  expect ceilings_for(900, this_month: 5, next_month: 5) == (90, 90)
  expect ceilings_for(1001, this_month: 5, next_month: 5) is none
}

test "the ceilings come down as far as some schedule works, and this month's goes first" (
  world: World,
  least: (Little, Little),
) {
  floor = World {
    ..world,
    ceilings: (min(least.0, world.ceilings.0), min(least.1, world.ceilings.1)),
  }

  if not floor.is_possible() { return }

  var (first, second) = world.ceilings
  while first > floor.ceilings.0
      and World { ..world, ceilings: (first - 1, second) }.has_schedule() {
    first -= 1
  }

  while second > floor.ceilings.1
      and World { ..world, ceilings: (first, second - 1) }.has_schedule() {
    second -= 1
  }

  Outlook { this_month, next_month, .. } = floor.outlook()
  expect lower_to_meet(world.outlook(), Floors { this_month, next_month }, :on_link(world.dues()))
    == World { ..world, ceilings: (first, second) }.outlook()
}

// Both ceilings were raised from 10 to 50, and each month has five intervals before the deadline.
fn fallen_for(bytes: Size) -> (Size, Size) {
  (floor, high) =
    (Budget { ceiling: 10, free: 0, spent: [] }, Budget { ceiling: 50, free: 0, spent: [] })
  outlook = Outlook { peak: 100, used: 0, reach: 0, this_month: high, next_month: high }
  due = Due { bytes, distance: Distance { this_month: 5, next_month: 5 } }
  planned = lower_to_meet(outlook, Floors { this_month: floor, next_month: floor }, :on_link([due]))
  (planned.this_month.ceiling, planned.next_month.ceiling)
}

test "across the end of a month, next month's ceiling only comes down once this month's has" {
  expect fallen_for(500) == (50, 50)
  expect fallen_for(401) == (31, 50)
  expect fallen_for(200) == (10, 30)
  expect fallen_for(1) == (10, 10)
}
