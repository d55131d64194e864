// How the carrier works out a month's bill.
import ./calendar { Calendar }

// Cents a month, for each megabit a second of the level.
pub type Price = Int where 0 <= it <= 1_000_000

// Returns the bytes in the busiest interval that's left once the `free` busiest are ignored.
// `volumes` may leave out the intervals in which nothing was sent.
pub fn level(volumes: [Size], free: Size) -> Size {
  // **The level.** It's what sorting gives.
  claim result == if free < volumes.size { volumes.sorted()[volumes.size - 1 - free] } else { 0 }

  // The carrier ignores every interval that's busier, and can't ignore all that are this busy.
  claim volumes.count(bytes => bytes > result) <= free
  claim result == 0 or volumes.count(bytes => bytes >= result) > free

  if volumes.size <= free { return 0 }
  volumes.sorted()[volumes.size - 1 - free]
}

// **The bill.** If only free intervals go over the ceiling, the level isn't over it.
pub proof fn level_is_within_ceiling(volumes: [Size], free: Size, ceiling: Size) {
  require volumes.count(bytes => bytes > ceiling) <= free
  claim level(volumes, free) <= ceiling
}

// What a level costs, rounded up to a cent.
pub fn cents(bytes: Size, price: Price, calendar: Calendar) -> Int {
  bytes.mul_div(8 * price, calendar.seconds * 1_000_000, :ceiling)
    else panic("any level that a link can carry has a price that fits")
}
