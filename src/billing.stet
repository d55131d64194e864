// How the carrier works out a month's bill.

// Returns the bytes in the busiest interval that's left once the `free` busiest are ignored.
// `volumes` may leave out the intervals in which nothing was sent.
pub fn level(volumes: [Size], free: Size) -> Size {
  // **The level.** It's what sorting gives.
  claim result == if free < volumes.size { volumes.sorted()[volumes.size - 1 - free] } else { 0 }

  if volumes.size <= free { return 0 }
  volumes.sorted()[volumes.size - 1 - free]
}
