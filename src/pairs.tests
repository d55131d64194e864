// A plain model of choosing two months' ceilings, as NOTES.md words it. It shares no code with the
// planner. Intervals are one second.

// This month's and next month's.
pub type Pair = (Int, Int)

// A price is for a megabit a second, and each month is rounded up to a cent.
fn cents(ceilings: Pair, prices: Pair) -> Int {
  (ceilings.0 * prices.0).ceil_div(125_000) + (ceilings.1 * prices.1).ceil_div(125_000)
}

// Ties go to the lower sum of ceilings, and then to the first.
fn cheapest(choices: [Pair], prices: Pair) -> Pair? {
  choices.sorted_by(pair => (cents(pair, prices), pair.0 + pair.1)).first()
}

// The least number between those that will do, or else `most`.
pub fn lowest(least: Int, most: Int, will_do: fn(Int) -> Bool) -> Int {
  if will_do(least) { return least }
  var too_low = least, enough = most
  while enough - too_low > 1 {
    level = (too_low + enough) / 2
    if will_do(level) { enough = level } else { too_low = level }
  }

  enough
}

// This month's, next month's or both go up to one level. Returns none if `limit` isn't enough.
pub fn after_raise(was: Pair, limit: Int, prices: Pair, fits: fn(Pair) -> Bool) -> Pair? {
  this = lowest(0, limit, level => fits((max(was.0, level), was.1)))
  next = lowest(0, limit, level => fits((was.0, max(was.1, level))))
  both = lowest(0, limit, level => fits((max(was.0, level), max(was.1, level))))
  choices: List<Pair> = [
    (max(was.0, this), was.1),
    (was.0, max(was.1, next)),
    (max(was.0, both), max(was.1, both)),
  ]
  cheapest(choices.filter(pair => fits(pair)), prices)
}

pub fn after_fall(was: Pair, floors: Pair, prices: Pair, fits: fn(Pair) -> Bool) -> Pair {
  next = lowest(floors.1, was.1, level => fits((was.0, level)))
  next_first: Pair = (lowest(floors.0, was.0, level => fits((level, next))), next)
  common = lowest(0, max(was.0, was.1), level => fits(toward(level, was, floors)))
  choices = [
    this_first(was, floors, fits),
    next_first,
    this_first(toward(common, was, floors), floors, fits),
  ]
  cheapest(choices, prices) else never
}

fn toward(level: Int, was: Pair, floors: Pair) -> Pair {
  (level.clamp(floors.0, was.0), level.clamp(floors.1, was.1))
}

fn this_first(was: Pair, floors: Pair, fits: fn(Pair) -> Bool) -> Pair {
  this = lowest(floors.0, was.0, level => fits((level, was.1)))
  (this, lowest(floors.1, was.1, level => fits((this, level))))
}
