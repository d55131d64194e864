// Works out how many bytes would be late under the best way of sharing the intervals, when each
// site can only take so much of one.
//
// Pick any set of intervals, which is called a *cut*. Whatever a site couldn't take in time outside
// the cut, even at its full speed, has to be sent inside it. If that's more than the cut carries,
// the rest is late. Sharing intervals is a flow problem, so by the max-flow min-cut theorem the
// worst cut gives the exact answer. No schedule has to be built, which would take far longer.
//
// Of the intervals that carry the same, an earlier one is of use to every order that a later one
// is. So a cut only needs a length for each of three kinds, and to have the current one or not.
import ./calendar { Distance }

// What a plan may send one site in a whole interval, and in the rest of the current one.
pub data Limit { peak: Size, reach: Size }

// An order's bytes. `site` is a place among the limits.
pub data Load { site: Size, bytes: Size, distance: Distance }

// A month's later intervals, of which up to `bursts` go at full speed.
pub data Stretch { ceiling: Size, bursts: Size }

// What the link may carry.
pub data Supply {
  now: Size,  // In the rest of the current interval.
  peak: Size,
  this_month: Stretch,
  next_month: Stretch,
  // Whether only every second interval may be a burst. Otherwise they come first, which is best.
  is_spread: Bool = false,
}

// A number for each kind of interval: bursts, this month's ordinary ones, and next month's.
type ByKind = [Int; 3]

fn Supply.levels(self) -> ByKind {
  [@peak, min(@this_month.ceiling, @peak), min(@next_month.ceiling, @peak)]
}

fn Supply.counts(self, distance: Distance) -> ByKind {
  period = if @is_spread { 2 } else { 1 }
  first = min(distance.this_month / period, @this_month.bursts)
  second = min(distance.next_month / period, @next_month.bursts)
  (this_month, next_month) = (distance.this_month - first, distance.next_month - second)

  // With one kind fewer, there are far fewer cuts to try.
  if @this_month.ceiling == @next_month.ceiling {
    return [first + second, this_month + next_month, 0]
  }

  [first + second, this_month, next_month]
}

// All that's due to one site, within that many intervals of each kind.
data Debt { site: Size, bytes: Int, counts: ByKind }

fn debts_of(sites: Size, loads: [Load], supply: Supply) -> List<Debt> {
  var debts = List<Debt>(), latest: List<Size?> = List.filled(sites, none)
  for Load { site, bytes, distance } in loads {
    if bytes == 0 { continue }
    var debt = Debt { site, bytes, counts: supply.counts(distance) }
    if latest[site] is some(last) {
      debt.bytes += debts[last].bytes
      if debts[last].counts == debt.counts {
        debts[last] = debt
        continue
      }
    }

    latest[site] = debts.size
    debts.push(debt)
  }

  debts
}

// The fewest bytes that any schedule leaves late. The loads are in the order of their deadlines.
pub fn excess(limits: [Limit], loads: [Load], supply: Supply) -> Size {
  debts = debts_of(limits.size, loads, supply)
  levels = supply.levels()

  // A cut gains nothing by ending between two deadlines.
  lengths = List.filled_by(3, kind => {
    var found: List<Int> = [0]
    for debt in debts {
      if debt.counts[kind] > found[found.size - 1] { found.push(debt.counts[kind]) }
    }

    found
  })

  // One pass tries every length of one kind, so that's the kind with the most. The other two are
  // searched by halving a range of their lengths, until none of it can beat the worst so far.
  var kinds = [0, 1, 2]
  kinds.sort_by(kind => lengths[kind].size)
  (first, second, swept) = (kinds[0], kinds[1], kinds[2])
  var worst: Size = 0
  for has_current in [true, false] {
    longest = [lengths[first].size - 1, lengths[second].size - 1]
    var ranges: List<Range> = [Range { low: [0, 0], high: longest }]
    while ranges.pop() is some(range) {
      var cut = Cut { has_current, lengths: [0, 0, 0] }
      for side, kind in [first, second] { cut.lengths[kind] = lengths[kind][range.high[side]] }
      late = cut.sweep(limits, debts, levels, swept) - (if has_current { supply.now } else { 0 })
      worst = max(worst, late)

      // A shorter cut leaves no more to send inside it, so at worst it just carries less.
      var low = range.low
      loop {
        less = [0, 1].map(side => {
          levels[kinds[side]] * (cut.lengths[kinds[side]] - lengths[kinds[side]][low[side]])
        })

        if late + less.sum() <= worst { break }

        side = if less[0] >= less[1] { 0 } else { 1 }
        var high = range.high
        high[side] = (low[side] + high[side]) / 2
        ranges.push(Range { low, high })
        low[side] = high[side] + 1
      }
    }
  }

  worst
}

// Places among the lengths of two kinds. It includes both ends.
data Range { low: [Int; 2], high: [Int; 2] }

data Cut { has_current: Bool, lengths: ByKind }

// Returns the most by which the cut's later intervals fall short, for any length of the swept kind.
fn Cut.sweep(self, limits: [Limit], debts: [Debt], levels: ByKind, swept: Size) -> Int {
  // What each debt adds to its site's bytes inside the cut, when that has all of the swept kind.
  var inside = List.filled(limits.size, 0), added = List<Int>(), short = 0
  for Debt { site, bytes, counts } in debts {
    var outside = if @has_current { 0 } else { Int(limits[site].reach) }
    for kind in 0..3 {
      if kind != swept {
        outside += limits[site].peak * max(counts[kind] - @lengths[kind], 0)
      }
    }

    more = max(bytes - outside - inside[site], 0)
    inside[site] += more
    short += more
    added.push(more)
  }

  var length = debts.last()?.counts[swept] else 0
  for kind in 0..3 {
    short -= levels[kind] * (if kind == swept { length } else { @lengths[kind] })
  }

  // As the cut gets shorter, each site takes what it can of its later debts outside it.
  var worst = short, backlog = List.filled(limits.size, 0), busy = List<Size>()
  for i in reverse 0..debts.size {
    site = debts[i].site
    if backlog[site] == 0 and added[i] > 0 { busy.push(site) }
    backlog[site] += added[i]

    freed = length - (if i > 0 { debts[i - 1].counts[swept] } else { 0 })
    if freed == 0 { continue }
    for other in busy {
      taken = min(backlog[other], limits[other].peak * freed)
      backlog[other] -= taken
      short -= taken
    }

    busy.retain(other => backlog[other] > 0)
    length -= freed
    short += levels[swept] * freed
    worst = max(worst, short)
  }

  worst
}
