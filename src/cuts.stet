// Works out how many bytes would be late under the best way of sharing the intervals, when each
// site can only take so much of one.
//
// Pick any set of intervals, which is called a *cut*. Whatever a site couldn't take in time outside
// the cut, even at its full speed, has to be sent inside it. If that's more than the cut carries,
// the rest is late. Sharing intervals is a flow problem, so by the max-flow min-cut theorem the
// worst cut gives the exact answer. No schedule has to be built, which would take far longer.
//
// Of the intervals that carry the same, an earlier one is of use to every order that a later one
// is. So a cut only needs a length for each kind of interval.
import ./calendar { Distance }

// What a plan may send one site in a whole interval, and in the rest of the current one.
pub data Limit { peak: Size, reach: Size }

// An order's bytes. `site` is a place among the limits.
pub data Load { site: Size, bytes: Size, distance: Distance }

// A month's later intervals, of which up to `bursts` go at full speed.
pub data Stretch { ceiling: Size, bursts: Size }

// What the link may carry.
pub data Supply {
  now: Size,  // In the rest of the current interval.
  peak: Size,
  this_month: Stretch,
  next_month: Stretch,
  // Whether only every second interval may be a burst. Otherwise they come first, which is best.
  is_spread: Bool = false,
}

// A number for each kind of interval: bursts, this month's ordinary ones, next month's, and the
// current one.
type ByKind = [Int; kinds]
const kinds = 4
const current = 3

fn Supply.levels(self) -> ByKind {
  [@peak, min(@this_month.ceiling, @peak), min(@next_month.ceiling, @peak), @now]
}

fn Supply.counts(self, distance: Distance) -> ByKind {
  period = if @is_spread { 2 } else { 1 }
  first = min(distance.this_month / period, @this_month.bursts)
  second = min(distance.next_month / period, @next_month.bursts)
  (this_month, next_month) = (distance.this_month - first, distance.next_month - second)

  // With one kind fewer, there are far fewer cuts to try.
  if @this_month.ceiling == @next_month.ceiling {
    return [first + second, this_month + next_month, 0, 1]
  }

  [first + second, this_month, next_month, 1]
}

// All that's due to one site, within that many intervals of each kind.
data Debt { site: Size, bytes: Int, counts: ByKind }

fn debts_of(sites: Size, loads: [Load], supply: Supply) -> List<Debt> {
  var debts = List<Debt>(), latest: List<Size?> = List.filled(sites, none)
  for Load { site, bytes, distance } in loads {
    if bytes == 0 { continue }
    var debt = Debt { site, bytes, counts: supply.counts(distance) }
    if latest[site] is some(last) {
      debt.bytes += debts[last].bytes
      if debts[last].counts == debt.counts {
        debts[last] = debt
        continue
      }
    }

    latest[site] = debts.size
    debts.push(debt)
  }

  debts
}

// The fewest bytes that any schedule leaves late. The loads are in the order of their deadlines.
pub fn excess(limits: [Limit], loads: [Load], supply: Supply) -> Size {
  Search(limits, loads, supply).worst(enough: Int.max_value())
}

// Whether some schedule leaves nothing late.
pub fn fits(limits: [Limit], loads: [Load], supply: Supply) -> Bool {
  Search(limits, loads, supply).worst(enough: 1) == 0
}

data Search { limits: [Limit], debts: List<Debt>, levels: ByKind }

fn Search.new(limits: [Limit], loads: [Load], supply: Supply) -> Search {
  Search { limits, debts: debts_of(limits.size, loads, supply), levels: supply.levels() }
}

// The cuts whose lengths are between those, inclusive.
data Range { low: ByKind, high: ByKind } where every kind in 0..kinds { low[kind] <= high[kind] }

spec fn Range.span(self) -> Int {
  @high[0] + @high[1] + @high[2] + @high[3] - @low[0] - @low[1] - @low[2] - @low[3]
}

fn Range.narrowed(self, kind: Size, from: Int, to: Int) -> Range {
  require kind < kinds, @low[kind] <= from <= to <= @high[kind]
  claim result.span() == @span() - (from - @low[kind]) - (@high[kind] - to)

  var low = @low, high = @high
  low[kind] = from
  high[kind] = to
  Range { low, high }
}

// Returns the most that any cut falls short by, but may stop once one does by `enough`.
fn Search.worst(self, enough: Int) -> Size {
  @worst_in(Range { low: [0; kinds], high: @longest_cut() }, 0, enough)
}

// One pass tries every length of one kind, with the others at their longest. Shortening those
// leaves no more to send inside the cut, so at worst it just carries less. That rules out most of a
// range, and the rest is halved.
fn Search.worst_in(self, range: Range, so_far: Size, enough: Int) -> Size {
  claim terminates
  decreases range.span()

  if so_far >= enough { return so_far }
  Range { low, high } = range
  var widths = List.filled_by(kinds, kind => @levels[kind] * (high[kind] - low[kind]))
  swept = widths[..current].find_max_by(width => width) else never
  widths[swept] = 0

  tried = @sweep(range, swept)
  worst = max(so_far, tried.map(((_, short)) => short).max() else 0)
  hopeful = tried.filter(((_, short)) => short + widths.sum() > worst)
  (longest, _) = hopeful.first() else return worst
  rest = range.narrowed(swept, hopeful[hopeful.size - 1].0, longest)

  halved = widths.find_max_by(width => width) else never
  (from, to) = (rest.low[halved], rest.high[halved])
  middle = from + (to - from) / 2
  (shorter, longer) = (rest.narrowed(halved, from, middle), rest.narrowed(halved, middle + 1, to))

  // allow(deep-input): each call halves the range of one of four lengths.
  @worst_in(shorter, @worst_in(longer, worst, enough), enough)
}

// A cut gains nothing from an interval that carries more than all the sites with later debts could
// take.
fn Search.longest_cut(self) -> ByKind {
  var longest: ByKind = [0, 0, 0, 1], is_seen = List.filled(@limits.size, false), can_take = 0
  for _, debt in reverse @debts {
    if not replace(edit is_seen[debt.site], true) { can_take += @limits[debt.site].peak }
    for kind in 0..current {
      if can_take > @levels[kind] { longest[kind] = max(longest[kind], debt.counts[kind]) }
    }
  }

  longest
}

// Returns lengths of the swept kind, longest first, with what the cut falls short by at each. A cut
// gains nothing by ending between two deadlines, so those are left out.
fn Search.sweep(self, range: Range, swept: Size) -> List<(Int, Int)> {
  // What each debt adds to its site's bytes inside the cut, when that has all of the swept kind.
  var cut = range.high
  cut[swept] = @debts.last()?.counts[swept] else 0
  var inside = List.filled(@limits.size, 0), added = List<Int>()
  for Debt { site, bytes, counts } in @debts {
    var outside = @limits[site].reach * (1 - cut[current])
    for kind in 0..current {
      outside += @limits[site].peak * max(counts[kind] - cut[kind], 0)
    }

    more = max(bytes - outside - inside[site], 0)
    inside[site] += more
    added.push(more)
  }

  var short = inside.sum()
  for kind in 0..kinds { short -= @levels[kind] * cut[kind] }

  // As the cut gets shorter, each site takes what it can of its later debts outside it.
  var backlog = Backlog(@limits, cut[swept]), tried: List<(Int, Int)> = [(cut[swept], short)]
  for i in reverse 0..@debts.size {
    backlog.add(@debts[i].site, added[i])
    length = if i > 0 { @debts[i - 1].counts[swept] } else { 0 }
    if length < range.low[swept] { break }
    if length == backlog.length { continue }

    short += @levels[swept] * (backlog.length - length)
    short -= backlog.shorten_to(length)
    tried.push((length, short))
  }

  tried.retain(((length, _)) => range.low[swept] <= length <= range.high[swept])
  tried
}

// The bytes inside a cut of that `length` that a shorter one would let their sites take outside it.
data Backlog {
  limits: [Limit],
  length: Int,
  // For each site that has any, what it would have left at a length of 0, which may be negative.
  left: List<Int?>,
  speed: Int = 0,  // What those sites can take of an interval.
  // Each of those sites, with a length down to which it won't run out.
  ends: Heap<(Int, Size)> = Heap(),
}

fn Backlog.new(limits: [Limit], length: Int) -> Backlog {
  Backlog { limits, length, left: List.filled(limits.size, none) }
}

fn is_longer(a: (Int, Size), b: (Int, Size)) -> Bool { a.0 > b.0 }

fn Backlog.add(edit self, site: Size, bytes: Int) {
  if bytes == 0 { return }
  peak = @limits[site].peak
  if @left[site] is none {
    @speed += peak
    @ends.push((@length, site), is_longer)
  }

  @left[site] = (@left[site] else (-peak * @length)) + bytes
}

// Returns how many more bytes the sites can take outside the cut.
fn Backlog.shorten_to(edit self, length: Int) -> Int {
  var taken = 0
  for _ in 0..@ends.size {
    (end, site) = @ends.peek() else break
    if end <= length { break }
    _ = @ends.pop(is_longer)
    (left, peak) = (@left[site] else panic("it has a backlog"), @limits[site].peak)
    if left + peak * length > 0 {
      @ends.push(((-left).ceil_div(peak), site), is_longer)
    } else {
      taken += left + peak * @length
      @speed -= peak
      @left[site] = none
    }
  }

  taken + @speed * (replace(edit @length, length) - length)
}
