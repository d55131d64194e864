import random
import ./flows { Job }

// Some orders over the end of a month, which has `left` intervals after the current one.
data Puzzle { limits: List<Limit>, loads: List<Load>, supply: Supply, left: Size, span: Size }

fn Puzzle.new(edit rng: random.Rng, span: Size, orders: Size) -> Puzzle {
  left = rng.below(span + 1)
  limits = List.filled_by(1 + rng.below(5), _ => {
    peak = 1 + rng.below(24 >> rng.below(3))
    Limit { peak, reach: rng.below(peak + 1) }
  })

  loads = List.filled_by(orders, _ => rng.below(span + 1)).sorted().map(later => {
    site = rng.below(limits.size)
    Load {
      site,
      bytes: rng.below(1 + limits[site].peak * (later + 1)) >> rng.below(3),
      distance: Distance { this_month: min(later, left), next_month: max(later - left, 0) },
    }
  })

  ceiling = 1 + rng.below(12)
  supply = Supply {
    now: rng.below(21),
    peak: 20,
    this_month: Stretch { ceiling, bursts: rng.below(span / 3 + 1) },
    next_month: Stretch {
      ceiling: if rng.below(3) == 0 { ceiling } else { 1 + rng.below(12) },
      bursts: rng.below(span / 3 + 1),
    },
  }

  Puzzle { limits, loads, supply, left, span }
}

// The bytes that are late under the best schedule, with those of the later intervals as bursts.
fn Puzzle.late_with(self, bursts: [Int]) -> Int {
  link = List.filled_by(@span + 1, t => {
    month = if t <= @left { @supply.this_month } else { @supply.next_month }
    if t == 0 { Int(@supply.now) } else if bursts.has(t) { @supply.peak } else { month.ceiling }
  })

  sites = @limits.map(limit => [Int(limit.reach)] + List.filled(@span, Int(limit.peak)))
  jobs = @loads.map(load => Job {
    site: load.site,
    bytes: load.bytes,
    intervals: 1 + load.distance.this_month + load.distance.next_month,
  })

  jobs.sum(job => job.bytes) - flows.most_in_time(jobs, sites, link)
}

test "the worst cut is what's late under the best schedule, wherever its bursts are" (seed: u32) {
  var rng = random.new(seed)
  puzzle = Puzzle(edit rng, span: 6, orders: 5)
  late = List
    .filled_by(1 << 6, set => [1, 2, 3, 4, 5, 6].filter(t => (set >> (t - 1)) % 2 == 1))
    .filter(bursts => {
      bursts.count(t => t <= puzzle.left) <= puzzle.supply.this_month.bursts
        and bursts.count(t => t > puzzle.left) <= puzzle.supply.next_month.bursts
    })
    .map(bursts => puzzle.late_with(bursts))
  expect excess(puzzle.limits, puzzle.loads, puzzle.supply) == late.min()
}

test "the search misses no cut over many intervals, with bursts first or spread" (seed: u32) {
  var rng = random.new(seed)
  for period in [1, 2, 1, 2] {
    puzzle = Puzzle(edit rng, span: 24, orders: 1 + rng.below(14))
    supply = Supply { ..puzzle.supply, is_spread: period == 2 }
    bursts = List
        .filled_by(supply.this_month.bursts, n => period * (n + 1))
        .filter(t => t <= puzzle.left)
      + List.filled_by(supply.next_month.bursts, n => puzzle.left + period * (n + 1))
    late = puzzle.late_with(bursts)
    expect excess(puzzle.limits, puzzle.loads, supply) == late
    expect fits(puzzle.limits, puzzle.loads, supply) == (late == 0)
  }
}

test "a burst is worth only what the sites can take of it" {
  month = Stretch { ceiling: 20, bursts: 3 }
  supply = Supply { now: 20, peak: 180, this_month: month, next_month: month }
  load = Load { site: 0, bytes: 300, distance: Distance { this_month: 11, next_month: 0 } }
  expect excess([Limit { peak: 27, reach: 27 }], [load], supply) == 300 - 3 * 27 - 9 * 20
  expect excess([], [], supply) == 0
}
