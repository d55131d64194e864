// The stored data, and the rules that every change to it has to follow.
part proofs/state

import server/saved_state
import server/store
import ./billing
import ./bundles { BundleName, Version }
import ./calendar { Calendar, Interval, Month, month_number }
import ./pace { Meter }
import ./terms { LinkRate, Tariff, Terms }

// A site has at most one open order for each bundle.
pub type OrderKey = (Text, BundleName)

pub data Order {
  version: Version,
  deadline: Moment,
  sent: Size = 0,          // Every byte before this offset has been released at least once.
  reserved: Size = 0,      // The bytes that the plan has room for before the deadline.
  is_short: Bool = false,  // Whether that's less than a GET wants.
}

// When an order should ask for its next piece, and what it's doing until then.
pub data NextRequest { at: Moment, status: Status }

pub type Status =
  | expected  // It's urgent, and its GET may be on the way.
  | held      // The same, and the line is held for it.
  | waiting   // Its GET has been told to wait.
  | resting   // The same, but the next piece isn't for it, so nobody gives way.
  | taking    // Its site is taking the last piece.

pub fn NextRequest.is_fetching(self) -> Bool { @status is :waiting | :resting | :taking }

// The line was held for a site's order in that interval, and its GET hasn't made up that time.
pub data UnusedHold { order: OrderKey, interval: Interval }

// What a site was sent, in the last interval in which it had a piece. Its lane's pace is saved with
// each piece, or a plan would count on time that had been used before a restart.
pub data Usage { interval: Interval, bytes: Size, pace: LanePace? }

// How far a site's lane has got in that interval.
pub data LanePace { interval: Interval, meter: Meter }

data OrderIndexes { line: store.Index<Moment>, unreserved: store.Index<Moment> }

OrderIndexes is store.Indexes<OrderKey, Order> {
  fn add_keys(edit self, _key: OrderKey, order: Order) {
    if order.reserved > 0 {
      @line.add(order.deadline)
    } else if order.is_short {
      @unreserved.add(order.deadline)
    }
  }
}

// Ranks each month's intervals by their bytes. A month goes by its number here, since proofs can't
// follow a range of an index that has dates.
data MeterIndexes { ranking: store.Index<(Int, Int)> }

MeterIndexes is store.Indexes<Interval, Meter> {
  fn add_keys(edit self, interval: Interval, meter: Meter) {
    @ranking.add((month_number(interval.0), meter.bytes))
  }
}

// What an order was asking for when the ceiling had to be raised.
pub type Cause =
  | order   // It was placed, or its deadline was moved.
  | resend  // Its site wanted some bytes again.
  | behind  // It had lost time, as when its site or the server was down.
  | speed   // Its site set a lower speed, or its first.

// Under the old ceiling, `needed` bytes were due by `deadline`, and only `possible` could have been
// sent, even with the month's `free_left` intervals at full speed.
pub data Raise { cause: Cause, deadline: Moment, needed: Size, possible: Size, free_left: Size }
  where needed > possible

pub type Reason = raise(Raise) | close

// Why a month's ceiling moved, which is a line of WHY.
pub data Explanation { at: Moment, from: Size, to: Size, order: OrderKey, reason: Reason }
  where if reason is :close { to < from } else { from < to }

pub Explanation is store.Row {
  version = 2

  fn upgrade(take old: ExplanationV1) -> Explanation {
    ExplanationV1 { at, from, to, cause, order, deadline, needed, possible, free_left } = take old
    raise = Raise { cause, deadline, needed, possible, free_left }
    Explanation { at, from, to, order, reason: :raise(raise) }
  }
}

// What was saved while ceilings could only rise.
data ExplanationV1 {
  at: Moment,
  from: Size,
  to: Size,
  cause: Cause,
  order: OrderKey,
  deadline: Moment,
  needed: Size,
  possible: Size,
  free_left: Size,
} where from < to and needed > possible

pub ExplanationV1 is store.Row

type Intervals = store.Table<Interval, Meter, store.InMemory, MeterIndexes>
type Tariffs = store.Table<Month, Tariff>

pub type State {
  pub readonly calendar: Calendar? = none,  // What the intervals were recorded by.
  // An interval with no row had no traffic.
  pub readonly intervals: store.Table<Interval, Meter, store.InMemory, MeterIndexes> =
    store.Table(),
  pub readonly tariffs: store.Table<Month, Tariff> = store.Table(),
  // A month's explanations are numbered from 0.
  pub readonly explanations: store.Table<(Month, Int), Explanation> = store.Table(),
  pub orders: store.Table<OrderKey, Order, store.InMemory, OrderIndexes> = store.Table(),
  pub speeds: store.Table<Text, LinkRate> = store.Table(),  // By site.
  pub readonly usage: store.Table<Text, Usage> = store.Table(),  // By site, with a speed or not.
  pub lane_paces: store.Table<Text, LanePace, store.Unsaved> = store.Table(),  // By site.
  pub requests: store.Table<OrderKey, NextRequest, store.Unsaved> = store.Table(),
  // The time up to which each order's site has taken all that it was offered.
  pub kept_up: store.Table<OrderKey, Moment, store.Unsaved> = store.Table(),
  // How many bursts the last plan counted on, which only saves time in finding the next.
  pub bursts_needed: store.Table<Month, Size, store.Unsaved> = store.Table(),
  pub unused_holds: store.Table<Text, UnusedHold, store.Unsaved> = store.Table(),  // By site.
}

pub State is store.Tables { explanations as "raises" }

pub const database = saved_state.Database<State>.new()

pub fn State.new() -> State { State {} }

pub spec fn is_over(intervals: Intervals, key: Interval, month: Month, ceiling: Int) -> Bool {
  key.0 == month and intervals.row(key) is some(meter) and meter.bytes > ceiling
}

pub spec fn keys_over(intervals: Intervals, month: Month, ceiling: Int) -> List<Interval> {
  opaque
  intervals.entries().filter(row => row.0.0 == month and row.1.bytes > ceiling).map(row => row.0)
}

// A month with no tariff has had no traffic.
spec fn month_is_within_free(intervals: Intervals, tariffs: Tariffs, month: Month) -> Bool {
  match tariffs.row(month) {
    some(tariff) => keys_over(intervals, month, tariff.ceiling).size <= tariff.free
    none => keys_over(intervals, month, 0).size == 0
  }
}

// Whether the carrier ignores every interval that's over its month's ceiling.
pub spec fn State.is_within_free(self) -> Bool {
  every month: Month { month_is_within_free(@intervals, @tariffs, month) }
}

// Whether each month's tariff and WHY are as they were, or it has one new explanation of the
// difference, which doesn't take the ceiling under the one that the month started with.
pub spec fn State.is_explained_since(self, before: State, terms: Terms) -> Bool {
  every month: Month { @month_is_explained_since(before, terms, month) }
    and every key: (Month, Int) {
      before.explanations.row(key) is none or @explanations.row(key) == before.explanations.row(key)
    }
}

pub spec fn State.month_is_explained_since(
  self,
  before: State,
  terms: Terms,
  month: Month,
) -> Bool {
  was = before.tariff(terms, month)
  now = @tariff(terms, month)
  next = before.explanation_count(month)
  (@tariffs.row(month) is not none or before.tariffs.row(month) is none)
    and every number: Int {
      (number == next and now != was)
        or @explanations.row((month, number)) == before.explanations.row((month, number))
    }
    and (now == was
      or (@explanations.row((month, next)) is some(why)
        and why.from == was.ceiling
        and now == Tariff { ..was, ceiling: why.to }
        and why.to >= min(was.ceiling, before.starting_ceiling(terms, month))))
}

// Whether no more has happened to the bills than that a month's terms were saved.
pub spec fn State.has_same_bills_as(self, before: State, terms: Terms) -> Bool {
  @has_same_traffic_as(before)
    and identical(@explanations, before.explanations)
    and every month: Month {
      @tariff(terms, month) == before.tariff(terms, month)
        and (@tariffs.row(month) is not none or before.tariffs.row(month) is none)
    }
}

pub spec fn State.has_same_traffic_as(self, before: State) -> Bool {
  every key: Interval {
    (@intervals.row(key)?.bytes else 0) == (before.intervals.row(key)?.bytes else 0)
      and (identical(@intervals.row(key), before.intervals.row(key))
        or @tariffs.row(key.0) is not none)
  }
}

// **The first ceiling.** No run of changes takes a month's ceiling under it.
pub proof fn ceiling_stays_over_start(before: State, after: State, terms: Terms, month: Month) {
  require after.is_explained_since(before, terms)
  require before.starting_ceiling(terms, month) <= before.tariff(terms, month).ceiling
  claim before.starting_ceiling(terms, month)
    <= after.starting_ceiling(terms, month)
    <= after.tariff(terms, month).ceiling
}

pub spec fn State.explanation_count(self, month: Month) -> Int {
  min(@explanations.count_in(:under(month)), Int.max_value())
}

pub proof fn new_state_is_within_free() { claim State {}.is_within_free() }

pub State is saved_state.Stored {
  // This runs after every change, and nothing is saved if a rule is broken.
  fn rules(before: State, after: State, edit tx: saved_state.Tx) {
    only_grows = after.intervals.all_changes(
      before.intervals,
      (_, was, now) => (now?.bytes else 0) >= (was?.bytes else 0),
    )
    kept_only_grows = tx.keeps_rule("recorded bytes are never forgotten", only_grows)
    proved require kept_only_grows

    peaks_are_free = after.intervals.all_changes(before.intervals, ((month, _), _, _) => {
      after.tariffs.get(month) is some(tariff) and after.spends_only_free(month, tariff)
    })
      and after.tariffs.all_changes(before.tariffs, (month, _, now) => {
        now is some(tariff) and after.spends_only_free(month, tariff)
      })

    tx.guard_rule("no more intervals go over the ceiling than are free", peaks_are_free)

    // **Free intervals.** No change can put more of them over a ceiling than are free, so that
    // guard never refuses one.
    if not tx.skips_proof {
      proved require if before.is_within_free() { after.is_within_free() }
      proved require if before.is_within_free() { peaks_are_free }
    }

    moves_are_explained = after.tariffs.all_changes(before.tariffs, (month, was, now) => {
      earlier = was else return true
      why = after.explanations.get((month, before.explanations.count_under(month)))
        else return false
      why.from == earlier.ceiling and now == Tariff { ..earlier, ceiling: why.to }
    })

    kept_explained =
      tx.keeps_rule("a month's tariff only changes by a move that's explained", moves_are_explained)
    proved require kept_explained

    falls_stop_at_start = after.tariffs.all_changes(before.tariffs, (month, was, now) => {
      earlier = was else return true
      now is some(tariff)
        and tariff.ceiling >= min(earlier.ceiling, before.first_ceiling(month) else earlier.ceiling)
    })

    kept_start = tx.keeps_rule(
      "a ceiling never falls under the one that its month started with",
      falls_stop_at_start,
    )
    proved require kept_start

    reasons_stay = after.explanations.all_old_rows(before.explanations, _ => false)
    kept_reasons_stay = tx.keeps_rule("an explanation is never changed", reasons_stay)
    proved require kept_reasons_stay
  }
}

// The index's count is quick, but proofs can't follow it. So the rows have the last word.
fn State.spends_only_free(self, month: Month, tariff: Tariff) -> Bool {
  claim if keys_over(@intervals, month, tariff.ceiling).size <= tariff.free { result }

  @intervals_over(month, tariff.ceiling).count() <= tariff.free
    or @volumes(month).count(bytes => bytes > tariff.ceiling) <= tariff.free
}

fn State.volumes(self, month: Month) -> List<Size> {
  // Each of the month's intervals is there once.
  claim every level: Int {
    result.count(bytes => bytes > level) == keys_over(@intervals, month, level).size
  }

  rows = @rows_in(month)
  volumes: List<Size> = rows.map(row => row.1.bytes)
  prove every level: Int {
    volumes.count(bytes => bytes > level) == keys_over(@intervals, month, level).size
  } by {
    count_of_rows(@intervals, month, level, rows)
  }

  volumes
}

fn State.rows_in(self, month: Month) -> List<(Interval, Meter)> {
  claim are_rows_of(@intervals, month, result)

  @intervals.all().under(month).to_list()
}

// The level that the month's bill is for.
pub fn State.level(self, terms: Terms, month: Month) -> Size {
  // **The level.** The carrier ignores every recorded interval that's busier, and can't ignore all
  // that are this busy.
  spec tariff = @tariff(terms, month)
  claim keys_over(@intervals, month, result).size <= tariff.free
  claim result == 0 or keys_over(@intervals, month, result - 1).size > tariff.free

  // So it ignores all that are over any higher ceiling.
  claim every ceiling: Int {
    if result <= ceiling { keys_over(@intervals, month, ceiling).size <= tariff.free }
  }

  // **The bill.** It's never more than was projected.
  claim if @is_within_free() { result <= tariff.ceiling }

  volumes = @volumes(month)
  level = billing.level(volumes, @tariff(terms, month).free)
  proof {
    count_falls_as_ceiling_rises(@intervals, month, 0, tariff.ceiling)
    if tariff.ceiling < level {
      count_falls_as_ceiling_rises(@intervals, month, tariff.ceiling, level - 1)
    }
  }

  level
}

pub inline fn State.intervals_over(
  self,
  month: Month,
  ceiling: Size,
) -> store.Iter<Interval, Meter, store.InMemory, store.ByIndex<(Int, Int)>> {
  number = month_number(month)
  @intervals.all_by(it => it.ranking).under(number).after((number, ceiling))
}

// The bytes of each of the month's intervals that's over the ceiling, apart from the current one.
pub fn State.spent(self, month: Month, ceiling: Size, current: Interval) -> List<Size> {
  // None is left out.
  claim keys_over(@intervals, month, ceiling).size
    <= result.size + Int(is_over(@intervals, current, month, ceiling))

  others = @rows_over(month, ceiling).filter(row => row.0 != current)
  proof {
    keys = others.map(row => row.0)
    if is_over(@intervals, current, month, ceiling) {
      count_is_within(@intervals, month, ceiling, keys + [current])
    } else {
      count_is_within(@intervals, month, ceiling, keys)
    }
  }

  others.map(row => row.1.bytes)
}

fn State.rows_over(self, month: Month, ceiling: Size) -> List<(Interval, Meter)> {
  claim every key: Interval {
    if is_over(@intervals, key, month, ceiling) {
      any row in result { row.0 == key }
    }
  }

  @intervals_over(month, ceiling).to_list()
}

// The orders that have reserved some bytes, earliest deadline first.
pub fn State.reserving_orders(self) -> List<(OrderKey, Order)> {
  @orders.all_by(it => it.line).to_list()
}

// The orders that a GET wanted and that have no reservation, earliest deadline first.
pub fn State.unreserved_orders(self) -> List<(OrderKey, Order)> {
  @orders.all_by(it => it.unreserved).to_list()
}

pub fn State.meter(self, terms: Terms, interval: Interval) -> Meter {
  (@intervals.get(interval) else Meter {}).for_link(terms.end())
}

pub fn State.tariff(self, terms: Terms, month: Month) -> Tariff {
  @tariffs.get(month) else terms.new_tariff(month)
}

// The ceiling that the month started with, whatever the options are now.
pub fn State.starting_ceiling(self, terms: Terms, month: Month) -> Size {
  @first_ceiling(month) else @tariff(terms, month).ceiling
}

// Returns none if the month's ceiling has never moved.
fn State.first_ceiling(self, month: Month) -> Size? { @explanations.get((month, 0))?.from }

// Saves an interval's meter. From its month's first one, new options don't change the tariff.
pub fn State.record(edit self, terms: Terms, interval: Interval, meter: Meter) {
  claim @tariffs.differs_only_at(old @tariffs, interval.0)
  claim @tariffs.row(interval.0) == (old self).tariff(terms, interval.0)
  claim @intervals.row(interval) == meter and @intervals.differs_only_at(old @intervals, interval)
  claim if (old self).is_within_free() and (old self).has_room(terms, interval, meter.bytes) {
    @is_within_free()
  }

  (month, _) = interval
  spec was = @intervals
  if not @tariffs.has(month) { @tariffs.put(month, terms.new_tariff(month)) }
  if @calendar is none { @calendar = terms.calendar }
  @intervals.put(interval, meter)
  prove if (old self).is_within_free() and (old self).has_room(terms, interval, meter.bytes) {
    every other: Month { month_is_within_free(@intervals, @tariffs, other) }
  } by {
    prove every other: Month { month_is_within_free(@intervals, @tariffs, other) } by {
      ceiling = @tariffs.row(other)?.ceiling else 0
      count_after_put(was, @intervals, interval, other, ceiling)
      count_falls_as_ceiling_rises(was, other, 0, ceiling)
    }
  }
}

// Whether the interval can have that many bytes without spending one that isn't free.
pub spec fn State.has_room(self, terms: Terms, interval: Interval, bytes: Int) -> Bool {
  tariff = @tariff(terms, interval.0)
  bytes <= tariff.ceiling
    or is_over(@intervals, interval, interval.0, tariff.ceiling)
    or keys_over(@intervals, interval.0, tariff.ceiling).size < tariff.free
}

// What the site has been sent in the current interval. Any bytes that weren't counted for a site
// may have been its own.
pub fn State.sent_to(self, site: Str, interval: Interval) -> Size {
  claim result == bytes_to(@usage, @intervals, site, interval)

  meter = @intervals.get(interval) else Meter {}
  @counted_for(site, interval) + max(meter.bytes - meter.by_site, 0)
}

pub spec fn bytes_to(
  usage: store.Table<Text, Usage>,
  intervals: Intervals,
  site: Str,
  interval: Interval,
) -> Int {
  counted = if usage.row(site) is some(last) and last.interval == interval { last.bytes } else { 0 }
  counted
    + if intervals.row(interval) is some(meter) { max(meter.bytes - meter.by_site, 0) } else { 0 }
}

fn State.counted_for(self, site: Str, interval: Interval) -> Size {
  if @usage.get(site) is some(usage) and usage.interval == interval { usage.bytes } else { 0 }
}

pub fn State.count_for(edit self, site: Str, interval: Interval, size: Size) {
  claim bytes_to(@usage, @intervals, site, interval)
    == bytes_to(old @usage, @intervals, site, interval) + size

  bytes = @counted_for(site, interval) + size
  @usage.put(site, Usage { interval, bytes, pace: @lane_paces.get(site) })
}

// The site's speed as plans and pieces go by it. `speeds` only has what each site has set.
pub fn State.speed_of(self, terms: Terms, site: Str) -> LinkRate? {
  terms.speed_for(@speeds.get(site))
}

// Until some site has one, serving the earliest deadline first is all that a plan needs.
pub fn State.has_speeds(self, terms: Terms) -> Bool {
  @speeds.size() > 0 or terms.speed_for(none) is not none
}

pub fn State.is_in_line(self, key: OrderKey) -> Bool {
  @orders.get(key) is some(order) and order.reserved > 0
}

// Whether the month can have that ceiling without spending an interval that isn't free.
pub spec fn State.can_move_to(self, terms: Terms, month: Month, ceiling: Int) -> Bool {
  tariff = @tariff(terms, month)
  tariff.ceiling <= ceiling or keys_over(@intervals, month, ceiling).size <= tariff.free
}

pub fn State.move_ceiling(edit self, terms: Terms, month: Month, why: Explanation) {
  claim every other: Month {
    other == month or @explanation_count(other) == (old self).explanation_count(other)
  }

  claim @tariffs.differs_only_at(old @tariffs, month)
  claim @tariffs.row(month) == Tariff { ..(old self).tariff(terms, month), ceiling: why.to }
  claim @explanations.differs_only_at(
    old @explanations,
    (month, (old self).explanation_count(month)),
  )
  claim (old @explanations).row((month, (old self).explanation_count(month))) is none
  claim @explanations.row((month, (old self).explanation_count(month))) == why
  claim if (old self).is_within_free() and (old self).can_move_to(terms, month, why.to) {
    @is_within_free()
  }

  proof {
    from = @tariffs.row(month)?.ceiling else 0
    if from <= why.to {
      count_falls_as_ceiling_rises(@intervals, month, from, why.to)
    }
  }

  @tariffs.put(month, Tariff { ..@tariff(terms, month), ceiling: why.to })
  @explanations.insert((month, @explanations.count_under(month)), why)
}
