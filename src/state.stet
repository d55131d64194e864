// The stored data, and the rules that every change to it has to follow.
import server/saved_state
import server/store
import ./bundles { BundleName, Version }
import ./calendar { Calendar, Interval, Month }
import ./pace { Meter }
import ./terms { Tariff, Terms }

// A site has at most one open order for each bundle.
pub type OrderKey = (Text, BundleName)

pub data Order {
  version: Version,
  deadline: Moment,
  sent: Size = 0,      // Every byte before this offset has been released at least once.
  reserved: Size = 0,  // The bytes that the plan has room for before the deadline.
}

data OrderIndexes { line: store.Index<Moment> }

OrderIndexes is store.Indexes<OrderKey, Order> {
  fn add_keys(edit self, _key: OrderKey, order: Order) {
    if order.reserved > 0 { @line.add(order.deadline) }
  }
}

data MeterIndexes { ranking: store.Index<(Month, Int)> }

MeterIndexes is store.Indexes<Interval, Meter> {
  fn add_keys(edit self, interval: Interval, meter: Meter) {
    @ranking.add((interval.0, meter.bytes))
  }
}

// What an order was asking for when the ceiling had to be raised.
pub type Cause =
  | order   // It was placed, or its deadline was moved.
  | resend  // Its site wanted some bytes again.
  | behind  // It had lost time, as when its site or the server was down.

// A rise in a month's ceiling. Under the old one, `needed` bytes were due by `deadline`, and only
// `possible` could have been sent, even with the month's `free_left` intervals at full speed.
pub data Raise {
  at: Moment,
  from: Size,
  to: Size,
  cause: Cause,
  order: OrderKey,
  deadline: Moment,
  needed: Size,
  possible: Size,
  free_left: Size,
} where from < to and needed > possible

pub type State {
  pub readonly calendar: Calendar? = none,  // What the intervals were recorded by.
  // An interval with no row had no traffic.
  pub readonly intervals: store.Table<Interval, Meter, store.InMemory, MeterIndexes> =
    store.Table(),
  tariffs: store.Table<Month, Tariff> = store.Table(),
  // A month's raises are numbered from 0.
  pub readonly raises: store.Table<(Month, Int), Raise> = store.Table(),
  pub orders: store.Table<OrderKey, Order, store.InMemory, OrderIndexes> = store.Table(),
  // When each order that was told to wait will ask again.
  pub waiting: store.Table<OrderKey, Moment, store.Unsaved> = store.Table(),
}

pub State is store.Tables

pub const database = saved_state.Database<State>.new()

pub fn State.new() -> State { State {} }

pub State is saved_state.Stored {
  // This runs after every change, and nothing is saved if a rule is broken.
  fn rules(before: State, after: State, edit tx: saved_state.Tx) {
    only_grows = after.intervals.all_changes(
      before.intervals,
      (_, was, now) => (now?.bytes else 0) >= (was?.bytes else 0),
    )
    kept_only_grows = tx.keeps_rule("recorded bytes are never forgotten", only_grows)
    proved require kept_only_grows

    peaks_are_free = after.intervals.all_changes(before.intervals, ((month, _), _, _) => {
      after.tariffs.get(month) is some(tariff)
        and after.intervals_over(month, tariff.ceiling).count() <= tariff.free
    })

    tx.guard_rule("no more intervals go over the ceiling than are free", peaks_are_free)

    rises_are_explained = after.tariffs.all_changes(before.tariffs, (month, was, now) => {
      earlier = was else return true
      raise = after.raises.get((month, before.raises.count_under(month))) else return false
      raise.from == earlier.ceiling and now == Tariff { ..earlier, ceiling: raise.to }
    })

    tx.guard_rule("a month's tariff only changes by a raise that's explained", rises_are_explained)
    tx.guard_rule(
      "an explanation is never changed",
      after.raises.all_old_rows(before.raises, _ => false),
    )
  }
}

pub fn State.volumes(self, month: Month) -> List<Size> {
  @intervals.all().under(month).map(row => row.value().bytes)
}

pub fn State.intervals_over(
  self,
  month: Month,
  ceiling: Size,
) -> store.Iter<Interval, Meter, store.InMemory, store.ByIndex<(Month, Int)>> {
  @intervals.all_by(it => it.ranking).under(month).after((month, ceiling))
}

// The orders that have reserved some bytes, earliest deadline first.
pub fn State.reserving_orders(self) -> List<(OrderKey, Order)> {
  @orders.all_by(it => it.line).to_list()
}

pub fn State.meter(self, interval: Interval) -> Meter { @intervals.get(interval) else Meter {} }

pub fn State.tariff(self, terms: Terms, month: Month) -> Tariff {
  @tariffs.get(month) else terms.new_tariff(month)
}

// Saves an interval's meter. From its month's first one, new options don't change the tariff.
pub fn State.record(edit self, terms: Terms, interval: Interval, meter: Meter) {
  (month, _) = interval
  if not @tariffs.has(month) { @tariffs.put(month, terms.new_tariff(month)) }
  if @calendar is none { @calendar = terms.calendar }
  @intervals.put(interval, meter)
}

pub fn State.is_in_line(self, key: OrderKey) -> Bool {
  @orders.get(key) is some(order) and order.reserved > 0
}

// Whether the order's site was told to wait, and should be about to ask again.
pub fn State.is_expected(self, terms: Terms, now: Moment, key: OrderKey) -> Bool {
  @waiting.get(key) is some(wakes) and now < wakes + terms.grace()
}

pub fn State.raise_ceiling(edit self, terms: Terms, month: Month, raise: Raise) {
  @tariffs.put(month, Tariff { ..@tariff(terms, month), ceiling: raise.to })
  @raises.insert((month, @raises.count_under(month)), raise)
}
