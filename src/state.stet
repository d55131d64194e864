// The stored data, and the rules that every change to it has to follow.
import server/saved_state
import server/store
import ./bundles { BundleName, Version }
import ./calendar { Interval, Month }
import ./pace { Meter }
import ./terms { Tariff, Terms }

// A site has at most one open order for each bundle.
pub type OrderKey = (Text, BundleName)

pub data Order {
  version: Version,
  deadline: Moment,
  sent: Size = 0,      // Every byte before this offset has been released at least once.
  reserved: Size = 0,  // The bytes that the plan has room for before the deadline.
}

data OrderIndexes { line: store.Index<Moment> }

OrderIndexes is store.Indexes<OrderKey, Order> {
  fn add_keys(edit self, _key: OrderKey, order: Order) {
    if order.reserved > 0 { @line.add(order.deadline) }
  }
}

data MeterIndexes { ranking: store.Index<(Month, Int)> }

MeterIndexes is store.Indexes<Interval, Meter> {
  fn add_keys(edit self, interval: Interval, meter: Meter) {
    @ranking.add((interval.0, meter.bytes))
  }
}

pub type State {
  // An interval with no row had no traffic.
  pub intervals: store.Table<Interval, Meter, store.InMemory, MeterIndexes> = store.Table(),
  pub tariffs: store.Table<Month, Tariff> = store.Table(),
  pub orders: store.Table<OrderKey, Order, store.InMemory, OrderIndexes> = store.Table(),
}

pub State is store.Tables

pub const database = saved_state.Database<State>.new()

pub State is saved_state.Stored {
  // This runs after every change, and nothing is saved if a rule is broken.
  fn rules(before: State, after: State, edit tx: saved_state.Tx) {
    only_grows = after.intervals.all_changes(
      before.intervals,
      (_, was, now) => (now?.bytes else 0) >= (was?.bytes else 0),
    )
    tx.guard_rule("recorded bytes are never forgotten", only_grows)

    peaks_are_free = after.intervals.all_changes(before.intervals, ((month, _), _, _) => {
      after.tariffs.get(month) is some(tariff)
        and after.intervals_over(month, tariff.ceiling).count() <= tariff.free
    })

    tx.guard_rule("no more intervals go over the ceiling than are free", peaks_are_free)
  }
}

pub fn State.volumes(self, month: Month) -> List<Size> {
  @intervals.all().under(month).map(row => row.value().bytes)
}

pub fn State.intervals_over(
  self,
  month: Month,
  ceiling: Size,
) -> store.Iter<Interval, Meter, store.InMemory, store.ByIndex<(Month, Int)>> {
  @intervals.all_by(it => it.ranking).under(month).after((month, ceiling))
}

// The orders that have reserved some bytes, earliest deadline first.
pub fn State.reserving_orders(self) -> List<(OrderKey, Order)> {
  @orders.all_by(it => it.line).to_list()
}

pub fn State.meter(self, interval: Interval) -> Meter { @intervals.get(interval) else Meter {} }

pub fn State.tariff(self, terms: Terms, month: Month) -> Tariff {
  @tariffs.get(month) else terms.new_tariff(month)
}

// Saves an interval's meter. From its month's first one, new options don't change the tariff.
pub fn State.record(edit self, terms: Terms, interval: Interval, meter: Meter) {
  (month, _) = interval
  if not @tariffs.has(month) { @tariffs.put(month, terms.new_tariff(month)) }
  @intervals.put(interval, meter)
}

pub fn State.is_in_line(self, key: OrderKey) -> Bool {
  @orders.get(key) is some(order) and order.reserved > 0
}
