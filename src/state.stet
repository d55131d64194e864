// The stored data, and the rules that every change to it has to follow.
import server/saved_state
import server/store
import ./bundles { BundleName, Version }
import ./calendar { Interval, Month }

// What was sent in one interval.
pub data Meter {
  bytes: Size = 0,
  resent: Size = 0,  // How many of those bytes had been released before.
}

// A site has at most one open order for each bundle.
pub type OrderKey = (Text, BundleName)

pub data Order {
  version: Version,
  deadline: Moment,
  sent: Size = 0,  // Every byte before this offset has been released at least once.
}

pub type State {
  // An interval with no row had no traffic.
  pub intervals: store.Table<Interval, Meter> = store.Table(),
  pub orders: store.Table<OrderKey, Order> = store.Table(),
}

pub State is store.Tables

pub const database = saved_state.Database<State>.new()

pub State is saved_state.Stored {
  // This runs after every change, and nothing is saved if a rule is broken.
  fn rules(before: State, after: State, edit tx: saved_state.Tx) {
    only_grows = after.intervals.all_changes(
      before.intervals,
      (_, was, now) => (now?.bytes else 0) >= (was?.bytes else 0),
    )
    tx.guard_rule("recorded bytes are never forgotten", only_grows)
  }
}

pub fn State.volumes(self, month: Month) -> List<Size> {
  @intervals.all().under(month).map(row => row.value().bytes)
}

pub fn State.meter(self, interval: Interval) -> Meter { @intervals.get(interval) else Meter {} }
