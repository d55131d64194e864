// The stored data, and the rules that every change to it has to follow.
import server/saved_state
import server/store
import ./bundles { BundleName, Version }
import ./calendar { Month }

// What was sent in one interval.
pub data Meter { bytes: Size = 0 }

// A site has at most one open order for each bundle.
pub type OrderKey = (Text, BundleName)

pub data Order { version: Version, deadline: Moment }

pub type State {
  // The key has the moment at which the interval starts. An interval with no row had no traffic.
  pub intervals: store.Table<(Month, Moment), Meter> = store.Table(),
  pub orders: store.Table<OrderKey, Order> = store.Table(),
}

pub State is store.Tables

pub const database = saved_state.Database<State>.new()

pub State is saved_state.Stored {
  // This runs after every change, and nothing is saved if a rule is broken.
  fn rules(before: State, after: State, edit tx: saved_state.Tx) {
    only_grows = after.intervals.all_changes(
      before.intervals,
      (_, was, now) => (now?.bytes else 0) >= (was?.bytes else 0),
    )
    tx.guard_rule("recorded bytes are never forgotten", only_grows)
  }
}

pub fn State.volumes(self, month: Month) -> List<Size> {
  @intervals.all().under(month).map(row => row.value().bytes)
}
