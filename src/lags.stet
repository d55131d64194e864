// Tracks whether each order's site is taking the pieces that it's offered.
//
// Without speeds, a punctual site takes whatever an earlier one leaves, so it can't be hurt. A slow
// one can't do that, so the plan has to know who lost the time, and whose share is worth keeping.
import ./presence
import ./state { NextRequest, OrderKey, State }
import ./terms { Terms }

// The order has nothing to take before then, since it's new or has been told to wait.
pub fn excuse(edit state: State, key: OrderKey, until: Moment) { state.kept_up.put(key, until) }

// Gives the site as long to take a piece as a plan would, and returns that time. A site that's
// quicker makes up its lag, of which no more than the margin is held against it.
pub fn credit(edit state: State, terms: Terms, now: Moment, key: OrderKey, size: Size) -> Duration {
  speed = min(state.speed_of(terms, key.0) else terms.link, terms.link)
  time = Terms { ..terms, link: speed }.planned_time(size)
  from = min(max(state.kept_up.get(key) else now, now - terms.margin()), now)
  state.kept_up.put(key, from + time)
  time
}

// A lower one is better. An order is *active* if its GET is keeping up, or the line is held for it.
pub data Standing { is_inactive: Bool, lag: Duration }

pub Standing is Ordered

// Each order's standing, given them in the line's order. A site that's busy with an earlier order
// is doing all that it can for a later one, so that stands as well.
pub fn standings(state: State, terms: Terms, now: Moment, keys: [OrderKey]) -> List<Standing> {
  var best = Map<Text, Standing>(), all = List<Standing>()
  for key in keys {
    own = standing(state, terms, now, key)
    edit site = best.get_or_insert(key.0, own)
    site = min(site, own)
    all.push(site)
  }

  all
}

// The orders' places in the line, with the best standing first.
pub fn rank(state: State, terms: Terms, now: Moment, keys: [OrderKey]) -> List<Size> {
  all = standings(state, terms, now, keys)
  List.filled_by(keys.size, i => Size(i)).sorted_by(i => all[i])
}

fn standing(state: State, terms: Terms, now: Moment, key: OrderKey) -> Standing {
  lag = now - (state.kept_up.get(key) else Moment.epoch())
  is_inactive = lag > terms.margin() or not presence.is_asking(state, terms, now, key)
  Standing { is_inactive, lag }
}

// A restart forgets who was fetching. So that the first GET to come back doesn't take what another
// can't make up, each order that hasn't been heard from starts out active.
pub fn expect_all_after_restart(edit state: State, now: Moment) {
  if state.kept_up.size() == state.orders.size() { return }
  for key in state.orders.all().keys().filter(key => not state.kept_up.has(key)) {
    excuse(edit state, key, now)
    if not state.requests.has(key) {
      state.requests.put(key, NextRequest { at: now, status: :resting })
    }
  }
}
