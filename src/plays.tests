// What the two simulators share. A *play* runs generated sites to their end against the server's
// rules, with no network. Its intervals are ten seconds, and January ends a minute into it.
import ./audit { opening }
import ./bundles { Version }
import ./calendar { Calendar, Month }
import ./orders { Release, Span }
import ./schedule
import ./state { Explanation, OrderKey, State }
import ./terms { LinkRate, Terms }

// How high `--max-ceiling` is, in percent of `--ceiling`.
pub table Cap | percent: Int? {
  no_raises   | 100
  some_raises | 150
  any_raises  | none
}

// The ceiling is a fifth of the link.
pub fn terms_for(link: LinkRate, free: Size, cap: Cap) -> Terms {
  ceiling = link / 5
  Terms {
    calendar: Calendar { seconds: 10 },
    free,
    price: 1,
    link,
    ceiling,
    max_ceiling: cap.percent.map(percent => ceiling * percent / 100),
  }
}

// The most that a ceiling may be raised to, in bytes an interval.
pub fn highest_ceiling(terms: Terms) -> Int { 10 * (terms.max_ceiling else (terms.link * 9 / 10)) }

pub fn months() -> [Month; 2] {
  [calendar.month_of(opening()), calendar.month_of(opening() + 1h)]
}

pub fn ceilings_of(state: State, terms: Terms) -> [Int; 2] {
  [state.tariff(terms, months()[0]).ceiling, state.tariff(terms, months()[1]).ceiling]
}

// The lines that the month's WHY has gained.
pub fn explained_since(before: State, after: State, month: Month) -> List<Explanation> {
  after.explanations.all().under(month).values()[before.explanations.count_under(month)..]
}

// The state once the orders that have fallen behind have been cut.
pub fn reviewed(state: State, terms: Terms, now: Moment) -> State {
  var cut = copy state
  _ = schedule.review(edit cut, terms, now)
  cut
}

pub fn version_of(size: Size) -> Version {
  Version { size, inode: 0, modified_seconds: 0, modified_nanos: 0 }
}

// The size of the largest order that would be accepted, or 1 if there's none.
pub fn most_accepted(
  state: State,
  terms: Terms,
  now: Moment,
  key: OrderKey,
  deadline: Moment,
) -> Size {
  var enough = 1, too_much = 1 << 20
  while too_much - enough > 1 {
    size = (enough + too_much) / 2
    var draft = copy state
    orders.place(edit draft, terms, now, key, version_of(size), deadline) catch _ {
      too_much = size
      continue
    }

    enough = size
  }

  enough
}

// Asks for the first piece of `span`, for an order that's open.
pub fn ask(edit state: State, terms: Terms, now: Moment, key: OrderKey, span: Span) -> Release {
  version = state.orders.get(key)?.version else panic("the order is open")
  orders.release_piece(edit state, terms, now, key, version, span) catch _ {
    panic("a site only asks for what it has ordered")
  }
}
