// The replies to the requests that only read.
import ./billing
import ./calendar { Month }
import ./state { State }
import ./terms { LinkRate, Terms }

const max_lines = 1_000  // A longer listing is read a page at a time.

pub fn bill(state: State, terms: Terms, month: Month) -> Text {
  tariff = state.tariff(terms, month)
  level = state.level(terms, month)
  spent = state.intervals_over(month, tariff.ceiling).count()
  cents = billing.cents(level, tariff.price, terms.calendar)
  projected = billing.cents(tariff.ceiling, tariff.price, terms.calendar)
  "OK month={month.year_month()} level={level} cents={cents}"
    + " ceiling={tariff.ceiling} projected_cents={projected} free={tariff.free} spent={spent}"
}

// Explains each change in the month's projected bill.
pub fn explanations(state: State, terms: Terms, month: Month, skip: Size) -> Text {
  price = state.tariff(terms, month).price
  listing(state.explanations.all().under(month).from((month, skip)).limit(max_lines).map(row => {
    why = row.value()
    (site, bundle) = why.order
    added =
      billing.cents(why.to, price, terms.calendar) - billing.cents(why.from, price, terms.calendar)
    change = "at={why.at} from={why.from} to={why.to} added_cents={added}"
    match why.reason {
      :close => "{change} cause=close site={site} bundle={bundle}"
      :raise(raise) =>
        "{change} cause={raise.cause.name} site={site} bundle={bundle} deadline={raise.deadline}"
          + " needed={raise.needed} possible={raise.possible} free_left={raise.free_left}"
    }
  }))
}

pub fn intervals(state: State, month: Month, skip: Size) -> Text {
  var lines = List<Text>(), seen = 0
  for row in state.intervals.all().under(month).limit(skip + max_lines) {
    meter = row.value()
    seen += 1
    if seen > skip {
      lines.push("start={row.key().1} bytes={meter.bytes} resent={meter.resent}")
    }
  }

  listing(lines)
}

pub fn orders(state: State, site: Str) -> Text {
  listing(state.orders.all().under(site).map(row => {
    order = row.value()
    "bundle={row.key().1} size={order.version.size} sent={order.sent}"
      + " reserved={order.reserved} deadline={order.deadline}"
  }))
}

pub fn speed(rate: LinkRate?) -> Text {
  if rate is some(bytes) { "OK speed={bytes}" } else { "OK speed=none" }
}

fn listing(lines: [Text]) -> Text {
  var reply = "OK lines={lines.size}"
  for line in lines { reply.add("\n{line}") }
  reply
}
