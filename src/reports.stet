// The replies to the requests that only read.
import ./billing
import ./calendar { Month }
import ./state { State }
import ./terms { Terms }

const max_lines = 1_000  // A longer listing is read a page at a time.

pub fn bill(state: State, terms: Terms, month: Month) -> Text {
  tariff = state.tariff(terms, month)
  level = billing.level(state.volumes(month), tariff.free)
  spent = state.intervals_over(month, tariff.ceiling).count()
  "OK month={month.year_month()} level={level} ceiling={tariff.ceiling}"
    + " free={tariff.free} spent={spent}"
}

pub fn intervals(state: State, month: Month, skip: Size) -> Text {
  var lines = List<Text>(), seen = 0
  for row in state.intervals.all().under(month).limit(skip + max_lines) {
    meter = row.value()
    seen += 1
    if seen > skip {
      lines.push("start={row.key().1} bytes={meter.bytes} resent={meter.resent}")
    }
  }

  listing(lines)
}

pub fn orders(state: State, site: Str) -> Text {
  listing(state.orders.all().under(site).map(row => {
    order = row.value()
    "bundle={row.key().1} size={order.version.size} sent={order.sent}"
      + " reserved={order.reserved} deadline={order.deadline}"
  }))
}

fn listing(lines: [Text]) -> Text {
  var reply = "OK lines={lines.size}"
  for line in lines { reply.add("\n{line}") }
  reply
}
