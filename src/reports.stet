// The replies to the requests that only read.
import ./billing
import ./calendar { Month }
import ./state { State }
import ./terms { Terms }

pub fn bill(state: State, terms: Terms, month: Month) -> Text {
  free = terms.free_in(month)
  level = billing.level(state.volumes(month), free)
  "OK month={month.year_month()} level={level} free={free}"
}

pub fn orders(state: State, site: Str) -> Text {
  listing(state.orders.all().under(site).map(row => {
    order = row.value()
    "bundle={row.key().1} size={order.version.size} sent={order.sent} deadline={order.deadline}"
  }))
}

fn listing(lines: [Text]) -> Text {
  var reply = "OK lines={lines.size}"
  for line in lines { reply.add("\n{line}") }
  reply
}
