// The replies to the requests that only read.
import ./billing
import ./calendar { Month }
import ./state { State }
import ./terms { Terms }

pub fn bill(state: State, terms: Terms, month: Month) -> Text {
  free = terms.free_in(month)
  level = billing.level(state.volumes(month), free)
  "OK month={month.year_month()} level={level} free={free}"
}
