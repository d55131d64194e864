// Reads a request from a line. README.md describes the protocol.
import time
import ./bundles { BundleName }
import ./calendar { Month }
import ./refusal { Refusal }
import ./terms { LinkRate }

// A month of none is the current one.
pub type Request =
  | order(bundle: BundleName, deadline: Moment)
  | get(bundle: BundleName, offset: Size, end: Size?)
  | close(bundle: BundleName)
  | orders
  | speed
  | set_speed(LinkRate?)
  | bill(month: Month?)
  | intervals(month: Month?, skip: Size)
  | why(month: Month?, skip: Size)

pub fn parse(line: [u8]) -> Request fails Refusal {
  text = line.utf8() else fail Refusal.unknown
  match text.words().list() {
    ["ORDER", bundle, deadline] => :order(parse_bundle(bundle), parse_moment(deadline))
    ["GET", bundle, offset] => :get(parse_bundle(bundle), parse_size(offset), none)
    ["GET", bundle, offset, end] => :get(parse_bundle(bundle), parse_size(offset), parse_size(end))
    ["CLOSE", bundle] => :close(parse_bundle(bundle))
    ["ORDERS"] => :orders
    ["SPEED"] => :speed
    ["SPEED", "none"] => :set_speed(none)
    ["SPEED", speed] => :set_speed(LinkRate.of(parse_size(speed)) else fail Refusal.bad)
    ["BILL"] => :bill(none)
    ["BILL", month] => :bill(parse_month(month))
    ["INTERVALS"] => :intervals(none, 0)
    ["INTERVALS", month, skip] => :intervals(parse_month(month), parse_size(skip))
    ["WHY"] => :why(none, 0)
    ["WHY", month, skip] => :why(parse_month(month), parse_size(skip))
    ["ORDER" | "GET" | "CLOSE" | "ORDERS" | "SPEED" | "BILL" | "INTERVALS" | "WHY", ..] =>
      fail Refusal.bad
    else => fail Refusal.unknown
  }
}

fn parse_bundle(word: Str) -> BundleName fails Refusal { BundleName.of(word) else fail Refusal.bad }

fn parse_size(word: Str) -> Size fails Refusal {
  number = word.parse_digits(10) else fail Refusal.bad
  Size.of(number) else fail Refusal.bad
}

fn parse_moment(word: Str) -> Moment fails Refusal { time.parse(word) else fail Refusal.bad }

fn parse_month(word: Str) -> Month fails Refusal {
  month = time.YearMonth.parse(word) else fail Refusal.bad
  month.first_day()
}

expect parse("BILL 2027-02") == :bill(time.Date { year: 2027, month: 2, day: 1 })
expect parse("BILL 2027-13") fails :bad
expect parse("CLOSE {each("../data", ".hidden", "a/b", "é")}") fails :bad
expect parse("ORDER shoes tomorrow") fails :bad

expect parse(
  "GET shoes {each("-1", "1e3", "9223372036854775807", "99999999999999999999")}"
) fails :bad

expect parse("SPEED 1000") == :set_speed(1_000)
expect parse("SPEED 100000000000") == :set_speed(100_000_000_000)
expect parse("SPEED {each("999", "100000000001", "+1000", "fast", "None", "1000 1000")}") fails :bad

expect parse("") fails :unknown
