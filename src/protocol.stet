// Reads a request from a line. README.md describes the protocol.
import time
import ./calendar { Month }
import ./refusal { Refusal }

// A month of none is the current one.
pub type Request = | bill(month: Month?)

pub fn parse(line: [u8]) -> Request fails Refusal {
  text = line.utf8() else fail Refusal.unknown
  match text.words().list() {
    ["BILL"] => :bill(none)
    ["BILL", month] => :bill(parse_month(month))
    ["BILL", ..] => fail Refusal.bad
    else => fail Refusal.unknown
  }
}

fn parse_month(word: Str) -> Month fails Refusal {
  month = time.YearMonth.parse(word) else fail Refusal.bad
  month.first_day()
}

expect parse("BILL 2027-02") == :bill(time.Date { year: 2027, month: 2, day: 1 })
expect parse("BILL 2027-13") fails :bad
expect parse("") fails :unknown
