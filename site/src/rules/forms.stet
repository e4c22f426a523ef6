// Reads what the analyst types into a decision's form, and says why one is refused.
import time { YearMonth }
import ./corrections { Amount, most_millimeters }
import ./network { Network }

pub table Refusal   | message: Str {
  not_a_month       | "Enter a month such as 1994-06."
  not_an_amount     | "Enter a whole number of millimeters, other than 0."
  too_large         | "A correction can't be more than ten kilometers."
  no_reading_before | "The station needs a reading before that month."
  no_reading_after  | "The station needs a reading in or after that month."
  backward          | "The last month can't be before the first."
  outside_dates     | "The months have to lie within the network's dates."
  no_reading_within | "The station has no reading in those months."
  no_reason         | "Give a reason."
  moved_blame       | "Give a reason, since another month makes this a correction by hand."
  gone              | "Another tab has changed this, and it's no longer listed."
}

// The month may be outside the network's dates.
pub fn read_month(network: Network, typed: Str) -> Int {
  network.start.months_until(YearMonth.parse(typed.trim()) else fail Refusal.not_a_month)
}

// The page writes a minus as "−", so one that's copied from it is read too.
pub fn read_amount(typed: Str) -> Amount {
  number = typed.trim().replace("−", "-").to_int() else fail Refusal.not_an_amount
  if not (-most_millimeters <= number <= most_millimeters) { fail Refusal.too_large }
  Amount.of(number) else fail Refusal.not_an_amount
}

pub fn check_reason(reason: Str) {
  claim fails == reason.is_blank()

  if reason.is_blank() { fail Refusal.no_reason }
}

// The rule: a correction starts between two of its station's readings.
pub spec fn divides_readings(levels: [Int?], month: Int) -> Bool {
  (any before in 0..levels.size { before < month and levels[before] is not none })
    and (any after in 0..levels.size { after >= month and levels[after] is not none })
}

pub fn check_start(levels: [Int?], month: Int) {
  claim succeeds == divides_readings(levels, month)

  first = levels.find_where(level => level is not none) else fail Refusal.no_reading_before
  last = levels.find_last_where(level => level is not none) else fail Refusal.no_reading_after
  if month <= first { fail Refusal.no_reading_before }
  if month > last { fail Refusal.no_reading_after }
}

// The rule: a span lies within the record, and holds one of its readings.
pub spec fn holds_reading(levels: [Int?], first: Int, last: Int) -> Bool {
  0 <= first <= last < levels.size and any month in first..=last { levels[month] is not none }
}

pub fn check_span(levels: [Int?], first: Int, last: Int) {
  claim succeeds == holds_reading(levels, first, last)

  if last < first { fail Refusal.backward }
  if first < 0 or last >= levels.size { fail Refusal.outside_dates }
  if levels[first..last + 1].all(level => level is none) { fail Refusal.no_reading_within }
}

expect [read_amount("−200"), read_amount(" +27 "), read_amount("-1")] == [-200, 27, -1]
expect read_amount("1,5") fails Refusal.not_an_amount
expect read_amount("10000001") fails Refusal.too_large
expect check_start([none, 5, none, 7, none], 1) fails Refusal.no_reading_before
expect check_start([none, 5, none, 7, none], 4) fails Refusal.no_reading_after
