// The days that searches are dated by, and ranges of them.
import error
import time { Date, DayNumber }

// A date in UTC.
pub type Day = Date where 2000 <= it.year <= 2099

// Returns none unless it's an RFC 3339 timestamp that falls on a Day.
pub fn of_timestamp(text: Str) -> Day? {
  moment = try time.parse(text)

  // The parser also takes a space for the T, and offsets such as +01 and +0100.
  has_zone = text[text.size - 1] is 'Z' | 'z' or text[text.size - 3] == ':'
  if text[10] == ' ' or not has_zone { return none }

  // It reads a leap second as the next second, which is on the next day.
  is_leap_second = text[17] == '6'
  Day.of(time.date(if is_leap_second { moment - 1s } else { moment }))
}

// Whether `day` is known, and is no later than `other`, wherever `other` is known.
pub fn is_as_early(day: Day?, other: Day?) -> Bool {
  latest = other else return true
  day is some(known) and known <= latest
}

// The days that a report is about, including both ends. With neither end, it's about all searches.
pub data Range { since: Date? = none, until: Date? = none }

pub fn Range.between(since: Date?, until: Date?) -> Range {
  if since is some(first) and until is some(last) and first > last {
    fail error.with_field(error.bad_request("is after until"), "since")
  }

  Range { since, until }
}

pub spec fn Range.has(self, day: Day?) -> Bool {
  known = day else return @since is none and @until is none
  (@since else known) <= known <= (@until else known)
}

pub fn Range.is_everything(self) -> Bool { @since is none and @until is none }

const first_day = Date { year: 2000, month: 1, day: 1 }
const last_day = Date { year: 2099, month: 12, day: 31 }

// Returns the numbers of its first and last days.
pub fn Range.numbers(self) -> (DayNumber, DayNumber) {
  claim every day: Day {
    (first, last) = result
    @has(day) == (first <= day.day_number() <= last)
  }

  ((@since else first_day).day_number(), (@until else last_day).day_number())
}
