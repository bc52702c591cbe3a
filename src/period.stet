// A run of whole days, such as a quarter. Two periods are the same only if they have the same days.
import time { Date }
import ./sheet { BadRow }

pub data Period { first: Date, last: Date } where first.year >= 1 and first <= last

const examples = "2026, 2026-Q4, 2026-12, 2026-12-31 or 2026-04-01..2027-03-31"

fn between(first: Date, last: Date) -> Period? {
  if first.year >= 1 and first <= last { Period { first, last } } else { none }
}

fn months(year: Int, first_month: Int, count: Int) -> Period? {
  first = try Date.of(year, first_month, 1)
  last_month = try first.plus_months(count - 1)
  between(first, last_month.with_day(31))
}

fn number(text: Str, digits: Int) -> Int? {
  if text.size != digits { return none }
  Int.of(try text.parse_digits(10))
}

pub Period is FromText {
  misfit = "must be a period such as {examples}"

  // Reads any of the forms in `examples`.
  fn read(text: Str) -> Period? {
    if text.cut_text("..") is (first, some(last)) {
      return between(try Date.parse(first), try Date.parse(last))
    }

    if Date.parse(text) is some(day) { return between(day, day) }

    (year_digits, rest) = text.cut('-')
    year = try number(year_digits, 4)
    part = rest else return months(year, 1, 12)
    if part.strip_prefix("Q") is some(quarter) {
      return months(year, 3 * (try number(quarter, 1)) - 2, 3)
    }

    months(year, try number(part, 2), 1)
  }
}

pub fn read_cell(text: Str) -> Period {
  Period.read(text) else fail BadRow { message: "\"{text}\" isn't a period such as {examples}" }
}

// The day whose closing rate this period opens at.
pub fn Period.eve(self) -> Date {
  claim result.day_number() == @first.day_number() - 1

  @first.plus_days(-1) else panic("the calendar has a year 0")
}

// Returns none if the period is longer than a day.
pub fn Period.only_day(self) -> Date? {
  claim match result {
    some(day) => day == @first and day == @last
    none => @first.day_number() < @last.day_number()
  }

  if @first == @last { @first } else { none }
}

Period is Shown {
  // The shortest form that reads back as this period.
  fn text(self) -> Text {
    year = @first.year.zero_pad(4)
    quarter = (@first.month + 2) / 3
    for short in [year, "{year}-Q{quarter}", "{year}-{@first.month.zero_pad(2)}", "{@first}"] {
      if Period.read(short) == self { return short }
    }

    "{@first}..{@last}"
  }
}
