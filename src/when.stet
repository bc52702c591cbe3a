// Reads and writes the `when` cell of opening.csv and movements.csv. What it means for a figure's
// rates is in valuation.stet.
import time { Date }
import ./chart { Role, Rule }
import ./period { Period }
import ./rates { Basis }
import ./sheet { BadRow }

pub type When =
  | blank
  | dated(Period)  // when the figure arose, such as 2026-Q3 or 2019-04-01
  | named(Basis)   // its rate, such as average 2025 or historical 2026-11-16

// A retained figure names an average or a historical rate, and no other figure names a rate.
pub spec fn When.suits(self, rule: Rule) -> Bool {
  if self is :named(rate) {
    rule == :retained and rate is not :closing(_)
  } else {
    rule != :retained
  }
}

pub fn When.read(rule: Rule, text: Str) -> When {
  claim if succeeds { result.suits(rule) }

  match rule {
    :retained => :named(read_rate(text) else fail BadRow {
      message: "a figure on the retained line needs its rate, "
        + "such as average 2025 or historical 2026-11-16",
    })
    _ if text.is_empty() => :blank
    else => :dated(period.read_cell(text))
  }
}

// Reads an average or a historical rate's name, as the workings write it.
fn read_rate(text: Str) -> Basis? {
  (kind, dated) = text.cut(' ')
  span = try Period.read(try dated)
  match kind {
    "average" => :average(span)
    "historical" => :historical(try span.only_day())
    else => none
  }
}

// What an opening figure's cell has to say for it to enter at this rate.
pub fn write(role: Role, rate: Basis) -> Text {
  match (role, rate) {
    (:posted(:retained), _) => "{rate}"
    (_, :closing(_)) => ""
    (_, :average(span)) => "{span}"
    (_, :historical(day)) => "{day}"
  }
}

// The first and last days that the cell speaks of.
pub fn When.days(self) -> (Date, Date)? {
  match self {
    :blank => none
    :dated(span) => (span.first, span.last)
    :named(rate) => rate.days()
  }
}

// How a message tells of it, after the words "a movement" or "an opening figure".
pub fn When.description(self) -> Text {
  match self {
    :blank => "with no date"
    :dated(span) => "dated {span}"
    :named(rate) => "at {rate}"
  }
}
