// Decides which rates a figure is translated at.
import ./chart { Rule }
import ./exact { Origin }
import ./period { Period }
import ./rates { Basis }
import ./sheet { BadRow }

// A figure comes into the period at the rate `enters_at`, and closes at the rate `closes_at`.
pub data Valuation { origin: Origin, enters_at: Basis, closes_at: Basis }

spec fn last_day(basis: Basis) -> Int {
  match basis {
    :closing(day) | :historical(day) => day.day_number()
    :average(span) => span.last.day_number()
  }
}

// Whether a figure that's dated like this belongs in the period, and says enough to find its rate.
spec fn is_well_dated(rule: Rule, origin: Origin, when: Period?, reported: Period) -> Bool {
  span = when else return rule == :closing or (rule == :average and origin == :movement)
  is_before = span.last.day_number() < reported.first.day_number()
  is_within = reported.first.day_number() <= span.first.day_number()
    and span.last.day_number() <= reported.last.day_number()
  match (rule, origin) {
    (:historical, :opening) => span.first == span.last and is_before
    (:historical, :movement) => span.first == span.last and (is_before or is_within)
    (_, :opening) => is_before
    (_, :movement) => is_within
  }
}

// `when` is what the figure's row says about when it arose.
pub fn choose(rule: Rule, origin: Origin, when: Period?, reported: Period) -> Valuation {
  claim succeeds == is_well_dated(rule, origin, when, reported)
  claim if succeeds {
    result.origin == origin and match rule {
      :closing => result.closes_at == :closing(reported.last)
        and result.enters_at
          == if origin == :opening { :closing(reported.eve()) } else { :average(reported) }
      :average => result.enters_at is :average(span)
        and if origin == :opening { when == some(span) } else { span == reported }
      :historical => result.enters_at is :historical(day)
        and when is some(span)
        and span.first == day
        and span.last == day
    }
  }

  // Only a line at the closing rate is ever translated again.
  claim if succeeds and rule != :closing { result.closes_at == result.enters_at }

  // No rate comes from after the period, and no opening value depends on a rate from inside it.
  claim if succeeds {
    max(last_day(result.enters_at), last_day(result.closes_at)) <= reported.last.day_number()
  }

  claim if succeeds and origin == :opening {
    last_day(result.enters_at) < reported.first.day_number()
  }

  if when is some(dated) { check_timing(rule, origin, dated, reported) }
  enters_at: Basis = match (rule, origin) {
    (:closing, :opening) => :closing(reported.eve())
    (:closing | :average, :movement) => :average(reported)
    (:average, :opening) => :average(when else fail BadRow {
      message: "an opening figure on an average line needs the period that it arose in",
    })
    (:historical, _) => :historical(when?.only_day()
      else fail BadRow { message: "a figure on a historical line needs the day of its rate" })
  }

  Valuation {
    origin,
    enters_at,
    closes_at: if rule == :closing { :closing(reported.last) } else { enters_at },
  }
}

fn check_timing(rule: Rule, origin: Origin, when: Period, reported: Period) {
  match origin {
    :opening => if when.last >= reported.first {
      fail BadRow { message: "an opening figure dated {when} isn't from before {reported}" }
    }
    :movement => {
      // Depreciation or a disposal on a historical line keeps the date of the original cost.
      is_too_early = when.first < reported.first and rule != :historical
      if is_too_early or when.last > reported.last {
        fail BadRow { message: "a movement dated {when} isn't within {reported}" }
      }
    }
  }
}

// A figure on the retained line names its rate in `when`, and keeps it for good.
pub fn retained(origin: Origin, when: Str, reported: Period) -> Valuation {
  // It's never translated again, and no rate comes from after the period.
  claim if succeeds {
    result.closes_at == result.enters_at and result.enters_at is not :closing(_)
  }

  claim if succeeds { last_day(result.enters_at) <= reported.last.day_number() }

  rate = read_rate(when) else fail BadRow {
    message: "a figure on the retained line needs its rate, "
      + "such as average 2025 or historical 2026-11-16",
  }

  keep(rate, origin, reported)
}

// Reads an average or a historical rate's name, as the workings write it.
fn read_rate(text: Str) -> Basis? {
  (kind, dated) = text.cut(' ')
  span = try Period.read(try dated)
  match kind {
    "average" => :average(span)
    "historical" => :historical(try span.only_day())
    else => none
  }
}

fn keep(rate: Basis, origin: Origin, reported: Period) -> Valuation {
  claim succeeds == match origin {
    :opening => last_day(rate) < reported.first.day_number()
    :movement => last_day(rate) <= reported.last.day_number()
  }

  claim if succeeds {
    result == Valuation { origin, enters_at: rate, closes_at: rate }
  }

  ends = rate.days().1
  match origin {
    :opening => if ends >= reported.first {
      fail BadRow { message: "an opening figure at {rate} isn't from before {reported}" }
    }
    :movement => if ends > reported.last {
      fail BadRow { message: "a movement at {rate} ends after {reported}" }
    }
  }

  Valuation { origin, enters_at: rate, closes_at: rate }
}
