// Decides which rates a figure is translated at.
import ./chart { Rule }
import ./exact { Origin }
import ./period { Period }
import ./rates { Basis }
import ./sheet { BadRow }
import ./when { When }

// A figure comes into the period at the rate `enters_at`, and closes at the rate `closes_at`.
pub data Valuation { origin: Origin, enters_at: Basis, closes_at: Basis }

spec fn last_day(basis: Basis) -> Int {
  match basis {
    :closing(day) | :historical(day) => day.day_number()
    :average(span) => span.last.day_number()
  }
}

// Whether a figure that's dated like this belongs in the period, and says enough to find its rate.
spec fn is_well_dated(rule: Rule, origin: Origin, when: When, reported: Period) -> Bool {
  if when is :named(rate) {
    return match origin {
      :opening => last_day(rate) < reported.first.day_number()
      :movement => last_day(rate) <= reported.last.day_number()
    }
  }

  :dated(span) = when else return rule == :closing or (rule == :average and origin == :movement)
  is_before = span.last.day_number() < reported.first.day_number()
  is_within = reported.first.day_number() <= span.first.day_number()
    and span.last.day_number() <= reported.last.day_number()
  match (rule, origin) {
    (:historical, :opening) => span.first == span.last and is_before
    (:historical, :movement) => span.first == span.last and (is_before or is_within)
    (_, :opening) => is_before
    (_, :movement) => is_within
  }
}

pub fn choose(rule: Rule, origin: Origin, when: When, reported: Period) -> Valuation {
  proved require when.suits(rule)
  claim succeeds == is_well_dated(rule, origin, when, reported)
  claim if succeeds {
    result.origin == origin and match rule {
      :closing => result.closes_at == :closing(reported.last)
        and result.enters_at
          == if origin == :opening { :closing(reported.eve()) } else { :average(reported) }
      :average => result.enters_at is :average(span)
        and if origin == :opening { when == :dated(span) } else { span == reported }
      :historical => result.enters_at is :historical(day)
        and when is :dated(span)
        and span.first == day
        and span.last == day
      :retained => when == :named(result.enters_at) and result.enters_at is not :closing(_)
    }
  }

  // Only a line at the closing rate is ever translated again.
  claim if succeeds and rule != :closing { result.closes_at == result.enters_at }

  // No rate comes from after the period, and no opening value depends on a rate from inside it.
  claim if succeeds {
    max(last_day(result.enters_at), last_day(result.closes_at)) <= reported.last.day_number()
  }

  claim if succeeds and origin == :opening {
    last_day(result.enters_at) < reported.first.day_number()
  }

  check_timing(rule, origin, when, reported)
  enters_at = entering_rate(rule, origin, when, reported)
  closes_at: Basis = if rule == :closing { :closing(reported.last) } else { enters_at }
  Valuation { origin, enters_at, closes_at }
}

fn check_timing(rule: Rule, origin: Origin, when: When, reported: Period) {
  (first, last) = when.days() else return
  match origin {
    :opening => if last >= reported.first {
      fail BadRow { message: "an opening figure {when.description()} isn't from before {reported}" }
    }
    :movement => {
      // Depreciation or a disposal on a historical line keeps the date of the original cost, and
      // the retained line takes the profit of earlier periods.
      is_too_early = first < reported.first and rule is :closing | :average
      if is_too_early or last > reported.last {
        fault = if rule == :retained { "ends after" } else { "isn't within" }
        fail BadRow { message: "a movement {when.description()} {fault} {reported}" }
      }
    }
  }
}

fn entering_rate(rule: Rule, origin: Origin, when: When, reported: Period) -> Basis {
  match (rule, origin, when) {
    (_, _, :named(rate)) => rate
    (:closing, :opening, _) => :closing(reported.eve())
    (:closing | :average, :movement, _) => :average(reported)
    (:average, :opening, :dated(span)) => :average(span)
    (:average, :opening, :blank) => fail BadRow {
      message: "an opening figure on an average line needs the period that it arose in",
    }
    (:historical, _, :dated(span)) if span.only_day() is some(day) => :historical(day)
    else => fail BadRow { message: "a figure on a historical line needs the day of its rate" }
  }
}
