// A line's value in the reporting currency before any rounding. The exchange movement is worked out
// here, from exact numbers, which is what keeps it apart from rounding.
part proofs/exact

import big { Integer }
import ./amount
import ./bridge { Bridge, Column }
import ./ratio { Ratio }

// Whether a figure was there when the period began, or arose during it.
pub type Origin = opening | movement

// Each amount, divided by `denominator`, counts the smallest unit of the reporting currency.
pub type Exact {
  pub readonly opening: Integer,
  pub readonly activity: Integer,
  pub readonly exchange: Integer,
  pub readonly denominator: Integer,
}
  claim @denominator.value() > 0

pub spec fn Exact.closing(self) -> Int { @opening.value() + @activity.value() + @exchange.value() }

// Claims can't add up fractions, so they cut the smallest unit into as many equal grains as it
// takes to make every amount a whole number of them.
pub spec data Grain { per_unit: Int } where per_unit > 0

pub spec fn Exact.numerator(self, column: Column) -> Int {
  match column {
    :opening => @opening.value()
    :activity => @activity.value()
    :exchange => @exchange.value()
    :rounding => 0
    :closing => @closing()
  }
}

// Whether the amount in this column is exactly `count` grains.
pub spec fn Exact.is_grains(self, column: Column, count: Int, grain: Grain) -> Bool {
  opaque

  claim if result { @grains(column, grain) == count }

  @numerator(column) * grain.per_unit == count * @denominator.value()
}

pub spec fn Exact.grains(self, column: Column, grain: Grain) -> Int {
  opaque
  @numerator(column) * grain.per_unit / @denominator.value()
}

pub spec fn Exact.is_whole(self, column: Column, grain: Grain) -> Bool {
  @is_grains(column, @grains(column, grain), grain)
}

pub spec fn is_total(sum: Exact, parts: [Exact], column: Column, grain: Grain) -> Bool {
  if parts.all(part => part.is_whole(column, grain)) {
    sum.is_grains(column, parts.sum(part => part.grains(column, grain)), grain)
  }
}

// Whether `units` is the nearest whole number to `count` grains, with a half going away from zero.
pub spec fn Grain.rounds_to(self, count: Int, units: Int) -> Bool {
  opaque
  big.is_rounded_quotient(units, count, @per_unit, :half_up)
}

// Whether one unit at this rate is exactly `count` grains.
pub spec fn Grain.is_rate(self, rate: Ratio, count: Int) -> Bool {
  opaque
  rate.numerator.value() * @per_unit == count * rate.denominator.value()
}

// What a figure adds to a column, if it's worth `entered` as it comes in and `closed` at the close.
pub spec fn share(column: Column, origin: Origin, entered: Int, closed: Int) -> Int {
  match column {
    :opening => if origin == :opening { entered } else { 0 }
    :activity => if origin == :movement { entered } else { 0 }
    :exchange => closed - entered
    :rounding => 0
    :closing => closed
  }
}

// Whether `numerator / denominator` is exactly `units` at this rate.
spec fn is_product(numerator: Int, denominator: Int, units: Int, rate: Ratio) -> Bool {
  numerator * rate.denominator.value() == units * rate.numerator.value() * denominator
}

pub spec fn Exact.is_figure(
  self,
  origin: Origin,
  units: Int,
  enters_at: Ratio,
  closes_at: Ratio,
) -> Bool {
  opaque
  is_product(@closing(), @denominator.value(), units, closes_at) and match origin {
    :opening => @activity.value() == 0
      and is_product(@opening.value(), @denominator.value(), units, enters_at)
    :movement => @opening.value() == 0
      and is_product(@activity.value(), @denominator.value(), units, enters_at)
  }
}

// Translates one figure, which comes in at the rate `enters_at` and closes at the rate `closes_at`.
pub fn Exact.of_figure(
  origin: Origin,
  units: Integer,
  enters_at: Ratio,
  closes_at: Ratio,
) -> Exact {
  claim result.is_figure(origin, units.value(), enters_at, closes_at)

  // If the rate didn't move, there's no exchange movement.
  claim if enters_at.is_same_as(closes_at) { result.exchange.value() == 0 }

  denominator = enters_at.denominator.mul(closes_at.denominator)
  entered = units.mul(enters_at.numerator.mul(closes_at.denominator))
  exchange = units.mul(closes_at.numerator.mul(enters_at.denominator)).sub(entered)
  match origin {
    :opening => Exact { opening: entered, activity: amount.zero(), exchange, denominator }
    :movement => Exact { opening: amount.zero(), activity: entered, exchange, denominator }
  }
}

fn Exact.plus(self, other: Exact) -> Exact {
  claim result.denominator.value() == @denominator.value() * other.denominator.value()
  claim every column: Column {
    result.numerator(column)
      == @numerator(column) * other.denominator.value()
        + other.numerator(column) * @denominator.value()
  }

  Exact {
    opening: @opening.mul(other.denominator).add(other.opening.mul(@denominator)),
    activity: @activity.mul(other.denominator).add(other.activity.mul(@denominator)),
    exchange: @exchange.mul(other.denominator).add(other.exchange.mul(@denominator)),
    denominator: @denominator.mul(other.denominator),
  }
}

// The denominator grows with each part, so this adds by halves, to avoid taking quadratic time.
pub fn total(parts: [Exact]) -> Exact {
  claim if parts.all(part => part.exchange.value() == 0) { result.exchange.value() == 0 }

  // Each column is exactly the sum of the parts.
  claim every column: Column {
    every grain: Grain { is_total(result, parts, column, grain) }
  }

  if parts.is_empty() {
    zero = amount.zero()
    return Exact { opening: zero, activity: zero, exchange: zero, denominator: Integer.from_int(1) }
  }

  if parts.size == 1 { return parts[0] }
  middle = parts.size / 2
  first = total(parts[..middle])
  second = total(parts[middle..])
  sum = first.plus(second)
  prove every column: Column {
    every grain: Grain { is_total(sum, parts, column, grain) }
  } by {
    halves_add_up(parts, middle, first, second, sum, column, grain)
  }

  sum
}

// The same opening and closing values, with the whole change put down to exchange rates.
pub fn Exact.as_exchange_only(self) -> Exact {
  claim result.opening == @opening
    and result.closing() == @closing()
    and result.denominator == @denominator
  claim result.activity.value() == 0

  Exact { ..self, activity: amount.zero(), exchange: @activity.add(@exchange) }
}

// Rounds the opening value, activity, exchange movement and closing value, each by itself.
pub fn Exact.rounded(self) -> Bridge {
  claim every column: Column {
    column == :rounding
      or big.is_rounded_quotient(
        result.at(column),
        @numerator(column),
        @denominator.value(),
        :half_up,
      )
  }

  // Rounding never shows up as an exchange movement, and is too small for one to hide in.
  claim if @exchange.value() == 0 { result.exchange.value() == 0 }
  claim -1 <= result.rounding.value() <= 1

  closing = @opening.add(@activity).add(@exchange)
  bridge = Bridge(@round(@opening), @round(@activity), @round(@exchange), @round(closing))

  // This step keeps the proof of the limit on rounding quick.
  proof rounding_is_small(
    [bridge.at(:opening), bridge.at(:activity), bridge.at(:exchange), bridge.at(:closing)],
    [@opening.value(), @activity.value(), @exchange.value(), closing.value()],
    @denominator.value(),
  )

  bridge
}

// Halves go away from zero, so that a debit and an equal credit still cancel.
fn Exact.round(self, numerator: Integer) -> Integer {
  numerator.div_rounded(@denominator, :half_up) else panic("a denominator is above zero")
}
