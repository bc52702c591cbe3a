// A line's value in the reporting currency before any rounding. The exchange movement is worked out
// here, from exact numbers, which is what keeps it apart from rounding.
part proofs/exact

import big { Integer }
import ./amount
import ./bridge { Bridge, Column }
import ./ratio { Ratio }

// Whether a figure was there when the period began, or arose during it.
pub type Origin = opening | movement

// Each amount, divided by `scale`, counts the smallest unit of the reporting currency.
pub type Exact {
  pub readonly opening: Integer,
  pub readonly activity: Integer,
  pub readonly exchange: Integer,
  pub readonly scale: Integer,
}
  claim @scale.value() > 0

pub spec fn Exact.closing(self) -> Int { @opening.value() + @activity.value() + @exchange.value() }

// Claims can't add up fractions, so they cut the smallest unit into as many equal grains as it
// takes to make every amount a whole number of them.
pub spec data Grain { per_unit: Int } where per_unit > 0

pub spec fn Exact.scaled(self, column: Column) -> Int {
  match column {
    :opening => @opening.value()
    :activity => @activity.value()
    :exchange => @exchange.value()
    :rounding => 0
    :closing => @closing()
  }
}

// Whether the amount in this column is exactly `count` grains.
pub spec fn Exact.is_grains(self, column: Column, count: Int, grain: Grain) -> Bool {
  opaque

  claim if result { @grains(column, grain) == count }

  @scaled(column) * grain.per_unit == count * @scale.value()
}

pub spec fn Exact.grains(self, column: Column, grain: Grain) -> Int {
  opaque
  @scaled(column) * grain.per_unit / @scale.value()
}

pub spec fn Exact.is_whole(self, column: Column, grain: Grain) -> Bool {
  @is_grains(column, @grains(column, grain), grain)
}

pub spec fn is_total(sum: Exact, parts: [Exact], column: Column, grain: Grain) -> Bool {
  if parts.all(part => part.is_whole(column, grain)) {
    sum.is_grains(column, parts.sum(part => part.grains(column, grain)), grain)
  }
}

// Whether `units` is the nearest whole number to `count` grains, with a half going away from zero.
pub spec fn Grain.rounds_to(self, count: Int, units: Int) -> Bool {
  opaque
  big.is_rounded_quotient(units, count, @per_unit, :half_up)
}

// Whether one unit at this rate is exactly `count` grains.
pub spec fn Grain.is_rate(self, rate: Ratio, count: Int) -> Bool {
  opaque
  rate.numerator.value() * @per_unit == count * rate.denominator.value()
}

// What a figure adds to a column, if it's worth `entered` as it comes in and `carried` at the
// close.
pub spec fn share(column: Column, origin: Origin, entered: Int, carried: Int) -> Int {
  match column {
    :opening => if origin == :opening { entered } else { 0 }
    :activity => if origin == :movement { entered } else { 0 }
    :exchange => carried - entered
    :rounding => 0
    :closing => carried
  }
}

// Whether `scaled / scale` is exactly `units` at this rate.
spec fn is_product(scaled: Int, scale: Int, units: Int, rate: Ratio) -> Bool {
  scaled * rate.denominator.value() == units * rate.numerator.value() * scale
}

pub spec fn Exact.is_figure(
  self,
  origin: Origin,
  units: Int,
  entry: Ratio,
  carried: Ratio,
) -> Bool {
  opaque
  is_product(@closing(), @scale.value(), units, carried) and match origin {
    :opening =>
      @activity.value() == 0 and is_product(@opening.value(), @scale.value(), units, entry)
    :movement =>
      @opening.value() == 0 and is_product(@activity.value(), @scale.value(), units, entry)
  }
}

// Translates one figure, which comes in at the rate `entry` and closes at the rate `carried`.
pub fn Exact.of_figure(origin: Origin, units: Integer, entry: Ratio, carried: Ratio) -> Exact {
  claim result.is_figure(origin, units.value(), entry, carried)

  // If the rate didn't move, there's no exchange movement.
  claim if entry.is_same_as(carried) { result.exchange.value() == 0 }

  scale = entry.denominator.mul(carried.denominator)
  entered = units.mul(entry.numerator.mul(carried.denominator))
  exchange = units.mul(carried.numerator.mul(entry.denominator)).sub(entered)
  match origin {
    :opening => Exact { opening: entered, activity: amount.zero(), exchange, scale }
    :movement => Exact { opening: amount.zero(), activity: entered, exchange, scale }
  }
}

fn Exact.plus(self, other: Exact) -> Exact {
  claim result.scale.value() == @scale.value() * other.scale.value()
  claim every column: Column {
    result.scaled(column)
      == @scaled(column) * other.scale.value() + other.scaled(column) * @scale.value()
  }

  Exact {
    opening: @opening.mul(other.scale).add(other.opening.mul(@scale)),
    activity: @activity.mul(other.scale).add(other.activity.mul(@scale)),
    exchange: @exchange.mul(other.scale).add(other.exchange.mul(@scale)),
    scale: @scale.mul(other.scale),
  }
}

// The scale grows with each part, so this adds by halves, to avoid taking quadratic time.
pub fn total(parts: [Exact]) -> Exact {
  claim if parts.all(part => part.exchange.value() == 0) { result.exchange.value() == 0 }

  // Each column is exactly the sum of the parts.
  claim every column: Column {
    every grain: Grain { is_total(result, parts, column, grain) }
  }

  if parts.is_empty() {
    zero = amount.zero()
    return Exact { opening: zero, activity: zero, exchange: zero, scale: Integer.from_int(1) }
  }

  if parts.size == 1 { return parts[0] }
  middle = parts.size / 2
  first = total(parts[..middle])
  second = total(parts[middle..])
  sum = first.plus(second)
  prove every column: Column {
    every grain: Grain { is_total(sum, parts, column, grain) }
  } by {
    halves_add_up(parts, middle, first, second, sum, column, grain)
  }

  sum
}

// The same opening and closing values, with the whole change put down to exchange rates.
pub fn Exact.as_exchange_only(self) -> Exact {
  claim result.opening == @opening and result.closing() == @closing() and result.scale == @scale
  claim result.activity.value() == 0

  Exact { ..self, activity: amount.zero(), exchange: @activity.add(@exchange) }
}

// Whether no whole number is nearer to `scaled / scale` than `units` is.
spec fn is_nearest(units: Integer, scaled: Int, scale: Integer) -> Bool {
  -scale.value() <= 2 * (units.value() * scale.value() - scaled) <= scale.value()
}

// Rounds the opening value, activity, exchange movement and closing value, each by itself.
pub fn Exact.rounded(self) -> Bridge {
  claim is_nearest(result.opening, @opening.value(), @scale)
  claim is_nearest(result.activity, @activity.value(), @scale)
  claim is_nearest(result.exchange, @exchange.value(), @scale)
  claim is_nearest(result.closing, @closing(), @scale)

  claim every column: Column {
    column == :rounding
      or big.is_rounded_quotient(result.at(column), @scaled(column), @scale.value(), :half_up)
  }

  // Rounding never shows up as an exchange movement, and is too small for one to hide in.
  claim if @exchange.value() == 0 { result.exchange.value() == 0 }
  claim -1 <= result.rounding.value() <= 1

  closing = @opening.add(@activity).add(@exchange)
  bridge = Bridge(@round(@opening), @round(@activity), @round(@exchange), @round(closing))

  // This step keeps the proof of the limit on rounding quick.
  proof rounding_is_small(
    [bridge.at(:opening), bridge.at(:activity), bridge.at(:exchange), bridge.at(:closing)],
    [@opening.value(), @activity.value(), @exchange.value(), closing.value()],
    @scale.value(),
  )

  bridge
}

// Halves go away from zero, so that a debit and an equal credit still cancel.
fn Exact.round(self, scaled: Integer) -> Integer {
  scaled.div_rounded(@scale, :half_up) else panic("a scale is above zero")
}
