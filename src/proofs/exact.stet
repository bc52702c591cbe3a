// The algebra behind exact.stet's claims about grains.
part of exact

proof fn fractions_add(
  a: Int,
  a_denominator: Int,
  a_count: Int,
  b: Int,
  b_denominator: Int,
  b_count: Int,
  per_unit: Int,
) {
  require a * per_unit == a_count * a_denominator, b * per_unit == b_count * b_denominator
  claim (a * b_denominator + b * a_denominator) * per_unit
    == (a_count + b_count) * (a_denominator * b_denominator)
}

proof fn halves_add_up(
  parts: [Exact],
  middle: Int,
  first: Exact,
  second: Exact,
  sum: Exact,
  column: Column,
  grain: Grain,
) {
  require 0 <= middle <= parts.size
  require is_total(first, parts[..middle], column, grain),
    is_total(second, parts[middle..], column, grain)
  require sum.denominator.value() == first.denominator.value() * second.denominator.value()
  require sum.numerator(column)
    == first.numerator(column) * second.denominator.value()
      + second.numerator(column) * first.denominator.value()
  claim is_total(sum, parts, column, grain)

  if parts.all(part => part.is_whole(column, grain)) {
    prove parts[..middle].all(part => part.is_whole(column, grain))
    prove parts[middle..].all(part => part.is_whole(column, grain))
    first_count = parts[..middle].sum(part => part.grains(column, grain))
    second_count = parts[middle..].sum(part => part.grains(column, grain))
    prove parts.sum(part => part.grains(column, grain)) == first_count + second_count
    fractions_add(
      first.numerator(column),
      first.denominator.value(),
      first_count,
      second.numerator(column),
      second.denominator.value(),
      second_count,
      grain.per_unit,
    )
  }
}

pub proof fn figure_in_grains(
  part: Exact,
  origin: Origin,
  units: Int,
  enters_at: Ratio,
  closes_at: Ratio,
  entering_count: Int,
  closing_count: Int,
  grain: Grain,
) {
  require part.is_figure(origin, units, enters_at, closes_at)
  require grain.is_rate(enters_at, entering_count), grain.is_rate(closes_at, closing_count)
  claim every column: Column {
    part.is_grains(
      column,
      share(column, origin, units * entering_count, units * closing_count),
      grain,
    )
  }
}

// A fraction rounds the same way, whatever its denominator.
proof fn rounds_alike(units: Int, numerator: Int, denominator: Int, count: Int, per_unit: Int) {
  require denominator > 0, per_unit > 0, numerator * per_unit == count * denominator
  require big.is_rounded_quotient(units, numerator, denominator, :half_up)
  claim big.is_rounded_quotient(units, count, per_unit, :half_up)
}

pub proof fn rounding_in_grains(
  value: Exact,
  column: Column,
  count: Int,
  units: Int,
  grain: Grain,
) {
  require value.is_grains(column, count, grain)
  require big.is_rounded_quotient(
    units,
    value.numerator(column),
    value.denominator.value(),
    :half_up,
  )
  claim grain.rounds_to(count, units)

  rounds_alike(units, value.numerator(column), value.denominator.value(), count, grain.per_unit)
}

// To be out by two, three halves would have to go one way while their sum went the other.
proof fn rounding_is_small(units: [Int], numerators: [Int], denominator: Int) {
  require units.size == 4, numerators.size == 4, denominator > 0
  require numerators[3] == numerators[0] + numerators[1] + numerators[2]
  require big.is_rounded_quotient(units[0], numerators[0], denominator, :half_up)
  require big.is_rounded_quotient(units[1], numerators[1], denominator, :half_up)
  require big.is_rounded_quotient(units[2], numerators[2], denominator, :half_up)
  require big.is_rounded_quotient(units[3], numerators[3], denominator, :half_up)

  spec left = units[3] - units[0] - units[1] - units[2]
  claim -1 <= left <= 1

  // The four errors add up to less than two units.
  prove -2 * denominator < left * denominator < 2 * denominator
}
