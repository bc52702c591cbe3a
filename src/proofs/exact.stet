// The algebra behind exact.stet's claims about grains.
part of exact

proof fn fractions_add(
  a: Int,
  a_scale: Int,
  a_count: Int,
  b: Int,
  b_scale: Int,
  b_count: Int,
  per_unit: Int,
) {
  require a * per_unit == a_count * a_scale, b * per_unit == b_count * b_scale
  claim (a * b_scale + b * a_scale) * per_unit == (a_count + b_count) * (a_scale * b_scale)
}

proof fn halves_add_up(
  parts: [Exact],
  middle: Int,
  first: Exact,
  second: Exact,
  sum: Exact,
  column: Column,
  grain: Grain,
) {
  require 0 <= middle <= parts.size
  require is_total(first, parts[..middle], column, grain),
    is_total(second, parts[middle..], column, grain)
  require sum.scale.value() == first.scale.value() * second.scale.value()
  require sum.scaled(column)
    == first.scaled(column) * second.scale.value() + second.scaled(column) * first.scale.value()
  claim is_total(sum, parts, column, grain)

  if parts.all(part => part.is_whole(column, grain)) {
    prove parts[..middle].all(part => part.is_whole(column, grain))
    prove parts[middle..].all(part => part.is_whole(column, grain))
    first_count = parts[..middle].sum(part => part.grains(column, grain))
    second_count = parts[middle..].sum(part => part.grains(column, grain))
    prove parts.sum(part => part.grains(column, grain)) == first_count + second_count
    fractions_add(
      first.scaled(column),
      first.scale.value(),
      first_count,
      second.scaled(column),
      second.scale.value(),
      second_count,
      grain.per_unit,
    )
  }
}

pub proof fn figure_in_grains(
  part: Exact,
  origin: Origin,
  units: Int,
  entry: Ratio,
  carried: Ratio,
  entry_count: Int,
  carried_count: Int,
  grain: Grain,
) {
  require part.is_figure(origin, units, entry, carried)
  require grain.is_rate(entry, entry_count), grain.is_rate(carried, carried_count)
  claim every column: Column {
    part.is_grains(column, share(column, origin, units * entry_count, units * carried_count), grain)
  }
}

// A fraction rounds the same way, whatever its denominator.
proof fn rounds_alike(units: Int, scaled: Int, scale: Int, count: Int, per_unit: Int) {
  require scale > 0, per_unit > 0, scaled * per_unit == count * scale
  require big.is_rounded_quotient(units, scaled, scale, :half_up)
  claim big.is_rounded_quotient(units, count, per_unit, :half_up)
}

pub proof fn rounding_in_grains(
  value: Exact,
  column: Column,
  count: Int,
  units: Int,
  grain: Grain,
) {
  require value.is_grains(column, count, grain)
  require big.is_rounded_quotient(units, value.scaled(column), value.scale.value(), :half_up)
  claim grain.rounds_to(count, units)

  rounds_alike(units, value.scaled(column), value.scale.value(), count, grain.per_unit)
}

// To be out by two, three halves would have to go one way while their sum went the other.
proof fn rounding_is_small(units: [Int], scaled: [Int], scale: Int) {
  require units.size == 4, scaled.size == 4, scale > 0
  require scaled[3] == scaled[0] + scaled[1] + scaled[2]
  require big.is_rounded_quotient(units[0], scaled[0], scale, :half_up)
  require big.is_rounded_quotient(units[1], scaled[1], scale, :half_up)
  require big.is_rounded_quotient(units[2], scaled[2], scale, :half_up)
  require big.is_rounded_quotient(units[3], scaled[3], scale, :half_up)

  spec left = units[3] - units[0] - units[1] - units[2]
  claim -1 <= left <= 1

  // The four errors add up to less than two units.
  prove -2 * scale < left * scale < 2 * scale
}
