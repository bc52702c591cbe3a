// The algebra behind exact.stet's claims about grains.
part of exact

proof fn fractions_add(
  a: Int,
  a_scale: Int,
  a_count: Int,
  b: Int,
  b_scale: Int,
  b_count: Int,
  per_unit: Int,
) {
  require a * per_unit == a_count * a_scale, b * per_unit == b_count * b_scale
  claim (a * b_scale + b * a_scale) * per_unit == (a_count + b_count) * (a_scale * b_scale)

  big.multiply_both_sides(b_scale, a * per_unit, a_count * a_scale)
  big.multiply_both_sides(a_scale, b * per_unit, b_count * b_scale)
}

proof fn halves_add_up(
  parts: [Exact],
  middle: Int,
  first: Exact,
  second: Exact,
  sum: Exact,
  column: Column,
  grain: Grain,
) {
  require 0 <= middle <= parts.size
  require is_total(first, parts[..middle], column, grain),
    is_total(second, parts[middle..], column, grain)
  require sum.scale.value() == first.scale.value() * second.scale.value()
  require sum.scaled(column)
    == first.scaled(column) * second.scale.value() + second.scaled(column) * first.scale.value()
  claim is_total(sum, parts, column, grain)

  if are_whole(parts, column, grain) {
    prove are_whole(parts[..middle], column, grain) and are_whole(parts[middle..], column, grain)
    first_count = parts[..middle].sum(part => part.grains(column, grain))
    second_count = parts[middle..].sum(part => part.grains(column, grain))
    prove parts.sum(part => part.grains(column, grain)) == first_count + second_count
    fractions_add(
      first.scaled(column),
      first.scale.value(),
      first_count,
      second.scaled(column),
      second.scale.value(),
      second_count,
      grain.per_unit,
    )
  }
}
