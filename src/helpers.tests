import big { Integer }
import ./bridge { Bridge }
import ./period { Period }
import ./ratio { Ratio }
import ./sheet { Refusal }

pub fn int(n: Int) -> Integer { Integer.from_int(n) }

pub fn bridge_of(opening: Int, activity: Int, exchange: Int, closing: Int) -> Bridge {
  Bridge(int(opening), int(activity), int(exchange), int(closing))
}

// Writes the opening value, activity, exchange movement, rounding and closing value, in units.
pub fn shown(value: Bridge) -> Text { value.columns().map(units => "{units}").join(" ") }

pub fn ratio_of(written: Str) -> Ratio { Ratio.read(written) else panic("that's a rate") }

pub fn fraction(value: Ratio) -> Text { "{value.numerator}/{value.denominator}" }

pub fn period_of(written: Str) -> Period { Period.read(written) else panic("that's a period") }

// Returns an empty list if nothing was refused.
pub fn problems_of(action: fn() fails Refusal) -> List<Text> {
  action() catch refusal { return refusal.problems }
  []
}
