import big { Integer }
import ./bridge { Bridge }

pub fn int(n: Int) -> Integer { Integer.from_int(n) }

pub fn bridge_of(opening: Int, activity: Int, exchange: Int, closing: Int) -> Bridge {
  Bridge(int(opening), int(activity), int(exchange), int(closing))
}

// Writes the opening value, activity, exchange movement, rounding and closing value, in units.
pub fn shown(value: Bridge) -> Text { value.columns().map(units => "{units}").join(" ") }
