// How a line gets from its opening value to its closing value, as the report shows it.
import big { Integer }
import ./amount

// Every amount counts the smallest unit of the reporting currency.
pub type Bridge {
  pub readonly opening: Integer,
  pub readonly activity: Integer,
  pub readonly exchange: Integer,
  pub readonly rounding: Integer,
  pub readonly closing: Integer,
}
  // Every change is explained. Each row of a report is a Bridge.
  claim @opening.value() + @activity.value() + @exchange.value() + @rounding.value()
    == @closing.value()

pub type Column = opening | activity | exchange | rounding | closing

pub spec fn Bridge.at(self, column: Column) -> Int {
  match column {
    :opening => @opening.value()
    :activity => @activity.value()
    :exchange => @exchange.value()
    :rounding => @rounding.value()
    :closing => @closing.value()
  }
}

// Whatever activity and exchange movement don't explain is put down to rounding, so it's up to the
// caller to show that it really is.
pub fn Bridge.new(
  take opening: Integer,
  take activity: Integer,
  take exchange: Integer,
  take closing: Integer,
) -> Bridge {
  rounding = closing.sub(opening).sub(activity).sub(exchange)
  Bridge { opening, activity, exchange, rounding, closing }
}

pub fn Bridge.zero() -> Bridge {
  Bridge(amount.zero(), amount.zero(), amount.zero(), amount.zero())
}

pub fn Bridge.plus(self, other: Bridge) -> Bridge {
  claim every column: Column { result.at(column) == @at(column) + other.at(column) }

  Bridge {
    opening: @opening.add(other.opening),
    activity: @activity.add(other.activity),
    exchange: @exchange.add(other.exchange),
    rounding: @rounding.add(other.rounding),
    closing: @closing.add(other.closing),
  }
}

pub fn total(parts: [Bridge]) -> Bridge {
  // Each column adds up by itself, so nothing moves from one column to another in a total.
  claim result.opening.value() == parts.sum(part => part.opening.value())
  claim result.activity.value() == parts.sum(part => part.activity.value())
  claim result.exchange.value() == parts.sum(part => part.exchange.value())
  claim result.rounding.value() == parts.sum(part => part.rounding.value())
  claim result.closing.value() == parts.sum(part => part.closing.value())

  var sum = Bridge.zero()
  for part in parts { sum = sum.plus(part) }
  sum
}

// The amounts in the order of the report's columns.
pub fn Bridge.columns(self) -> List<Integer> {
  [@opening, @activity, @exchange, @rounding, @closing]
}
