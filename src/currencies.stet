// The currencies in use, and the route that an amount takes from one to another.
import big { Integer }
import ./amount { Decimals }
import ./sheet { BadRow }

pub const file = "currencies.csv"

// A currency with a `via` is only ever exchanged through that one.
pub data Currency { code: Text, decimals: Decimals, via: Text? }

pub fn Currency.read_amount(self, written: Str) -> Integer {
  amount.read(written, @decimals) else fail BadRow {
    message: "\"{written}\" isn't a plain amount in {@code}, which has {@decimals} decimal places",
  }
}

pub type Currencies { by_code: Map<Text, Currency> }

pub fn read(text: Str) -> Currencies {
  var by_code = Map<Text, Currency>()
  sheet.each_row(file, text, ["currency", "decimals", "via"], row => {
    code = row.required("currency")
    if by_code.has(code) { fail BadRow { message: "{code} is listed twice" } }
    decimals = read_decimals(row.cell("decimals"))
      else fail BadRow { message: "decimals must be 0, 2 or 3" }
    via = row.cell("via")
    by_code[code] = Currency { code, decimals, via: if via.is_empty() { none } else { via } }
  })

  currencies = Currencies { by_code }
  sheet.refuse_if_any(currencies.by_code.filter_map((_, currency) => currencies.problem(currency)))
  currencies
}

fn read_decimals(text: Str) -> Decimals? { Decimals.of(try text.to_int()) }

fn Currencies.problem(self, currency: Currency) -> Text? {
  via = try currency.via
  if not @by_code.has(via) {
    return "{file}: {currency.code} goes via {via}, which isn't listed"
  }

  if @chain(via).has(currency.code) { return "{file}: {currency.code} goes via itself" }
  none
}

pub fn Currencies.get(self, code: Str) -> read Currency? { @by_code.get(code) }

// The currency, then its `via`, then that one's, and so on, stopping before any repeat.
fn Currencies.chain(self, code: Str) -> List<Text> {
  claim result.size > 0 and result[0] == code

  var chain = Set<Text>(), next: Text? = code
  while next is some(current) and not chain.has(current) {
    invariant if chain.size == 0 { next == code } else { chain.keys()[0] == code }

    chain.add(current)
    next = @by_code.get(current)?.via
  }

  chain.keys()
}

// Every currency that an amount passes through, including both ends. It doesn't depend on which
// rates there are, since a change of route between two dates would look like an exchange movement.
pub fn Currencies.route(self, source: Currency, target: Currency) -> List<Text> {
  claim result.size > 0 and result[0] == source.code and result[result.size - 1] == target.code

  outward = @chain(source.code)
  inward = @chain(target.code)
  for at, code in outward {
    if inward.find(code) is some(meeting) { return outward[..=at] + inward[..meeting].reversed() }
  }

  outward + inward.reversed()
}
