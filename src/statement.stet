// A branch's statement in its own currency. Debits are positive, and credits are negative.
import big { Integer }
import ./amount
import ./currencies { Currency }
import ./exact { Origin }
import ./valuation { Valuation }

// `line` is a position in the chart.
pub data Figure { line: Size, units: Integer, valuation: Valuation }

pub type Statement {
  pub readonly branch: Text,
  pub readonly currency: Currency,
  pub readonly figures: List<Figure>,
}
  // A statement that doesn't balance can't be made, so it can't be translated.
  claim net(@figures, :opening) == 0 and net(@figures, :movement) == 0

// How far the debits are above the credits.
pub data Unbalanced { opening: Integer, movements: Integer }

pub spec fn net(figures: [Figure], origin: Origin) -> Int {
  figures.sum(figure => if figure.valuation.origin == origin { figure.units.value() } else { 0 })
}

// How far all the debits are above all the credits.
pub spec fn balance(figures: [Figure]) -> Int { figures.sum(figure => figure.units.value()) }

// What a line closes with in the branch's own currency.
pub spec fn held(figures: [Figure], line: Size) -> Int {
  figures.sum(figure => if figure.line == line { figure.units.value() } else { 0 })
}

// The opening figures and the movements each have to balance, so that an error in one can't make up
// for an error in the other.
pub fn Statement.new(
  take branch: Text,
  take currency: Currency,
  take figures: List<Figure>,
) -> Statement {
  claim succeeds == (net(old figures, :opening) == 0 and net(old figures, :movement) == 0)
  claim if succeeds { result.figures == old figures }
  claim if fails Unbalanced(gap) {
    gap.opening.value() == net(old figures, :opening)
      and gap.movements.value() == net(old figures, :movement)
  }

  opening = add_up(figures, :opening)
  movements = add_up(figures, :movement)
  if not opening.is_zero() or not movements.is_zero() { fail Unbalanced { opening, movements } }

  Statement { branch, currency, figures }
}

fn add_up(figures: [Figure], origin: Origin) -> Integer {
  claim result.value() == net(figures, origin)

  var sum = amount.zero()
  for figure in figures {
    if figure.valuation.origin == origin { sum = sum.add(figure.units) }
  }

  sum
}
