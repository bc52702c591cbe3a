import ./helpers { problems_of }
import ./pack { Pack }
import ./packs { pack_of }

const exact = "A,cash,EUR,5.00\nA,debt,EUR,-5.00\n"
const how_to_restate = "to restate on purpose, carried.csv must be corrected or deleted"

// Branch A opens with 5.00 EUR of cash and of debt, and branch B only has movements.
fn carrying(rows: Str) -> Pack {
  input = pack_of(
    branches: ["A,EUR,2026", "B,EUR,2026"],
    opening: ["A,cash,5,", "A,debt,-5,"],
    movements: ["B,cash,7,", "B,debt,-7,"],
  )
  Pack { ..input, carried: "branch,line,currency,value\n" + rows }
}

fn problems(input: Pack) -> List<Text> { problems_of(() => _ = input.translate("EUR")) }

test "the file is read like the others, and its values needn't have every decimal place" {
  text = "\u{feff}Value,Note,Line,Branch,Currency\r\n5,, cash ,A,EUR\r\n,,,,\r\n-5.0,x,debt,A,EUR"
  expect problems(Pack { ..carrying(""), carried: text }) == []
  expect problems(Pack { ..carrying(""), carried: "branch,line,value\n" })
    == [`carried.csv: the column "currency" is missing`]
}

test "nothing is compared without a row in the reporting currency" {
  expect problems(carrying(each("", "A,cash,JPY,1\n", "A,cash,DEM,1.2345\n"))) == []
}

test "other currencies, zeros, and the reserve and rounding lines make no difference" {
  row = each("A,cash,JPY,1", "A,gone,EUR,0", "C,cash,EUR,-0.00", "A,fx,EUR,1", "C,odd,EUR,1")
  expect problems(carrying(exact + row)) == []
}

test "any row in the reporting currency has every line compared" {
  expect problems(carrying(each("B,cash,EUR,0", "A,fx,EUR,0"))) == [
    "A: line cash opens at 5.00 EUR, but 0.00 EUR was carried",
    "A: line debt opens at -5.00 EUR, but 0.00 EUR was carried",
    how_to_restate,
  ]
}

test "a cent is refused, though another branch cancels it or its line is gone" {
  rows = "A,gone,EUR,0.01\nB,cash,EUR,0.01\nA,cash,EUR,4.99\nA,debt,EUR,-5\n"
  expect problems(carrying(rows)) == [
    "A: line cash opens at 5.00 EUR, but 4.99 EUR was carried",
    "B: line cash opens at 0.00 EUR, but 0.01 EUR was carried",
    "A: line gone opens at 0.00 EUR, but 0.01 EUR was carried",
    how_to_restate,
  ]
}

test "every bad row is listed, in any currency" {
  rows = """
    A,cash,EUR,5.00
    B,cash,EUR,1.000
    B,cash,EUR,1
    A,cash,JPY,1.5
    A,cash,DEM,1e3
    A,cash,DEM,1
    A,fx,EUR,
    B,debt,,1
    """
  expect problems(carrying(exact + rows)) == [
    "carried.csv:4: line cash of A is given twice in EUR",
    `carried.csv:5: "1.000" isn't a plain amount in EUR, which has 2 decimal places`,
    "carried.csv:6: line cash of B is given twice in EUR",
    `carried.csv:7: "1.5" isn't a plain amount in JPY, which has 0 decimal places`,
    `carried.csv:8: "1e3" isn't a plain amount`,
    "carried.csv:9: line cash of A is given twice in DEM",
    `carried.csv:10: the column "value" is blank`,
    `carried.csv:11: the column "currency" is blank`,
  ]
}

test "its bad rows come after the other files', and before an imbalance" {
  input = carrying("A,cash,EUR,\n")
  expect problems(Pack { ..input, movements: input.movements + "C,cash,0,\n" })
    == ["movements.csv:4: C isn't in branches.csv"]
  expect problems(Pack { ..input, movements: input.movements + "B,cash,1,\n" })
    == [`carried.csv:2: the column "value" is blank`]
}
