// What the cashier says is in a bag.

import ./channels { Country }

const amount_limit = 1_000_000_000

pub type Cents = Int where 0 <= it < 100 * amount_limit

// It's empty if nothing was declared.
pub type Slip = Map<Country, Cents>

// Reads an amount as the report writes it, such as 1,250.00, though all of its commas or its cents
// may be left out.
pub fn parse_amount(text: [u8]) -> Cents? {
  (whole, fraction) = text.cut('.')
  units = try whole.replace(",", "").parse_digits(10)
  if units >= amount_limit { return none }

  // Writing it back rules out a leading zero, and a comma in the wrong place.
  if whole != "{units}".bytes and whole != units.with_commas().bytes { return none }
  digits = fraction else return 100 * units
  if digits.size != 2 { return none }
  100 * units + try digits.parse_digits(10)
}
