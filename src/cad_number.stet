// A number as CAD writes it, with an exponent or any number of decimals.
import decimal

type TenThousandths = Decimal(4)

// Rounds to three places, with halves away from zero. Returns none if it isn't a number, or is far
// too large. It works on the digits, since a float could turn a number just under a half into one.
pub fn read<D: Decimal>(text: Str) -> D? {
  require D.places == 3

  written = try decimal.split(text)
  (digits, power) = written.significant()

  // Nothing after the fourth decimal place can change the answer.
  extra_places = max(-power - 4, 0)
  if digits.size <= extra_places { return 0 }
  kept = try digits[..digits.size - extra_places].to_int()
  units = try decimal.from_digits(kept, power + extra_places, 4)
  D.from_decimal(TenThousandths.units(if written.is_negative { -units } else { units }), :half_up)
}
