import ./values { Millimeters }

expect read<Millimeters>(each("50.0004", "49.9995", "5e1", "+.5E+2", "50.", "0050", "50000e-0003"))
  == 50

expect read<Millimeters>("150.0005") == 150.001
  and read<Millimeters>("-45.0005") == -45.001
  and read<Millimeters>("0.0025") == 0.003

expect read<Millimeters>(
  each("0", "-0", "-1.2E-14", "-0.0004", "0e99999", "1e-99999999999999999999999")
) == 0

expect read<Millimeters>(each("5e-4", "0.00149999999999999999999999999")) == 0.001
expect read<Millimeters>(each("1" + "0".repeat(5000) + "e-5000", "0." + "9".repeat(5000))) == 1

expect read<Millimeters>(
  each("", ".", "-", "1e", "e1", " 1", "1 ", "1,5", "0x10", "1_0", "inf", "NaN")
) is none

expect read<Millimeters>(each("1e20", "-1e99999999999999999999999", "7".repeat(5000))) is none

test "a number is rounded as whole-number arithmetic does it" (units: i32, shift: u8) {
  // The number is `units` times 10^-`places`, which is written both ways.
  (size, places) = (Int(units).abs(), 1 + Int(shift) % 9)
  (sign, scale) = (if units < 0 { "-" } else { "" }, 10.pow(places))
  nearest = Millimeters.units(Int(units).sign() * ((size * 2000 + scale) / (2 * scale)))
  expect read<Millimeters>("{sign}{size / scale}.{(size % scale).zero_pad(places)}") == nearest
  expect read<Millimeters>("{units}E-{places}") == nearest
}
