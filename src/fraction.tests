test "a fraction is written in lowest terms" {
  (numerator, denominator, plain, mixed) =
    each((0, 5, "0", "0"), (6, 3, "2", "2"), (2, 6, "1/3", "1/3"), (14, 6, "7/3", "2 1/3"))
  fraction = Fraction.of(numerator, denominator)
  expect "{fraction}" == plain
  expect fraction.mixed() == mixed
}

test "equal values are equal fractions, however large their terms" (
  numerator: u16,
  denominator: u16,
  power: u8,
) {
  bottom = Int(denominator) + 1
  factor = Nat.from_u64(21).pow(power)
  scaled = Fraction(Nat.from_u64(numerator).mul(factor), Nat.from_u64(u64(bottom)).mul(factor))
  expect scaled == Fraction.of(numerator, bottom)
}

expect Fraction.of(0, 1).to_three_places() == "0.000"
expect Fraction.of(2, 30).to_three_places() == "0.067"
expect Fraction.of(37, 3).to_three_places() == "12.333"
expect Fraction.of(19_999, 10_000).to_three_places() == "2.000"
