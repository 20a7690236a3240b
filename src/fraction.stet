// Exact fractions of any size, for amounts of votes.
import big { Nat }

// It's kept in lowest terms, so `==` compares values.
pub type Fraction { pub readonly numerator: Nat, pub readonly denominator: Nat }
  claim @denominator.value() > 0

pub Fraction is Equal

pub fn Fraction.new(numerator: Nat, denominator: Nat) -> Fraction {
  require not denominator.is_zero()

  // Reducing a fraction doesn't change its value.
  claim result.numerator.value() * denominator.value()
    == numerator.value() * result.denominator.value()

  common = numerator.gcd(denominator)
  Fraction {
    numerator: divide_exactly(numerator, common),
    denominator: divide_exactly(denominator, common),
  }
}

pub fn Fraction.of(numerator: Size, denominator: Size) -> Fraction {
  Fraction(Nat.from_u64(u64(numerator)), Nat.from_u64(u64(denominator)))
}

fn divide_exactly(number: Nat, divisor: Nat) -> Nat {
  claim divisor.value() > 0 and result.value() * divisor.value() == number.value()

  division = number.div_rem(divisor) else panic("a common divisor isn't zero")
  if not division.remainder.is_zero() { panic("a common divisor leaves no remainder") }
  division.quotient
}

pub fn Fraction.is_whole(self) -> Bool { @denominator == Nat.from_u64(1) }

// Writes "7/3", or "2" for a whole number.
pub Fraction is Shown {
  fn text(self) -> Text {
    if @is_whole() { "{@numerator}" } else { "{@numerator}/{@denominator}" }
  }
}

// Writes "2 1/3", which is easier to compare by eye than "7/3".
pub fn Fraction.mixed(self) -> Text {
  parts = @numerator.div_rem(@denominator) else panic("a denominator isn't zero")
  if parts.quotient.is_zero() or parts.remainder.is_zero() { return "{self}" }
  "{parts.quotient} {parts.remainder}/{@denominator}"
}

// Writes "2.333". This is rounded, so it's only for display.
pub fn Fraction.to_three_places(self) -> Text {
  scaled = @numerator.to_integer().mul_int(1000).div_rounded(@denominator.to_integer(), :half_even)
  thousandths = scaled else panic("a denominator isn't zero")
  digits = "{thousandths}".pad_start(4, '0')
  "{digits[..digits.size - 3]}.{digits[digits.size - 3..]}"
}
