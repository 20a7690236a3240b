// Exact fractions for the model and the transcript. They're apart from the library's `Fraction`, so
// that a slip in one isn't in the other.
import big { Integer }

pub data Ratio { top: Integer, bottom: Integer }

pub fn ratio(top: Int, bottom: Int = 1) -> Ratio {
  reduced(Integer.from_int(top), Integer.from_int(bottom))
}

fn reduced(top: Integer, bottom: Integer) -> Ratio {
  common = top.magnitude.gcd(bottom.magnitude).to_integer()
  Ratio {
    top: top.div_rounded(common, :half_even) else panic("the bottom isn't zero"),
    bottom: bottom.div_rounded(common, :half_even) else panic("the bottom isn't zero"),
  }
}

pub fn Ratio.plus(self, other: Ratio) -> Ratio {
  reduced(@top.mul(other.bottom).add(other.top.mul(@bottom)), @bottom.mul(other.bottom))
}

pub fn Ratio.minus(self, other: Ratio) -> Ratio { @plus(Ratio { ..other, top: other.top.neg() }) }

pub fn Ratio.times(self, other: Ratio) -> Ratio {
  reduced(@top.mul(other.top), @bottom.mul(other.bottom))
}

pub fn Ratio.over(self, other: Ratio) -> Ratio {
  reduced(@top.mul(other.bottom), @bottom.mul(other.top))
}

pub fn Ratio.is_above(self, other: Ratio) -> Bool { @minus(other).top.sign() > 0 }

pub fn Ratio.written(self) -> Text {
  if @bottom.to_int() == 1 { "{@top}" } else { "{@top}/{@bottom}" }
}
