// A measure of a recipe, such as the ratio between its highest weight and its lowest.
import ./fraction { Fraction }

pub type Figure = finite(Fraction) | infinite

pub fn Figure.describe(self) -> Text {
  claim if self is :finite(amount) { result == amount.describe() } else { result == "infinite" }

  match self {
    :finite(amount) => amount.describe()
    :infinite => "infinite"
  }
}

pub fn Figure.exact(self) -> Text {
  claim if self is :finite(amount) { result == amount.exact() } else { result == "infinite" }

  match self {
    :finite(amount) => amount.exact()
    :infinite => "infinite"
  }
}

// `infinite` beats every number, and ties with itself.
pub spec fn Figure.beats(self, other: Figure) -> Bool {
  :finite(b) = other else return false
  :finite(a) = self else return true
  a.numerator.value() * b.denominator.value() > b.numerator.value() * a.denominator.value()
}

pub fn Figure.is_above(self, other: Figure) -> Bool {
  claim result == @beats(other)

  match (self, other) {
    (_, :infinite) => false
    (:infinite, :finite(_)) => true
    (:finite(a), :finite(b)) =>
      b.numerator.mul(a.denominator).is_below(a.numerator.mul(b.denominator))
  }
}
