// A measure of a recipe, such as the ratio between its highest weight and its lowest.
import ./fraction { Fraction }

pub type Figure = finite(Fraction) | infinite

pub fn Figure.describe(self) -> Text {
  claim if self is :finite(amount) { result == amount.describe() } else { result == "infinite" }

  match self {
    :finite(amount) => amount.describe()
    :infinite => "infinite"
  }
}
