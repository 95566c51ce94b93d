// Finds the flask changes that recover the most.
import ./events { Purity }
import ./flasks { Flask }
import ./units { Volume }

// Whether `amount` is at least the purity's share of `held`, with no rounding.
pub fn is_pure(amount: Volume, held: Volume, purity: Purity) -> Bool {
  1000 * amount >= purity.units * held
}

// The volume of one liquid alone, in all the flasks where it's pure.
pub fn recovered(filled: [Flask], liquid: Size, purity: Purity) -> Volume {
  filled.sum(flask => {
    if is_pure(flask.contents[liquid], flask.contents.sum(), purity) {
      flask.contents[liquid]
    } else {
      0
    }
  })
}
