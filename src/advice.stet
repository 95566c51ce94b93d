// Finds the flask changes that recover the most.
import ./events { Purity }
import ./flasks { Flask }
import ./story { Story }
import ./units { Volume }

// Whether `amount` is at least the purity's share of `held`, with no rounding.
pub fn is_pure(amount: Volume, held: Volume, purity: Purity) -> Bool {
  1000 * amount >= purity.units * held
}

// The volume of one liquid alone, in all the flasks where it's pure.
pub fn recovered(filled: [Flask], liquid: Size, purity: Purity) -> Volume {
  filled.sum(flask => {
    if is_pure(flask.contents[liquid], flask.contents.sum(), purity) {
      flask.contents[liquid]
    } else {
      0
    }
  })
}

// For each sample, the lowest spoken total that changes the flask there, if any does.
fn spoken_totals(story: Story) -> List<Volume?> {
  poured = story.samples[0].left.sum()
  var totals = List<Volume?>(), next = units.microliter
  for sample in story.samples {
    collected = poured - sample.left.sum()
    lowest = next
    while next <= units.max_volume and flasks.enough_for(story, next) <= collected {
      next += units.spoken_unit(next)
    }

    totals.push(if next > lowest { lowest } else { none })
  }

  totals
}
