// Two liquids with the same molar volume, one of which is always 2.5 times as volatile as the
// other. The textbook's formulas are exact for them.
fn textbook_column(stages: Int, returned_share: F64) -> Column {
  heavy = Curve { a: 10.0, b: 4000.0, c: 273.15 }
  Column {
    curves: [Curve { ..heavy, a: heavy.a + 2.5.ln() }, heavy],
    log_moles_per_milliliter: [0.01.ln(), 0.01.ln()],
    stages,
    returned_share,
  }
}

fn Column.first_drop(self, light_share: F64) -> Separation {
  log_stock = [light_share.ln(), (1.0 - light_share).ln()]
  @separate(log_stock, 1e-9, log_stock)
}

test "stages do nothing unless there are some and liquid is returned to them" {
  column = each(textbook_column(0, 0.8), textbook_column(10, 0.0))
  expect column.first_drop(0.5).log_drop[0].exp().is_near(2.5 / 3.5, 1e-6)
}

test "with nearly everything returned, the separation is Fenske's" {
  stages = each(1, 5, 12)
  drop = textbook_column(stages, 1.0 - 1e-9).first_drop(0.1).log_drop
  expect (drop[0] - drop[1]).is_near((0.1 / 0.9).ln() + F64(stages + 1) * 2.5.ln(), 1e-5)
}

test "a very tall column is limited by the pinch at the pot" {
  // The vapor over the pot is 0.25 / 1.15 light, and is 80 percent pot liquid and 20 percent drop.
  pinched = (0.25 / 1.15 - 0.8 * 0.1) / 0.2
  expect textbook_column(each(200, 2000), 0.8)
    .first_drop(0.1).log_drop[0]
    .exp()
    .is_near(pinched, 1e-6)
}

test "each stage is warmer and heavier than the one above" {
  column = textbook_column(5, 0.8)
  drop = column.first_drop(0.4)
  levels = column.levels(drop.log_drop)
  expect levels.size == 5
  expect levels[0].celsius == drop.top_celsius and levels[4].celsius < drop.pot_celsius
  for at in 1..5 {
    expect levels[at].celsius > levels[at - 1].celsius
    expect levels[at].shares[0] < levels[at - 1].shares[0]
  }
}

test "returning four fifths takes five times the heat" {
  // With c at 273.15, the heat of vaporization is the gas constant times b.
  heat = textbook_column(3, 0.8).first_drop(0.5).joules_per_milliliter
  expect heat.is_near(5.0 * 0.01 * 8.314462618 * 4000.0, 1e-3)
}

test "a drop that is larger than the light liquid's stock takes no more than there is" {
  log_stock = [0.001.ln(), 0.999.ln()]
  portions = textbook_column(30, 0.999).separate(log_stock, 0.5, log_stock).portions
  expect 0.99 < portions[0] <= 1.0
  expect (0.001 * portions[0] + 0.999 * portions[1]).is_near(0.5, 1e-7)
}
