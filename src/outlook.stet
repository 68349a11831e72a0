// The chance that an order is filled, and the blanks that make it as sure as it has to be.
import ./fraction { Fraction }
import ./spread { Batch, Spread }

// A larger order has no chances.
pub const max_quantity = 100_000

pub type Chance = Decimal(4)
pub type Confidence = Chance where 0.5 <= it <= 0.9999, "must be from 0.5 to 0.9999"

// `started` has all of an order's pieces that may count toward it, and `per_blank` is a new blank's
// chance of finishing.
pub type Outlook { quantity: Int, sure_pieces: Int, started: Spread, per_blank: Fraction }

pub fn Outlook.new(quantity: Int, started: [Batch], take per_blank: Fraction) -> Outlook {
  require quantity <= max_quantity

  Outlook {
    quantity,
    sure_pieces: started.sum(batch => sure_to_finish(batch)),
    started: spread.of_all(started, quantity),
    per_blank,
  }
}

fn sure_to_finish(batch: Batch) -> Int {
  if batch.chance.is_one() { batch.pieces } else { 0 }
}

// The chance that the order is filled if so many more blanks are started, rounded down.
pub fn Outlook.chance_with(self, blanks: Int) -> Chance {
  // Floats can't tell a near certainty from a real one, so the exact chances decide that.
  added = Batch { pieces: blanks, chance: @per_blank }
  if @sure_pieces + sure_to_finish(added) >= @quantity { return 1 }

  // The risk is taken at the low end of its error, so that an exact 0.99 isn't rounded to 0.9899.
  risk = @started.chance_under(@quantity, spread.of(added)) * (1.0 - spread.max_error)
  risk_units = (risk * 10_000.0).ceil().to_int(0, 10_000) else panic("a risk is from 0 to 1")
  Chance.units(10_000 - max(risk_units, 1))
}

// The fewest blanks from `least` to `most` that reach the confidence, or none if even `most` don't.
pub fn Outlook.fewest_blanks(self, confidence: Confidence, least: Int, most: Int) -> Int? {
  require 0 <= least <= most

  // The stride doubles, since a chance takes longer to work out with far too many blanks.
  var too_few = least - 1, enough = least
  while @chance_with(enough) < confidence {
    if enough == most { return none }
    too_few = enough
    enough = min(enough + (enough - least) + 1, most)
  }

  while enough - too_few > 1 {
    middle = too_few + (enough - too_few) / 2
    if @chance_with(middle) < confidence { too_few = middle } else { enough = middle }
  }

  enough
}
