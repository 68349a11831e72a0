// The chance that an order is filled, and the blanks that make it as sure as it has to be.
import ./fraction { Fraction }
import ./spread { Batch, Spread }

// A larger order has no chances.
pub const max_quantity = 100_000

pub type Chance = Decimal(4)
pub type Confidence = Chance where 0.5 <= it <= 0.9999, "must be from 0.5 to 0.9999"

// `started` has all of an order's pieces that may count toward it, and `per_blank` is a new blank's
// chance of finishing.
pub type Outlook {
  pub readonly quantity: Int,
  pub readonly sure_pieces: Int,
  started: Spread,
  pub readonly per_blank: Fraction,
}

// How many of these pieces finish if every one that can be lost is.
pub spec fn at_worst(pieces: Int, chance: Fraction) -> Int {
  if chance.top.value() == chance.bottom.value() { pieces } else { 0 }
}

pub fn Outlook.new(quantity: Int, started: [Batch], take per_blank: Fraction) -> Outlook {
  require quantity <= max_quantity
  claim result.quantity == quantity and result.per_blank == old per_blank
  claim result.sure_pieces == started.sum(batch => at_worst(batch.pieces, batch.chance))

  Outlook {
    quantity,
    sure_pieces: started.sum(batch => sure_to_finish(batch)),
    started: spread.of_all(started, quantity),
    per_blank,
  }
}

fn sure_to_finish(batch: Batch) -> Int {
  if batch.chance.is_one() { batch.pieces } else { 0 }
}

// The chance that the order is filled if so many more blanks are started, rounded down.
pub fn Outlook.chance_with(self, blanks: Int) -> Chance {
  claim 0 <= result.units <= 10_000
  claim (result.units == 10_000) == (@sure_pieces + at_worst(blanks, @per_blank) >= @quantity)

  // Floats can't tell a near certainty from a real one, so the exact chances decide that.
  added = Batch { pieces: blanks, chance: @per_blank }
  if @sure_pieces + sure_to_finish(added) >= @quantity { return 1 }

  // The risk is taken at the low end of its error, so that an exact 0.99 isn't rounded to 0.9899.
  risk = @started.chance_under(@quantity, spread.of(added)) * (1.0 - spread.max_error)
  risk_units = (risk * 10_000.0).ceil().to_int(0, 10_000) else panic("a risk is from 0 to 1")
  Chance.units(10_000 - max(risk_units, 1))
}

// The fewest blanks from `least` to `most` that reach the confidence, or none if even `most` don't.
pub fn Outlook.fewest_blanks(self, confidence: Confidence, least: Int, most: Int) -> Int? {
  require 0 <= least <= most
  claim match result {
    some(blanks) => least <= blanks <= most
      and @chance_with(blanks) >= confidence
      and (blanks == least
        or (@chance_with(blanks - 1) < confidence and @chance_with(least) < confidence))
    none => @chance_with(most) < confidence
  }

  // The stride doubles, since a chance takes longer to work out with far too many blanks.
  var too_few = least - 1, enough = least
  while @chance_with(enough) < confidence {
    invariant least - 1 <= too_few < enough <= most

    if enough == most { return none }
    too_few = enough
    enough = min(enough + (enough - least) + 1, most)
  }

  while enough - too_few > 1 {
    invariant least - 1 <= too_few < enough <= most and @chance_with(enough) >= confidence
    invariant if enough > least {
      too_few >= least and @chance_with(too_few) < confidence and @chance_with(least) < confidence
    }

    middle = too_few + (enough - too_few) / 2
    if @chance_with(middle) < confidence { too_few = middle } else { enough = middle }
  }

  enough
}
