// How likely each number of finished pieces is, when every piece goes its own way.
//
// Exact fractions would have billions of digits, so this uses floats. It never subtracts one from
// another, so each rounding is small beside the chance that it's in. Counts up to 100,000 can take
// some 400,000 roundings, which come to under half of `max_error`.
import ./fraction { Fraction }

// A chance is off by less than this share of itself, apart from the counts that are left out.
pub const max_error = 1e-10

// Counts that are less likely than this are left out. That loses under 1e-18 in all.
const negligible = 1e-24

// Pieces that each have the same chance of finishing.
pub data Batch { pieces: Int, chance: Fraction }

// `chances[n]` is the chance that exactly `least + n` pieces finish.
pub type Spread { least: Int, chances: List<F64> }

// The binomial distribution. Each count's weight comes from its neighbor's, working outward from
// the average, since the chance that none finishes can be too small for a float.
pub fn of(batch: Batch) -> Spread {
  pieces = batch.pieces
  (finishes, is_lost) = (batch.chance.to_float(), batch.chance.complement().to_float())
  middle = (F64(pieces) * finishes).round().to_int() else panic("a chance is from 0 to 1")
  fewer = tail(middle, pieces - middle, is_lost / finishes)
  more = tail(pieces - middle, middle, finishes / is_lost)

  weights = fewer.reversed() + [1.0] + more
  total = weights.sum()
  Spread { least: middle - fewer.size, chances: weights.map(weight => weight / total) }
}

// The weights as pieces cross, one at a time, from one outcome to the other. `odds` is how many
// times likelier the other is for one piece.
fn tail(here: Int, there: Int, odds: F64) -> List<F64> {
  var weights = List<F64>(), weight = 1.0
  for crossed in 0..here {
    weight *= odds * F64(here - crossed) / F64(there + crossed + 1)
    if weight < negligible { break }
    weights.push(weight)
  }

  weights
}

// All the batches together. It only has the counts that are under `limit`, which keeps the work
// small however many pieces there are.
pub fn of_all(batches: [Batch], limit: Int) -> Spread {
  var all = Spread { least: 0, chances: [1.0] }
  for batch in batches {
    if batch.pieces > 0 { all = all.plus(of(batch), limit) }
  }

  all
}

fn Spread.plus(self, other: Spread, limit: Int) -> Spread {
  least = @least + other.least
  size = max(min(@chances.size + other.chances.size, limit - least), 0)
  var sums = List.filled(size, 0.0)
  for shift, factor in other.chances.first_items(size) {
    own = @chances.first_items(size - shift)
    edit shifted = sums[shift..shift + own.size]
    for at, chance in own { shifted[at] += chance * factor }
  }

  first = sums.find_where(sum => sum >= negligible) else return Spread { least, chances: [] }
  last = sums.find_last_where(sum => sum >= negligible) else panic("one was just found")
  Spread { least: least + first, chances: sums[first..last + 1] }
}

// The chance that these pieces and the others finish fewer than `limit` between them.
pub fn Spread.chance_under(self, limit: Int, others: Spread) -> F64 {
  var total = 0.0, own_chance = 0.0, next = 0
  for at, chance in reverse others.chances {
    while next < @chances.size and @least + next + others.least + at < limit {
      own_chance += @chances[next]
      next += 1
    }

    total += chance * own_chance
  }

  total
}
