// A plain, exact model of how many pieces finish. It takes them one at a time, in whole numbers.
import big { Integer }
import ./fraction { Fraction }
import ./spread { Batch }

pub fn ratio(top: Int, bottom: Int) -> Fraction {
  Fraction(Integer.from_int(top), Integer.from_int(bottom))
}

pub type Few = Int where 0 <= it <= 40
pub type Tenths = Int where 0 <= it <= 10

// A batch for tests to generate. Tenths make exact ties common.
pub data Tray { pieces: Few, tenths: Tenths }

pub fn Tray.batch(self) -> Batch { Batch { pieces: @pieces, chance: ratio(@tenths, 10) } }

// The chance that at least so many finish.
pub fn chance_of_filling(quantity: Int, batches: [Batch]) -> Fraction {
  zero = Integer.from_int(0)
  var ways: List<Integer> = [Integer.from_int(1)], all_ways = Integer.from_int(1)
  for batch in batches {
    (top, bottom) = (batch.chance.top, batch.chance.bottom)
    for _ in 0..batch.pieces {
      var next = List.filled(ways.size + 1, zero)
      for finished, count in ways {
        next[finished] = next[finished].add(count.mul(bottom.sub(top)))
        next[finished + 1] = count.mul(top)
      }

      ways = next
      all_ways = all_ways.mul(bottom)
    }
  }

  var filling = zero
  for finished, count in ways {
    if finished >= quantity { filling = filling.add(count) }
  }

  Fraction(filling, all_ways)
}
