import ./one_by_one { Few, Tray, chance_of_filling, ratio }

fn chance_short(limit: Int, batches: [Batch]) -> F64 {
  of_all(batches[1..], limit).chance_under(limit, of(batches[0]))
}

// This allows a hundredth of the error that's promised.
fn is_close(found: F64, wanted: F64) -> Bool { (found - wanted).abs() <= wanted * 1e-12 + 1e-20 }

test "the chance of falling short agrees with taking pieces one by one" (
  trays: [Tray; 4],
  limit: Few,
) {
  batches = trays.map(tray => tray.batch())
  for wanted in [Int(limit), limit * 4] {
    exact = chance_of_filling(wanted, batches).complement()
    expect is_close(chance_short(wanted, batches), exact.to_float())
  }
}

test "an odd number of even chances falls short of half exactly half the time, at the largest size" {
  one = Batch { pieces: 199_999, chance: ratio(1, 2) }
  expect is_close(chance_short(100_000, [one]), 0.5)

  // Each batch has a twin whose pieces are lost as often as its own finish.
  twins = List.filled_by(100, n => Batch { pieces: 1999, chance: ratio(451 + n, 1001) })
  expect is_close(chance_short(100_000, twins + [Batch { ..one, pieces: 99 }]), 0.5)
}

test "a trillion pieces that each have a tiny chance" {
  unlikely = Batch { pieces: 1_000_000_000_000, chance: ratio(1, 1_000_000_000_000) }
  expect is_close(chance_short(1, [unlikely]), (1e12 * (-1e-12).log1p()).exp())
}

test "a chance of loss that's too small to subtract from 1 still counts" {
  safe = Batch { pieces: 100_000, chance: ratio(1, 1_000_000_000_000_000_000).complement() }
  expect is_close(chance_short(100_000, [safe]), 1e-13)
}

test "a chance that's too small for a float, either way" {
  tiny = Fraction(ratio(1, 1).top, ratio(1, 10).bottom.pow(each(310, 400)))
  expect chance_short(1, [Batch { pieces: 1_000_000_000, chance: tiny }]) == 1.0
  expect chance_short(9, [Batch { pieces: 9, chance: tiny.complement() }]) == 0.0
}

test "a billion pieces over 100 steps are quick to add up" {
  crowd = List.filled(100, Batch { pieces: 10_000_000, chance: ratio(1, 2) })
  expect chance_short(100_000, crowd) == 0.0
}
