import ./one_by_one { Few, Tray, chance_of_filling, ratio }

// Whether a chance is the exact one rounded down, or else what that gives with a billionth added.
fn is_faithful(shown: Chance, exact: Fraction) -> Bool {
  if shown == 1 or exact.is_one() { return shown == 1 and exact.is_one() }
  exact.in_parts(10_000, :floor) == shown.units
    or exact.plus(ratio(1, 1_000_000_000)).in_parts(10_000, :floor) == shown.units
}

test "a chance is the exact one rounded down, and is 1 only if nothing can go wrong" (
  trays: [Tray; 3],
  blanks: Tray,
  quantity: Few,
) {
  (started, added) = (trays.map(tray => tray.batch()), blanks.batch())
  for wanted in [quantity + 1, quantity * 3 + 1] {
    shown = Outlook(wanted, started, added.chance).chance_with(added.pieces)
    expect is_faithful(shown, chance_of_filling(wanted, started + [added]))
  }
}

test "every exact tie holds, for up to four pieces whose chances are in tenths" {
  for tenths in 0..121 {
    for pieces in 0..9 {
      started = Batch { pieces: pieces / 3, chance: ratio(tenths / 11, 10) }
      added = Batch { pieces: pieces % 3, chance: ratio(tenths % 11, 10) }
      for quantity in 1..=4 {
        shown = Outlook(quantity, [started], added.chance).chance_with(added.pieces)
        expect chance_of_filling(quantity, [started, added]).in_parts(10_000, :floor) == shown.units
      }
    }
  }
}

test "a tie holds for the largest order" {
  expect Outlook(100_000, [], ratio(1, 2)).chance_with(199_999) == 0.5
}

test "a chance that's just over a billionth short of a figure isn't shown as it" {
  units = each(1, 5000, 9999)
  just_under = ratio(units * 1_000_000 - 11, 10_000_000_000)
  expect Outlook(1, [], just_under).chance_with(1).units == units - 1
}

test "the fewest blanks reach the confidence by the exact chances, and one fewer doesn't" (
  trays: [Tray; 2],
  blank: Tray,
  quantity: Few,
  confidence: Confidence,
) {
  (started, chance) = (trays.map(tray => tray.batch()), blank.batch().chance)
  (least, most) = (Int(blank.pieces), 80)
  found = Outlook(quantity, started, chance).fewest_blanks(confidence, least, most) else most + 1
  expect least <= found <= most + 1
  for pieces in max(found - 1, least)..=min(found, most) {
    exact = chance_of_filling(quantity, started + [Batch { pieces, chance }])
    is_reached = exact.top.mul_int(10_000).compare(exact.bottom.mul_int(confidence.units)) >= 0
    expect is_reached == (pieces == found)
  }
}
