# Reviews

## 2027-01-08, at 4f48e10

**No bug found.** All of this was tried against the built server, on Postgres.

- 392 random small routes, with 30 changes each: starts, corrections, inspections, voids and
  redrawings. After each, the order's pieces and its estimate agreed with a separate model in exact
  fractions, including the blanks, chances, visits and reasons for withholding. The shortfalls, in
  pages of 7 and of 100, were just the 302 orders whose own estimates called for it.
- Odd numbers, repeated and unknown fields, bad cursors, names in Urdu and emoji, and a yield too
  small for a float.
- A stranger, an inspector's correction, a replaced token on two copies, and reused keys.
- Up to 50 inspectors at once on two copies, 16 copies of one keyed request, and killing the server
  during 800 keyed inspections. Each counted once. Postgres refused piles that were changed by hand.
- Size. An order's estimate on 100 steps with every arrow in use took 0.8 s, and `GET /benches` took
  9.5 s for 300 routes of 100 steps. Slow pages of shortfalls ended after 15 s with a `next`, and
  the last page was reached. README.md's figure for 1,000 orders wasn't measured again.

### For the owner to decide

None of these breaks a written rule, but each could hurt. The worst is first. "Scissors" is
README.md's route.

1. **One piece can make an order look certain.** Draw one step with arrows to `finished` and
   `scrap` and no stated rates, and record one piece as finished. An estimate for 675 at a confidence
   of 0.9999 then says 675 blanks, with a chance of 1. Should a step with no stated rates need more
   history before it gives a chance?
2. **A slip in a redrawing loses a step's history for good, with no warning.** On scissors, grind
   sends 500 to harden and 500 to scrap, so 675 need 1,620 blanks. Redraw without grind's arrow to
   scrap, and put it back at once. Both get a 200, and 675 now need 820 blanks, though the
   inspection is still listed. Should the reply name the steps that lose their history, or ask first?
3. **A correction can remove pieces that are known to exist, and leaves no record.** On scissors, 820
   go through grind and harden, and polish finishes 600 and returns 220 to grind. Correcting the
   count to 600 gets a 200, and the 220 are gone, though grind inspected 820. Nothing shows the
   earlier count or who changed it. Should pieces that came back for rework be safe from it?
4. **A mistyped quantity can't be corrected, and an order can't be cancelled.** Take a scissors order
   for 6,750 in place of 675, and start 820. It asks for 7,380 more blanks, so it stays in the
   shortfalls until they're started, and its reference stays taken.
5. **A misspelt name in a query is ignored.** On scissors, `?quantity=675&confidnce=0.95` gets a 200
   with 820 blanks and a chance of 0.5221, where 842 are needed. In a body, an unknown name gets a 400.
6. **A count can't be lowered once a new first step is drawn ahead of the blanks.** Start 8,200 on
   scissors, draw `trim` before grind, and correct to 820: it's a 409 `too_few`, though all 8,200 are
   untouched at grind. This is NOTES.md's open question. Its other case, blanks that were written
   off as scrap, is mended by voiding first, as README.md says.
