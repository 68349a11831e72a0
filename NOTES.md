# Notes

## Open questions about the spec

- **Which wins, history or a stated rate?** History does, from the first piece inspected at that
  step. So a small first batch can swing an estimate, and each estimate says how many pieces every
  step's rates rest on.
- **How sure is "enough"?** Estimates are averages, with no safety margin. An order that starts
  exactly the estimated blanks falls a little short about half the time.
- **Is a step reachable if its arrow has never been used?** Yes. Any drawn arrow counts, so a rework
  step that no piece has visited withholds the estimate until the manager states its rates.
- **What if the rates, unlike the drawing, leave no way out of a loop, or finish nothing?** The
  estimate is withheld, with its own reason.

## Rules that must always hold

1. No piece is lost or invented: an order's pieces started equal those in progress, finished and
   scrapped, and no step holds fewer than none.
2. A route is accepted only if every step can lead to completion or scrap.
3. I'm never given a guess: if a reachable step has no history or stated rate, the estimate is
   withheld and that step is named.
4. An estimate counts every branch and every trip round a loop.
5. The blanks that I'm told to forge are enough on average, and one fewer wouldn't be.
6. Only a manager draws routes, takes orders and starts blanks.
