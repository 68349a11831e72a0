# Notes

## Rules that must always hold

1. No piece is lost or invented: an order's pieces started equal those in progress, finished and
   scrapped, and no step holds fewer than none.
2. A route is accepted only if every step can lead to completion or scrap.
3. I'm never given a guess: if a reachable step has no history or stated rate, the estimate is
   withheld and that step is named.
4. An estimate counts every branch and every trip round a loop.
5. The blanks that I'm told to forge are enough on average, at the rates in force, and reach any
   confidence that I named. One fewer would fail at least one of those.
6. Only a manager draws routes, takes orders, sets their confidence, starts blanks and corrects
   their count.
7. Once I'm told that a token has been replaced, it signs nobody in, and nothing more is saved by it.
8. At a step with stated rates, n inspected pieces move no rate by more than n hundredths from what
   I stated, and from 100 pieces on only the history counts.
9. Adding an arrow, with no stated rate above 0 for it, never in itself costs a step its history.
10. No chance is overstated by more than a billionth, and an order that could fall short is never
    shown as certain.
11. No order that needs more blanks, or is unfinished and can't be estimated, is missing from the
    shortfalls.
12. A correction isn't an inspection: it never changes a step's history or rates, the list of
    inspections, or another order. It only adds or takes away pieces at the route's first step.
13. A redrawing costs a step its recorded history only if I named that step in `forget`.
14. No chance is shown, and no confidence is called reached, while a thin step is reachable. A step
    is thin while it has two or more arrows, no stated rates, and 1 to 99 pieces of history.
15. Following `next` gets me to the end of the shortfalls, on any routes that were accepted.
16. A correction gets a 409 `too_few`, and changes nothing, when too few pieces wait at the route's
    first step.

## Other rules

- While a step has stated rates and n pieces in its history, with n under 100, an arrow's rate is
  exactly (the pieces that went along it + (100 - n) × its stated rate) / 100. That takes the rates
  stated now and the history that counts now. A step with no stated rates goes by its history from
  the first piece. `inspected` counts only real pieces.
- `GET /routes/:id/rates` rounds each rate to four decimal places. Estimates use the exact ones.
- With no confidence, "enough" means enough on average, with no safety margin. With one, it also
  means at least that chance of filling the order.
- A chance takes each piece to go its own way, from where it is now. It's rounded down to four
  places, and an exact tie holds: exactly 0.99 shows as 0.99, and reaches 0.99.
- A confidence is from 0.5 to 0.9999, with up to four places. An empty `?confidence=` gets a 400, as
  does a null in the `PUT`. In `POST /orders`, a null is the same as leaving it out. One that's
  written as 0.95000 is accepted in a body, and refused in a query.
- Only the two estimates and `GET /shortfalls` refuse an unknown name in a query, which they do
  before looking at any value or finding the order or route. Other requests ignore one.
- An order for over 100,000 has no chances and takes no confidence, however few pieces it still
  lacks. Clearing a confidence answers 200 even if there was none.
- A reachable thin step hides the chances, and withholds an estimate with a confidence, even for an
  order that has been filled already.
- The shortfalls are the unfinished orders whose estimate, at their own confidence, is withheld or
  isn't enough. A page that has taken 15 seconds ends early, even with no items, and has a `next`.
  Each item is as of one moment, though a page's items may be of different ones.
- An estimate is withheld, with its own reason, when the rates in force leave no way out of a loop,
  or when more blanks are needed, if only for the confidence, and none can finish.
- Any drawn arrow makes a step reachable, used or not. So a rework step that no piece has visited
  withholds the estimate until the manager states its rates.
- A step with one arrow still needs history or a stated rate of 1.
- A step is reachable from the route's first step, or from one where the order has pieces. For
  `GET /benches`, only from those that have pieces. A route may have steps that aren't reachable.
- History belongs to one step of one route, over all its orders, and never expires. A piece that has
  been reworked is taken to fare like any other.
- Pieces only move along drawn arrows, so a step needs an arrow to `scrap` to record any. They never
  move between orders, and an order may finish more than its quantity.
- An order can't be closed or deleted, and only its confidence and its count of blanks can be
  changed. A route can't be deleted.
- A correction goes by the first step as the route is drawn now, wherever the blanks were started.
  It may take away any of the order's pieces that wait there, even those that came back for rework.
  The inspection that sent those back can't be voided while they're gone. No record is kept of the
  earlier count.
- A redrawing applies at once to all of the route's orders, and matches steps by name. It can't drop
  a step where pieces are waiting.
- A redrawing keeps a step's history when the step isn't in `forget`, keeps all of its arrows, and
  gains none with a stated rate above 0 in that redrawing. A new arrow starts with no pieces.
  History that was forgotten stays forgotten.
- `forget` may be null or empty, or name a step twice. Any text in it that isn't a step before the
  redrawing gets `unknown_step`, which comes after a flaw in the drawing and before any 409.
  `POST /routes` doesn't take it.
- An inspection can be voided once, while its step is on the route and each other place that it sent
  to still has that many of the order's pieces. Those that it sent back to its own step may have
  moved on. It then leaves the history, and stays in the list.
- Benches are matched by name across routes. "Busiest" means the most visits, since a bench's speed
  isn't known.
- In `GET /benches`, a route whose estimate is withheld is listed in `withheld`, and the `visits` of
  all its benches are null. Those benches are ranked by the visits that are known: those from
  other routes, and one for each of that route's pieces that's waiting there.
- Each copy of the service works on four `GET /benches` at once, and on three for one account. Others
  wait their turn, and get a 429 after 20 seconds. `GET /shortfalls` has as many turns of its own.
- Blanks are rounded up and `expected_finished` down. Visits are rounded to the nearest hundredth,
  and `GET /benches` adds up each route's rounded figures. So its totals can be off by half a
  hundredth for each route, and the limit of a trillion applies to each route's, not to their sum.
- Names have 1 to 100 characters and are compared exactly, so a capital or an invisible character
  makes a second bench. Those of accounts and routes, and orders' references, are unique.
- `GET /healthz` stays 200 while the database is down, though other requests get a 503.
- A route has up to 100 steps, in a request of up to 1 MiB, and a stated rate has up to four decimal
  places. An order is for up to a billion pieces, and may start a billion blanks, by its corrected
  count.
