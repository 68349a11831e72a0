# Notes

## Open questions about the spec

- **Which wins, history or a stated rate?** History does, from the first piece inspected at that
  step. So a small first batch can swing an estimate, and each estimate says how many pieces every
  step's rates rest on.
- **How sure is "enough"?** Estimates are averages, with no safety margin. An order that starts
  exactly the estimated blanks falls a little short about half the time.
- **Is a step reachable if its arrow has never been used?** Yes. Any drawn arrow counts, so a rework
  step that no piece has visited withholds the estimate until the manager states its rates.
- **What if the rates, unlike the drawing, leave no way out of a loop, or finish nothing?** The
  estimate is withheld, with its own reason.
- **Should a step keep its history when it only gains an arrow?** It doesn't. If a step has passed
  10,000 pieces, and gets an arrow to `scrap` so that one can be recorded, it then scraps everything
  and the estimate is withheld. Keeping the history would make a real change slow to show instead.
- **Should names that look alike be the same?** They aren't. A capital, an invisible character or
  another way of typing an Urdu letter makes a second bench, and splits its work in `GET /benches`.
  They could be matched loosely instead.
- **Should `GET /healthz` fail while the database is down?** It doesn't, though other requests get a
  503. If it did, an outage would have a load balancer drop every copy at once.

## Rules that must always hold

1. No piece is lost or invented: an order's pieces started equal those in progress, finished and
   scrapped, and no step holds fewer than none.
2. A route is accepted only if every step can lead to completion or scrap.
3. I'm never given a guess: if a reachable step has no history or stated rate, the estimate is
   withheld and that step is named.
4. An estimate counts every branch and every trip round a loop.
5. The blanks that I'm told to forge are enough on average, and one fewer wouldn't be.
6. Only a manager draws routes, takes orders and starts blanks.
7. Once I'm told that a token has been replaced, it signs nobody in, and nothing more is saved by it.

## Other rules

- A step with one arrow still needs history or a stated rate of 1.
- A step is reachable from the route's first step, or from one where the order has pieces. For
  `GET /benches`, only from those that have pieces. A route may have steps that aren't reachable.
- History belongs to one step of one route, over all its orders, and never expires. A piece that has
  been reworked is taken to fare like any other.
- Pieces only move along drawn arrows, so a step needs an arrow to `scrap` to record any. They never
  move between orders, and an order may finish more than its quantity.
- An order can't be changed, closed or deleted. Nor can a route be deleted.
- A redrawing applies at once to all of the route's orders, and matches steps by name. It can't drop
  a step where pieces are waiting. A step that's dropped, or whose arrows change, begins its history
  again.
- An inspection can be voided once, while its step is on the route and each other place that it sent
  to still has that many of the order's pieces. Those that it sent back to its own step may have
  moved on. It then leaves the history, and stays in the list.
- Benches are matched by name across routes. "Busiest" means the most visits, since a bench's speed
  isn't known.
- In `GET /benches`, a route whose estimate is withheld is listed in `withheld`, and the `visits` of
  all its benches are null. Those benches are ranked by the visits that are known: those from
  other routes, and one for each of that route's pieces that's waiting there.
- Each copy of the service works on four `GET /benches` at once, and on three for one account. Others
  wait their turn, and get a 429 after 20 seconds.
- Blanks are rounded up and `expected_finished` down. Visits are rounded to the nearest hundredth,
  and `GET /benches` adds up each route's rounded figures. So its totals can be off by half a
  hundredth for each route, and the limit of a trillion applies to each route's, not to their sum.
- Names have 1 to 100 characters and are compared exactly. Those of accounts and routes, and orders'
  references, are unique.
- A route has up to 100 steps, in a request of up to 1 MiB, and a stated rate has up to four decimal
  places. An order is for up to a billion pieces, and may start a billion blanks.
