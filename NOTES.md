# Notes

## Rules that must always hold

1. No piece is lost or invented: an order's pieces started equal those in progress, finished and
   scrapped, and no step holds fewer than none.
2. A route is accepted only if every step can lead to completion or scrap.
3. I'm never given a guess: if a reachable step has no history or stated rate, the estimate is
   withheld and that step is named.
4. An estimate counts every branch and every trip round a loop.
5. The blanks that I'm told to forge are enough on average, at the rates in force, and reach any
   confidence that I named. One fewer would fail at least one of those.
6. Only a manager draws routes, takes orders, sets their confidence, starts blanks and corrects
   their count.
7. Once I'm told that a token has been replaced, it signs nobody in, and nothing more is saved by it.
8. At a step with stated rates, n inspected pieces move no rate by more than n hundredths from what
   I stated, and from 100 pieces on only the history counts.
9. A redrawing costs a step its recorded history only if I named that step in `forget`. I never have
   to name one just for adding an arrow with no stated rate above 0.
10. No chance is overstated by more than a billionth, and an order that could fall short is never
    shown as certain. While a thin step is reachable, no chance is shown and no confidence is called
    reached. A step is thin while it has two or more arrows, no stated rates, and 1 to 99 pieces of
    history.
11. Following `next` gets me to the end of the shortfalls, on any routes that were accepted, and
    misses no order that needs more blanks, or is unfinished and can't be estimated.
12. A correction only adds or takes away pieces at the route's first step. If too few wait there, it
    gets a 409 `too_few` and changes nothing. It never changes a step's history or rates, the list
    of inspections, or another order.

## Other rules

### Routes

- A route is drawn in a request of up to 1 MiB, and a stated rate has up to four decimal places. A
  route can't be deleted.
- A redrawing applies to all of the route's orders, and matches steps by name. It can't drop a step
  where pieces are waiting, which gets a 409 `step_in_use`.
- A redrawing with several mistakes is refused for the first of these: a flaw in the drawing,
  `unknown_step`, `name_taken`, `step_in_use` and `history_lost`.
- `forget` may be null or empty, or name a step twice. Any text in it that isn't a step gets
  `unknown_step`, even one that couldn't be a name. `POST /routes` doesn't take it.

### Orders and inspections

- An order is for up to a billion pieces, and may start a billion blanks, by its corrected count. It
  can't be closed or deleted, and only its confidence and its count of blanks can be changed.
- Pieces only move along drawn arrows, so a step needs an arrow to `scrap` to record any. They never
  move between orders, and an order may finish more than its quantity.
- A correction may take away any of the order's pieces that wait at the first step, even those that
  came back for rework. The inspection that sent those back can't be voided while they're gone. No
  record is kept of the earlier count.
- An inspection can be voided once, while its step is on the route and each other place that it sent
  to still has that many of the order's pieces. Those that it sent back to its own step may have
  moved on. It stays in the list.
- History belongs to one step of one route, over all its orders, and never expires. A piece that has
  been reworked is taken to fare like any other.

### Estimates

- A step is reachable from the route's first step, or from one where the order has pieces. For
  `GET /benches`, only those that have pieces count. A route may have steps that aren't reachable.
- Any drawn arrow makes a step reachable, used or not. So a rework step that no piece has visited
  withholds the estimate until the manager states its rates. Even a step with one arrow needs
  history or a stated rate of 1.
- A reachable thin step hides the chances, and withholds an estimate with a confidence, even for an
  order that has been filled already.
- The limit of 100,000 for chances and a confidence goes by an order's whole quantity, however few
  pieces it still lacks.
- `expected_finished` is rounded down, and visits to the nearest hundredth. An exact tie in a chance
  holds: exactly 0.99 shows as 0.99, and reaches a confidence of 0.99.
- A confidence has up to four places. One that's written as 0.95000 is accepted in a body, and
  refused in a query. An empty `?confidence=` gets a 400, as does a null in the `PUT`. In
  `POST /orders`, a null is the same as leaving it out. Clearing a confidence answers 200 even if
  there was none.

### The benches and the shortfalls

- Benches are matched by name across routes. "Busiest" means the most visits, since a bench's speed
  isn't known.
- `GET /benches` adds up each route's rounded visits. So its totals can be off by half a hundredth
  for each route, and the limit of a trillion applies to each route's, not to their sum.
- In `GET /benches`, a route whose estimate is withheld is listed in `withheld`, and the `visits` of
  all its benches are null. Those benches are ranked by the visits that are known: those from
  other routes, and one for each of that route's pieces that's waiting there.
- Each of the shortfalls is as of one moment, though a page's items may be of different ones.
- Each copy of the service works on four `GET /benches` at once, and on three for one account. Others
  wait their turn, and get a 429 after 20 seconds. `GET /shortfalls` has as many turns of its own.

### Any request

- Names have 1 to 100 characters and are compared exactly, so a capital or an invisible character
  makes a second bench. Those of accounts and routes, and orders' references, are unique.
- `unknown_name` comes before any value in the query is looked at, and before the order or the route
  is found. A request that isn't an estimate or the shortfalls ignores an unknown name in its query.
- `GET /healthz` stays 200 while the database is down, though other requests get a 503.
