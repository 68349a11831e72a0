# How Many Blanks to Forge

In a surgical instrument workshop, forged blanks go through steps such as grinding, hardening and
polishing. At each step some pieces pass, some are sent back for rework and some become scrap, so an
order needs more blanks than it has instruments. This service says how many.

The manager draws each route, and inspectors record where its pieces go. The service follows every
branch and rework loop, and estimates the blanks that an order needs, the visits to each bench, and
whether the pieces underway will be enough. It's an HTTP service for one workshop, and keeps its
data in Postgres. NOTES.md has the rules that must always hold, and the finer ones.

## Running it

Postgres 14 or later has to be installed. This serves http://127.0.0.1:8080, on a development
database:

    export ADMIN_TOKEN=$(openssl rand -hex 16)
    echo $ADMIN_TOKEN
    stet run

ADMIN_TOKEN signs in the first manager, who is called admin. Export the same one in another shell,
and define this function there. The examples below use it, and run in order on an empty database.

    api() { url=127.0.0.1:8080$1; shift; curl -s "$url" -H "Authorization: Bearer $ADMIN_TOKEN" "$@"; echo; }

For real use, `stet release` builds the service into out/, to run on the Postgres that DATABASE_URL
names. HOST and PORT say where it listens, and HOSTS lists the names that it answers to.

## Planning an order

First draw the route. Blanks start at its first step. A step's `sends_to` lists its arrows: onward
for a pass, back for a reject, or to `finished` or `scrap`. Its `rates` are the shares that you
expect on those arrows. They're optional, and add up to 1.

    api /routes --json '{"name": "Mayo scissors", "steps": [
      {"name": "grind", "bench": "wheels", "sends_to": ["harden", "scrap"],
       "rates": {"harden": 0.9, "scrap": 0.1}},
      {"name": "harden", "bench": "furnace", "sends_to": ["polish"], "rates": {"polish": 1}},
      {"name": "polish", "bench": "wheels", "sends_to": ["finished", "grind", "scrap"],
       "rates": {"finished": 0.75, "grind": 0.2, "scrap": 0.05}}]}'

Then ask how many blanks 675 scissors need.

    api '/routes/1/estimate?quantity=675'                   # 820, and 1,900 visits to the wheels
    api '/routes/1/estimate?quantity=675&confidence=0.95'   # 842

An estimate is an average, with no safety margin, so those 820 blanks fill the order only 52% of the
time. Name a confidence, from 0.5 to 0.9999, and you're told the fewest blanks that are enough on
average and give at least that chance.

| `confidence` | `blanks_to_start` | `chance_with_blanks` | `expected_surplus` |
|-|-|-|-|
| none | 820 | 0.5221 | 0.00 |
| 0.95 | 842 | 0.9519 | 18.10 |

Now take the order, and start its blanks.

    api /orders --json '{"reference": "PO-1", "route_id": 1, "quantity": 675, "confidence": 0.95}'
    api /orders/1/blanks --json '{"count": 842}'
    api /orders/1/estimate   # it's enough

As the work goes on, inspectors record where the pieces went, and the estimates follow. Here
grinding scraps half of the blanks.

    api /orders/1/inspections --json '{"step": "grind", "sent": {"harden": 421, "scrap": 421}}'
    api /orders/1/estimate   # it's no longer enough: start 841 more
    api /shortfalls          # the orders that need more, which are just PO-1
    api /benches             # where the work will pile up, which is at the wheels

An order's confidence is optional. You can try another without saving it, change it or clear it.

    api '/orders/1/estimate?confidence=0.99'
    api /orders/1/confidence -X PUT --json '{"confidence": 0.99}'
    api /orders/1/confidence -X DELETE

`GET /shortfalls` lists, by id, each order that has finished fewer than its quantity, and whose own
estimate is withheld or isn't enough. Each item has the `order` and its `estimate`. A page that has
taken 15 seconds ends early, perhaps with no items, so the list is only over when there's no `next`.

## Reading an estimate

An estimate is for a route or an order, and either takes `?confidence=`. One whose `status` is
`estimated` has these figures:

- `expected_finished`, `chance_now` and `is_enough`, for the pieces that have been started already
- `blanks_to_start`, beyond those, the `confidence` that they're for, if any, and the `yield_per_blank`
- `chance_with_blanks`, and the `expected_surplus` over the quantity, if those are started too
- `benches` and `steps`, each with the pieces `waiting` there and the `visits` still to come, which
  include those of the blanks to start. A step also has the pieces `inspected` in its history.

One whose `status` is `withheld` is still a 200, and has a `reason`:

| Reason | Meaning |
|-|-|
| `no_rate` | The `steps` can be reached, and have no history or stated rate |
| `thin_history` | There's a confidence, and the `steps` can be reached and are thin. Only `no_rate` comes before this |
| `endless_loop` | By the present rates, pieces that get to the `steps` never come out |
| `nothing_finishes` | More blanks are needed, if only for the confidence, and by the present rates every blank becomes scrap |
| `too_large` | A figure would be over a trillion |

## How far to trust a chance

An order is filled when at least its quantity ends up finished. A chance is rounded down to four
places, and is 1 only when, at these rates, the order can't fall short. For a quantity over 100,000
the chances are left out, and a confidence gets a 400.

**The chances trust the rates, and don't allow for a whole tray being spoiled together.** They take
each piece to go its own way from where it is now, at exactly the rates in force, even if those are
a guess. If one bad heat can ruin a tray, the real risk is greater than they show.

**A few pieces alone give no chance.** A step is *thin* while it has two or more arrows, no stated
rates, and 1 to 99 pieces of history. While one can be reached, an estimate with a confidence is
withheld as `thin_history`, and one with no confidence leaves out both chances. State the step's
rates, or wait for its hundredth piece. `GET /benches` still gives its visits.

**Even 100 pieces can miss a rare loss, whatever rate you stated, and then show a chance of 1.** If
one piece in 100 is scrapped, the first 100 all pass 37% of the time. From then on only the history
counts, so the step looks as if it lost nothing until a loss is recorded.

## Where the rates come from

**Stated rates give way over 100 pieces.** While a step has stated rates and fewer than 100 pieces
in its history, the stated rates stand in for the pieces that it lacks. With n pieces inspected, an
arrow's rate is

    (the pieces that went along it + (100 - n) × its stated rate) / 100

Say that an order for 675 scissors has no confidence and starts 820 blanks, and the first piece ever
ground is scrapped. Grind's scrap rate goes from 0.1 to 0.109, and the order needs 12 more blanks.

A void or a redrawing takes effect at once. Every estimate uses these rates exactly.
`GET /routes/:id/rates` rounds them to four places, and gives each step's `source` and the real
pieces `inspected`:

| Source | The step has |
|-|-|
| `stated` | Stated rates, and no history |
| `blended` | Stated rates, and 1 to 99 pieces |
| `history` | 100 pieces or more, or any pieces and no stated rates |
| `missing` | No stated rates, and no history |

## Redrawing a route

To change a route, send the whole new drawing to `PUT /routes/:id`.

**A step that only gains arrows keeps its history.** To record a first cracked piece, redraw its
step with an arrow to `scrap`, and leave that arrow's rate out or state it as 0. The new arrow
starts with no pieces.

**A step only loses its history if you name it.** When its work has changed, add
`"forget": ["grind"]` to the redrawing. Each step in that list begins its history again, whether or
not its arrows change, and its inspections stay listed. History that was forgotten stays forgotten.
A name that isn't on the route before the redrawing gets a 422 `unknown_step`.

A step can't keep its history if it's dropped or renamed, loses an arrow, or gains one with a stated
rate above 0. Renaming a step takes an arrow from each step that sends to it, too. If any of those
has pieces in its history and isn't in `forget`, you get a 409 `history_lost` that names them all,
and nothing changes. Every other refusal comes first.

## Mending a mistake

To take back an inspection, void it. Its pieces return to their step, and it leaves the history.

    api /inspections/1/void -X POST
    api /orders/1/estimate   # it's enough again

If you typed 8200 blanks for 820, set the order's `started` to what it should be, from 0 to a
billion.

    api /orders --json '{"reference": "PO-2", "route_id": 1, "quantity": 675}'
    api /orders/2/blanks --json '{"count": 8200}'
    api /orders/2/started -X PUT --json '{"started": 820}'

The difference is added to, or taken from, the order's pieces waiting at the route's first step, as
it's drawn now. That works after inspections too: the other pieces, the history and the rates stay
as they are. The estimate, the benches and the shortfalls follow at once.

If fewer pieces are waiting there than would have to go, you get a 409 `too_few`, and nothing
changes. So if you've recorded blanks that never existed as scrap, void that inspection first, which
also takes it out of the history, and then correct the count.

## People and their tokens

Each person is a manager or an inspector, and signs in with a token. Replacing someone's token ends
their last one, which is how you shut them out.

    api /accounts --json '{"name": "Asma", "role": "inspector"}'   # shows her token, once
    api /accounts/2/token -X POST                                  # shows a new one, once

To replace the admin's token, change ADMIN_TOKEN and restart every copy of the service.

**Shutting out a manager doesn't end the other tokens that they were shown.** A manager sees the
token of each account that they add, and each token that they replace. Those still work, so replace
them too. `GET /accounts` doesn't say who added an account or last replaced its token.

## Requests

Each request needs a bearer token, apart from `GET /healthz`.

| Request | Who | What it does |
|-|-|-|
| `POST /accounts`, `GET /accounts` | manager | Adds a `manager` or an `inspector`, or lists them |
| `POST /accounts/:id/token` | manager | Gives anyone but the admin a new token, and ends their last |
| `POST /routes`, `PUT /routes/:id` | manager | Draws a route, or draws it again and may `forget` steps' history |
| `GET /routes`, `GET /routes/:id` | anyone | Lists routes, or shows one |
| `GET /routes/:id/rates` | anyone | Each step's rates, and where they come from |
| `GET /routes/:id/estimate?quantity=N` | anyone | The estimate for a new order |
| `POST /orders` | manager | Takes an order, which may have a `confidence` |
| `PUT /orders/:id/confidence`, `DELETE /orders/:id/confidence` | manager | Sets an order's confidence, or clears it |
| `POST /orders/:id/blanks` | manager | Starts blanks, which adds to the order's count |
| `PUT /orders/:id/started` | manager | Corrects that count |
| `GET /orders`, `GET /orders/:id` | anyone | Lists orders, or shows where one's pieces are |
| `POST /orders/:id/inspections` | anyone | Records where some of a step's pieces went |
| `GET /orders/:id/inspections` | anyone | Lists those records |
| `POST /inspections/:id/void` | its inspector, or a manager | Takes back a mistaken one |
| `GET /orders/:id/estimate` | anyone | The estimate for what's left of an order |
| `GET /benches` | anyone | Visits to come from all pieces in progress, busiest bench first |
| `GET /shortfalls` | anyone | The unfinished orders that need more blanks or can't be estimated |

A list has up to 100 `items`, and a `next` to pass as `?after=`. Send an `Idempotency-Key` header
with a write so that a retry within a day counts once. A token is never shown twice, so a retried
`POST /accounts` gets a 409, and a retried replacement makes another token. A refusal has an `error`
in words, and usually a `code`. On either estimate and on `GET /shortfalls`, a name in the query that
the request doesn't take gets a 400 `unknown_name`, and the `error` names it.

## How long it takes

These were measured on four cores that also ran Postgres. A slower or busy machine can take two or
three times as long.

| Request | For | Seconds |
|-|-|-|
| An estimate | 100 steps with every arrow in use | 0.5 to 1 |
| `GET /benches` | 300 routes of 40 steps | 0.5, or 0.8 if every step is blended |
| `GET /benches` | 3,000 such routes | 6, or 9 if every step is blended |
| `GET /benches` | 4,000 such routes | 8, or 13 if every step is blended |
| `GET /shortfalls` | 1,000 orders on 100 routes of 20 steps | 1.2 to 2.5, and 3 to 4 has been seen elsewhere |

**`GET /benches` can run out of time or memory beyond about 4,000 routes of 40 steps in progress.**
It's stopped after 30 seconds, and gets a 507 if it needs over 256 MiB. Long names bring that limit
closer: with Urdu names of 25 letters and every step blended, it answered for 3,500 and not for 4,000.

## What's proved

The compiler proves these rules for every input. The proofs are about the rules themselves, and stop
at the database and the network. The next two sections say what they rest on and what they leave out.

**Pieces**

- An order's pieces started equal those in progress, finished and scrapped, and no place holds fewer
  than none. Starting blanks, an inspection and a voiding each move exactly the pieces that they
  name, or fail and move none.
- An inspection is refused for lack of pieces exactly when its step has too few, and a voiding
  exactly when another place that it sent to has. So a voiding that comes straight after its
  inspection never lacks pieces, and leaves the counts as they were.
- A correction sets the count that you give. It changes the order's pieces at one step, by the
  difference, and nowhere else. It's refused for lack of pieces exactly when that step has too few,
  and then changes none. So a mistyped start that's corrected straight away leaves the counts as if
  it had been typed right.

**Routes and rates**

- A drawing is accepted as a route exactly when every step can lead to completion or scrap, and it's
  well formed: 1 to 100 steps with names of their own, single arrows to real places, and stated
  rates that are for those arrows and add up to 1. Any arrow counts as a way out, even at a rate of 0.
- The steps that a redrawing picks to begin their history again are exactly those in `forget`, and
  those that it drops, takes an arrow from, or gives a new arrow with a stated rate above 0. So it
  never picks one for gaining an arrow with no such rate. The arrows' order doesn't matter.
- A redrawing never picks a step that has pieces in its history and isn't in `forget`. It's refused
  for lost history exactly when it would have to, and just those steps are named.
- At a step with stated rates, the rates in force are exactly the blend above until it has 100
  pieces, and its history alone from then on. So n pieces move no rate by more than n hundredths
  from what was stated.

**Estimates**

- An order's or a route's estimate is withheld as `no_rate` exactly when a reachable step has no
  history or stated rate, and just those steps are named. So is each route in `GET /benches`, from
  the steps that have pieces, and none of its benches then shows any `visits`.
- An estimate is withheld as `thin_history` exactly when it has a confidence, a thin step is
  reachable and `no_rate` doesn't apply, and just those steps are named.
- An estimate's `blanks_to_start` is enough on average, and the chance that the service works out
  for it reaches any confidence. One fewer would fail at least one of those. `is_enough` says exactly
  whether the pieces already started do both.
- `expected_finished`, `expected_surplus` and `yield_per_blank` are right to their last place. These
  averages count every branch and loop, at the rates in force.
- A chance is shown as 1 exactly when the finished pieces, and those that can't be lost at the rates
  in force, make up the quantity. The chances are left out exactly for a quantity over 100,000, or
  while a thin step is reachable.
- The shortfalls go through orders a batch at a time. Within a batch, and until the page is full,
  no order is skipped if its estimate is withheld or asks for blanks. No estimate that's listed is
  enough.

**Access**

- Every request that writes needs a manager, apart from recording an inspection or voiding one.
- Before a request saves anything, the check of its token is run again, in the same transaction.
  That check lets the admin's token through, since only a restart can replace it.

## What's checked as it runs

- The solver of the loops' equations isn't proved. It works in exact fractions, and its answer is
  only used if each step's visits equal its arrivals, and every piece ends up finished or scrapped.
  Each step's chance of finishing has to be the average of those of the places that it sends to.
  Otherwise the request gets a 500. What's proved above about blanks, averages and a chance of 1
  rests on those checks. It also takes for granted that each step has a chance of finishing, as it
  does for any rates.
- Postgres refuses any commit in which an order's pieces don't add up.

## What's only tested

**Around the proofs**

- Reading requests, loading and saving rows, and writing replies are only tested, which includes
  what `GET /routes/:id/rates` shows. So is handing each rule the right route, history, pieces and
  confidence.
- Tests show that the history equals the inspections that still count, and that estimates are made
  from it and from the right pieces. The server runs beside a plain ledger (src/ledger.tests),
  through generated mixes of starting, correcting, recording, voiding and redrawing. Postgres doesn't
  check this, since each inspection would then have to read all the earlier ones.

**Corrections and redrawings**

- Tests show that the step which a correction changes is the route's first, and that it leaves the
  history, the rates, the inspections and other orders alone. Besides the tests, package.stet keeps
  the code for orders from writing history, routes or inspections.
- They show that a refusal for lost history changes nothing, and comes after the other refusals.
- They show that a redrawing strands no pieces. The proved estimate only counts those at steps that
  are drawn.

**Estimates**

- Tests show that an estimate is given whenever one can be: the solver's answer passes its check,
  and the reasons other than `no_rate` and `thin_history` are only given when they apply. They also
  check the visits to each step and bench, and which bench is busiest. They use worked examples, a
  model that moves pieces a round at a time (src/rounds.tests), and a second solver in
  test/workshop/second_methods.py.
- A chance is worked out in floats, so whether a confidence is truly reached rests on tests. They
  show that a chance is within a billionth of the true one before it's rounded, and that exact ties
  hold. They compare it with an exact model that takes pieces one by one (src/one_by_one.tests), and
  at full size with a second method in test/workshop/second_methods.py.
- For the shortfalls, tests show that every unfinished order is read, that it's judged at its own
  confidence and listed with its own estimate, and that the batches join into pages. They also show
  that following `next` reaches the end, however large the routes and their names
  (test/long_names.py and slow/shortfalls.py).

**Access, retries and load**

- Signing in, finding a token's role, which role counts as a manager, and who may void are only
  tested. So is whether the second check of a token refuses one that has been replaced.
- Tests try retries. They have people record, void and redraw at once, on one server and on two.
  They try a correction at once with an inspection, a start and a redrawing, and requests that take
  one name at once.
- They try the sizes in the timings above, and show that many estimates or lists of shortfalls at
  once don't hold up an inspection.
