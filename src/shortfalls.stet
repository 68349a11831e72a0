// Lists the unfinished orders that need more blanks, or can't be estimated. Only an order's
// estimate can tell, so this reads and estimates them a batch at a time, until it has a page.
import json { Json }
import server/db { Page, PageRequest, Tx }
import server/http { Later, SignedIn }
import server/owned
import server/verbs { Verbs }
import ./access { Bearer }
import ./estimates { Estimate }
import ./orders { Order }
import ./outlook
import ./query
import ./rates { RatedRoute }
import ./route { Route }
import ./routes
import ./turns

pub fn add_routes(edit router: http.Router<Bearer>) {
  router.with(http.Options { cpu: 30s }, group => group.read("GET /shortfalls", list))
}

data Shortfall is Json { order: orders.Shown, estimate: Estimate }

// A request is stopped after 30 seconds. If a page could take longer, no later order could ever be
// seen. So it ends with what it has after half of that, which leaves time for a slow last batch.
const time_for_page = 15s

fn list(
  _: SignedIn<Bearer>,
  request: http.Request,
  paging: Later<owned.Wanted<100>>,
) -> Page<Shortfall> {
  query.refuse_other_names(request, ["limit", "after"])
  wanted = paging.read().page()
  deadline = Clock.monotonic() + time_for_page
  turns.run("shortfalls", () => find_page(request, wanted, deadline))
}

fn find_page(
  request: http.Request,
  wanted: PageRequest,
  deadline: MonotonicTime,
) -> Page<Shortfall> {
  var items = List<Shortfall>(), after = wanted.after
  loop {
    batch = db.snapshot(tx => load_batch(edit tx, after))

    // One more than fits shows that there's another page.
    room = wanted.limit + 1 - items.size
    items.append(request.compute(() => batch.first_shortfalls(room)))
    if items.size > wanted.limit {
      items.truncate(wanted.limit)
      last_id = items[wanted.limit - 1].order.id.value
      return Page { items, next: db.snapshot(tx => orders.cursor_after(edit tx, last_id)) }
    }

    if batch.next is none or Clock.monotonic() >= deadline {
      return Page { items, next: batch.next }
    }

    after = batch.next
  }
}

// Some unfinished orders and their routes, all as they were at one moment.
data OrderBatch { orders: List<Order> = [], routes: Map<Int, RatedRoute> = Map(), next: Text? }

const batch_size = 250

// A request may use 256 MiB. This leaves room for one more route, the orders and the page itself.
const max_route_bytes = 32 << 20

// This is about one order on the largest route, which takes a second. See `work_for`.
const max_work = route.max_steps.pow(4)

// A batch ends early once its routes fill their share of memory, or it has so much work that
// more could run far past the deadline.
fn load_batch(edit tx: Tx, after: Text?) -> OrderBatch {
  page = orders.unfinished(edit tx, PageRequest { after, limit: batch_size })
  var batch = OrderBatch { next: page.next }, work = 0, route_bytes = 0
  for order in page.items {
    id = order.route_id
    if not batch.routes.has(id) {
      batch.routes[id] = routes.load_rated(edit tx, id)
      route_bytes += bytes_for(batch.route_of(order).drawn)
    }

    batch.orders.push(order)
    work += work_for(order, batch.route_of(order).drawn)
    if route_bytes >= max_route_bytes or work >= max_work {
      batch.next = orders.cursor_after(edit tx, order.id.value)
      break
    }
  }

  batch
}

// A rough allowance for what an arrow takes besides its names' letters: the four texts that hold
// them, its rate, its count, and its entries in two maps.
const bytes_per_arrow = 256

// About the most memory that a route and its history take. An arrow's place is named in `sends_to`,
// the stated rates and the history, which also names its step.
fn bytes_for(drawn: Route) -> Int {
  drawn.steps.sum(
    step => step.bench.size
      + step.sends_to.sum(place => bytes_per_arrow + step.name.size + 3 * place.size)
  )
}

// About how long an order's estimate takes at worst. The two kinds of work can be added because a
// unit of either was measured at about 10 ns, to within a factor of two.
fn work_for(order: Order, drawn: Route) -> Int {
  // Solving the loops takes steps³ operations, on numbers whose digits also grow with the steps.
  solving = drawn.steps.size.pow(4)
  if order.quantity > outlook.max_quantity { return solving }

  // For each step that has pieces, the chances multiply every pair of counts from two spreads. Each
  // spread's width grows with the square root of the quantity.
  solving + order.quantity * order.pieces.waiting.size
}

fn OrderBatch.route_of(self, order: Order) -> read RatedRoute {
  @routes.get(order.route_id) else panic("an order's route is loaded with it")
}

fn OrderBatch.estimate(self, order: Order) -> Estimate {
  estimates.estimate(@route_of(order), order.quantity, order.pieces, order.confidence)
}

fn OrderBatch.first_shortfalls(self, most: Int) -> List<Shortfall> {
  require every order in @orders { @routes.has(order.route_id) }
  claim every item in result { not (item.estimate is :estimated(made) and made.is_enough) }

  // No order is passed over unless it has an estimate that's enough, or comes after those that fit.
  claim every at, order in @orders {
    (@estimate(order) is :estimated(made) and made.blanks_to_start == 0)
      or (any item in result { item.order.id == order.id })
      or (result.size == most and every item in result {
        any earlier in @orders[..at] { item.order.id == earlier.id }
      })
  }

  var found = List<Shortfall>()
  for done, order in @orders {
    invariant every item in found {
      any at in 0..done { item.order.id == @orders[at].id }
    }

    invariant every at in 0..done {
      (@estimate(@orders[at]) is :estimated(made) and made.blanks_to_start == 0)
        or any item in found { item.order.id == @orders[at].id }
    }

    if found.size == most { break }
    estimate = @estimate(order)
    if estimate is :estimated(made) and made.is_enough { continue }
    found.push(Shortfall { order: order.shown(), estimate })
  }

  found
}
