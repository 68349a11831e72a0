// The manager takes orders, says how sure each has to be, starts blanks and corrects their count.
import error
import json { Json }
import sql { Row }
import server/db { Page, PageRequest, Tx }
import server/http { Created, SignedIn, Staff }
import server/owned
import server/row_ids { Id }
import server/verbs { Verbs }
import ./access { Bearer, Orders }
import ./names { Name }
import ./outlook { Confidence }
import ./pieces { Count, Pieces, Quantity }
import ./refusals
import ./routes

pub fn add_routes(edit router: http.Router<Bearer>) {
  router.change("POST /orders", add)
  router.read("GET /orders", list)
  router.query("GET /orders/:id", show)
  router.change("POST /orders/:id/blanks", start_blanks)
  router.change("PUT /orders/:id/started", correct_started)
  router.change("PUT /orders/:id/confidence", set_confidence)
  router.change("DELETE /orders/:id/confidence", clear_confidence)
}

// ## Loading and saving

pub data Order {
  id: Id<Orders>,
  reference: Text,
  route_id: Int,
  quantity: Quantity,
  confidence: Confidence?,
  pieces: Pieces,
}

data Stored is Row {
  id: Id<Orders>,
  reference: Text,
  route_id: Int,
  quantity: Quantity,
  confidence: Confidence?,
  started: Count,
  finished: Count,
  scrapped: Count,
}

data Pile is Row { order_id: Int, step: Text, pieces: Int }

pub fn load(edit tx: Tx, id: Int) -> Order {
  row = error.found(tx.find<Stored>(access.orders(), id))
  piles = tx.all<Pile>("select * from {access.piles()} where order_id = {id} order by step")
  row.with_piles(piles)
}

// A page of the orders that have finished fewer than their quantity.
pub fn unfinished(edit tx: Tx, wanted: PageRequest) -> Page<Order> {
  page = tx.page<Stored>(access.orders().where("finished < quantity"), "id", wanted)
  ids = page.items.map(row => row.id.value)
  piles = tx.all<Pile>("select * from {access.piles()} where order_id = any({ids}) order by step")
  by_order = piles.group_by(pile => pile.order_id)
  Page {
    items: page.items.map(row => row.with_piles(by_order.get(row.id.value) else [])),
    next: page.next,
  }
}

// The `next` for a page that ends at this order. It's none if there's no later order.
pub fn cursor_after(edit tx: Tx, id: Int) -> Text? {
  tx.page<Stored>(access.orders().where("id >= {id}"), "id", PageRequest { limit: 1 }).next
}

fn Stored.with_piles(self, piles: [Pile]) -> Order {
  waiting = Map.of(piles, pile => (pile.step, pile.pieces))
  counted = Pieces.restore(@started, waiting, @finished, @scrapped)
    else panic("the database's rule keeps an order's pieces adding up")
  Order {
    id: @id,
    reference: @reference,
    route_id: @route_id,
    quantity: @quantity,
    confidence: @confidence,
    pieces: counted,
  }
}

pub fn save_pieces(edit tx: Tx, order: Order) {
  (id, counted) = (order.id.value, order.pieces)
  tx.must_change("""
    update {access.order_totals()}
    set started = {counted.started}, finished = {counted.finished}, scrapped = {counted.scrapped}
    where id = {id}
    """)
  tx.execute("delete from {access.piles()} where order_id = {id}")
  piles = order.piles().map((step, count) => Pile { order_id: id, step, pieces: count })
  _ = tx.insert_all(access.piles(), piles)
}

// The pieces at each step that has any, in order of the steps' names.
fn Order.piles(self) -> Map<Text, Int> {
  piles =
    @pieces.waiting.filter_map((step, count) => if count > 0 { (copy step, count) } else { none })
  Map.of_pairs(piles.sorted())
}

// The steps of a route where any order has pieces.
pub fn steps_in_use(edit tx: Tx, route_id: Int) -> List<Text> {
  tx.all<Text>("""
    select distinct step from {access.piles()} join {access.orders()} on work_order.id = pile.order_id
    where route_id = {route_id} order by step
    """)
}

data RoutePile is Row { route_id: Int, step: Text, pieces: Int }

// For each route that has pieces in progress, how many of all its orders' are at each step.
pub fn piles_by_route(edit tx: Tx) -> Map<Int, Map<Text, Int>> {
  var by_route = Map<Int, Map<Text, Int>>()
  for pile in tx.all<RoutePile>("""
    select route_id, step, sum(pieces)::bigint as pieces
    from {access.piles()} join {access.orders()} on work_order.id = pile.order_id
    group by route_id, step order by route_id
    """) {
    by_route.get_or_insert(pile.route_id, Map())[pile.step] = pile.pieces
  }

  by_route
}

// ## Replies

pub data Shown is Json {
  id: Id<Orders>,
  reference: Text,
  route_id: Int,
  quantity: Int,
  confidence: Confidence?,
  started: Int,
  in_progress: Int,
  finished: Int,
  scrapped: Int,
  waiting: Map<Text, Int>,
}

pub Shown is row_ids.Searchable { skip waiting }

pub fn Order.shown(self) -> Shown {
  claim result.started == result.in_progress + result.finished + result.scrapped

  Shown {
    id: @id,
    reference: @reference,
    route_id: @route_id,
    quantity: @quantity,
    confidence: @confidence,
    started: @pieces.started,
    in_progress: @pieces.in_progress(),
    finished: @pieces.finished,
    scrapped: @pieces.scrapped,
    waiting: @piles(),
  }
}

// ## Handlers

pub fn check_confidence(confidence: Confidence?, quantity: Quantity) {
  if confidence is not none and quantity > outlook.max_quantity {
    fail error.new(
      400,
      "A confidence is for a quantity of up to {outlook.max_quantity}.",
      code: "too_large_for_confidence",
    )
  }
}

data NewOrder is Json {
  reference: Name,
  route_id: Int,
  quantity: Quantity,
  confidence: Confidence?,
}

fn add(manager: Staff<Bearer>, edit tx: Tx, new: NewOrder) -> Created<Shown> {
  access.hold_token(edit tx, http.caller_of_staff(manager))
  check_confidence(new.confidence, new.quantity)
  _ = routes.load(edit tx, new.route_id)
  id = tx.execute_one<Int>("""
    insert into {access.orders_for_manager(manager)} (reference, route_id, quantity, confidence)
    values ({new.reference}, {new.route_id}, {new.quantity}, {new.confidence})
    on conflict (reference) do nothing returning id
    """)
    else fail error.conflict("An order has that reference already.", code: "reference_taken")

  Created(load(edit tx, id).shown())
}

data Listed is Json, Row {
  id: Int,
  reference: Text,
  route_id: Int,
  quantity: Int,
  confidence: Confidence?,
  finished: Int,
}

fn list(_: SignedIn<Bearer>, paging: owned.Wanted<100>) -> Page<Listed> {
  db.page<Listed>(access.orders(), "id", paging.page())
}

fn show(_: SignedIn<Bearer>, edit tx: Tx, id: Int) -> Shown { load(edit tx, id).shown() }

data Blanks is Json { count: Quantity }

fn start_blanks(manager: Staff<Bearer>, edit tx: Tx, id: Int, blanks: Blanks) -> Shown {
  access.hold_token(edit tx, http.caller_of_staff(manager))
  var order = load(edit tx, id)
  first_step = routes.load(edit tx, order.route_id).steps[0].name
  order.pieces.start(first_step, blanks.count) catch _ {
    fail error.conflict("An order may start {pieces.max_pieces} blanks in all.", code: "too_many")
  }

  save_pieces(edit tx, order)
  order.shown()
}

data Correction is Json { started: Count }

fn correct_started(manager: Staff<Bearer>, edit tx: Tx, id: Int, correction: Correction) -> Shown {
  access.hold_token(edit tx, http.caller_of_staff(manager))
  var order = load(edit tx, id)
  first_step = routes.load(edit tx, order.route_id).steps[0].name
  order.pieces.correct(first_step, correction.started) catch short {
    fail refusals.about_step(
      error.conflict(code: "too_few"),
      `The order has too few pieces waiting at {step} to lower its count that far.`,
      short.place,
    )
  }

  save_pieces(edit tx, order)
  order.shown()
}

data NewConfidence is Json { confidence: Confidence }

fn set_confidence(manager: Staff<Bearer>, edit tx: Tx, id: Int, new: NewConfidence) -> Shown {
  access.hold_token(edit tx, http.caller_of_staff(manager))
  save_confidence(manager, edit tx, id, new.confidence)
}

fn clear_confidence(manager: Staff<Bearer>, edit tx: Tx, id: Int) -> Shown {
  access.hold_token(edit tx, http.caller_of_staff(manager))
  save_confidence(manager, edit tx, id, none)
}

fn save_confidence(manager: Staff<Bearer>, edit tx: Tx, id: Int, confidence: Confidence?) -> Shown {
  order = Order { ..load(edit tx, id), confidence }
  check_confidence(confidence, order.quantity)
  tx.must_change("""
    update {access.orders_for_manager(manager)} set confidence = {confidence} where id = {id}
    """)

  order.shown()
}
