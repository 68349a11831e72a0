// Where one order's pieces are. A place is a step's name, or one of the route's two ends.
import ./route

// The most blanks that one order may start, which keeps every total far from overflow.
pub const max_pieces = 1_000_000_000

pub type Count = Int where 0 <= it <= max_pieces
pub type Quantity = Int where 1 <= it <= max_pieces

pub type Pieces {
  pub readonly started: Count = 0,
  pub readonly waiting: Map<Text, Int> = Map(),
  pub readonly finished: Int = 0,
  pub readonly scrapped: Int = 0,
}
  claim @started == @waiting.values().sum() + @finished + @scrapped
  claim @finished >= 0 and @scrapped >= 0 and every _, count in @waiting { count >= 0 }

// Returns none if the numbers don't add up.
pub fn Pieces.restore(
  started: Count,
  take waiting: Map<Text, Int>,
  finished: Count,
  scrapped: Count,
) -> Pieces? {
  claim (result is not none)
    == (started == (old waiting).values().sum() + finished + scrapped
      and every _, count in old waiting { count >= 0 })
  claim if result is some(kept) {
    identical(kept.waiting, old waiting) and kept.finished == finished and kept.scrapped == scrapped
  }

  if waiting.any((_, count) => count < 0) { return none }
  if started != waiting.values().sum() + finished + scrapped { return none }
  Pieces { started, waiting, finished, scrapped }
}

pub fn Pieces.new() -> Pieces { Pieces {} }

pub fn Pieces.in_progress(self) -> Int {
  claim @started == result + @finished + @scrapped

  @waiting.values().sum()
}

pub fn Pieces.at(self, place: Str) -> Int {
  if place == route.finished { return @finished }
  if place == route.scrap { return @scrapped }
  @waiting.get(place) else 0
}

pub data TooMany {}

pub fn Pieces.start(edit self, first_step: Str, blanks: Count) {
  require not route.is_end(first_step)
  claim fails == (old @started + blanks > max_pieces)
  claim if fails { identical(self, old self) } else { @started == old @started + blanks }
  claim every place: Text {
    if succeeds {
      @at(place) == (old self).at(place) + if place == first_step { blanks } else { 0 }
    }
  }

  if @started + blanks > max_pieces { fail TooMany {} }
  @started += blanks
  @waiting[first_step] = (@waiting.get(first_step) else 0) + blanks
}

// A place doesn't hold as many pieces as were to be taken from it.
pub data TooFew { place: Text }

// Sets the count of blanks that were started. The first step makes up the whole difference.
pub fn Pieces.correct(edit self, first_step: Str, started: Count) {
  require not route.is_end(first_step)
  claim fails == (old @started - started > (old self).at(first_step))
  claim if fails { identical(self, old self) } else { @started == started }
  claim every place: Text {
    if succeeds {
      @at(place)
        == (old self).at(place) + if place == first_step { started - old @started } else { 0 }
    }
  }

  left = @at(first_step) + started - @started
  if left < 0 { fail TooFew { place: first_step } }
  @started = started
  @waiting[first_step] = left
}

// A mistyped start that's noticed at once can always be corrected, and leaves the counts as if it
// had been typed right. Like `recall_undoes_send`, this is only here for its claim.
pub fn correction_mends_start(
  before: Pieces,
  first_step: Str,
  typed: Count,
  meant: Count,
  place: Str,
) -> Bool {
  require not route.is_end(first_step)
  claim result

  var mistaken = copy before, right = copy before
  mistaken.start(first_step, typed) catch _ { return true }
  right.start(first_step, meant) catch _ { return true }
  mistaken.correct(first_step, right.started) catch _ { return false }
  mistaken.started == right.started and mistaken.at(place) == right.at(place)
}

// How many pieces an inspector sent to one place.
pub data Move { place: Text, pieces: Count }

spec fn sent_to(moves: [Move], place: Str) -> Int {
  moves.sum(move => if move.place == place { move.pieces } else { 0 })
}

// Moves the pieces that were inspected at a step. They all have to be there beforehand, even those
// that are sent straight back to it.
pub fn Pieces.send(edit self, step: Str, moves: [Move]) {
  claim fails == (moves.sum(move => move.pieces) > (old self).at(step))
  claim if fails { identical(self, old self) }
  claim @started == old @started
  claim every place: Text {
    if succeeds {
      @at(place)
        == (old self).at(place)
          + sent_to(moves, place)
          - if place == step { moves.sum(move => move.pieces) } else { 0 }
    }
  }

  if moves.sum(move => move.pieces) > @at(step) { fail TooFew { place: step } }
  for move in moves { @move(step, move.place, move.pieces) }
}

// Undoes a `send`. It fails if another place no longer has as many pieces as were sent to it. Those
// that were sent back to their own step never left, so it doesn't matter where they are now.
pub fn Pieces.recall(edit self, step: Str, moves: [Move]) {
  claim succeeds == every move in moves {
    move.place == step or sent_to(moves, move.place) <= (old self).at(move.place)
  }

  claim if fails { identical(self, old self) }
  claim @started == old @started
  claim every place: Text {
    if succeeds {
      @at(place)
        == (old self).at(place)
          - sent_to(moves, place)
          + if place == step { moves.sum(move => move.pieces) } else { 0 }
    }
  }

  var after = copy self
  for move in moves {
    if move.place == step { continue }
    if move.pieces > after.at(move.place) { fail TooFew { place: move.place } }
    after.move(move.place, step, move.pieces)
  }

  self = after
}

// A mistake that's noticed at once can always be taken back, and leaves no trace in the counts.
// Nothing calls this. It's a function because a claim can't make calls that edit.
pub fn recall_undoes_send(before: Pieces, step: Str, moves: [Move], place: Str) -> Bool {
  claim result

  var after = copy before
  after.send(step, moves) catch _ { return true }
  after.recall(step, moves) catch _ { return false }
  after.at(place) == before.at(place)
}

fn Pieces.move(edit self, from: Str, to: Str, count: Count) {
  require count <= @at(from)
  claim @started == old @started
  claim every place: Text {
    @at(place)
      == (old self).at(place)
        + (if place == to { count } else { 0 })
        - (if place == from { count } else { 0 })
  }

  for (place, change) in [(from, -count), (to, Int(count))] {
    if place == route.finished {
      @finished += change
    } else if place == route.scrap {
      @scrapped += change
    } else {
      @waiting[place] = (@waiting.get(place) else 0) + change
    }
  }
}
