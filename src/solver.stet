// Works out whether a position can be won, and how.
//
// Some floes have tens of millions of positions, so the answers can't be listed ahead of time. But
// nearly all of those are a few moves from a win, and a search from any one position stays small.
part proofs/solver

import ./chart { Direction }
import ./floe { Floe }
import ./game { is_won, take_turn }
import ./rulebook { scene }

// The first move of a route, and that route's length.
pub data Tip { way: Direction, moves: Size }

// Whether some series of at most that many moves wins.
pub spec fn wins_within(floe: Floe, moves: Int) -> Bool {
  decreases moves

  if moves < 0 { return false }
  is_won(floe)
    or (moves > 0 and any way: Direction {
      after(floe, way) is some(next) and wins_within(next, moves - 1)
    })
}

// The same, for a series that begins that way.
pub spec fn wins_by(floe: Floe, way: Direction, moves: Int) -> Bool {
  after(floe, way) is some(next) and wins_within(next, moves - 1)
}

// `any count: Int` would only cover numbers that fit in 64 bits. Inside a spec type an Int can be
// of any size, so this lets a claim speak of every series of moves, however long.
pub spec data UnlimitedMoves { count: Int }

pub spec fn can_be_won(floe: Floe) -> Bool {
  any moves: UnlimitedMoves { wins_within(floe, moves.count) }
}

// The tip wins, no way is shorter, and none that's as short comes earlier.
pub spec fn is_best(floe: Floe, tip: Tip) -> Bool {
  wins_by(floe, tip.way, tip.moves)
    and not wins_within(floe, tip.moves - 1)
    and every way: Direction {
      if Int(way) < Int(tip.way) { not wins_by(floe, way, tip.moves) }
    }
}

// Following the tips wins in exactly the number of moves given.
pub proof fn tips_count_down(floe: Floe, tip: Tip, next: Floe, next_tip: Tip) {
  require is_best(floe, tip) and after(floe, tip.way) == next

  claim can_be_won(next) and is_won(next) == (tip.moves == 1)
  claim if is_best(next, next_tip) { next_tip.moves == tip.moves - 1 }

  is_won_within(next, tip.moves - 1)
  if is_best(next, next_tip) {
    if next_tip.moves > tip.moves - 1 { more_moves_win(next, tip.moves - 1, next_tip.moves - 1) }
    if next_tip.moves < tip.moves - 1 { more_moves_win(next, next_tip.moves, tip.moves - 2) }
  }
}

// Remembers what its searches have shown, so that most questions need little or no searching.
pub type Solver { is_winnable: Map<Floe, Bool> }
  claim is_true(@is_winnable)

pub fn Solver.new() -> Solver { Solver { is_winnable: Map() } }

pub fn Solver.can_win(edit self, floe: Floe) -> Bool {
  claim result == can_be_won(floe)

  if is_won(floe) { return true }
  if @is_winnable.get(floe) is some(answer) { return answer }
  (visits, found) = search(floe, @is_winnable)
  if found is none {
    for visited, _ in visits { @is_winnable[visited] = false }
  }

  var on_route = found
  while on_route is some(at) {
    invariant is_true(@is_winnable)
    decreases (on_route else -1) + 1

    proof parent_can_be_won(floe, visits, at)
    @is_winnable[visits.key_at(at)] = true
    on_route = visits.value_at(at).parent
  }

  @is_winnable[floe] = found is not none
  found is not none
}

// Asks about each position on a winning route. From its end backward, that takes almost no search.
pub fn Solver.learn(edit self, start: Floe, route: [Direction]) {
  var passed: List<Floe> = [start]
  for at, way in route {
    passed.push(after(passed[at], way) else panic("the move is refused"))
  }

  for floe in reverse passed { _ = @can_win(floe) }
}

// Returns none if the position is won or lost.
pub fn find_tip(floe: Floe) -> Tip? {
  claim if result is some(tip) { is_best(floe, tip) } else { is_won(floe) or not can_be_won(floe) }

  if is_won(floe) { return none }

  // It can't stop at a position that's merely known to be winnable, which may be the long way
  // round.
  (visits, found) = search(floe, Map())
  prove if found is some(at) { is_won(visits.key_at(at)) }
  proof first_win_is_best(floe, visits, found else visits.size)
  visits.value_at(try found).route
}

// How a search first reached a position. `parent` is the visit that it came from, if not the start.
type Visit { route: Tip, parent: Size? }

// A Map keeps its order, so this is also the search's queue.
type Visits = Map<Floe, Visit>

// Visits the positions that can follow `start`, nearest first and then in the order of their first
// moves. Stops at one that's won or known to be winnable, and returns its place among the
// visits.
fn search(start: Floe, is_winnable: Map<Floe, Bool>) -> (Visits, Size?) {
  proved require is_true(is_winnable) and not is_won(start)
  claim is_traced(start, result.0) and is_in_order(result.0)
  claim is_explored(start, result.0, result.1 else result.0.size)
  claim can_be_won(start) == (result.1 is not none)
  claim if result.1 is some(at) {
    at < result.0.size
      and can_be_won(result.0.key_at(at))
      and (is_won(result.0.key_at(at)) or is_winnable.has(result.0.key_at(at)))
  } else {
    every visited, _ in result.0 { not can_be_won(visited) }
  }

  var visits = Visits(), at = 0
  for done, way in Direction.all {
    invariant is_traced(start, visits) and is_in_order(visits)
    invariant every i in 0..visits.size { 4 <= rank_at(visits, i) < 4 + done }
    invariant every other: Direction {
      if Int(other) < done { has_reached(visits, after(start, other), 4 + Int(other)) }
    }

    reach(edit visits, after(start, way), Visit { route: Tip { way, moves: 1 }, parent: none })
  }

  while at < visits.size {
    invariant 0 <= at <= visits.size
    invariant is_traced(start, visits) and is_in_order(visits)
    invariant is_explored(start, visits, at)
    invariant every i in at..visits.size {
      every j in 0..visits.size { rank_at(visits, j) <= rank_at(visits, i) + 4 }
    }

    // App.move's `claim terminates` needs this, but it only says that a Map can't grow for ever,
    // which a search that ran out of memory would meet too. That a search ends with an answer,
    // because no position is visited twice, is only tested.
    decreases Size.largest() - at

    known = is_winnable.get(visits.key_at(at))
    if is_won(visits.key_at(at)) or known == true {
      proof is_won_within(visits.key_at(at), 0)
      proof start_can_be_won(start, visits, at)
      return (visits, at)
    }

    if known is none {
      spec before = visits
      expand(edit visits, at, proof_only(start))
      proof stays_explored(start, visits, before, at, rank_at(before, at) + 4)
    }

    prove is_explored(start, visits, at)
    at += 1
  }

  proof all_are_lost(start, visits)
  (visits, none)
}

fn expand(edit visits: Visits, at: Size, start: ProofOnly<Floe>) {
  proved require at < visits.size and is_traced(start, visits) and is_in_order(visits)
  proved require every i in 0..visits.size { rank_at(visits, i) <= rank_at(visits, at) + 4 }
  claim is_traced(start, visits)
    and is_in_order(visits)
    and extends(visits, old visits, rank_at(old visits, at) + 4)
  claim is_expanded(visits, at)

  route = visits.value_at(at).route
  onward = Visit { route: Tip { way: route.way, moves: route.moves + 1 }, parent: at }
  spec here = visits.key_at(at)
  for done, way in Direction.all {
    invariant is_traced(start, visits) and is_in_order(visits)
    invariant extends(visits, old visits, rank(onward))
    invariant every other: Direction {
      if Int(other) < done { has_reached(visits, after(here, other), rank(onward)) }
    }

    spec before = visits
    prove visits.key_at(at) == here
    reach(edit visits, after(visits.key_at(at), way), onward)
    prove has_reached(visits, after(here, way), rank(onward))
    prove every other: Direction {
      if Int(other) < done { has_reached(visits, after(here, other), rank(onward)) }
    } by {
      stays_reached(visits, before, rank(onward), after(here, other), rank(onward))
    }
  }
}

fn reach(edit visits: Visits, next: Floe?, visit: Visit) {
  if next is some(floe) { _ = visits.position_or_insert(floe, visit) }
}

// Where a turn ends, or none if the move is refused. It's quicker than making a whole Turn.
pub fn after(floe: Floe, way: Direction) -> Floe? {
  claim terminates
  claim never panics
  claim if scene(floe).refusal(way) is none {
    result == take_turn(floe, way).settled
  } else {
    result is none
  }

  var next = floe
  _ = next.move_mother(way) catch _ { return none }
  _ = next.settle()
  next
}
