// Works out whether a position can be won, and how.
//
// Some floes have tens of millions of positions, so the answers can't be listed ahead of time. But
// nearly all of those are a few moves from a win, and a search from any one position stays small.
import ./chart { Direction }
import ./floe { Floe }
import ./game { is_solved }

// The first move of a route, and that route's length.
pub data Tip { way: Direction, moves: Size }

// Remembers what its searches have shown, so that most questions need little or no searching.
pub type Solver { is_winnable: Map<Floe, Bool> }

pub fn Solver.new() -> Solver { Solver { is_winnable: Map() } }

pub fn Solver.can_win(edit self, floe: Floe) -> Bool {
  if is_solved(floe) { return true }
  if @is_winnable.get(floe) is some(answer) { return answer }
  (visits, found) = search(floe, @is_winnable)
  if found is none {
    for visited, _ in visits { @is_winnable[visited] = false }
  }

  var on_route = found
  while on_route is some(at) {
    @is_winnable[visits.key_at(at)] = true
    on_route = visits.value_at(at).parent
  }

  @is_winnable[floe] = found is not none
  found is not none
}

// Asks about each position on a winning route. From its end backward, that takes almost no search.
pub fn Solver.learn(edit self, start: Floe, route: [Direction]) {
  var passed: List<Floe> = [start]
  for at, way in route {
    passed.push(after(passed[at], way) else panic("the move is refused"))
  }

  for floe in reverse passed { _ = @can_win(floe) }
}

// Returns none if the floe is solved or lost.
pub fn find_tip(floe: Floe) -> Tip? {
  if is_solved(floe) { return none }

  // It can't stop at a position that's merely known to be winnable, which may be the long way
  // round.
  (visits, found) = search(floe, Map())
  visits.value_at(try found).route
}

// How a search first reached a position. `parent` is the visit that it came from, if not the start.
type Visit { route: Tip, parent: Size? }

// A Map keeps its order, so this is also the search's queue.
type Visits = Map<Floe, Visit>

// Visits the positions that can follow `start`, nearest first and then in the order of their first
// moves. Stops at one that's solved or known to be winnable, and returns its place among the
// visits.
fn search(start: Floe, is_winnable: Map<Floe, Bool>) -> (Visits, Size?) {
  var visits = Visits(), at = 0
  for way in Direction.all {
    reach(edit visits, after(start, way), Visit { route: Tip { way, moves: 1 }, parent: none })
  }

  while at < visits.size {
    known = is_winnable.get(visits.key_at(at))
    if is_solved(visits.key_at(at)) or known == true { return (visits, at) }
    if known is none { expand(edit visits, at) }
    at += 1
  }

  (visits, none)
}

fn expand(edit visits: Visits, at: Size) {
  route = visits.value_at(at).route
  onward = Visit { route: Tip { way: route.way, moves: route.moves + 1 }, parent: at }
  for way in Direction.all { reach(edit visits, after(visits.key_at(at), way), onward) }
}

fn reach(edit visits: Visits, next: Floe?, visit: Visit) {
  if next is some(floe) { _ = visits.position_or_insert(floe, visit) }
}

// Where a turn ends, or none if the move is refused. It's quicker than making a whole Turn.
fn after(floe: Floe, way: Direction) -> Floe? {
  var next = floe
  _ = next.move_mother(way) catch _ { return none }
  _ = next.settle()
  next
}
