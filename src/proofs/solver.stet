// Why the search is exact.
part of solver

spec fn is_true(answers: Map<Floe, Bool>) -> Bool {
  every floe, answer in answers { answer == can_be_won(floe) }
}

// Orders routes by their length, and then by their first move.
spec fn rank(visit: Visit) -> Int { 4 * visit.route.moves + Int(visit.route.way) }

spec fn rank_at(visits: Visits, i: Int) -> Int {
  if 0 <= i < visits.size { rank(visits.value_at(i)) } else { 0 }
}

spec fn is_in_order(visits: Visits) -> Bool {
  every j in 0..visits.size {
    every i in 0..j { rank_at(visits, i) <= rank_at(visits, j) }
  }
}

// Each visit is one move on from the start, or from an earlier visit.
spec fn is_traced(start: Floe, visits: Visits) -> Bool {
  every i in 0..visits.size { has_source(start, visits, i) }
}

spec fn has_source(start: Floe, visits: Visits, i: Int) -> Bool {
  if not (0 <= i < visits.size) { return false }
  route = visits.value_at(i).route
  parent = visits.value_at(i).parent
    else return route.moves == 1 and after(start, route.way) == visits.key_at(i)
  parent < i
    and route.way == visits.value_at(parent).route.way
    and route.moves == visits.value_at(parent).route.moves + 1
    and leads_to(visits.key_at(parent), visits.key_at(i))
}

pub spec fn leads_to(floe: Floe, next: Floe) -> Bool {
  any way: Direction { after(floe, way) == next }
}

// The earlier visits are as they were, and any new ones have that rank.
spec fn extends(visits: Visits, before: Visits, new_rank: Int) -> Bool {
  before.size <= visits.size
    and every i in 0..before.size {
      visits.key_at(i) == before.key_at(i) and visits.value_at(i) == before.value_at(i)
    }
    and every i in before.size..visits.size { rank_at(visits, i) == new_rank }
}

spec fn has_reached(visits: Visits, next: Floe?, max_rank: Int) -> Bool {
  floe = next else return true
  visits.position(floe) is some(i) and rank_at(visits, i) <= max_rank
}

spec fn is_expanded(visits: Visits, i: Int) -> Bool {
  0 <= i < visits.size and every way: Direction {
    has_reached(visits, after(visits.key_at(i), way), rank_at(visits, i) + 4)
  }
}

// Every move has been tried from the start, and from each visit before `end` that isn't lost.
spec fn is_explored(start: Floe, visits: Visits, end: Int) -> Bool {
  0 <= end <= visits.size
    and not is_won(start)
    and every way: Direction { has_reached(visits, after(start, way), 4 + Int(way)) }
    and every i in 0..end {
      not is_won(visits.key_at(i)) and (is_expanded(visits, i) or not can_be_won(visits.key_at(i)))
    }
}

proof fn stays_reached(visits: Visits, before: Visits, new_rank: Int, next: Floe?, max_rank: Int) {
  require extends(visits, before, new_rank)
  claim if has_reached(before, next, max_rank) { has_reached(visits, next, max_rank) }
}

proof fn stays_explored(start: Floe, visits: Visits, before: Visits, end: Int, new_rank: Int) {
  require extends(visits, before, new_rank) and is_explored(start, before, end)
  claim is_explored(start, visits, end)

  prove every way: Direction { has_reached(visits, after(start, way), 4 + Int(way)) } by {
    stays_reached(visits, before, new_rank, after(start, way), 4 + Int(way))
  }

  prove every i in 0..end {
    if is_expanded(before, i) { is_expanded(visits, i) }
  } by {
    prove visits.key_at(i) == before.key_at(i) and rank_at(visits, i) == rank_at(before, i)
    prove every way: Direction {
      has_reached(visits, after(before.key_at(i), way), rank_at(before, i) + 4)
    } by {
      stays_reached(visits, before, new_rank, after(before.key_at(i), way), rank_at(before, i) + 4)
    }
  }
}

pub proof fn is_won_within(floe: Floe, moves: Int) {
  claim if wins_within(floe, moves) { can_be_won(floe) }
}

proof fn more_moves_win(floe: Floe, fewer: Int, more: Int) {
  require fewer <= more
  claim if wins_within(floe, fewer) { wins_within(floe, more) }
  decreases fewer

  if fewer > 0 {
    prove every way: Direction {
      if wins_by(floe, way, fewer) { wins_by(floe, way, more) }
    } by {
      if after(floe, way) is some(next) { more_moves_win(next, fewer - 1, more - 1) }
    }
  }
}

pub proof fn is_won_through(floe: Floe, next: Floe) {
  require leads_to(floe, next)
  claim if can_be_won(next) { can_be_won(floe) }

  prove every moves: UnlimitedMoves {
    if wins_within(next, moves.count) { can_be_won(floe) }
  } by {
    is_won_within(floe, moves.count + 1)
  }
}

proof fn parent_can_be_won(start: Floe, visits: Visits, i: Int) {
  require is_traced(start, visits) and 0 <= i < visits.size and can_be_won(visits.key_at(i))
  claim if visits.value_at(i).parent is some(parent) {
    parent < i and can_be_won(visits.key_at(parent))
  }

  if visits.value_at(i).parent is some(parent) {
    is_won_through(visits.key_at(parent), visits.key_at(i))
  }
}

// A visit's route really leads to it.
proof fn route_wins(start: Floe, visits: Visits, i: Int, moves: Int) {
  require is_traced(start, visits) and 0 <= i < visits.size and wins_within(visits.key_at(i), moves)
  claim wins_by(start, visits.value_at(i).route.way, visits.value_at(i).route.moves + moves)
  decreases i

  prove has_source(start, visits, i)

  if visits.value_at(i).parent is some(parent) { route_wins(start, visits, parent, moves + 1) }
}

proof fn start_can_be_won(start: Floe, visits: Visits, i: Int) {
  require is_traced(start, visits) and 0 <= i < visits.size and can_be_won(visits.key_at(i))
  claim can_be_won(start)
  decreases i

  if visits.value_at(i).parent is some(parent) {
    start_can_be_won(start, visits, parent)
  } else {
    is_won_through(start, visits.key_at(i))
  }
}

// Any win passes through a visit that's still in the queue, so it ranks no better than the first.
proof fn no_win_is_missed(
  start: Floe,
  visits: Visits,
  end: Int,
  floe: Floe,
  max_rank: Int,
  moves: Int,
) {
  require is_explored(start, visits, end)
    and is_in_order(visits)
    and has_reached(visits, floe, max_rank)
  claim if wins_within(floe, moves) {
    end < visits.size and rank_at(visits, end) <= max_rank + 4 * moves
  }

  decreases moves

  if wins_within(floe, moves) and visits.position(floe) is some(i) and i < end {
    prove is_expanded(visits, i) and moves > 0
    prove every way: Direction {
      if wins_by(floe, way, moves) {
        end < visits.size and rank_at(visits, end) <= max_rank + 4 * moves
      }
    } by {
      if after(floe, way) is some(next) {
        no_win_is_missed(start, visits, end, next, max_rank + 4, moves - 1)
      }
    }
  }
}

proof fn no_first_move_is_missed(start: Floe, visits: Visits, end: Int, moves: Int) {
  require is_explored(start, visits, end) and is_in_order(visits)
  claim every way: Direction {
    if wins_by(start, way, moves) {
      end < visits.size and rank_at(visits, end) <= 4 * moves + Int(way)
    }
  } by {
    if after(start, way) is some(next) {
      no_win_is_missed(start, visits, end, next, 4 + Int(way), moves - 1)
    }
  }
}

proof fn all_are_lost(start: Floe, visits: Visits) {
  require is_explored(start, visits, visits.size) and is_in_order(visits)
  claim not can_be_won(start)
  claim every floe, _ in visits { not can_be_won(floe) }

  prove every moves: UnlimitedMoves { not wins_within(start, moves.count) } by {
    no_first_move_is_missed(start, visits, visits.size, moves.count)
  }

  prove every floe, visit in visits { not can_be_won(floe) } by {
    prove every moves: UnlimitedMoves { not wins_within(floe, moves.count) } by {
      no_win_is_missed(start, visits, visits.size, floe, rank(visit), moves.count)
    }
  }
}

proof fn first_win_is_best(start: Floe, visits: Visits, end: Int) {
  require is_explored(start, visits, end) and is_in_order(visits) and is_traced(start, visits)
  claim if end < visits.size and is_won(visits.key_at(end)) {
    is_best(start, visits.value_at(end).route)
  }

  if end < visits.size and is_won(visits.key_at(end)) {
    route_wins(start, visits, end, 0)
    no_first_move_is_missed(start, visits, end, visits.value_at(end).route.moves)
    no_first_move_is_missed(start, visits, end, visits.value_at(end).route.moves - 1)
  }
}
