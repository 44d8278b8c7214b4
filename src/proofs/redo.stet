// Why redo is the reverse of undo. The game never calls this.
part of app

// Some undos and then as many redos bring back the same position, move count, warning and help.
pub fn redos_reverse_undos(take app: App, count: Size) -> Bool {
  require count <= app.game().past.size
  claim result

  before = copy app.game().now
  spec var seen: List<Position> = [before]  // after each number of undos
  for done in 0..count {
    invariant seen.size == done + 1 and seen[0] == before and seen[done] == app.game().now
    invariant count - done <= app.game().past.size
    invariant leads_through(app.game().future, seen, done)

    app.undo()
    spec seen += [app.game().now]
  }

  for done in 0..count {
    invariant seen[count - done] == app.game().now
    invariant leads_through(app.game().future, seen, count - done)

    app.redo()
  }

  app.game().now == before
}

// Whether redos would go from the position that was seen after so many undos back to the first.
spec fn leads_through(future: [Position], seen: [Position], undos: Int) -> Bool {
  undos <= future.size and undos < seen.size and every i in 0..undos {
    redone(seen[i + 1], future[future.size - undos + i]) == seen[i]
  }
}
