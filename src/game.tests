import ./picture

fn small_game() -> Game {
  Game(picture.read("~ ~ . 2 . # ~\nc~ M~ 3 . . 7 ~\n~ ~ . 4 . . ~", 16))
}

test "the floe is won when the calf reaches the middle, and not when its mother does" {
  var game = Game(picture.read("c M . . .", 99))
  _ = game.play(:east)
  expect not is_won(game.now.floe)
  _ = game.play(:east)
  expect is_won(game.now.floe) and game.now.moves == 2
}

test "a refused move isn't counted, and leaves nothing to undo" {
  var game = Game(picture.read("c M 9 . .", 99))
  expect game.play(:east) fails :too_heavy(9)
  expect game.now.moves == 0 and not game.undo()
}

// A step of none starts the floe again.
test "undo goes back through every position, restarts included" (steps: List<Direction?>) {
  var game = small_game(), seen = List<Position>()
  for step in steps {
    before = copy game.now
    if step is some(direction) {
      _ = game.play(direction) catch _ { continue }
    } else {
      game.restart()
      expect game.now == small_game().now
    }

    if game.now != before { seen.push(before) }
  }

  for position in reverse seen { expect game.undo() and game.now == position }
  expect not game.undo() and game.now == small_game().now
}

type Step = move(Direction) | restart | undo | redo | accept_help

fn game_after(steps: [Step]) -> Game {
  var game = small_game()
  for step in steps {
    match step {
      :move(direction) => _ = game.play(direction) catch _ { continue }
      :restart => game.restart()
      :undo => _ = game.undo()
      :redo => _ = game.redo()
      :accept_help => game.accept_help()
    }
  }

  game
}

test "redo comes forward through every position that undo took away" (
  steps: List<Step>,
  undos: u8,
) {
  var game = game_after(steps), taken = List<Position>()
  for _ in 0..undos {
    before = copy game.now
    if game.undo() { taken.push(before) }
  }

  for position in reverse taken { expect game.redo() and game.now == position }
}

test "a move or a restart leaves nothing to redo" (steps: List<Step>, last: Direction?) {
  var game = game_after(steps)
  _ = game.undo()
  if last is some(direction) {
    _ = game.play(direction) catch _ { return }
  } else {
    game.restart()
  }

  before = copy game
  expect not game.redo() and game == before
}
