// What each key does.
import extra/term_ui as ui
import extra/tui { Key }
import ./app { App }
import ./chart { Direction }
import ./layout { is_too_small }

table keys_for(direction: Direction) -> [Key; 3] {
  :north => [:up, :char('w'), :char('k')]
  :south => [:down, :char('s'), :char('j')]
  :west  => [:left, :char('a'), :char('h')]
  :east  => [:right, :char('d'), :char('l')]
}

pub fn handle_key(edit app: App, key: Key, window: (Int, Int)) {
  spec is_seen = window.0 >= 80 and window.1 >= 24

  // While the game can be seen, it takes a yes to throw away a mark or a move.
  spec is_yes = old app.is_confirming_quit and key == :char('y')
  claim before ui.quit() { not is_seen or (old app).is_untouched() or is_yes }

  // Asking changes nothing else, and nor does any key while the question is open.
  claim if key == :char('q') or old app.is_confirming_quit {
    app.without_question() == (old app).without_question()
  }

  // A no takes the question away, and no other key does.
  claim if is_seen and old app.is_confirming_quit {
    app.is_confirming_quit == (key is not :char('n') | :escape)
  }

  if is_too_small(window) {
    if key == :char('q') { ui.quit() }
  } else if app.is_confirming_quit {
    if key == :char('y') { ui.quit() }
    if key is :char('n') | :escape { app.is_confirming_quit = false }
  } else if key == :char('q') {
    if app.has_play_to_lose() { app.is_confirming_quit = true } else { ui.quit() }
  } else if key == :char('?') {
    app.is_reading_rules = not app.is_reading_rules
  } else if app.is_reading_rules {
    if key == :escape { app.is_reading_rules = false }
  } else {
    handle_game_key(edit app, key)
  }
}

fn handle_game_key(edit app: App, key: Key) {
  for direction in Direction.all {
    if keys_for(direction).has(key) { app.move(direction) }
  }

  match key {
    :char('u') | :char('z') | :backspace => app.undo()
    :char('y') => app.redo()
    :char('b') => app.go_back()
    :char('t') => app.give_tip()
    :char('r') => app.restart()
    :char(' ') => app.watch_again()
    :char('n') => app.change_floe(1)
    :char('p') => app.change_floe(-1)
    :enter => app.go_on()
    else => {}
  }
}
