// What the screen shows, and what each key does.
import extra/term_ui as ui
import extra/tui { Color, Frame, Key, Run, Style }
import ./app { App }
import ./board
import ./chart { Direction }
import ./gauge
import ./keyboard
import ./levels { levels }
import ./palette { Palette }
import ./replay { Replay }
import ./rules_page
import ./words

const columns = 80
const rows = 24

// From the top: the title, the board, the story of the last move, a message and the keys.
const board_row = 1
const story_row = board_row + board.rows
const message_row = story_row + 2
const keys_row = rows - 1

// A slide is quick, and the pause before the next walrus moves makes their order plain.
const time_per_square = 90ms
const time_between_walruses = 400ms

table keys_for(direction: Direction) -> [Key; 3] {
  :north => [:up, :char('w'), :char('k')]
  :south => [:down, :char('s'), :char('j')]
  :west  => [:left, :char('a'), :char('h')]
  :east  => [:right, :char('d'), :char('l')]
}

// This runs again after every key or timer, so it changes the state only when one has come.
// `window` is the terminal's size now, which may have changed since the last frame was laid out.
pub fn show(edit app: App, window: (Int, Int), palette: Palette) {
  // The game waits while it can't be seen.
  claim if window.0 < 80 or window.1 < 24 { app == old app }
  claim never uses ui.quit except [handle_key]

  ui.canvas((edit frame) => draw_centered(edit frame, app, palette))

  // This listens in a small window too, or the first key after it's enlarged could be lost.
  for key in keyboard.pressed_keys() { handle_key(edit app, key, window) }
  if is_too_small(window) or app.is_reading_rules or app.is_confirming_quit { return }
  show_slides(edit app)
}

fn handle_key(edit app: App, key: Key, window: (Int, Int)) {
  spec is_seen = window.0 >= 80 and window.1 >= 24

  // While the game can be seen, it takes a yes to throw away a mark or a move.
  spec is_yes = old app.is_confirming_quit and key == :char('y')
  claim before ui.quit() { not is_seen or (old app).is_untouched() or is_yes }

  // Asking changes nothing else, and nor does any key while the question is open.
  claim if key == :char('q') or old app.is_confirming_quit {
    app.without_question() == (old app).without_question()
  }

  // A no takes the question away, and no other key does.
  claim if is_seen and old app.is_confirming_quit {
    app.is_confirming_quit == (key is not :char('n') | :escape)
  }

  if is_too_small(window) {
    if key == :char('q') { ui.quit() }
  } else if app.is_confirming_quit {
    if key == :char('y') { ui.quit() }
    if key is :char('n') | :escape { app.is_confirming_quit = false }
  } else if key == :char('q') {
    if app.has_play_to_lose() { app.is_confirming_quit = true } else { ui.quit() }
  } else if key == :char('?') {
    app.is_reading_rules = not app.is_reading_rules
  } else if app.is_reading_rules {
    if key == :escape { app.is_reading_rules = false }
  } else {
    handle_game_key(edit app, key)
  }
}

fn handle_game_key(edit app: App, key: Key) {
  for direction in Direction.all {
    if keys_for(direction).has(key) { app.move(direction) }
  }

  match key {
    :char('u') | :char('z') | :backspace => app.undo()
    :char('y') => app.redo()
    :char('b') => app.go_back()
    :char('t') => app.give_tip()
    :char('r') => app.restart()
    :char(' ') => app.watch_again()
    :char('n') => app.change_floe(1)
    :char('p') => app.change_floe(-1)
    :enter => app.go_on()
    else => {}
  }
}

fn show_slides(edit app: App) {
  if app.replay is some(replay) and replay.is_playing() {
    delay = if replay.is_mid_slide() { time_per_square } else { time_between_walruses }

    // Each name is a timer of its own, so each shift gets its full delay.
    if ui.after("shift {app.game().now.moves} {replay.shown.size}", delay) { app.show_next_shift() }
  }
}

fn is_too_small(size: (Int, Int)) -> Bool { size.0 < columns or size.1 < rows }

fn draw_centered(edit frame: Frame, app: App, palette: Palette) {
  if is_too_small((frame.columns, frame.rows)) {
    request = Run { text: words.window_request(columns, rows) }
    for row, line in tui.wrap([request], frame.columns) { frame.put_row(0, row, line) }
  } else {
    var page = if app.is_reading_rules {
      rules_page.draw((columns, rows))
    } else {
      draw_game(app, palette)
    }

    if app.is_confirming_quit {
      page.put(0, keys_row, words.quit_question.pad_end(columns), Style {
        bold: true,
        reverse: true,
      })
    }

    frame.put_frame((frame.columns - columns) / 2, (frame.rows - rows) / 2, page)
  }
}

fn draw_game(app: App, palette: Palette) -> Frame {
  var frame = Frame.new((columns, rows))
  draw_title(edit frame, app)
  shifts = if app.replay is some(replay) { replay.shown } else { [] }
  frame.put_frame(0, board_row, board.draw(app.shown_floe(), shifts, palette))
  draw_gauge(edit frame, app)
  if app.replay is some(replay) { draw_story(edit frame, replay) }
  lines = messages(app).flat_map(message => tui.wrap([message], columns))
  for row, line in lines { frame.put_row(0, message_row + row, line) }
  frame.put_row(0, keys_row, words.key_help.flat_map(((key, action)) => key_runs(key, action)))
  frame
}

fn draw_title(edit frame: Frame, app: App) {
  frame.put(0, 0, "{app.current + 1}. {app.level().name}", Style { bold: true })
  progress = words.progress(app.game().now, app.level().par)
  frame.put(columns - progress.size, 0, progress, Style {})

  // A mark for each floe, ending where the board does.
  for index, record in app.records {
    mark = words.mark(record.best, levels[index].par)
    color: Color = if record.best is :unsolved { :usual } else { :yellow }
    style = Style { color, reverse: index == app.current }
    frame.put(board.columns - levels.size + index, 0, mark, style)
  }
}

fn draw_gauge(edit frame: Frame, app: App) {
  left = columns - gauge.columns
  can_move = not app.is_won() and not app.is_sliding()
  frame.put_frame(left, board_row, gauge.draw(app.shown_floe(), can_move, app.tip?.way))

  // A forecast can fill its row, so the pointer goes beside the gauge.
  if can_move and app.tip is some(tip) {
    frame.put(left - 1, board_row + gauge.move_row(tip.way), ">", Style { bold: true })
  }
}

// If the story is too long for its rows, an ellipsis takes the place of its first events.
fn draw_story(edit frame: Frame, replay: Replay) {
  events = replay.story().map(shift => words.event(shift, replay.floe))
  for first in 0..events.size {
    text = "{if first > 0 { "… › " } else { "" }}{events[first..].join(" › ")}"
    lines = tui.wrap([Run { text, style: Style { color: :cyan } }], columns)
    if lines.size <= message_row - story_row {
      for row, line in lines { frame.put_row(0, story_row + row, line) }
      return
    }
  }
}

// Each begins a row.
fn messages(app: App) -> List<Run> {
  if app.is_won() and not app.is_sliding() {
    text = words.congratulations(app.game().now, app.level().par, app.is_all_solved())
    return [notice(text, :yellow)]
  }

  var notices = List<Run>()
  if app.refusal is some(reason) { notices.push(notice(words.refusal(reason), :red)) }
  if not app.is_sliding() {
    lost_moves = app.game().now.lost_moves
    if lost_moves > 0 { notices.push(notice(words.warning(lost_moves), :magenta)) }
    if app.tip is some(tip) { notices.push(notice(words.advice(tip), :green)) }
  }

  if notices.is_empty() { [Run { text: app.level().hint }] } else { notices }
}

fn notice(text: Str, color: Color) -> Run { Run { text, style: Style { color, bold: true } } }

fn key_runs(key: Str, action: Str) -> List<Run> {
  [
    Run { text: key, style: Style { bold: true } },
    Run { text: " {action}  ", style: Style { dim: true } },
  ]
}
