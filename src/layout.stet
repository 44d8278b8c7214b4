// What goes where on the screen.
import extra/tui { Color, Frame, Run, Style }
import ./app { App }
import ./board
import ./gauge
import ./levels { levels }
import ./palette { Palette }
import ./replay { Replay }
import ./rules_page
import ./words

const columns = 80
const rows = 24

// From the top: the title, the board, the story of the last move, a message and the keys.
const board_row = 1
const story_row = board_row + board.rows
const message_row = story_row + 2
const keys_row = rows - 1

pub fn is_too_small(size: (Int, Int)) -> Bool { size.0 < columns or size.1 < rows }

pub fn draw_centered(edit frame: Frame, app: App, palette: Palette) {
  if is_too_small((frame.columns, frame.rows)) {
    request = Run { text: words.window_request(columns, rows) }
    for row, line in tui.wrap([request], frame.columns) { frame.put_row(0, row, line) }
  } else {
    var page = if app.is_reading_rules {
      rules_page.draw((columns, rows))
    } else {
      draw_game(app, palette)
    }

    if app.is_confirming_quit {
      style = Style { bold: true, reverse: true }
      page.put(0, keys_row, words.quit_question.pad_end(columns), style)
    }

    frame.put_frame((frame.columns - columns) / 2, (frame.rows - rows) / 2, page)
  }
}

fn draw_game(app: App, palette: Palette) -> Frame {
  var frame = Frame.new((columns, rows))
  draw_title(edit frame, app)
  shifts = if app.replay is some(replay) { replay.shown } else { [] }
  frame.put_frame(0, board_row, board.draw(app.shown_floe(), shifts, palette))
  draw_gauge(edit frame, app)
  if app.replay is some(replay) { draw_story(edit frame, replay) }
  lines = messages(app).flat_map(message => tui.wrap([message], columns))
  for row, line in lines { frame.put_row(0, message_row + row, line) }
  frame.put_row(0, keys_row, words.key_help.flat_map(((key, action)) => key_runs(key, action)))
  frame
}

fn draw_title(edit frame: Frame, app: App) {
  frame.put(0, 0, "{app.current + 1}. {app.level().name}", Style { bold: true })
  tally = words.tally(app.game().now, app.level().par)
  frame.put(columns - tally.size, 0, tally, Style {})

  // A mark for each floe, ending where the board does.
  for index, record in app.records {
    mark = words.mark(record.best, levels[index].par)
    color: Color = if record.best is :unsolved { :usual } else { :yellow }
    style = Style { color, reverse: index == app.current }
    frame.put(board.columns - levels.size + index, 0, mark, style)
  }
}

fn draw_gauge(edit frame: Frame, app: App) {
  can_move = not app.is_won() and not app.is_sliding()
  drawn = gauge.draw(app.shown_floe(), can_move, app.tip?.way)
  frame.put_frame(columns - gauge.columns, board_row, drawn)
}

// If the story is too long for its rows, an ellipsis takes the place of its first events.
fn draw_story(edit frame: Frame, replay: Replay) {
  events = replay.story().map(shift => words.event(shift, replay.floe))
  for first in 0..events.size {
    text = "{if first > 0 { "… › " } else { "" }}{events[first..].join(" › ")}"
    lines = tui.wrap([Run { text, style: Style { color: :cyan } }], columns)
    if lines.size <= message_row - story_row {
      for row, line in lines { frame.put_row(0, story_row + row, line) }
      return
    }
  }
}

// Each begins a row.
fn messages(app: App) -> List<Run> {
  if app.is_won() and not app.is_sliding() {
    text = words.congratulations(app.game().now, app.level().par, app.is_all_solved())
    return [notice(text, :yellow)]
  }

  var notices = List<Run>()
  if app.refusal is some(reason) { notices.push(notice(words.refusal(reason), :red)) }
  if not app.is_sliding() {
    lost_moves = app.game().now.lost_moves
    if lost_moves > 0 { notices.push(notice(words.warning(lost_moves), :magenta)) }
    if app.tip is some(tip) { notices.push(notice(words.tip(tip), :green)) }
  }

  if notices.is_empty() { [Run { text: app.level().hint }] } else { notices }
}

fn notice(text: Str, color: Color) -> Run { Run { text, style: Style { color, bold: true } } }

fn key_runs(key: Str, action: Str) -> List<Run> {
  [
    Run { text: key, style: Style { bold: true } },
    Run { text: " {action}  ", style: Style { dim: true } },
  ]
}
