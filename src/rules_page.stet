// The page that explains the game.
import extra/tui { Frame, Run, Style }

const rules = [
  (
    "The aim",
    "Bring your calf to the sun. It follows into each square that you leave, so turning back "
      + "swaps the two of you. Once you're on the ice, you stay on it.",
  ),
  (
    "Shoving",
    "A walrus's weight is between its tusks. You weigh 5, and your calf weighs 1. You can shove "
      + "one lighter neighbor onto free ice or into the sea.",
  ),
  (
    "Tilt",
    "Each animal on the ice adds its weight times its distance from the sun, east to west and "
      + "north to south. On the gauge, ● is the tilt now, and each arrow is the tilt after that move.",
  ),
  (
    "Sliding",
    "Outside the gauge's box, sleepers (-m-) slide down the steeper axis, or east or west in a tie. "
      + "They go one at a time, farthest downhill first, and then in reading order. The tilt is "
      + "taken again after each.",
  ),
  (
    "Dunking",
    "Swimmers can share a square, where +1 means that one more is behind. When the sliding "
      + "stops, the heaviest swimmer hauls out at the lowest free edge. It's now awake (OmO), and "
      + "never slides again.",
  ),
]

const aids = [
  (
    "Stuck?",
    "Press t for a tip: the first move of a shortest way to the sun. Your try is then helped, "
      + "until you restart with r. If the floe can't be won, press b to go back to the last "
      + "position where it could.",
  ),
  ("Marks", "* solved alone in par, o solved alone over par, + solved with help."),
  ("Replay", "Press Space to watch the last slides again."),
]

const indent = 10

pub fn draw(size: (Size, Size)) -> Frame {
  require size.0 > indent

  var frame = Frame.new(size), row = 2
  frame.put(0, 0, "Room on the Floe", Style { bold: true })
  draw_sections(edit frame, edit row, rules)
  row += 1
  draw_sections(edit frame, edit row, aids)
  frame.put(0, size.1 - 1, "Press ? or Esc to go back.", Style { dim: true })
  frame
}

fn draw_sections(edit frame: Frame, edit row: Int, sections: [(Str, Text)]) {
  for (heading, text) in sections {
    frame.put(0, row, heading, Style { color: :cyan, bold: true })
    for line in tui.wrap([Run { text }], frame.columns - indent) {
      frame.put_row(indent, row, line)
      row += 1
    }
  }
}
