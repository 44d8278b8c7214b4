import ./keystrokes { avalanche }
import ./onlooker { squeezed }
import ./player { Player, screen_after }

test "every section is on the page in full, at 80 by 24" {
  page = squeezed(draw((80, 24)).text())
  sections = (rules[..] + aids[..]).map(((heading, text)) => "{heading} {text}").join(" ")
  expect page == "Room on the Floe {sections} Press ? or Esc to go back."
}

test "? shows the rules in full, and the game waits behind them" {
  page = screen_after("?")
  expect page.contains("never slides")
    and page.contains("again.\n\n")
    and page.contains("to go back")
  expect screen_after("d?dur?") == screen_after("d")
  expect screen_after("?\x1b") == screen_after("")
}

test "the rules page explains t, b and the three marks" {
  for part in ["Press t", "press b", "* solved", "o solved", "+ solved"] {
    expect screen_after("?").contains(part)
  }
}

test "the rules page names Space, which the row of keys has no room for" {
  expect screen_after("?").contains("Press Space to watch the last slides again.")
}

test "a slide waits behind the rules too" {
  var player = Player()
  before = player.press(avalanche)
  _ = player.press("?")
  expect player.watch().size == 1 and player.press("?") == before
  expect player.watch_to_end() == screen_after(avalanche)
}
