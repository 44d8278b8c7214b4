// Shows a turn one shift at a time. The game itself has already reached the end of that turn.
import ./floe { Floe, Shift }
import ./game { Turn }
import ./rulebook { scene }

pub type Replay {
  pub readonly turn: Turn,
  pub readonly floe: Floe,
  pub readonly shown: List<Shift> = [],
}
  // What's been shown is the start of the turn's own shifts, and the floe is as they leave it.
  claim @shown.is_prefix_of(@turn.shifts)
  claim scene(@floe) == scene(@turn.moved).after_all(@shown)

pub fn Replay.new(take turn: Turn) -> Replay {
  claim result.turn == turn and result.shown.is_empty()

  Replay { floe: copy turn.moved, turn }
}

pub fn Replay.rewind(edit self) {
  claim @turn == old @turn and @shown.is_empty()

  (@floe, @shown) = (@turn.moved, [])
}

pub fn Replay.is_playing(self) -> Bool {
  claim result == (@shown != @turn.shifts)
  claim result or @floe == @turn.settled

  @shown.size < @turn.shifts.size
}

pub fn Replay.advance(edit self) {
  claim @turn == old @turn and @shown.size == min(old @shown.size + 1, @turn.shifts.size)

  prove if @is_playing() {
    scene(@floe).is_due(@turn.shifts[@shown.size])
  } else {
    scene(@floe).is_at_rest()
  }

  if @floe.advance() is some(shift) { @shown.push(shift) }
}

pub fn Replay.finish(edit self) {
  claim terminates
  claim @turn == old @turn and @shown == @turn.shifts

  while @is_playing() {
    decreases @turn.shifts.size - @shown.size

    @advance()
  }
}

// Whether the next shift is one more square of the slide that was shown last.
pub fn Replay.is_mid_slide(self) -> Bool {
  @shown.last() is some(last)
    and @turn.shifts.get(@shown.size) is some(next)
    and continues(last, next)
}

fn continues(first: Shift, second: Shift) -> Bool {
  first.who == second.who and first.cause == second.cause
}

// What has been shown so far, starting with the shove. Each whole slide is one item.
pub fn Replay.story(self) -> List<Shift> {
  var story: List<Shift> = if @turn.shove is some(shove) { [shove] } else { [] }
  for shift in @shown {
    if edit story.last() is some(last) and continues(last, shift) {
      last.to = shift.to
    } else {
      story.push(shift)
    }
  }

  story
}
