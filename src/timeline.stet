// Decides who acts next. Creatures run laps at their own pace, and each has a turn when it crosses
// the line. A change of speed only affects the part of the lap that's left.

pub const lap = 100_000_000
pub const max_pace = 10_000_000

// How far a creature runs in one tick. A defeated creature has no pace.
pub type Pace = Int where 1 <= it <= max_pace

// Time moves in whole ticks, so a creature can overshoot the line. That counts toward its next lap,
// which keeps rounding from ever costing it a turn.
type Distance = Int where -max_pace < it <= lap

pub type Timeline { pub readonly time: Int, distances: List<Distance> }

pub fn Timeline.new(creatures: Size) -> Timeline {
  Timeline { time: 0, distances: List.filled(creatures, lap) }
}

// Returns the place in the roster of the creature that reaches the line first. A tie goes to the
// one that's listed first.
pub fn Timeline.next(self, paces: [Pace?]) -> Size? {
  require paces.size == @distances.size

  var leader: (Size, Pace)? = none
  for place in 0..paces.size {
    pace = paces[place] else continue
    if leader is some((best, best_pace)) {
      // This compares distance / pace exactly.
      if @distances[place] * best_pace >= @distances[best] * pace { continue }
    }

    leader = (place, pace)
  }

  (try leader).0
}

// Moves time on to the next turn, and returns whose it is.
pub fn Timeline.advance(edit self, paces: [Pace?]) -> Size? {
  require paces.size == @distances.size

  actor = try @next(paces)
  actor_pace = paces[actor] else panic("the next creature has a pace")
  ticks = max(@distances[actor], 0).ceil_div(actor_pace)
  @time += ticks
  for place in 0..paces.size {
    if paces[place] is some(pace) { @distances[place] -= ticks * pace }
  }

  @distances[actor] += lap
  actor
}
