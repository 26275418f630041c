// Decides who acts next. Creatures run laps at their own pace, and each has a turn when it crosses
// the line. A change of speed only affects the part of the lap that's left.

pub const lap = 100_000_000
pub const max_pace = 10_000_000

// How far a creature runs in one tick. A defeated creature has no pace.
pub type Pace = Int where 1 <= it <= max_pace

// Time moves in whole ticks, so a creature can overshoot the line. That counts toward its next lap,
// which keeps rounding from ever costing it a turn.
type Distance = Int where -max_pace < it <= lap

pub type Timeline { pub readonly time: Int, distances: List<Distance> }

pub fn Timeline.new(creatures: Size) -> Timeline {
  Timeline { time: 0, distances: List.filled(creatures, lap) }
}

// Returns the place in the roster of the creature that reaches the line first. A tie goes to the
// one that's listed first.
pub fn Timeline.next(self, paces: [Pace?]) -> Size? {
  require paces.size == @distances.size

  claim (result is none) == paces.all(pace => pace is none)
  claim if result is some(first) { first < paces.size and paces[first] is not none }
  claim if result is some(first) {
    every other in 0..paces.size { @is_no_later(paces, first, other) }
  }

  var leader: (Size, Pace)? = none
  for place in 0..paces.size {
    invariant (leader is none) == every other in 0..place { paces[other] is none }
    invariant if leader is some((best, best_pace)) {
      best < place
        and paces[best] == best_pace
        and every other in 0..place { @is_no_later(paces, best, other) }
    }

    pace = paces[place] else continue
    if leader is some((best, best_pace)) {
      // This compares distance / pace exactly.
      if @distances[place] * best_pace >= @distances[best] * pace { continue }
    }

    leader = (place, pace)
  }

  (try leader).0
}

// A creature reaches the line after distance / pace ticks.
spec fn Timeline.is_no_later(self, paces: [Pace?], first: Int, other: Int) -> Bool {
  first_pace = paces[first] else return false
  other_pace = paces[other] else return true
  lead = @distances[other] * first_pace - @distances[first] * other_pace
  lead > 0 or (lead == 0 and first <= other)
}

// Moves time on to the next turn, and returns whose it is.
pub fn Timeline.advance(edit self, paces: [Pace?]) -> Size? {
  require paces.size == @distances.size

  claim result == (old self).next(paces)
  claim @time >= old @time

  actor = try @next(paces)
  actor_pace = paces[actor] else panic("the next creature has a pace")
  ticks = max(@distances[actor], 0).ceil_div(actor_pace)
  @time += ticks
  for place in 0..paces.size {
    if paces[place] is some(pace) { @distances[place] -= ticks * pace }
  }

  @distances[actor] += lap
  actor
}
