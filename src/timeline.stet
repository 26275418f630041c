// Decides who acts next. Creatures run laps at their own pace, and each has a turn when it crosses
// the line. A change of speed only affects the part of the lap that's left.

// A lap is long enough that the two closest speeds, unhasted, don't finish it in the same tick.
pub const lap = 10_000_000_000
pub const max_pace = 10_000_000

// How far a creature runs in one tick. A defeated creature has no pace.
pub type Pace = Int where 1 <= it <= max_pace

// Time moves in whole ticks, so a creature can overshoot the line. That counts toward its next lap,
// which keeps rounding from ever costing it a turn.
type Distance = Int where -max_pace < it <= lap

pub type Timeline { pub readonly time: Int, pub readonly distances: List<Distance> }

pub fn Timeline.new(creatures: Size) -> Timeline {
  Timeline { time: 0, distances: List.filled(creatures, lap) }
}

// Returns the place in the roster of the creature that reaches the line first. Of those that reach
// it in the same tick, the one that's listed first goes first. Overshoot mustn't settle that tie,
// or hasting a creature that's waiting at the line would send it back.
pub fn Timeline.next(self, paces: [Pace?]) -> Size? {
  require paces.size == @distances.size

  claim (result is none) == paces.all(pace => pace is none)
  claim if result is some(first) { first < paces.size and paces[first] is not none }
  claim if result is some(first) {
    every other in 0..paces.size { @is_no_later(paces, first, other) }
  }

  var leader: (Size, Int)? = none
  for place in 0..paces.size {
    invariant (leader is none) == every other in 0..place { paces[other] is none }
    invariant if leader is some((best, soonest)) {
      best < place
        and paces[best] is some(pace)
        and soonest == ticks_to_line(@distances[best], pace)
        and every other in 0..place { @is_no_later(paces, best, other) }
    }

    ticks = ticks_to_line(@distances[place], paces[place] else continue)
    if leader is some((_, soonest)) and soonest <= ticks { continue }
    leader = (place, ticks)
  }

  (try leader).0
}

fn ticks_to_line(distance: Distance, pace: Pace) -> Int {
  claim result >= 0 and result * pace >= distance
  claim result == 0 or (result - 1) * pace < distance

  max(distance, 0).ceil_div(pace)
}

pub spec fn Timeline.is_no_later(self, paces: [Pace?], first: Int, other: Int) -> Bool {
  first_pace = paces[first] else return false
  other_pace = paces[other] else return true
  first_ticks = ticks_to_line(@distances[first], first_pace)
  other_ticks = ticks_to_line(@distances[other], other_pace)
  first_ticks < other_ticks or (first_ticks == other_ticks and first <= other)
}

// Going faster never puts a creature's turn behind one that it was ahead of.
pub proof fn haste_never_delays(
  timeline: Timeline,
  paces: [Pace?],
  hasted: Size,
  other: Size,
  faster: Pace,
) {
  require paces.size == timeline.distances.size, hasted < paces.size, other < paces.size
  require paces[hasted] is some(pace) and pace <= faster

  claim if timeline.is_no_later(paces, hasted, other) {
    timeline.is_no_later(paces.with_item_at(hasted, faster), hasted, other)
  }
}

// Moves time on to the next turn, and returns whose it is.
pub fn Timeline.advance(edit self, paces: [Pace?]) -> Size? {
  require paces.size == @distances.size

  claim result == (old self).next(paces)
  claim @time >= old @time
  claim if result is some(actor) { @has_run(old self, paces, actor) }
  claim if result is none { identical(self, old self) }

  actor = try @next(paces)
  actor_pace = paces[actor] else panic("the next creature has a pace")
  ticks = ticks_to_line(@distances[actor], actor_pace)
  @time += ticks
  for place in 0..paces.size {
    if paces[place] is some(pace) { @distances[place] -= ticks * pace }
  }

  @distances[actor] += lap
  actor
}

// Time has stopped at the first tick when anyone was at the line, and the actor was the first of
// those in the roster. Everyone has run for just that long, and only the actor has a new lap.
pub spec fn Timeline.has_run(self, before: Timeline, paces: [Pace?], actor: Int) -> Bool {
  ticks = @time - before.time
  ticks >= 0
    and before.is_at_line(paces, actor, ticks)
    and @distances.size == before.distances.size
    and every place in 0..paces.size {
      (ticks == 0 or not before.is_at_line(paces, place, ticks - 1))
        and (place >= actor or not before.is_at_line(paces, place, ticks))
        and @distances[place]
          == before.distances[place] - ticks * (paces[place] else 0) + Int(place == actor) * lap
    }
}

spec fn Timeline.is_at_line(self, paces: [Pace?], place: Int, ticks: Int) -> Bool {
  paces[place] is some(pace) and ticks * pace >= @distances[place]
}
