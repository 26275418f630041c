// Decides who acts next. Creatures run laps at their own pace, and each has a turn when it crosses
// the line. A change of speed only affects the part of the lap that's left.

// A lap is long enough that the two closest speeds, unhasted, don't finish it in the same tick.
pub const lap = 10_000_000_000
pub const max_pace = 10_000_000

// How far a creature runs in one tick. A defeated creature has no pace.
pub type Pace = Int where 1 <= it <= max_pace

// Time moves in whole ticks, so a creature can overshoot the line. That counts toward its next lap,
// which keeps rounding from ever costing it a turn.
type Distance = Int where -max_pace < it <= lap

pub type Timeline {
  pub readonly time: Int,
  pub readonly distances: List<Distance>,
  pub readonly last_paces: List<Pace>,  // How fast each ran in its latest tick, once it has run.
}
  claim @last_paces.size == @distances.size

pub fn Timeline.new(creatures: Size) -> Timeline {
  Timeline {
    time: 0,
    distances: List.filled(creatures, lap),
    last_paces: List.filled(creatures, 1),
  }
}

// The exact instant when a creature is on the line, which is distance / pace ticks from now.
type Crossing { distance: Distance, pace: Pace }

fn Crossing.is_before(self, other: Crossing) -> Bool {
  @distance * other.pace < other.distance * @pace
}

// A creature that's due has already crossed, so a new pace doesn't change when it did.
fn Timeline.crossing(self, place: Size, pace: Pace) -> Crossing {
  distance = @distances[place]
  Crossing { distance, pace: if distance <= 0 { @last_paces[place] } else { pace } }
}

// Returns the place in the roster of the creature that crosses the line first, however slightly. Of
// those that are exactly level, the one that's listed first goes first.
pub fn Timeline.next(self, paces: [Pace?]) -> Size? {
  require paces.size == @distances.size

  claim (result is none) == paces.all(pace => pace is none)
  claim if result is some(first) { first < paces.size and paces[first] is not none }
  claim if result is some(first) {
    every other in 0..paces.size { @is_no_later(paces, first, other) }
  }

  var leader: (Size, Crossing)? = none
  for place in 0..paces.size {
    invariant (leader is none) == every other in 0..place { paces[other] is none }
    invariant if leader is some((best, soonest)) {
      best < place
        and paces[best] is some(pace)
        and soonest == @crossing(best, pace)
        and every other in 0..place { @is_no_later(paces, best, other) }
    }

    crossing = @crossing(place, paces[place] else continue)
    if leader is some((_, soonest)) and not crossing.is_before(soonest) { continue }
    leader = (place, crossing)
  }

  (try leader).0
}

fn ticks_to_line(distance: Distance, pace: Pace) -> Int {
  claim result >= 0 and result * pace >= distance
  claim result == 0 or (result - 1) * pace < distance

  max(distance, 0).ceil_div(pace)
}

pub spec fn Timeline.is_no_later(self, paces: [Pace?], first: Int, other: Int) -> Bool {
  first_pace = @pace_at_line(paces, first) else return false
  other_pace = @pace_at_line(paces, other) else return true
  lead = @distances[other] * first_pace - @distances[first] * other_pace
  lead > 0 or (lead == 0 and first <= other)
}

spec fn Timeline.pace_at_line(self, paces: [Pace?], place: Int) -> Pace? {
  pace = try paces[place]
  if @distances[place] > 0 { pace } else { @last_paces[place] }
}

// While a turn is due, no change of pace alters who's next.
pub proof fn due_turns_keep_their_order(
  timeline: Timeline,
  paces: [Pace?],
  changed: [Pace?],
  due: Size,
) {
  require paces.size == timeline.distances.size, changed.size == paces.size, due < paces.size
  require every place, pace in paces { (pace is none) == (changed[place] is none) }
  require paces[due] is not none and timeline.distances[due] <= 0

  claim timeline.next(changed) == timeline.next(paces)
}

// Going faster never puts a creature's turn behind one that it was ahead of.
pub proof fn haste_never_delays(
  timeline: Timeline,
  paces: [Pace?],
  hasted: Size,
  other: Size,
  faster: Pace,
) {
  require paces.size == timeline.distances.size, hasted < paces.size, other < paces.size
  require paces[hasted] is some(pace) and pace <= faster

  claim if timeline.is_no_later(paces, hasted, other) {
    timeline.is_no_later(paces.with_item_at(hasted, faster), hasted, other)
  }
}

// Moves time on to the next turn, and returns whose it is.
pub fn Timeline.advance(edit self, paces: [Pace?]) -> Size? {
  require paces.size == @distances.size

  claim result == (old self).next(paces)
  claim @time >= old @time
  claim if result is some(actor) { @has_run(old self, paces, actor) }
  claim if result is none { identical(self, old self) }

  actor = try @next(paces)
  actor_pace = paces[actor] else panic("the next creature has a pace")
  ticks = ticks_to_line(@distances[actor], actor_pace)
  prove every place in 0..paces.size { ticks == 0 or not @is_at_line(paces, place, ticks - 1) } by {
    leader_arrives_first(self, paces, actor, place, ticks - 1)
  }

  @time += ticks
  for place in 0..paces.size {
    if ticks > 0 and paces[place] is some(pace) {
      @distances[place] -= ticks * pace
      @last_paces[place] = pace
    }
  }

  @distances[actor] += lap
  actor
}

// Time has stopped at the first tick when anyone was at the line, and the actor was the first to
// cross it. Everyone has run for just that long, and only the actor has a new lap.
pub spec fn Timeline.has_run(self, before: Timeline, paces: [Pace?], actor: Int) -> Bool {
  ticks = @time - before.time
  ticks >= 0
    and before.is_at_line(paces, actor, ticks)
    and @distances.size == before.distances.size
    and every place in 0..paces.size {
      (ticks == 0 or not before.is_at_line(paces, place, ticks - 1))
        and before.is_no_later(paces, actor, place)
        and @last_paces[place]
          == (if ticks > 0 and paces[place] is some(pace) {
            pace
          } else {
            before.last_paces[place]
          })
        and @distances[place]
          == before.distances[place] - ticks * (paces[place] else 0) + Int(place == actor) * lap
    }
}

spec fn Timeline.is_at_line(self, paces: [Pace?], place: Int, ticks: Int) -> Bool {
  paces[place] is some(pace) and ticks * pace >= @distances[place]
}

proof fn leader_arrives_first(
  timeline: Timeline,
  paces: [Pace?],
  first: Int,
  other: Int,
  ticks: Int,
) {
  require paces.size == timeline.distances.size, 0 <= first < paces.size, 0 <= other < paces.size

  claim if ticks >= 0
      and timeline.is_no_later(paces, first, other)
      and timeline.is_at_line(paces, other, ticks) {
    timeline.is_at_line(paces, first, ticks)
  }
}
