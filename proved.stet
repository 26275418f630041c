// Claims about several calls in a row.

import ./src/timeline { Pace, Timeline, lap }
import ./turnorder { Contest }

// Asking about a battle leaves all of it as it was, dice included. Today the compiler sees to that,
// and this would notice if one of these calls were ever allowed to edit the battle.
pub fn look_around(edit contest: Contest, request_json: [u8], turns: u16) {
  claim identical(contest, old contest)

  _ = contest.preview(request_json) catch _ {}
  _ = contest.forecast(turns)
  _ = contest.status()
}

// Two creatures that keep the same pace alternate once each has had two turns at it, wherever they
// start and whatever the others do. Each round has everyone's pace on the way to one turn, and the
// result lists the turns of those two.
pub fn race(
  edit timeline: Timeline,
  rounds: [List<Pace?>],
  one: Size,
  other: Size,
  pace: Pace,
) -> List<Size> {
  require one < other < timeline.distances.size
  require rounds.all(
    paces => paces.size == timeline.distances.size and paces[one] == pace and paces[other] == pace
  )

  claim every at in 1..result.size {
    if turns_of(one, result[..at]) >= 2 and turns_of(other, result[..at]) >= 2 {
      result[at] != result[at - 1]
    }
  }

  var order = List<Size>()
  for paces in rounds {
    // They're in step as soon as time has moved, and it has to before either has a second turn.
    invariant is_up_next(timeline, one, other, pace)
      or is_up_next(timeline, other, one, pace)
      or ((turns_of(one, order) == 0 or timeline.distances[one] > 0)
        and (turns_of(other, order) == 0 or timeline.distances[other] > 0))
    invariant if turns_of(one, order) >= 2 and turns_of(other, order) >= 2 {
      if order.last() == one {
        is_up_next(timeline, other, one, pace)
      } else {
        is_up_next(timeline, one, other, pace)
      }
    }

    actor = timeline.advance(paces) else panic("those two have a pace")
    if actor == one or actor == other { order.push(actor) }
  }

  order
}

spec fn turns_of(place: Size, order: [Size]) -> Int { order.count(actor => actor == place) }

// Both are running at that pace, and the first is ahead of the second, by less than a whole turn.
spec fn is_up_next(timeline: Timeline, first: Size, second: Size, pace: Pace) -> Bool {
  lead = timeline.distances[second] - timeline.distances[first]
  timeline.last_paces[first] == pace
    and timeline.last_paces[second] == pace
    and if first < second { 0 <= lead < lap } else { 0 < lead <= lap }
}
