// Claims about several calls in a row.

import ./src/timeline { Pace, Timeline }
import ./turnorder { Contest }

// Asking about a battle leaves all of it as it was, dice included. Today the compiler sees to that,
// and this would notice if one of these calls were ever allowed to edit the battle.
pub fn look_around(edit contest: Contest, request_json: [u8], turns: u16) {
  claim identical(contest, old contest)

  _ = contest.preview(request_json) catch _ {}
  _ = contest.forecast(turns)
  _ = contest.status()
}

// Two creatures that keep the same pace alternate once each has had two turns at it, wherever they
// start and whatever the others do. Each round has everyone's pace on the way to one turn, and the
// result lists the turns of those two.
pub fn race(
  edit timeline: Timeline,
  rounds: [List<Pace?>],
  one: Size,
  other: Size,
  pace: Pace,
) -> List<Size> {
  require one < other < timeline.distances.size
  require rounds.all(
    paces => paces.size == timeline.distances.size and paces[one] == pace and paces[other] == pace
  )

  claim every at in 1..result.size {
    if turns_of(one, result[..at]) >= 2 and turns_of(other, result[..at]) >= 2 {
      result[at] != result[at - 1]
    }
  }

  var order = List<Size>()
  for paces in rounds {
    actor = timeline.advance(paces) else panic("those two have a pace")
    if actor == one or actor == other { order.push(actor) }
  }

  order
}

spec fn turns_of(place: Size, order: [Size]) -> Int { order.count(actor => actor == place) }
