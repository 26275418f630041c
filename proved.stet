// Claims about several of the exported calls in a row.

import ./turnorder { Contest }

// Asking about a battle leaves all of it as it was, dice included. Today the compiler sees to that,
// and this would notice if one of these calls were ever allowed to edit the battle.
pub fn look_around(edit contest: Contest, request_json: [u8], turns: u16) {
  claim identical(contest, old contest)

  _ = contest.preview(request_json) catch _ {}
  _ = contest.forecast(turns)
  _ = contest.status()
}
