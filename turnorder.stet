// Turn order and status effects for a fantasy contest. These are the functions that Go calls.
//
// Values cross as JSON. A bad value in a C struct would stop the call and lose the battle, but bad
// JSON is an ordinary failure that says which field is wrong.

import json { Json }
import ./src/action { Action, Refusal }
import ./src/battle { Battle, Turn }
import ./src/dice { Luck }
import ./src/report { Status, TurnReport }
import ./src/rules { Setup }

// Why a call was refused. The reason is a fixed word for programs, and the message is for people.
pub data Problem { reason: Text, message: Text }

pub type Contest { battle: Battle }

// Starts a battle from a Setup.
export fn Contest.new(setup_json: [u8]) -> Contest fails Problem {
  claim if succeeds {
    json.decode_strict<Setup>(setup_json) returns given and result.battle.is_fresh_from(given)
  }

  setup = decode<Setup>(setup_json, "invalid_setup")
  battle = Battle(setup) catch e { fail Problem { reason: "invalid_setup", message: "{e}" } }
  Contest { battle }
}

// Returns the Status: who's next or who has won, and the state of each creature.
export fn Contest.status(self) -> Text {
  claim any status: Status { json.spells(result, status) and status.tells(@battle) }

  json.encode(report.of_battle(@battle))
}

// Plays an Action, and returns the account of the turn.
export fn Contest.play(edit self, action_json: [u8]) -> Text fails Problem {
  spec before = old @battle

  claim terminates
  claim succeeds
    == (json.decode_strict<Action>(action_json) returns action and before.allows(action))
  claim if fails { identical(self, old self) }
  claim if succeeds {
    any turn: Turn {
      @battle.has_played(before, turn)
        and (json.decode_strict<Action>(action_json) returns action and turn.begins_with(action))
        and any told: TurnReport { told.tells(turn) and result == json.encode(told) }
    }
  }

  action = decode<Action>(action_json, "invalid_request")
  turn = @battle.play(action) catch e { fail refused(e) }
  json.encode(report.of_turn(turn))
}

data PreviewRequest is Json { action: Action, luck: Luck }

// Returns the account that a PreviewRequest's action would give, and changes nothing.
export fn Contest.preview(self, request_json: [u8]) -> Text fails Problem {
  claim succeeds
    == (json.decode_strict<PreviewRequest>(request_json) returns asked
      and @battle.allows(asked.action))

  request = decode<PreviewRequest>(request_json, "invalid_request")
  turn = @battle.preview(request.action, request.luck) catch e { fail refused(e) }
  json.encode(report.of_turn(turn))
}

// Returns a list of whose the coming turns will be, if nothing happens but that charms wear off.
export fn Contest.forecast(self, turns: u16) -> Text { json.encode(@battle.forecast(turns)) }

fn refused(refusal: Refusal) -> Problem {
  Problem { reason: refusal.name, message: refusal.message }
}

// This is strict, so that a misspelled field isn't silently left out of a game's rules.
fn decode<T: Json + Owned>(source: [u8], reason: Str) -> T fails Problem {
  json.decode_strict<T>(source) catch e { fail Problem { reason, message: "{e}" } }
}
