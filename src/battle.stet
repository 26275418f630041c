// A battle between turns: whose turn is next, and what it may do with it.

import ./account { Account, Event, turn_start }
import ./fighter { Fighter }
import ./rules { InvalidSetup, Name, Rules, Setup }
import ./timeline { Pace, Timeline }

pub data Action { actor: Text }

pub type Refusal = not_your_turn

pub Refusal is Shown {
  fn text(self) -> Text {
    match self {
      :not_your_turn => "it isn't that creature's turn"
    }
  }
}

pub data Turn { number: Int, time: Int, events: List<Event> }

pub type Battle {
  rules: Rules,
  pub readonly fighters: List<Fighter>,
  timeline: Timeline,
  pub readonly turns_played: Int = 0,
}

pub fn Battle.new(setup: Setup) -> Battle fails InvalidSetup {
  Battle {
    rules: Rules(setup),
    fighters: setup.creatures.map(creature => Fighter(creature)),
    timeline: Timeline(setup.creatures.size),
  }
}

// Returns the place in the roster of the creature whose turn is next.
pub fn Battle.next(self) -> Size? { @timeline.next(paces(@fighters)) }

// Plays one whole turn. A refused action changes nothing.
pub fn Battle.play(edit self, action: Action) -> Turn fails Refusal {
  actor = @next() else panic("nobody can be defeated yet")
  if @fighters[actor].name != action.actor { fail :not_your_turn }

  _ = @timeline.advance(paces(@fighters))
  @turns_played += 1
  name = @fighters[actor].name
  var account = Account(name)
  account.record(turn_start, name, :passed)
  account.record(turn_start, name, :turn_ended)
  Turn { number: @turns_played, time: @timeline.time, events: account.events }
}

fn paces(fighters: [Fighter]) -> List<Pace?> { fighters.map(fighter => fighter.pace()) }
