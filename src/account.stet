// The account of a turn: all that happened, in order, with each event linked to its cause.

import ./rules { Name }

// An event's position in its account.
pub type EventId = Size

pub type Change = turn_began | passed | turn_ended

// Only the first event, which begins the turn, has no cause.
pub data Event { cause: EventId?, creature: Name, change: Change }

pub const turn_start: EventId = 0

pub type Account { pub readonly events: List<Event> }

pub fn Account.new(actor: Name) -> Account {
  Account { events: [Event { cause: none, creature: actor, change: :turn_began }] }
}

pub fn Account.record(
  edit self,
  cause: EventId,
  creature: Name,
  take change: Change,
) -> ignorable EventId {
  require cause < @events.size

  @events.push(Event { cause, creature, change })
  @events.size - 1
}

// Says what happened, in a sentence for players.
pub fn Event.sentence(self) -> Text {
  who = @creature
  match @change {
    :turn_began => "{who}'s turn begins."
    :passed => "{who} passes."
    :turn_ended => "{who}'s turn ends."
  }
}
