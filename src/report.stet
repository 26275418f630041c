// What a server is told, in the shapes that it gets as JSON.

import format { Flat }
import json { Json }
import ./account { Change, Event, EventId, Windup }
import ./battle { Battle, Turn }
import ./fighter { Fighter }
import ./rules { Amount, Name }

pub data TurnReport is Json { number: Int, time: Int, events: List<EventReport> }

pub data EventReport { cause: EventId?, creature: Name, change: Flat<Change>, text: Text }

pub fn of_turn(turn: Turn) -> TurnReport {
  claim result.tells(turn)

  TurnReport { number: turn.number, time: turn.time, events: turn.events.map(of_event) }
}

fn of_event(event: Event) -> EventReport {
  EventReport {
    cause: event.cause,
    creature: event.creature,
    change: Flat(event.change),
    text: event.sentence(),
  }
}

// Once the battle is over, nobody is next. After a draw, there's no winner either.
pub data Status is Json {
  turns_played: Int,
  next: Name?,
  winner: Name?,
  creatures: List<CreatureStatus>,
}

pub data CreatureStatus {
  name: Name,
  team: Name,
  health: Amount,
  mana: Amount,
  speed_percent: Int,
  is_asleep: Bool,
  casting: Windup?,
  charms: List<StackStatus>,
}

pub data StackStatus { charm: Name, stack: Int, turns_left: Int, shield: Amount }

pub fn of_battle(battle: Battle) -> Status {
  claim result.tells(battle)

  Status {
    turns_played: battle.turns_played,
    next: battle.next().map(place => battle.fighters[place].creature.name),
    winner: battle.winner(),
    creatures: battle.fighters.map(of_fighter),
  }
}

fn of_fighter(fighter: Fighter) -> CreatureStatus {
  CreatureStatus {
    name: fighter.creature.name,
    team: fighter.creature.team,
    health: fighter.health,
    mana: fighter.mana,
    speed_percent: fighter.speed_percent(),
    is_asleep: fighter.is_asleep(),
    casting: fighter.cast.map(cast => cast.windup()),
    charms: fighter.stacks.map(stack => StackStatus {
      charm: stack.charm.name,
      stack: stack.id,
      turns_left: fighter.turns_left(stack),
      shield: stack.shield,
    }),
  }
}

// The rest is what the claims say about reports.

pub spec fn TurnReport.tells(self, turn: Turn) -> Bool {
  @number == turn.number
    and @time == turn.time
    and @events.size == turn.events.size
    and every id, told in @events {
      turn.events[id]
        == Event { cause: told.cause, creature: told.creature, change: told.change.value }
    }
}

pub spec fn Status.tells(self, battle: Battle) -> Bool {
  @turns_played == battle.turns_played
    and @winner == battle.winner()
    and (if battle.next() is some(actor) {
      @next == battle.fighters[actor].creature.name
    } else {
      @next is none
    })
    and @creatures.size == battle.fighters.size
    and every place, creature in @creatures { creature.tells(battle.fighters[place]) }
}

spec fn CreatureStatus.tells(self, fighter: Fighter) -> Bool {
  @name == fighter.creature.name
    and @health == fighter.health
    and @mana == fighter.mana
    and @charms.size == fighter.stacks.size
    and every at, stack in fighter.stacks {
      @charms[at].charm == stack.charm.name
        and @charms[at].stack == stack.id
        and @charms[at].turns_left == fighter.turns_to_go(stack)
    }
}
