// What a server is told, in the shapes that it gets as JSON.

import format { Flat }
import json { Json }
import ./account { Change, Event, EventId, Windup }
import ./battle { Battle, Turn }
import ./fighter { Fighter }
import ./rules { Amount, Name }

pub data TurnReport is Json { number: Int, time: Int, events: List<EventReport> }

pub data EventReport { cause: EventId?, creature: Name, change: Flat<Change>, text: Text }

pub fn of_turn(turn: Turn) -> TurnReport {
  TurnReport { number: turn.number, time: turn.time, events: turn.events.map(of_event) }
}

fn of_event(event: Event) -> EventReport {
  EventReport {
    cause: event.cause,
    creature: event.creature,
    change: Flat(event.change),
    text: event.sentence(),
  }
}

// Once the battle is over, nobody is next. After a draw, there's no winner either.
pub data Status is Json {
  turns_played: Int,
  next: Name?,
  winner: Name?,
  creatures: List<CreatureStatus>,
}

pub data CreatureStatus {
  name: Name,
  team: Name,
  health: Amount,
  mana: Amount,
  speed_percent: Int,
  is_asleep: Bool,
  casting: Windup?,
  charms: List<StackStatus>,
}

pub data StackStatus { charm: Name, stack: Int, turns_left: Int, shield: Amount }

pub fn of_battle(battle: Battle) -> Status {
  Status {
    turns_played: battle.turns_played,
    next: battle.next().map(place => battle.fighters[place].creature.name),
    winner: battle.winner(),
    creatures: battle.fighters.map(of_fighter),
  }
}

fn of_fighter(fighter: Fighter) -> CreatureStatus {
  CreatureStatus {
    name: fighter.creature.name,
    team: fighter.creature.team,
    health: fighter.health,
    mana: fighter.mana,
    speed_percent: fighter.speed_percent(),
    is_asleep: fighter.is_asleep(),
    casting: fighter.cast.map(cast => cast.windup()),
    charms: fighter.stacks.map(stack => StackStatus {
      charm: stack.charm.name,
      stack: stack.id,
      turns_left: fighter.turns_left(stack),
      shield: stack.shield,
    }),
  }
}
