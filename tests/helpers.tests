import ../src/battle { Action, Battle, Turn }
import ../src/rules { Creature, Name, Speed }

pub fn hero(name: Name, speed: Speed = 100) -> Creature {
  Creature { name, team: "heroes", health: 20, speed }
}

pub fn monster(name: Name, speed: Speed = 100) -> Creature {
  Creature { ..hero(name, speed), team: "monsters" }
}

pub fn next_name(battle: Battle) -> Name {
  battle.fighters[battle.next() else panic("the battle is over")].name
}

// Passes whoever's turn it is.
pub fn pass(edit battle: Battle) -> ignorable Turn {
  battle.play(Action { actor: next_name(battle) })
}

// Passes some turns, and returns whose they were.
pub fn pass_turns(edit battle: Battle, count: Size) -> ignorable Text {
  var names = List<Text>()
  for _ in 0..count { names.push(pass(edit battle).events[0].creature) }
  names.join(" ")
}

// Returns a line for each event, with its number and, in brackets, its cause's.
pub fn story(turn: Turn) -> Text {
  var lines = List<Text>()
  for id, event in turn.events {
    link = if event.cause is some(cause) { " [{cause}]" } else { "" }
    lines.push("{id} {event.sentence()}{link}")
  }

  lines.join("\n")
}
