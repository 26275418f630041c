import ../src/action { Action }
import ../src/battle { Battle, Turn }
import ../src/dice { Dice }
import ../src/fighter { Fighter }
import ../src/rules { Ability, Creature, Name, NamedCharm, Recipient, Setup, Speed, Step }

pub fn hero(name: Name, speed: Speed = 100) -> Creature {
  Creature { name, team: "heroes", health: 20, mana: 10, speed }
}

pub fn monster(name: Name, speed: Speed = 100) -> Creature {
  Creature { ..hero(name, speed), team: "monsters" }
}

pub fn damage(amount: u32, to: Recipient = :target) -> Step {
  Step { effect: :damage(Dice { plus: amount }), to }
}

pub fn deal(amount: u32, damage_kind: Name, to: Recipient = :target) -> Step {
  Step { ..damage(amount, to), damage_kind }
}

pub fn heal(amount: u32, to: Recipient = :target) -> Step {
  Step { effect: :heal(Dice { plus: amount }), to }
}

pub fn apply(charm: Name, to: Recipient = :target) -> Step {
  Step { effect: :apply(NamedCharm { charm }), to }
}

pub fn dispel(charm: Name, to: Recipient = :target) -> Step {
  Step { effect: :dispel(NamedCharm { charm }), to }
}

// Starts a battle in which every creature has every ability, and one named after each charm that
// applies it.
pub fn start(take setup: Setup) -> Battle {
  setup.abilities += setup.charms.map(charm => Ability {
    name: charm.name,
    aim: :anyone,
    steps: [apply(charm.name)],
  })

  names = setup.abilities.map(ability => ability.name)
  for edit creature in setup.creatures { creature.abilities = names }
  Battle(setup)
}

pub fn fighter(battle: Battle, name: Str) -> Fighter {
  battle.fighters.first_where(one => one.creature.name == name) else panic("no such creature")
}

// Has whoever's turn it is use an ability.
pub fn use(edit battle: Battle, ability: Str, target: Str? = none) -> ignorable Turn {
  battle.play(Action { actor: next_name(battle), ability, target })
}

pub fn next_name(battle: Battle) -> Name {
  battle.fighters[battle.next() else panic("the battle is over")].creature.name
}

// Passes whoever's turn it is.
pub fn pass(edit battle: Battle) -> ignorable Turn {
  battle.play(Action { actor: next_name(battle) })
}

// Passes some turns, and returns whose they were.
pub fn pass_turns(edit battle: Battle, count: Size) -> ignorable Text {
  var names = List<Text>()
  for _ in 0..count { names.push(pass(edit battle).events[0].creature) }
  names.join(" ")
}

// Returns a line for each event, with its number and, in brackets, its cause's.
pub fn story(turn: Turn) -> Text {
  var lines = List<Text>()
  for id, event in turn.events {
    link = if event.cause is some(cause) { " [{cause}]" } else { "" }
    lines.push("{id} {event.sentence()}{link}")
  }

  lines.join("\n")
}

pub fn firings(turn: Turn) -> List<Text> {
  turn.events.filter(event => event.change is :reacted(_)).map(event => event.sentence())
}
