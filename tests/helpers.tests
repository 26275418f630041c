// What the tests of whole battles share: creatures and steps to build one from, ways to play it,
// and ways to read what happened.

import ../src/action { Action }
import ../src/battle { Battle, Turn }
import ../src/dice { Dice }
import ../src/fighter { Fighter }
import ../src/rules {
  Ability, Amount, Charm, Creature, Modifier, Name, NamedCharm, Reaction, Recipient, Setup, Speed,
  Step,
}

pub fn hero(
  name: Name,
  reactions: List<Name> = [],
  health: Amount = 100,
  speed: Speed = 100,
) -> Creature {
  Creature { name, team: "heroes", health, mana: 10, speed, reactions }
}

pub fn monster(
  name: Name,
  reactions: List<Name> = [],
  health: Amount = 100,
  speed: Speed = 100,
) -> Creature {
  Creature { ..hero(name, reactions, health, speed), team: "monsters" }
}

pub fn damage(amount: u32, to: Recipient = :target) -> Step {
  Step { effect: :damage(Dice { plus: amount }), to }
}

pub fn deal(amount: u32, damage_kind: Name, to: Recipient = :target) -> Step {
  Step { ..damage(amount, to), damage_kind }
}

pub fn heal(amount: u32, to: Recipient = :target) -> Step {
  Step { effect: :heal(Dice { plus: amount }), to }
}

pub fn apply(charm: Name, to: Recipient = :target) -> Step {
  Step { effect: :apply(NamedCharm { charm }), to }
}

pub fn dispel(charm: Name, to: Recipient = :target) -> Step {
  Step { effect: :dispel(NamedCharm { charm }), to }
}

pub fn rider(step: Step) -> Step { Step { ..step, is_rider: true } }
pub fn missing(step: Step) -> Step { Step { ..step, miss_percent: 100 } }

// Starts a battle in which every creature has every ability, and one named after each charm that
// applies it.
pub fn start(take setup: Setup) -> Battle {
  setup.abilities += setup.charms.map(charm => Ability {
    name: charm.name,
    aim: :anyone,
    steps: [apply(charm.name)],
  })

  names = setup.abilities.map(ability => ability.name)
  for edit creature in setup.creatures { creature.abilities = names }
  Battle(setup)
}

const stock_charms: List<Charm> = [
  Charm { name: "Rage", turns: 9, max_stacks: 2, damage_dealt: [Modifier { percent: 25 }] },
  Charm { name: "Oil", turns: 9, damage_taken: [Modifier { percent: 30, damage_kind: "fire" }] },
  Charm { name: "Ward", turns: 9, shield: 4 },
  Charm { name: "Sleep", turns: 9, sleeps: true, breaks_on_damage: true },
  Charm { name: "Poison", turns: 9, max_stacks: 2, reactions: ["Poison"] },
]

const stock_reactions: List<Reaction> = [
  Reaction { name: "Poison", trigger: :turn_ended, steps: [deal(4, "venom")] },
  Reaction { name: "Counter", trigger: :hurt, target: :instigator, steps: [damage(1)] },
  Reaction {
    name: "Riposte",
    trigger: :hurt,
    instigator: :enemy,
    target: :instigator,
    steps: [damage(5)],
  },
  Reaction { name: "Burst", trigger: :defeated, steps: [damage(7, :enemies)] },
]

// Starts a battle in which the ability Try has those steps. It also has each of the stock charms
// and reactions, unless it's given another of that name.
pub fn arena(
  steps: List<Step>,
  creatures: List<Creature> = [hero("Ann"), monster("Imp")],
  abilities: List<Ability> = [],
  charms: List<Charm> = [],
  reactions: List<Reaction> = [],
  seed: u64 = 0,
) -> Battle {
  start(Setup {
    seed,
    creatures,
    abilities: abilities + [Ability { name: "Try", aim: :anyone, steps }],
    charms: charms + stock_charms.filter(stock => charms.all(own => own.name != stock.name)),
    reactions: reactions
      + stock_reactions.filter(stock => reactions.all(own => own.name != stock.name)),
    damage_kinds: ["fire", "venom"],
  })
}

pub fn next_name(battle: Battle) -> Name {
  battle.fighters[battle.next() else panic("the battle is over")].creature.name
}

// Has whoever's turn it is use an ability.
pub fn use(edit battle: Battle, ability: Str, target: Str? = none) -> ignorable Turn {
  battle.play(Action { actor: next_name(battle), ability, target })
}

// Passes whoever's turn it is.
pub fn pass(edit battle: Battle) -> ignorable Turn {
  battle.play(Action { actor: next_name(battle) })
}

// Passes some turns, and returns whose they were.
pub fn pass_turns(edit battle: Battle, count: Size) -> ignorable Text {
  var names = List<Text>()
  for _ in 0..count { names.push(pass(edit battle).events[0].creature) }
  names.join(" ")
}

// Everyone passes until it's that creature's turn.
fn wait_for(edit battle: Battle, name: Str) {
  require fighter(battle, name).is_standing()

  while next_name(battle) != name { pass(edit battle) }
}

// The bearer spends a turn on each charm.
pub fn put_on(edit battle: Battle, bearer: Str, charms: List<Name>) {
  for charm in charms {
    wait_for(edit battle, bearer)
    use(edit battle, charm, bearer)
  }
}

// Has Ann use an ability in her next turn, and returns what came of it.
pub fn ann_uses(edit battle: Battle, ability: Str = "Try", target: Str = "Imp") -> ignorable Text {
  wait_for(edit battle, "Ann")
  outcome(use(edit battle, ability, target))
}

pub fn fighter(battle: Battle, name: Str) -> Fighter {
  battle.fighters.first_where(one => one.creature.name == name) else panic("no such creature")
}

pub fn healths(battle: Battle) -> List<Int> { battle.fighters.map(one => Int(one.health)) }

// Returns a line for each event, with its number and, in brackets, its cause's.
pub fn story(turn: Turn) -> Text {
  var lines = List<Text>()
  for id, event in turn.events {
    link = if event.cause is some(cause) { " [{cause}]" } else { "" }
    lines.push("{id} {event.sentence()}{link}")
  }

  lines.join("\n")
}

// Returns a line for each event between the actor's action and the end of its turn.
pub fn outcome(turn: Turn) -> Text {
  turn.events[2..end_of(turn)].map(event => event.sentence()).join("\n")
}

// Returns the number of the event that ends the turn.
pub fn end_of(turn: Turn) -> Size {
  turn.events.find_where(event => event.change is :turn_ended) else panic("every turn ends")
}

pub fn firings(turn: Turn) -> List<Text> {
  turn.events.filter(event => event.change is :reacted(_)).map(event => event.sentence())
}
