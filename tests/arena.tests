// What the tests of kinds, modifiers, immunities, riders and thresholds share.

import ../src/battle { Battle, Turn }
import ../src/rules { Ability, Charm, Creature, Modifier, Name, Reaction, Setup, Step }
import ./helpers { damage, deal, fighter, hero, monster, next_name, pass, start, use }

pub fn ally(name: Name) -> Creature { Creature { ..hero(name), health: 100 } }
pub fn foe(name: Name) -> Creature { Creature { ..monster(name), health: 100 } }

fn common_charms() -> List<Charm> {
  [
    Charm { name: "Rage", turns: 9, max_stacks: 2, damage_dealt: [Modifier { percent: 25 }] },
    Charm { name: "Oil", turns: 9, damage_taken: [Modifier { percent: 30, damage_kind: "fire" }] },
    Charm { name: "Ward", turns: 9, shield: 4 },
    Charm { name: "Poison", turns: 9, max_stacks: 2, reactions: ["Poison"] },
  ]
}

// Starts a battle in which the ability Try has those steps.
pub fn arena(
  steps: List<Step>,
  creatures: List<Creature> = [ally("Ann"), foe("Imp")],
  abilities: List<Ability> = [],
  charms: List<Charm> = [],
  reactions: List<Reaction> = [],
  seed: u64 = 0,
) -> Battle {
  start(Setup {
    seed,
    creatures,
    abilities: abilities + [Ability { name: "Try", aim: :anyone, steps }],
    charms: charms + common_charms(),
    reactions: reactions + [
      Reaction { name: "Poison", trigger: :turn_ended, steps: [deal(4, "venom")] },
      Reaction { name: "Counter", trigger: :hurt, target: :instigator, steps: [damage(1)] },
    ],
    damage_kinds: ["fire", "venom"],
  })
}

// Everyone passes until it's that creature's turn.
pub fn wait_for(edit battle: Battle, name: Str) {
  require fighter(battle, name).is_standing()

  while next_name(battle) != name { pass(edit battle) }
}

// The bearer spends a turn on each charm.
pub fn put_on(edit battle: Battle, bearer: Str, charms: List<Name>) {
  for charm in charms {
    wait_for(edit battle, bearer)
    use(edit battle, charm, bearer)
  }
}

// Has Ann use an ability in her next turn, and returns what came of it.
pub fn ann_uses(edit battle: Battle, ability: Str = "Try", target: Str = "Imp") -> ignorable Text {
  wait_for(edit battle, "Ann")
  outcome(use(edit battle, ability, target))
}

// Returns a line for each event between the actor's action and the end of its turn.
pub fn outcome(turn: Turn) -> Text {
  ending = turn.events.find_where(event => event.change is :turn_ended) else panic("turns end")
  turn.events[2..ending].map(event => event.sentence()).join("\n")
}
