// What a server supplies before a battle begins.

import json { Json }
import ./dice { Dice, Percent }

pub type Name = Text where not it.is_empty(), "can't be empty"

// These ranges are wide enough for any game, and narrow enough that no sum overflows.
pub type Amount = Int where 0 <= it <= 1_000_000_000
pub type Speed = Int where 1 <= it <= 10_000

pub type Effect = damage(Dice) | heal(Dice) | restore_mana(Dice)

pub Effect is Json { tag = :member("kind") }

// Whom a step lands on. The user's allies include the user.
pub type Recipient = target | user | allies | enemies

// Each recipient has its own rolls, first to miss and then for the amount.
pub data Step { effect: Effect, to: Recipient = :target, miss_percent: Percent = 0 }

// Whom a player may choose as an ability's target. An ally may be the user.
pub type Aim = enemy | ally | anyone | nobody

pub data Ability { name: Name, cost: Amount = 0, aim: Aim = :enemy, steps: List<Step> = [] }
  where aim != :nobody or steps.all(step => step.to != :target),
    "has a step for a target, but aims at nobody"

// A creature starts with all of its health and mana, and can never have more.
pub data Creature {
  name: Name,
  team: Name,
  health: Amount,
  mana: Amount = 0,
  speed: Speed,
  abilities: List<Name> = [],
} where health > 0, "needs some health"

pub data Setup is Json { seed: u64 = 0, creatures: List<Creature>, abilities: List<Ability> = [] }

pub type InvalidSetup =
  | repeated(kind: Text, name: Text)
  | undefined(kind: Text, name: Text)
  | too_few_teams

pub InvalidSetup is Shown {
  fn text(self) -> Text {
    match self {
      :repeated(kind, name) => "more than one {kind} is named {name}"
      :undefined(kind, name) => "no {kind} is named {name}"
      :too_few_teams => "a battle needs at least two teams"
    }
  }
}

// A setup that has been checked, so that every name in it stands for exactly one thing.
pub type Rules { abilities: Map<Name, Ability> }

pub fn Rules.new(setup: Setup) -> Rules fails InvalidSetup {
  if Set.of(setup.creatures.map(creature => creature.team)).size < 2 { fail :too_few_teams }
  _ = by_name("creature", setup.creatures, creature => creature.name)
  rules = Rules { abilities: by_name("ability", setup.abilities, ability => ability.name) }
  for creature in setup.creatures {
    check_defined("ability", creature.abilities, rules.abilities)
  }

  rules
}

pub fn Rules.ability(self, name: Str) -> read Ability {
  @abilities.get(name) else panic("Rules.new checks each name")
}

fn by_name<T: Copy + Owned>(kind: Str, items: [T], name_of: fn(T) -> Name) -> Map<Name, T> {
  var named = Map<Name, T>()
  for item in items {
    name = name_of(item)
    if named.has(name) { fail InvalidSetup.repeated(kind, name) }
    named[name] = item
  }

  named
}

fn check_defined<T>(kind: Str, names: [Name], defined: Map<Name, T>) {
  for name in names {
    if not defined.has(name) { fail InvalidSetup.undefined(kind, name) }
  }
}
