// What a server supplies before a battle begins.

import json { Json }
import ./dice { Dice, Percent }

pub type Name = Text where not it.is_empty(), "can't be empty"

// These ranges are wide enough for any game, and narrow enough that no sum overflows.
pub type Amount = Int where 0 <= it <= 1_000_000_000
pub type Speed = Int where 1 <= it <= 10_000
pub type Count = Int where 1 <= it <= 1_000_000_000
pub type SpeedChange = Int where -100 <= it <= 1000
pub type DamageChange = Int where -100 <= it <= 1000

// A change to the damage that a creature deals or takes. With no kind, it's for all damage.
pub data Modifier { percent: DamageChange, damage_kind: Name? = none }

// A status effect, good or bad. Each time that it lands, its bearer gains a stack of it, which has
// the charm's full effect and lasts for its own count of the bearer's turns.
pub data Charm {
  name: Name,
  turns: Count,
  max_stacks: Count = 1,
  speed_percent: SpeedChange = 0,
  shield: Amount = 0,     // A stack absorbs this much damage in all, and then ends.
  threshold: Amount = 0,  // A blow that weighs less than this passes the shield by.
  sleeps: Bool = false,
  breaks_on_damage: Bool = false,
  reactions: List<Name> = [],
  damage_dealt: List<Modifier> = [],
  damage_taken: List<Modifier> = [],
  immune_to_kinds: List<Name> = [],
  immune_to_charms: List<Name> = [],
} where threshold == 0 or shield > 0, "has a threshold, but no shield"

pub type Effect =
  | damage(Dice)
  | heal(Dice)
  | restore_mana(Dice)
  | apply(NamedCharm)
  | dispel(NamedCharm)
  | interrupt

pub data NamedCharm { charm: Name }

pub Effect is Json { tag = :member("kind") }

// Whom a step lands on. The user's allies include the user.
pub type Recipient = target | user | allies | enemies

// Each recipient has its own rolls, first to miss and then for the amount. A rider only lands
// where the nearest earlier step that isn't one took hold.
pub data Step {
  effect: Effect,
  to: Recipient = :target,
  miss_percent: Percent = 0,
  damage_kind: Name? = none,
  is_rider: Bool = false,
} where damage_kind is none or effect is :damage(_), "has a kind of damage, but isn't damage"

fn begins_with_rider(steps: [Step]) -> Bool { steps.first() is some(step) and step.is_rider }

// Whom a player may choose as an ability's target. An ally may be the user.
pub type Aim = enemy | ally | anyone | nobody

// An ability is paid for when it's chosen. With a windup, it lands that many of its user's turns
// later, and takes up those turns too.
pub data Ability {
  name: Name,
  cost: Amount = 0,
  windup: Amount = 0,
  aim: Aim = :enemy,
  steps: List<Step> = [],
}
  where aim != :nobody or steps.all(step => step.to != :target),
    "has a step for a target, but aims at nobody",
    not begins_with_rider(steps), "can't begin with a rider"

// A creature is targeted just before an ability lands, if any of its steps would reach that
// creature.
pub type Trigger = targeted | hurt | healed | charmed | defeated | turn_ended

// What a creature is to a reaction's owner. An ally may be the owner.
pub type Relation = itself | ally | other_ally | enemy | anyone

// The subject is the creature that a trigger happened to, and the instigator is the one that did
// it. When a turn ends, its actor is both.
pub type Party = subject | instigator

pub data Reaction {
  name: Name,
  trigger: Trigger,
  subject: Relation = :itself,
  instigator: Relation = :anyone,
  target: Party = :subject,
  steps: List<Step> = [],
} where not begins_with_rider(steps), "can't begin with a rider"

// Whether it would do nothing without its target, since riders only follow the other steps.
pub fn Reaction.needs_target(self) -> Bool {
  not @steps.is_empty() and @steps.all(step => step.is_rider or step.to is :target)
}

// A creature starts with all of its health and mana, and can never have more.
pub data Creature {
  name: Name,
  team: Name,
  health: Amount,
  mana: Amount = 0,
  speed: Speed,
  abilities: List<Name> = [],
  reactions: List<Name> = [],
  damage_dealt: List<Modifier> = [],
  damage_taken: List<Modifier> = [],
  immune_to_kinds: List<Name> = [],
  immune_to_charms: List<Name> = [],
} where health > 0, "needs some health"

pub data Setup is Json {
  seed: u64 = 0,
  creatures: List<Creature>,
  abilities: List<Ability> = [],
  charms: List<Charm> = [],
  reactions: List<Reaction> = [],
  damage_kinds: List<Name> = [],
}

pub type InvalidSetup =
  | repeated(kind: Text, name: Text)
  | undefined(kind: Text, name: Text)
  | listed_twice(kind: Text, name: Text)
  | too_few_teams

pub InvalidSetup is Shown {
  fn text(self) -> Text {
    match self {
      :repeated(kind, name) => "more than one {kind} is named {name}"
      :undefined(kind, name) => "no {kind} is named {name}"
      :listed_twice(kind, name) => "the {kind} {name} is in one list twice"
      :too_few_teams => "a battle needs at least two teams"
    }
  }
}

// A setup that has been checked, so that every name in it stands for exactly one thing.
pub type Rules {
  pub readonly abilities: Map<Name, Ability>,
  pub readonly charms: Map<Name, Frozen<Charm>>,  // A charm's stacks share it.
  pub readonly reactions: Map<Name, Reaction>,

  // A kind is nothing but its name. Mapping that to itself lets it be checked as the others are.
  damage_kinds: Map<Name, Name>,
}
  claim every name, ability in @abilities { ability.name == name }
  claim every name, charm in @charms { charm.name == name and are_distinct(charm.reactions) }

pub fn Rules.new(setup: Setup) -> Rules fails InvalidSetup {
  claim if succeeds { result.keeps_all_of(setup) }
  claim if succeeds { are_distinct(setup.creatures.map(creature => creature.name)) }
  claim if succeeds {
    every creature in setup.creatures { are_distinct(creature.reactions) }
  }

  if Set.of(setup.creatures.map(creature => creature.team)).size < 2 { fail :too_few_teams }
  _ = by_name("creature", setup.creatures, creature => creature.name)
  abilities = by_name("ability", setup.abilities, ability => ability.name)
  charms = by_name("charm", setup.charms.map(charm => Frozen.of(charm)), charm => charm.name)
  reactions = by_name("reaction", setup.reactions, reaction => reaction.name)
  damage_kinds = by_name("kind of damage", setup.damage_kinds, name => name)

  for creature in setup.creatures {
    check_defined("ability", creature.abilities, abilities)
    check_defined("reaction", creature.reactions, reactions)
    check_defined("kind of damage", creature.immune_to_kinds, damage_kinds)
    check_defined("charm", creature.immune_to_charms, charms)
  }

  for charm in setup.charms {
    check_defined("reaction", charm.reactions, reactions)
    check_defined("kind of damage", charm.immune_to_kinds, damage_kinds)
    check_defined("charm", charm.immune_to_charms, charms)
  }

  rules = Rules { abilities, charms, reactions, damage_kinds }
  for reaction in setup.reactions { rules.check_steps(reaction.steps) }
  for ability in setup.abilities { rules.check_steps(ability.steps) }
  for creature in setup.creatures {
    rules.check_modifiers(creature.damage_dealt + creature.damage_taken)
  }

  for charm in setup.charms {
    rules.check_modifiers(charm.damage_dealt + charm.damage_taken)
  }

  rules
}

pub fn Rules.ability(self, name: Str) -> read Ability {
  @abilities.get(name) else panic("Rules.new checks each name")
}

pub fn Rules.charm(self, name: Str) -> read Frozen<Charm> {
  @charms.get(name) else panic("Rules.new checks each name")
}

pub fn Rules.reaction(self, name: Str) -> read Reaction {
  @reactions.get(name) else panic("Rules.new checks each name")
}

fn Rules.check_steps(self, steps: [Step]) {
  for step in steps {
    @check_kind(step.damage_kind)
    match step.effect {
      :apply(named) | :dispel(named) => check_defined("charm", [named.charm], @charms)
      :damage(_) | :heal(_) | :restore_mana(_) | :interrupt => {}
    }
  }
}

fn Rules.check_modifiers(self, modifiers: [Modifier]) {
  for modifier in modifiers { @check_kind(modifier.damage_kind) }
}

fn Rules.check_kind(self, damage_kind: Name?) {
  if damage_kind is some(name) { check_defined("kind of damage", [name], @damage_kinds) }
}

fn by_name<T: Copy + Owned>(kind: Str, items: [T], name_of: pure fn(T) -> Name) -> Map<Name, T> {
  claim if succeeds { are_distinct(items.map(item => name_of(item))) }
  claim if succeeds {
    every name, item in result {
      name_of(item) == name and any given in items { identical(given, item) }
    }
  }

  claim if succeeds {
    every item in items {
      result.get(name_of(item)) is some(kept) and identical(kept, item)
    }
  }

  var named = Map<Name, T>()
  for item in items {
    name = name_of(item)
    if named.has(name) { fail InvalidSetup.repeated(kind, name) }
    named[name] = item
  }

  named
}

fn check_defined<T>(kind: Str, names: [Name], defined: Map<Name, T>) {
  claim if succeeds { are_distinct(names) }

  var seen = Set<Name>()
  for name in names {
    if not defined.has(name) { fail InvalidSetup.undefined(kind, name) }

    // It isn't clear whether a reaction that's listed twice should be twice as strong.
    if seen.has(name) { fail InvalidSetup.listed_twice(kind, name) }
    seen.add(name)
  }
}

// Each ability, charm and reaction is there under its name, just as the server gave it.
pub spec fn Rules.keeps_all_of(self, setup: Setup) -> Bool {
  (every ability in setup.abilities { @abilities.get(ability.name) == ability })
    and (every charm in setup.charms { @charms.get(charm.name)?.value == charm })
    and every reaction in setup.reactions { @reactions.get(reaction.name) == reaction }
}

pub spec fn are_distinct(names: [Name]) -> Bool {
  every later in 0..names.size {
    every earlier in 0..later { names[earlier] != names[later] }
  }
}
