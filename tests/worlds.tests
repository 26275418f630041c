// Small, busy battles that are made from a seed, so that charms and reactions run into each other.

import random { Rng }
import ../src/action { Action }
import ../src/battle { Battle }
import ../src/dice { Dice }
import ../src/rules {
  Ability, Aim, Charm, Creature, Effect, Modifier, Name, NamedCharm, Party, Reaction, Recipient,
  Relation, Setup, Step, Trigger,
}

pub type Draw = fn(edit Rng) -> Setup

// The random tests play every world that has a row here. The numbers are how many battles each seed
// gives to the auditor, to the referee, and to the referee through the exported calls. Stet has one
// budget for all of a test's choices, so each world gets 200 seeds, even with --thorough, and it's
// these numbers that decide how hard it's tried.
pub table World         | draw: Draw            | audited: Size | refereed: Size | exported: Size {
  no_reactions          | no_reactions          | 1             | 20             | 1
  few_reactions         | few_reactions         | 20            | 5              | 4
  long_chains           | long_chains           | 15            | 5              | 4
  dispels_while_waiting | dispels_while_waiting | 20            | 11             | 1
  breaks_while_waiting  | breaks_while_waiting  | 20            | 7              | 1
  sleep_while_waiting   | sleep_while_waiting   | 15            | 16             | 1
  defeated_targets      | defeated_targets      | 20            | 20             | 1
  turn_end_victories    | turn_end_victories    | 20            | 11             | 1
  kinds_and_riders      | kinds_and_riders      | 20            | 18             | 8
  thresholds            | thresholds            | 20            | 11             | 6
}

const creature_names: List<Name> = ["Ann", "Bo", "Cy", "Di", "Ed"]
const ability_names: List<Name> = ["A1", "A2", "A3", "A4", "A5"]
const charm_names: List<Name> = ["C1", "C2", "C3", "C4"]
const reaction_names: List<Name> = ["R1", "R2", "R3", "R4", "R5"]
const kind_names: List<Name> = ["K1", "K2", "K3"]

fn pick<T: Copy>(edit rng: Rng, choices: [T]) -> T {
  rng.choice(choices) else panic("there's a choice")
}

fn some_of(edit rng: Rng, names: [Name]) -> List<Name> { rng.sample(names, rng.below(3)) }

fn random_steps(edit rng: Rng, has_target: Bool) -> List<Step> {
  var steps = List<Step>()
  for _ in 0..rng.between(1, 3) {
    count = u8(rng.below(3))
    dice = Dice { count, sides: if count > 0 { 4 } else { 0 }, plus: u32(rng.below(2)) }
    charm = NamedCharm { charm: pick(edit rng, charm_names) }
    effects: List<Effect> = [
      :damage(dice),
      :damage(dice),
      :heal(dice),
      :restore_mana(dice),
      :apply(charm),
      :apply(charm),
      :dispel(charm),
      :interrupt,
    ]
    recipients = Recipient.all.filter(to => has_target or to != :target)
    steps.push(Step {
      effect: pick(edit rng, effects),
      to: pick(edit rng, recipients),
      miss_percent: pick(edit rng, [0, 0, 30]),
    })
  }

  steps
}

// The other worlds start from this one, in which a creature or a charm has at most two reactions.
fn few_reactions(edit rng: Rng) -> Setup {
  var setup = Setup { seed: rng.next(), creatures: [] }
  teams: List<Name> = ["red", "blue", "green", "red", "blue"]
  for place in 0..rng.between(2, 5) {
    setup.creatures.push(Creature {
      name: creature_names[place],
      team: teams[place],
      health: rng.between(1, 60),
      mana: rng.below(12),
      speed: pick(
        edit rng,
        [1, 70, 100, 100, 130, 200, 10_000].filter(speed => place == 0 or 1 < speed < 10_000),
      ),
      abilities: rng.sample(ability_names, 4),
      reactions: some_of(edit rng, reaction_names),
    })
  }

  for name in ability_names {
    aim = pick(edit rng, Aim.all)
    steps = random_steps(edit rng, aim != :nobody)
    setup.abilities.push(Ability {
      name,
      cost: rng.below(3),
      windup: pick(edit rng, [0, 0, 0, 1, 2]),
      aim,
      steps,
    })
  }

  for name in charm_names {
    setup.charms.push(Charm {
      name,
      turns: rng.between(1, 3),
      max_stacks: rng.between(1, 3),
      speed_percent: pick(edit rng, [0, -100, -40, 50, 1000]),
      shield: pick(edit rng, [0, 0, 3]),
      sleeps: rng.chance(0.2),
      breaks_on_damage: rng.chance(0.2),
      reactions: some_of(edit rng, reaction_names),
    })
  }

  for name in reaction_names {
    setup.reactions.push(Reaction {
      name,
      trigger: pick(edit rng, Trigger.all),
      subject: pick(edit rng, Relation.all),
      instigator: if rng.chance(0.5) { :anyone } else { pick(edit rng, Relation.all) },
      target: pick(edit rng, Party.all),
      steps: random_steps(edit rng, true),
    })
  }

  setup
}

fn no_reactions(edit rng: Rng) -> Setup {
  var setup = few_reactions(edit rng)
  for edit creature in setup.creatures { creature.reactions = [] }
  for edit charm in setup.charms { charm.reactions = [] }
  setup
}

// Here everyone has most reactions, and charms pile up, so that chains are long and tangled.
fn long_chains(edit rng: Rng) -> Setup {
  var setup = few_reactions(edit rng)
  for edit creature in setup.creatures {
    creature.health = rng.between(10, 120)
    creature.reactions = rng.sample(reaction_names, rng.between(1, 5))
  }

  for edit charm in setup.charms {
    charm.turns = rng.between(1, 6)
    charm.reactions = rng.sample(reaction_names, rng.between(1, 4))
  }

  for edit reaction in setup.reactions {
    if rng.chance(0.4) { reaction.subject = :anyone }
  }

  setup
}

// Here reactions share a few triggers, and keep dispelling charms and putting them back, so that
// others lose their stacks while they wait.
fn dispels_while_waiting(edit rng: Rng) -> Setup {
  var setup = long_chains(edit rng)
  for edit creature in setup.creatures { creature.reactions = some_of(edit rng, reaction_names) }
  triggers = rng.sample(Trigger.all, 2)
  for edit reaction in setup.reactions {
    reaction.trigger = pick(edit rng, triggers)
    charm = NamedCharm { charm: pick(edit rng, charm_names) }
    for _ in 0..rng.below(3) {
      effect: Effect = if rng.chance(0.5) { :dispel(charm) } else { :apply(charm) }
      reaction.steps.push(Step { effect, to: pick(edit rng, Recipient.all) })
    }
  }

  setup
}

// Here most reactions answer the end of a turn, so that's where most battles are decided.
fn turn_end_victories(edit rng: Rng) -> Setup {
  var setup = long_chains(edit rng)
  for edit creature in setup.creatures { creature.health = rng.between(1, 30) }
  for edit reaction in setup.reactions {
    reaction.trigger = if rng.chance(0.7) { :turn_ended } else { pick(edit rng, Trigger.all) }
  }

  setup
}

// Here creatures are frail, and most reactions only reach their targets, so many of those are
// defeated by the step that sets one off, or while it waits.
fn defeated_targets(edit rng: Rng) -> Setup {
  var setup = long_chains(edit rng)
  for edit creature in setup.creatures { creature.health = rng.between(1, 15) }
  for edit reaction in setup.reactions {
    if rng.chance(0.5) { reaction.trigger = :hurt }
    for at, edit step in reaction.steps {
      step.is_rider = at > 0 and rng.chance(0.3)
      if not step.is_rider and rng.chance(0.7) { step.to = :target }
    }
  }

  setup
}

// Here reactions answer anyone's charms and wounds, and half the charms are sleeps, so that
// creatures fall asleep and wake while their innate reactions wait.
fn sleep_while_waiting(edit rng: Rng) -> Setup {
  var setup = dispels_while_waiting(edit rng)
  for edit creature in setup.creatures { creature.reactions = rng.sample(reaction_names, 3) }
  for edit charm in setup.charms {
    charm.sleeps = rng.chance(0.5)
    charm.breaks_on_damage = charm.sleeps
    charm.reactions = some_of(edit rng, reaction_names)
  }

  for edit reaction in setup.reactions {
    reaction.trigger = if rng.chance(0.6) { :charmed } else { :hurt }
    reaction.subject = :anyone
  }

  setup
}

// Here most charms are thin shields or break on damage, so that blows end them while their
// reactions wait.
fn breaks_while_waiting(edit rng: Rng) -> Setup {
  var setup = if rng.chance(0.5) {
    dispels_while_waiting(edit rng)
  } else {
    turn_end_victories(edit rng)
  }

  for edit charm in setup.charms {
    charm.shield = rng.below(4)
    charm.breaks_on_damage = rng.chance(0.4)
  }

  setup
}

// Here one of four other worlds also has kinds of damage, modifiers, immunities and riders.
fn kinds_and_riders(edit rng: Rng) -> Setup {
  var setup = match rng.below(4) {
    0 => few_reactions(edit rng)
    1 => long_chains(edit rng)
    2 => dispels_while_waiting(edit rng)
    else => turn_end_victories(edit rng)
  }

  setup.damage_kinds = kind_names
  for edit ability in setup.abilities { vary_steps(edit rng, edit ability.steps) }
  for edit reaction in setup.reactions { vary_steps(edit rng, edit reaction.steps) }
  for edit creature in setup.creatures {
    creature.damage_dealt = random_modifiers(edit rng)
    creature.damage_taken = random_modifiers(edit rng)
    creature.immune_to_kinds = rng.sample(kind_names, rng.below(2))
    creature.immune_to_charms = rng.sample(charm_names, rng.below(2))
  }

  for edit charm in setup.charms {
    charm.damage_dealt = random_modifiers(edit rng)
    charm.damage_taken = random_modifiers(edit rng)
    charm.immune_to_kinds = some_of(edit rng, kind_names)
    charm.immune_to_charms = some_of(edit rng, charm_names)
  }

  setup
}

// Here most charms are shields, and most of those have a threshold that some blows reach.
fn thresholds(edit rng: Rng) -> Setup {
  var setup = if rng.chance(0.5) { kinds_and_riders(edit rng) } else { long_chains(edit rng) }

  for edit charm in setup.charms {
    charm.shield = pick(edit rng, [0, 1, 3, 12])
    if charm.shield > 0 { charm.threshold = rng.below(8) }
  }

  setup
}

fn vary_steps(edit rng: Rng, edit steps: List<Step>) {
  for at, edit step in steps {
    step.is_rider = at > 0 and rng.chance(0.5)
    if step.effect is :damage(_) { step.damage_kind = random_kind(edit rng) }
  }
}

fn random_kind(edit rng: Rng) -> Name? {
  if rng.chance(0.7) { pick(edit rng, kind_names) } else { none }
}

fn random_modifiers(edit rng: Rng) -> List<Modifier> {
  var modifiers = List<Modifier>()
  for _ in 0..rng.below(3) {
    percent = pick(edit rng, [-100, -50, -50, -25, -1, 0, 25, 50, 100, 1000])
    modifiers.push(Modifier { percent, damage_kind: random_kind(edit rng) })
  }

  modifiers
}

// Many of these are refused, for one reason or another.
pub fn random_action(edit rng: Rng, battle: Battle) -> Action {
  random_action_for(edit rng, battle.fighters[battle.next() else 0].creature.name)
}

pub fn random_action_for(edit rng: Rng, next: Name) -> Action {
  Action {
    actor: if rng.chance(0.9) { next } else { pick(edit rng, creature_names) },
    ability: if rng.chance(0.85) { pick(edit rng, ability_names) } else { none },
    target: if rng.chance(0.6) { pick(edit rng, creature_names) } else { none },
  }
}
