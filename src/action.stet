// What a player asks for, and whether the rules allow it. Nothing here changes anything.

import json { Json }
import ./account { Change }
import ./fighter { Fighter }
import ./rules { Aim, Name, Rules }

// An action with no ability passes the turn, or spends it on a cast that has begun.
pub data Action is Json { actor: Text, ability: Text? = none, target: Text? = none }

pub table Refusal | message: Str {
  battle_over     | "the battle is over"
  not_your_turn   | "it isn't that creature's turn"
  asleep          | "the creature is asleep, and can only pass"
  casting         | "the creature is casting, and can only pass"
  unknown_ability | "the creature doesn't have that ability"
  not_enough_mana | "the creature doesn't have enough mana"
  target_needed   | "the ability needs a target"
  invalid_target  | "that can't be the target"
}

// An ability that the actor may use, and the target's place in the roster.
pub data Choice { ability: Name, target: Size? }

// Returns none for a pass.
pub fn Action.check(self, rules: Rules, fighters: [Fighter], actor: Size) -> Choice? fails Refusal {
  claim succeeds == @is_legal(rules, fighters, fighters[actor])
  claim if succeeds { @asks_for(result, fighters) }

  user = fighters[actor]
  if @actor != user.creature.name { fail :not_your_turn }
  name = @ability else {
    if @target is not none { fail :invalid_target }
    return none
  }

  if user.is_asleep() { fail :asleep }
  if user.cast is not none { fail :casting }
  if not user.creature.abilities.any(known => known == name) { fail :unknown_ability }
  ability = rules.ability(name)
  if user.mana < ability.cost { fail :not_enough_mana }
  target_name = @target else {
    if ability.aim != :nobody { fail :target_needed }
    return Choice { ability: ability.name, target: none }
  }

  target =
    fighters.find_where(other => other.creature.name == target_name) else fail :invalid_target
  if not may_aim_at(ability.aim, user, fighters[target]) { fail :invalid_target }
  Choice { ability: ability.name, target }
}

pub spec fn Action.is_legal(self, rules: Rules, fighters: [Fighter], user: Fighter) -> Bool {
  name = @ability else return @actor == user.creature.name and @target is none
  ability = rules.abilities.get(name) else return false
  has_fitting_target = match @target {
    none => ability.aim is :nobody
    some(wanted) => fighters.first_where(other => other.creature.name == wanted) is some(target)
      and target.health > 0
      and (ability.aim is :anyone
        or ability.aim
          == if target.creature.team == user.creature.team { Aim.ally } else { Aim.enemy })
  }

  @actor == user.creature.name
    and (any known in user.creature.abilities { known == name })
    and (every stack in user.stacks { not stack.charm.sleeps })
    and user.cast is none
    and ability.cost <= user.mana
    and has_fitting_target
}

spec fn Action.asks_for(self, choice: Choice?, fighters: [Fighter]) -> Bool {
  chosen = choice else return @ability is none
  @ability == chosen.ability and @target == chosen.target_name(fighters)
}

pub spec fn Choice.target_name(self, fighters: [Fighter]) -> Name? {
  fighters.get(try @target)?.creature.name
}

// Whether an event shows that ability being used, or its cast begun, on that target.
pub spec fn shows_choice(change: Change, ability: Text, target: Text?) -> Bool {
  match change {
    :used(use) => use.ability == ability and use.target == target
    :began_casting(cast) => cast.ability == ability and cast.target == target
    else => false
  }
}

fn may_aim_at(aim: Aim, user: Fighter, target: Fighter) -> Bool {
  target.is_standing() and match aim {
    :enemy => not target.is_ally_of(user)
    :ally => target.is_ally_of(user)
    :anyone => true
    :nobody => false
  }
}
