// One creature's state in a battle. Its methods write each change in the account as they make it,
// and nothing else can change it.

import ./account { Account, Difference, EventId }
import ./rules { Amount, Creature }
import ./timeline { Pace }

pub type Fighter {
  pub readonly creature: Creature,
  pub readonly health: Amount,
  pub readonly mana: Amount,
}

pub fn Fighter.new(creature: Creature) -> Fighter {
  Fighter { creature, health: creature.health, mana: creature.mana }
}

pub fn Fighter.is_standing(self) -> Bool { @health > 0 }

pub fn Fighter.is_ally_of(self, other: Fighter) -> Bool { @creature.team == other.creature.team }

pub fn Fighter.pace(self) -> Pace? {
  if @is_standing() { @creature.speed * 100 } else { none }
}

pub fn Fighter.spend_mana(edit self, amount: Amount, cause: EventId, edit account: Account) {
  require amount <= @mana

  if amount == 0 { return }
  @mana -= amount
  account.record(cause, @creature.name, :spent_mana(Difference { amount, left: @mana }))
}

pub fn Fighter.restore_mana(edit self, offered: Size, cause: EventId, edit account: Account) {
  amount = min(offered, @creature.mana - @mana)
  if amount == 0 { return }
  @mana += amount
  account.record(cause, @creature.name, :regained_mana(Difference { amount, left: @mana }))
}

pub fn Fighter.heal(edit self, offered: Size, cause: EventId, edit account: Account) {
  require @is_standing()

  amount = min(offered, @creature.health - @health)
  if amount == 0 { return }
  @health += amount
  account.record(cause, @creature.name, :healed(Difference { amount, left: @health }))
}

pub fn Fighter.take_damage(edit self, damage: Size, cause: EventId, edit account: Account) {
  amount = min(damage, @health)
  if amount == 0 { return }
  @health -= amount
  wound = account.record(cause, @creature.name, :hurt(Difference { amount, left: @health }))
  if not @is_standing() { account.record(wound, @creature.name, :defeated) }
}

// A battle is over when no two standing creatures are enemies.
pub fn is_decided(fighters: [Fighter]) -> Bool {
  survivor = fighters.first_where(fighter => fighter.is_standing()) else return true
  fighters.all(fighter => not fighter.is_standing() or fighter.is_ally_of(survivor))
}
