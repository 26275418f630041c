// How modifiers turn a roll into damage.

import ./account { Account, Blow, DamagePercent, EventId }
import ./causes { shows_only }
import ./fighter { Fighter }
import ./landings { lands_once }
import ./rules { Modifier, Name }

pub fn percent_dealt(user: Fighter, damage_kind: Name?) -> DamagePercent {
  innate = total(user.creature.damage_dealt, damage_kind)
  percent_after(innate + user.stacks.sum(stack => total(stack.charm.damage_dealt, damage_kind)))
}

fn percent_taken(recipient: Fighter, damage_kind: Name?) -> DamagePercent {
  innate = total(recipient.creature.damage_taken, damage_kind)
  percent_after(
    innate + recipient.stacks.sum(stack => total(stack.charm.damage_taken, damage_kind))
  )
}

fn total(modifiers: [Modifier], damage_kind: Name?) -> Int {
  modifiers.sum(modifier => {
    matches = modifier.damage_kind is none or modifier.damage_kind == damage_kind
    if matches { modifier.percent } else { 0 }
  })
}

fn percent_after(change: Int) -> DamagePercent { (100 + change).clamp(0, 1000) }

// Has a creature take what a roll of damage comes to.
pub fn strike(
  edit recipient: Fighter,
  roll: Size,
  damage_kind: Name?,
  dealt_percent: DamagePercent,
  cause: EventId,
  edit account: Account,
) {
  claim shows_only(:damage(damage_kind), cause, account, old account)
  claim lands_once(cause, recipient.creature.name, account, old account)
  claim recipient.follows(old recipient, account, old account)

  taken_percent = percent_taken(recipient, damage_kind)
  damage = roll * dealt_percent * taken_percent / 10_000
  if dealt_percent != 100 or taken_percent != 100 {
    blow = Blow { damage_kind, roll, dealt_percent, taken_percent, damage }
    account.record(cause, recipient.creature.name, :modified(blow))
  }

  if damage == 0 {
    account.record(cause, recipient.creature.name, :unaffected)
  } else {
    recipient.take_damage(damage, damage_kind, cause, edit account)
  }
}
