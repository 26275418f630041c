// How modifiers turn a roll into damage.

import ./account { Account, Blow, DamagePercent, EventId }
import ./causes { shows_only }
import ./fighter { Fighter, Stack }
import ./landings { lands_once }
import ./rules { Modifier, Name }

// The percentage that leaves a roll as it is.
const unmodified = 100

// A step's user, as it was before the step landed on anyone. The step may end the user's charms
// partway through, but a recipient's can't change until the step lands on it.
pub type Dealer { place: Size, percent_to_others: DamagePercent }

pub fn Dealer.new(user: Fighter, place: Size, damage_kind: Name?) -> Dealer {
  Dealer { place, percent_to_others: percent_dealt(user, damage_kind) }
}

// A charm's reaction is its bearer's act, so a creature deals its own poison. If its modifiers
// counted against itself, a rage would make that poison hurt more.
pub fn Dealer.percent_to(self, recipient: Size) -> DamagePercent {
  if recipient == @place { unmodified } else { @percent_to_others }
}

fn percent_dealt(user: Fighter, damage_kind: Name?) -> DamagePercent {
  claim result == rightful_percent(all_dealt(user), damage_kind)

  proof totals_add_up(user.stacks, stack => stack.charm.damage_dealt, damage_kind)
  innate = total(user.creature.damage_dealt, damage_kind)
  percent_after(innate + user.stacks.sum(stack => total(stack.charm.damage_dealt, damage_kind)))
}

fn percent_taken(recipient: Fighter, damage_kind: Name?) -> DamagePercent {
  claim result == rightful_percent(all_taken(recipient), damage_kind)

  proof totals_add_up(recipient.stacks, stack => stack.charm.damage_taken, damage_kind)
  innate = total(recipient.creature.damage_taken, damage_kind)
  percent_after(
    innate + recipient.stacks.sum(stack => total(stack.charm.damage_taken, damage_kind))
  )
}

fn total(modifiers: [Modifier], damage_kind: Name?) -> Int {
  claim result == rightful_total(modifiers, damage_kind)

  modifiers.sum(modifier => {
    matches = modifier.damage_kind is none or modifier.damage_kind == damage_kind
    if matches { modifier.percent } else { 0 }
  })
}

fn percent_after(change: Int) -> DamagePercent { (unmodified + change).clamp(0, 1000) }

// Has a creature take what a roll of damage comes to.
pub fn strike(
  edit recipient: Fighter,
  roll: Size,
  damage_kind: Name?,
  dealt_percent: DamagePercent,
  cause: EventId,
  edit account: Account,
) {
  proved require not recipient.ignores_kind(damage_kind)

  claim recipient.health == health_after(old recipient, roll, damage_kind, dealt_percent)
  claim recipient.spares_shields(old recipient, weight_of(roll, dealt_percent))
  claim shows_only(:damage(damage_kind), cause, account, old account)
  claim lands_once(cause, recipient.creature.name, account, old account)
  claim recipient.follows(old recipient, account, old account)

  taken_percent = percent_taken(recipient, damage_kind)
  damage = roll * dealt_percent * taken_percent / 10_000
  if dealt_percent != unmodified or taken_percent != unmodified {
    blow = Blow { damage_kind, roll, dealt_percent, taken_percent, damage }
    account.record(cause, recipient.creature.name, :modified(blow))
  }

  if damage == 0 {
    account.record(cause, recipient.creature.name, :unaffected)
  } else {
    // Thresholds judge the blow as it's dealt. If the recipient's modifiers counted, its armor
    // could make a blow too light for its shield, and so cost it health. Any damage weighs
    // something.
    weight = max(1, roll * dealt_percent / 100)
    recipient.take_damage(damage, weight, damage_kind, cause, edit account)
  }
}

// The rest is what the claims say about modifiers.

pub spec fn all_dealt(fighter: Fighter) -> [Modifier] {
  fighter.creature.damage_dealt + fighter.stacks.flat_map(stack => stack.charm.damage_dealt)
}

spec fn all_taken(fighter: Fighter) -> [Modifier] {
  fighter.creature.damage_taken + fighter.stacks.flat_map(stack => stack.charm.damage_taken)
}

pub spec fn rightful_percent(modifiers: [Modifier], damage_kind: Name?) -> Int {
  max(0, min(1000, 100 + rightful_total(modifiers, damage_kind)))
}

spec fn rightful_total(modifiers: [Modifier], damage_kind: Name?) -> Int {
  modifiers.sum(one => if one.damage_kind is some(own) and damage_kind != own {
    0
  } else {
    one.percent
  })
}

spec fn health_after(fighter: Fighter, roll: Int, damage_kind: Name?, dealt_percent: Int) -> Int {
  damage = roll * dealt_percent * rightful_percent(all_taken(fighter), damage_kind) / 10_000
  max(0, fighter.health - max(0, damage - fighter.shielding(weight_of(roll, dealt_percent))))
}

// Nothing about the recipient goes into this.
spec fn weight_of(roll: Int, dealt_percent: Int) -> Int {
  if roll * dealt_percent < 100 { 1 } else { roll * dealt_percent / 100 }
}

// Lowering any of a creature's modifiers to damage taken never makes the same roll hurt it more.
pub proof fn lowering_never_hurts(
  fighter: Fighter,
  tougher: Fighter,
  roll: Size,
  damage_kind: Name?,
  dealt_percent: DamagePercent,
) {
  require tougher.health == fighter.health
  require every weight: Int { tougher.shielding(weight) == fighter.shielding(weight) }
  require are_no_higher(all_taken(tougher), all_taken(fighter))

  claim health_after(tougher, roll, damage_kind, dealt_percent)
    >= health_after(fighter, roll, damage_kind, dealt_percent)

  lower_in_sum(all_taken(tougher), all_taken(fighter), damage_kind)
}

spec fn are_no_higher(lowered: [Modifier], modifiers: [Modifier]) -> Bool {
  lowered.size == modifiers.size and every at, modifier in modifiers {
    lowered[at].damage_kind == modifier.damage_kind and lowered[at].percent <= modifier.percent
  }
}

proof fn lower_in_sum(lowered: [Modifier], modifiers: [Modifier], damage_kind: Name?) {
  require are_no_higher(lowered, modifiers)

  claim rightful_total(lowered, damage_kind) <= rightful_total(modifiers, damage_kind)

  last = modifiers.size - 1
  if last >= 0 {
    lower_in_sum(lowered[..last], modifiers[..last], damage_kind)
  }
}

proof fn totals_add_up(
  stacks: [Stack],
  modifiers_of: pure fn(Stack) -> List<Modifier>,
  damage_kind: Name?,
) {
  claim rightful_total(stacks.flat_map(stack => modifiers_of(stack)), damage_kind)
    == stacks.sum(stack => rightful_total(modifiers_of(stack), damage_kind))

  if not stacks.is_empty() {
    totals_add_up(stacks[..stacks.size - 1], modifiers_of, damage_kind)
  }
}
