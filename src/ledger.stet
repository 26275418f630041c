// Terms for claiming that a turn's account and the creatures' state change by the same amounts.

import ./account { Account, Event }
import ./fighter { Fighter, names_of }
import ./rules { Name, are_distinct }

// Something that a creature has an amount of. It has 1 of each stack that it bears.
pub type Measure = health | mana | stack(charm: Name, id: Int)

// Each creature's health, mana and stacks have changed by exactly what the events say.
pub spec fn tells_every_change(events: [Event], before: [Fighter], after: [Fighter]) -> Bool {
  after.size == before.size and every place, was in before {
    every measure: Measure {
      amount_of(after[place], measure)
        == amount_of(was, measure) + net_gain(events, was.creature.name, measure)
    }
  }
}

spec fn amount_of(fighter: Fighter, measure: Measure) -> Int {
  match measure {
    :health => fighter.health
    :mana => fighter.mana
    :stack(charm, id) => fighter.stacks.count(stack => stack.id == id and stack.charm.name == charm)
  }
}

// How much the events say that a creature has gained, less what they say it has lost.
pub spec fn net_gain(events: [Event], creature: Name, measure: Measure) -> Int {
  events.sum(event => if event.creature == creature { gain_in(event, measure) } else { 0 })
}

spec fn gain_in(event: Event, measure: Measure) -> Int {
  match event.change {
    :hurt(health) if measure is :health => -health.amount
    :healed(health) if measure is :health => health.amount
    :spent_mana(mana) if measure is :mana => -mana.amount
    :regained_mana(mana) if measure is :mana => mana.amount
    :gained_charm(gain) if measure == :stack(gain.charm, gain.stack) => 1
    :lost_charm(loss) if measure == :stack(loss.charm, loss.stack) => -1
    else => 0
  }
}

// The events that were added tell of just what has changed in this fighter, and in nobody else.
pub spec fn is_booked(
  fighter: Fighter,
  account: Account,
  before: Fighter,
  earlier: Account,
) -> Bool {
  fighter.creature == before.creature and every creature: Name {
    every measure: Measure {
      net_gain(account.events, creature, measure) - net_gain(earlier.events, creature, measure)
        == share(fighter, creature, measure) - share(before, creature, measure)
    }
  }
}

// How much of what a creature has isn't explained by the events. A turn never changes this.
pub spec fn unexplained(
  fighters: [Fighter],
  events: [Event],
  creature: Name,
  measure: Measure,
) -> Int {
  fighters.sum(fighter => share(fighter, creature, measure)) - net_gain(events, creature, measure)
}

spec fn share(fighter: Fighter, creature: Name, measure: Measure) -> Int {
  if fighter.creature.name == creature { amount_of(fighter, measure) } else { 0 }
}

pub proof fn balanced_tells_all(events: [Event], before: [Fighter], after: [Fighter]) {
  require are_distinct(names_of(before)) and names_of(after) == names_of(before)
  require every creature: Name {
    every measure: Measure {
      unexplained(after, events, creature, measure) == unexplained(before, [], creature, measure)
    }
  }

  claim tells_every_change(events, before, after)

  prove every place, was in before {
    every measure: Measure {
      amount_of(after[place], measure)
        == amount_of(was, measure) + net_gain(events, was.creature.name, measure)
    }
  }
}
