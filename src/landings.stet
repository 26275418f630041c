// Terms for claiming that an ability's or a reaction's steps don't land more often than they
// should.

import ./account { Account, Event, EventId }
import ./causes { steps_of }
import ./rules { Name, Rules }

// No use or firing lands on a creature more often than once for each of its steps and its times.
pub spec fn never_lands_extra(rules: Rules, events: [Event]) -> Bool {
  every act: EventId {
    every creature: Name { spare_landings(rules, events, act, creature) >= 0 }
  }
}

// How many more times an act may land on a creature.
pub spec fn spare_landings(rules: Rules, events: [Event], act: EventId, creature: Name) -> Int {
  allowed = if act < events.size { allowance(rules, events[act]) } else { 0 }
  allowed - landings(events, act, creature)
}

pub spec fn allowance(rules: Rules, act: Event) -> Int {
  claim result >= 0

  size = steps_of(rules, act).size
  if act.change is :reacted(firing) { firing.times * size } else { size }
}

// A step gives a recipient at most one of these events. The others are left out, since one step can
// spend several shields or dispel several stacks.
pub spec fn landings(events: [Event], act: EventId, creature: Name) -> Int {
  events.count(
    event => event.cause == act
      and event.creature == creature
      and event.change is :missed
        | :immune(_)
        | :unaffected
        | :hurt(_)
        | :healed(_)
        | :regained_mana(_)
        | :gained_charm(_)
  )
}

// The events that were added show no landing, except at most one of this act on this creature.
pub spec fn lands_once(act: EventId, creature: Name, account: Account, earlier: Account) -> Bool {
  every any_act: EventId {
    every anyone: Name {
      landings(account.events, any_act, anyone) - landings(earlier.events, any_act, anyone)
        <= Int(any_act == act and anyone == creature)
    }
  }
}

pub spec fn lands_nothing(account: Account, earlier: Account) -> Bool {
  every act: EventId {
    every creature: Name {
      landings(account.events, act, creature) == landings(earlier.events, act, creature)
    }
  }
}
