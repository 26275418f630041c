// Terms for claiming that each event's cause is one that could really have brought it about.

import ./account { Account, Change, Event }
import ./rules { Name, Rules, Step, Trigger }

// What a step does, leaving out its dice.
pub type Doing = damage(kind: Name?) | heal | restore_mana | apply(Name) | dispel(Name) | interrupt

// Each event from `first` on follows from its cause by the rules.
pub spec fn has_true_causes(rules: Rules, events: [Event], first: Size) -> Bool {
  every id in first..events.size {
    events[id].cause is some(cause)
      and cause < id
      and can_cause(rules, events[cause], events[id])
      and has_successor_if_replaced(events, id)
  }
}

spec fn can_cause(rules: Rules, cause: Event, event: Event) -> Bool {
  is_knock_on(cause, event)
    or (any step in steps_of(rules, cause) { can_come_of(step, event.change) })
    or (event.change is :reacted(firing)
      and rules.reactions.get(firing.reaction) is some(reaction)
      and sets_off(cause.change, reaction.trigger))
}

// Whether one thing that happened to a creature leads to another, with no step in between.
pub spec fn is_knock_on(cause: Event, event: Event) -> Bool {
  cause.creature == event.creature and match event.change {
    :passed | :slept | :began_casting(_) | :kept_casting(_) | :used(_) | :turn_ended =>
      cause.change is :turn_began
    :spent_mana(_) => cause.change is :used(_) | :began_casting(_)
    :fizzled(use) => cause.change == :used(use)
    :defeated => cause.change is :hurt(wound) and wound.left == 0
    :interrupted(_) => cause.change is :defeated | :gained_charm(_)
    :lost_charm(loss) => match loss.ending {
      :expired => cause.change is :turn_ended
      :used_up =>
        cause.change is :absorbed(shield) and shield.stack == loss.stack and shield.left == 0
      :broken => cause.change is :hurt(wound) and wound.amount > 0
      :defeated => cause.change is :defeated
      :dispelled | :replaced => false
    }
    else => false
  }
}

// The steps of the ability or the reaction that an event names.
pub spec fn steps_of(rules: Rules, event: Event) -> [Step] {
  if event.change is :used(use) and rules.abilities.get(use.ability) is some(ability) {
    return ability.steps
  }

  if event.change is :reacted(firing) and rules.reactions.get(firing.reaction) is some(reaction) {
    return reaction.steps
  }

  []
}

spec fn can_come_of(step: Step, change: Change) -> Bool {
  change is :unaffected
    or (change is :missed and step.miss_percent > 0)
    or is_done_by(change, doing_of(step))
}

pub spec fn doing_of(step: Step) -> Doing {
  match step.effect {
    :damage(_) => :damage(step.damage_kind)
    :heal(_) => :heal
    :restore_mana(_) => :restore_mana
    :apply(named) => :apply(named.charm)
    :dispel(named) => :dispel(named.charm)
    :interrupt => :interrupt
  }
}

spec fn is_done_by(change: Change, doing: Doing) -> Bool {
  match doing {
    :damage(kind) => (change is :hurt(wound) and wound.damage_kind == kind)
      or (change is :immune(immunity) and immunity.charm is none and immunity.damage_kind == kind)
      or change is :unaffected
      or (change is :modified(blow) and blow.damage_kind == kind)
      or (change is :absorbed(shield) and shield.damage_kind == kind)
    :heal => change is :healed(_)
    :restore_mana => change is :regained_mana(_)
    :apply(charm) => (change is :gained_charm(gain) and gain.charm == charm)
      or (change is :immune(immunity) and immunity.charm == charm)
      or (change is :lost_charm(loss) and loss.charm == charm and loss.ending is :replaced)
    :dispel(charm) =>
      change is :lost_charm(loss) and loss.charm == charm and loss.ending is :dispelled
    :interrupt => change is :interrupted(_)
  }
}

pub spec fn sets_off(change: Change, trigger: Trigger) -> Bool {
  match trigger {
    :targeted => change is :used(_)
    :hurt => change is :hurt(_)
    :healed => change is :healed(_)
    :charmed => change is :gained_charm(_)
    :defeated => change is :defeated
    :turn_ended => change is :turn_ended
  }
}

// A stack is only replaced if its bearer gains another of that charm in the very next event.
spec fn has_successor_if_replaced(events: [Event], id: Int) -> Bool {
  :lost_charm(loss) = events[id].change else return true
  loss.ending is not :replaced
    or (id + 1 < events.size
      and events[id + 1].creature == events[id].creature
      and events[id + 1].change is :gained_charm(gain)
      and gain.charm == loss.charm)
}

// Whether a step is one of those that an event in the account calls for.
pub spec fn is_called_for(rules: Rules, account: Account, event: Size, step: Step) -> Bool {
  event < account.events.size and steps_of(rules, account.events[event]).has(step)
}

// Each event that was added is a knock-on, or is what one step does, and points to that step's act.
pub spec fn shows_only(doing: Doing, act: Int, account: Account, earlier: Account) -> Bool {
  every id in earlier.events.size..account.events.size {
    account.events[id].cause is some(cause)
      and cause < id
      and (is_knock_on(account.events[cause], account.events[id])
        or (cause == act and is_done_by(account.events[id].change, doing)))
      and has_successor_if_replaced(account.events, id)
  }
}
