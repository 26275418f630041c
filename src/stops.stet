// Terms for claiming what becomes of a waiting reaction: that it fires, or what stops it.

import ./account { Event }
import ./cues { has_fallen_target, is_silenced }
import ./fighter { Fighter, has_no_enemies }
import ./holdings { Holding }
import ./rules { Name, Rules }
import ./scene { Cue, Scene }
import ./task { Task }

// Nothing that can happen in this turn would let it fire.
pub spec fn is_stopped(rules: Rules, scene: Scene, task: Task) -> Bool {
  opaque

  :react(holding, cue) = task else return true
  owner = scene.fighters.get(holding.owner) else return true
  gone = scene.account.ended_since(owner.creature.name, cue.event)
  (holding.stacks(gone) == 0 and not holding.is_innate)
    or is_silenced(scene.fighters, holding.owner, cue)
    or is_for_the_defeated(rules, scene.fighters, holding.reaction, cue)
    or (cue.trigger is :turn_ended and has_no_enemies(scene.fighters))
    or scene.account.fired.has((owner.creature.name, holding.reaction))
}

// It's a reaction that could fire as things stand.
pub spec fn is_live(rules: Rules, scene: Scene, task: Task) -> Bool {
  not is_stopped(rules, scene, task)
    and task is :react(holding, cue)
    and scene.fighters.get(holding.owner) is some(owner)
    and (holding.stacks(scene.account.ended_since(owner.creature.name, cue.event)) > 0
      or every stack in owner.stacks { not stack.charm.sleeps })
}

// A charm's reaction that was set off has fired, unless its bearer or a target that it needs has
// been defeated, its charms have all ended, or it answers the end of a turn that has decided the
// battle.
pub spec fn is_settled(rules: Rules, scene: Scene, task: Task) -> Bool {
  opaque

  :react(holding, cue) = task else return true
  owner = scene.fighters.get(holding.owner) else return true
  holding.stacks(scene.account.ended_since(owner.creature.name, cue.event)) == 0
    or owner.health == 0
    or is_for_the_defeated(rules, scene.fighters, holding.reaction, cue)
    or (cue.trigger is :turn_ended and has_no_enemies(scene.fighters))
    or scene.account.fired.has((owner.creature.name, holding.reaction))
}

// The reaction's target is defeated, and it has steps, of which only riders go to anyone else.
pub spec fn is_for_the_defeated(rules: Rules, fighters: [Fighter], name: Name, cue: Cue) -> Bool {
  rules.reactions.get(name) is some(reaction)
    and has_fallen_target(fighters, reaction, cue)
    and reaction.steps.size > 0
    and every step in reaction.steps { step.to is :target or step.is_rider }
}

// The reaction has fired for just those stacks whose charms didn't end while it waited.
pub spec fn shows_firing(scene: Scene, holding: Holding, cue: Cue) -> Bool {
  opaque

  name = scene.fighters.get(holding.owner)?.creature.name else return false
  events = scene.account.events
  any id in cue.event..events.size {
    is_firing(
      events[id],
      name,
      holding.reaction,
      holding.stacks(scene.account.ended_between(name, cue.event, id)),
      holding.is_innate,
    )
  }
}

// An innate reaction doesn't count if its owner has fallen asleep.
pub spec fn is_firing(
  event: Event,
  owner: Name,
  reaction: Name,
  stacks: Int,
  is_innate: Bool,
) -> Bool {
  event.creature == owner
    and event.change is :reacted(firing)
    and firing.reaction == reaction
    and stacks <= firing.times <= stacks + Int(is_innate)
}

// Nothing that happens later in a turn undoes a firing, or a reason why there was none.
pub proof fn answers_last(rules: Rules, before: Scene, after: Scene, tasks: [Task]) {
  require after.follows(rules, before)
  require every pair in before.account.fired { after.account.fired.has(pair) }

  claim every task in tasks {
    (not is_settled(rules, before, task) or is_settled(rules, after, task))
      and if task is :react(holding, cue) and shows_firing(before, holding, cue) {
        shows_firing(after, holding, cue)
      }
  } by {
    answer_lasts(rules, before, after, task)
  }
}

proof fn answer_lasts(rules: Rules, before: Scene, after: Scene, task: Task) {
  require after.follows(rules, before)
  require every pair in before.account.fired { after.account.fired.has(pair) }

  claim if is_settled(rules, before, task) { is_settled(rules, after, task) }
  claim if task is :react(holding, cue) and shows_firing(before, holding, cue) {
    shows_firing(after, holding, cue)
  }

  :react(holding, cue) = task else return
  owner = before.fighters.get(holding.owner) else return
  name = owner.creature.name

  prove every id in 0..before.account.events.size {
    holding.stacks(after.account.ended_between(name, cue.event, id))
      == holding.stacks(before.account.ended_between(name, cue.event, id))
  } by {
    prove every charm: Name {
      after.account.ended_between(name, cue.event, id).has(charm)
        == before.account.ended_between(name, cue.event, id).has(charm)
    }
  }

  prove 0
    <= holding.stacks(after.account.ended_since(name, cue.event))
    <= holding.stacks(before.account.ended_since(name, cue.event))
}

pub proof fn stops_last(rules: Rules, before: Scene, after: Scene, tasks: [Task]) {
  require after.follows(rules, before)
  require every pair in before.account.fired { after.account.fired.has(pair) }

  claim every task in tasks {
    not is_stopped(rules, before, task) or is_stopped(rules, after, task)
  } by {
    stop_lasts(rules, before, after, task)
  }
}

proof fn stop_lasts(rules: Rules, before: Scene, after: Scene, task: Task) {
  require after.follows(rules, before)
  require every pair in before.account.fired { after.account.fired.has(pair) }

  claim if is_stopped(rules, before, task) { is_stopped(rules, after, task) }

  :react(holding, cue) = task else return
  owner = before.fighters.get(holding.owner) else return
  name = owner.creature.name
  prove 0
    <= holding.stacks(after.account.ended_since(name, cue.event))
    <= holding.stacks(before.account.ended_since(name, cue.event))
}
