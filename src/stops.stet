// Terms for claiming what becomes of a waiting reaction: that it fires, or what stops it.

import ./account { Event }
import ./cues { Cue }
import ./fighter { has_no_enemies }
import ./holdings { Holding }
import ./responses { has_fallen_target, has_used, is_silenced }
import ./rules { Name, Rules }
import ./scene { Scene }
import ./task { Task }

// A reaction can't answer that cue, whatever gave it, and won't be able to later in the turn. This
// is the one list of the reasons, and the terms below only add what's left of its sources.
pub spec fn is_barred(rules: Rules, scene: Scene, owner: Int, name: Name, cue: Cue) -> Bool {
  has_used(scene, owner, name)
    or is_silenced(scene.fighters, owner, cue)
    or is_for_the_defeated(rules, scene, name, cue)
    or (cue.trigger is :turn_ended and has_no_enemies(scene.fighters))
}

// The reaction's target is defeated, and it has steps, of which only riders go to anyone else.
spec fn is_for_the_defeated(rules: Rules, scene: Scene, name: Name, cue: Cue) -> Bool {
  rules.reactions.get(name) is some(reaction)
    and has_fallen_target(scene.fighters, reaction, cue)
    and reaction.steps.size > 0
    and every step in reaction.steps { step.to is :target or step.is_rider }
}

// How many of the stacks that gave a reaction still count, since no later step stripped them.
spec fn stacks_left(scene: Scene, holding: Holding, cue: Cue) -> Int {
  owner = scene.fighters.get(holding.owner) else return 0
  holding.stacks(scene.account.stripped_since(owner.creature.name, cue.event))
}

// A charm still gives it, so it will fire unless something stops it first. An innate reaction is
// never owed, since its owner may sleep through its place.
pub spec fn is_owed(rules: Rules, scene: Scene, task: Task) -> Bool {
  opaque

  task is :react(holding, cue)
    and stacks_left(scene, holding, cue) > 0
    and not is_barred(rules, scene, holding.owner, holding.reaction, cue)
}

// Nothing that can happen in this turn would let it fire.
pub spec fn is_stopped(rules: Rules, scene: Scene, task: Task) -> Bool {
  opaque

  :react(holding, cue) = task else return true
  holding.owner >= scene.fighters.size
    or (stacks_left(scene, holding, cue) == 0 and not holding.is_innate)
    or is_barred(rules, scene, holding.owner, holding.reaction, cue)
}

// It would fire if its place came now. That's any that isn't stopped, except one that's only innate
// while its owner sleeps.
pub spec fn is_ready(rules: Rules, scene: Scene, task: Task) -> Bool {
  not is_stopped(rules, scene, task)
    and task is :react(holding, cue)
    and scene.fighters.get(holding.owner) is some(owner)
    and (stacks_left(scene, holding, cue) > 0
      or every stack in owner.stacks { not stack.charm.sleeps })
}

// The reaction has fired for just those stacks whose charms weren't stripped while it waited.
pub spec fn shows_firing(scene: Scene, holding: Holding, cue: Cue) -> Bool {
  opaque

  name = scene.fighters.get(holding.owner)?.creature.name else return false
  events = scene.account.events
  any id in cue.event..events.size {
    is_firing(
      events[id],
      name,
      holding.reaction,
      holding.stacks(scene.account.stripped_between(name, cue.event, id)),
      holding.is_innate,
    )
  }
}

// An innate reaction doesn't count if its owner has fallen asleep.
pub spec fn is_firing(
  event: Event,
  owner: Name,
  reaction: Name,
  stacks: Int,
  is_innate: Bool,
) -> Bool {
  event.creature == owner
    and event.change is :reacted(firing)
    and firing.reaction == reaction
    and stacks <= firing.times <= stacks + Int(is_innate)
}

// A reaction that was stopped still is, one that wasn't owed still isn't, and a firing still shows.
pub spec fn keeps_outcome(rules: Rules, before: Scene, after: Scene, task: Task) -> Bool {
  (not is_stopped(rules, before, task) or is_stopped(rules, after, task))
    and (is_owed(rules, before, task) or not is_owed(rules, after, task))
    and if task is :react(holding, cue) and shows_firing(before, holding, cue) {
      shows_firing(after, holding, cue)
    }
}

// Nothing that happens later in a turn undoes a firing, or a reason why there was none.
pub proof fn outcomes_last(rules: Rules, before: Scene, after: Scene, tasks: [Task]) {
  require after.follows(rules, before)
  require every pair in before.account.fired { after.account.fired.has(pair) }

  claim every task in tasks { keeps_outcome(rules, before, after, task) } by {
    if task is :react(holding, cue) { stacks_never_return(rules, before, after, holding, cue) }
  }
}

// The stacks that counted at each earlier event are as they were, and no more count now.
proof fn stacks_never_return(
  rules: Rules,
  before: Scene,
  after: Scene,
  holding: Holding,
  cue: Cue,
) {
  require after.follows(rules, before)

  claim 0 <= stacks_left(after, holding, cue) <= stacks_left(before, holding, cue)
  claim if shows_firing(before, holding, cue) { shows_firing(after, holding, cue) }

  owner = before.fighters.get(holding.owner) else return
  name = owner.creature.name
  prove every id in 0..before.account.events.size {
    holding.stacks(after.account.stripped_between(name, cue.event, id))
      == holding.stacks(before.account.stripped_between(name, cue.event, id))
  } by {
    prove every charm: Name {
      after.account.stripped_between(name, cue.event, id).has(charm)
        == before.account.stripped_between(name, cue.event, id).has(charm)
    }
  }
}
