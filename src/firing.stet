// Whether a waiting reaction can still fire, and firing it.

import ./account { Event, Firing }
import ./cues { Cue }
import ./fighter { is_decided }
import ./holdings { Holding }
import ./responses { can_answer }
import ./rules { Name, Rules }
import ./scene { Act, Scene }
import ./stops { is_owed, is_ready, is_stopped, shows_firing }
import ./task { Task, are_warranted, is_warranted, pays_for }

// Returns the reaction's steps, unless something stopped it while it waited for earlier ones.
pub fn fire(edit scene: Scene, rules: Rules, holding: Holding, cue: Cue) -> List<Task> {
  proved require is_warranted(rules, scene.account, :react(holding, cue))

  spec pair = ((old scene).fighters[holding.owner].creature.name, holding.reaction)

  claim scene.follows(rules, old scene)
  claim are_warranted(rules, scene.account, result)
  claim not is_owed(rules, scene, :react(holding, cue))
  claim every creature: Name {
    every reaction: Name {
      if scene.account.fired.has((creature, reaction))
          != (old scene).account.fired.has((creature, reaction)) {
        (creature, reaction) == pair
          and scene.account.fired.has(pair)
          and shows_firing(scene, holding, cue)
      }
    }
  }

  claim result.all(task => task is :land(_, _))
  claim pays_for(rules, scene, result, old scene, [])
  claim holding.owner < scene.fighters.size and identical(scene.fighters, old scene.fighters)
  claim (result.is_empty() and identical(scene.account.fired, old scene.account.fired))
    or (rules.reactions.has(holding.reaction)
      and has_added(old scene.account.fired, scene.account.fired, pair))

  // One that isn't ready leaves no trace, and isn't used up.
  claim if not is_ready(rules, old scene, :react(holding, cue)) {
    result.is_empty() and identical(scene, old scene)
  }

  times = times_to_fire(scene, rules, holding, cue)
  if times == 0 { return [] }

  owner = scene.fighters[holding.owner]
  reaction = rules.reaction(holding.reaction)
  firing = Firing { reaction: holding.reaction, times }
  act = Act {
    user: holding.owner,
    target: cue.party(reaction.target),
    event: scene.account.record(cue.event, owner.creature.name, :reacted(firing)),
    is_last_gasp: not owner.is_standing(),
  }

  var tasks = List<Task>()
  for done in 0..times {
    invariant tasks.size == done * reaction.steps.size
    invariant every task in tasks {
      task is :land(step, its_act) and its_act == act and reaction.steps.has(step)
    }

    for step in reaction.steps { tasks.push(:land(step, act)) }
  }

  tasks
}

// How many times a waiting reaction's steps would land if it fired now, or 0 if it couldn't fire.
fn times_to_fire(scene: Scene, rules: Rules, holding: Holding, cue: Cue) -> Size {
  owner = scene.fighters[holding.owner]
  if not can_answer(scene.fighters, holding.owner, cue) { return 0 }

  // A winner isn't robbed by its own poison.
  if cue.trigger is :turn_ended and is_decided(scene.fighters) { return 0 }

  reaction = rules.reaction(holding.reaction)
  target = scene.fighters[cue.party(reaction.target)]
  if not target.is_standing() and reaction.needs_target() { return 0 }
  if scene.account.has_fired(owner.creature.name, holding.reaction) { return 0 }

  stacks = holding.shares.sum(share => {
    is_gone = scene.account.is_stripped(owner.creature.name, share.charm, since: cue.event)
    if is_gone { 0 } else { share.stacks }
  })

  stacks + if holding.is_innate and not owner.is_asleep() { 1 } else { 0 }
}

pub fn can_fire_now(scene: Scene, rules: Rules, task: Task) -> Bool {
  claim result == is_ready(rules, scene, task)

  task is :react(holding, cue) and times_to_fire(scene, rules, holding, cue) > 0
}

// A sleeper may wake, but all else that stops a reaction lasts for the rest of the turn.
pub fn can_fire_now_or_on_waking(scene: Scene, rules: Rules, task: Task) -> Bool {
  claim result or is_stopped(rules, scene, task)

  can_fire_now(scene, rules, task)
    or (task is :react(holding, _)
      and holding.is_innate
      and scene.fighters[holding.owner].is_asleep())
}

// The rest is what the claims say about using a reaction up.

// How many reactions could still fire in this turn, if everyone came to have all of them.
pub spec fn unfired(names: [Name], reactions: [Name], fired: Set<(Name, Name)>) -> Int {
  claim result >= 0

  names.sum(name => reactions.count(reaction => not fired.has((name, reaction))))
}

pub spec fn has_added(
  before: Set<(Name, Name)>,
  after: Set<(Name, Name)>,
  pair: (Name, Name),
) -> Bool {
  not before.has(pair) and after.has(pair) and every other in before { after.has(other) }
}

pub proof fn firing_uses_one_up(
  names: [Name],
  reactions: [Name],
  before: Set<(Name, Name)>,
  after: Set<(Name, Name)>,
  name: Name,
  reaction: Name,
) {
  claim if has_added(before, after, (name, reaction))
      and names.has(name)
      and reactions.has(reaction) {
    unfired(names, reactions, after) < unfired(names, reactions, before)
  }
}
