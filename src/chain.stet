// Works through a chain of reactions.
//
// After each step, the reactions that it set off fire in the order of the roster. Each is finished,
// along with all that it sets off in turn, before the next begins. A creature's reaction fires at
// most once in a turn, and that's why every chain ends. While it waits and could still fire, later
// steps don't set it off again.

import ./agenda { Agenda, takes_over }
import ./causes { is_called_for }
import ./cues { Cue }
import ./fighter { names_of }
import ./firing { fire, firing_uses_one_up, unfired }
import ./holdings { holdings }
import ./responses { responses }
import ./rules { Name, Rules, Step, are_distinct }
import ./scene { Act, Scene }
import ./stops { is_owed, outcomes_last }
import ./task { Task, are_warranted, pays_for }
import ./turn_ends {
  counts_turn_end_reactions, has_answered, has_answered_turn_end, saves_turn_end_reactions,
  nothing_owed_means_answered,
}

// Lands an ability's steps, with all that they set off.
pub fn perform(edit scene: Scene, rules: Rules, steps: [Step], act: Act) {
  proved require every step in steps { is_called_for(rules, scene.account, act.event, step) }
  proved require are_distinct(names_of(scene.fighters))

  claim scene.lands_within(rules, old scene, act.event, steps.size)
  claim scene.follows(rules, old scene)
  claim saves_turn_end_reactions(rules, scene.account, old scene.account)

  resolve(edit scene, rules, steps.map(step => Task.land(step, act)))
}

// Fires the reactions to something that no step did, such as the end of a turn.
pub fn announce(edit scene: Scene, rules: Rules, cues: [Cue]) {
  proved require every cue in cues { cue.is_in(scene.account) }
  proved require are_distinct(names_of(scene.fighters))

  claim scene.lands_nothing_extra(rules, old scene)
  claim scene.follows(rules, old scene)
  claim if every cue in cues { cue.trigger is not :turn_ended } {
    saves_turn_end_reactions(rules, scene.account, old scene.account)
  }

  claim if cues.size == 1
      and cues[0].trigger is :turn_ended
      and cues[0].instigator == cues[0].subject {
    has_answered_turn_end(rules, scene, old scene, cues[0])
  }

  turn_end_of = cues.first_where(cue => cue.trigger is :turn_ended)?.subject
  held = holdings(scene.fighters, turn_end_of)
  tasks = responses(scene, rules, held, cues)
  resolve(edit scene, rules, tasks)
  prove every owner in 0..(old scene).fighters.size {
    every name: Name {
      if cues.size == 1 and cues[0].trigger is :turn_ended {
        has_answered(rules, scene, old scene, cues[0], owner, name)
      }
    }
  } by {
    nothing_owed_means_answered(rules, scene, old scene, cues[0], tasks, owner, name)
  }
}

// This keeps its own stack, since a chain can be deeper than a host's.
fn resolve(edit scene: Scene, rules: Rules, tasks: [Task]) {
  proved require are_warranted(rules, scene.account, tasks)
  proved require are_distinct(names_of(scene.fighters))

  claim every task in tasks { not is_owed(rules, scene, task) }
  claim counts_turn_end_reactions(rules, scene, old scene, tasks)
  claim pays_for(rules, scene, [], old scene, tasks)
  claim scene.follows(rules, old scene)

  spec names = names_of(scene.fighters)
  spec reactions = rules.reactions.keys()

  var pending = Agenda()
  pending.add(scene, rules, tasks)
  while pending.pop() is some(task) {
    // Steps only add reactions to the stack, and a reaction only adds steps by using itself up.
    decreases (
      unfired(names, reactions, scene.account.fired),
      pending.tasks.count(task => task is :land(_, _)),
      pending.tasks.size,
    )
    invariant pending.is_indexed(rules, scene)
    invariant are_warranted(rules, scene.account, pending.tasks)
    invariant every task in tasks { pending.tasks.has(task) or not is_owed(rules, scene, task) }
    invariant every task in pending.tasks {
      if task is :react(_, cue) and cue.trigger is :turn_ended { tasks.has(task) }
    }

    invariant counts_turn_end_reactions(rules, scene, old scene, tasks)
    invariant pays_for(rules, scene, pending.tasks, old scene, tasks)
    invariant scene.follows(rules, old scene)

    spec before = scene
    follow_ups = match task {
      :land(step, act) => land(edit scene, rules, step, act, pending)
      :react(holding, cue) => fire(edit scene, rules, holding, cue)
    }

    proof outcomes_last(rules, before, scene, tasks)
    proof outcomes_last(rules, before, scene, pending.tasks)
    if task is :react(holding, _) {
      proof firing_uses_one_up(
        names,
        reactions,
        before.account.fired,
        scene.account.fired,
        names[holding.owner],
        holding.reaction,
      )
    }

    // Either a reaction was used up, or no step is added, and a stopped reaction adds nothing.
    prove unfired(names, reactions, scene.account.fired)
        < unfired(names, reactions, before.account.fired)
      or (identical(scene.account.fired, before.account.fired)
        and follow_ups.count(next => next is :land(_, _)) == 0
        and (task is :land(_, _) or follow_ups.is_empty()))
    pending.add(scene, rules, follow_ups)
  }
}

// What can react is settled before the step lands. So a charm can react to the blow that ends it,
// and a sleeper can't counter the blow that wakes it.
fn land(edit scene: Scene, rules: Rules, step: Step, act: Act, pending: Agenda) -> List<Task> {
  proved require is_called_for(rules, scene.account, act.event, step)
  proved require are_distinct(names_of(scene.fighters))
  proved require pending.is_indexed(rules, scene)

  claim every task in result { not takes_over(rules, scene, pending.tasks, task) }
  claim scene.lands_within(rules, old scene, act.event, 1)
  claim are_warranted(rules, scene.account, result)
  claim result.all(task => task is :react(_, cue) and cue.trigger is not :turn_ended)
  claim scene.follows(rules, old scene)
  claim identical(scene.account.fired, old scene.account.fired)

  held = holdings(scene.fighters, none)
  cues = scene.land(rules, step, act)
  proof outcomes_last(rules, old scene, scene, pending.tasks)
  var tasks = responses(scene, rules, held, cues)
  tasks.retain(task => not pending.is_waiting(scene, rules, task))
  tasks
}
