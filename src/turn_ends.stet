// Terms for claiming that each charm answers the end of a turn, once for each stack that should.

import ./account { Account, EventId }
import ./cues { Cue }
import ./fighter { Fighter, names_of }
import ./holdings { has_by_nature, is_held, stacks_giving }
import ./responses { is_unused_match }
import ./rules { Name, Rules, Trigger, are_distinct }
import ./scene { Scene }
import ./stops { is_barred, is_firing, is_owed, shows_firing }
import ./task { Task }

pub spec fn has_answered_turn_end(
  rules: Rules,
  scene: Scene,
  before: Scene,
  turn_end: Cue,
) -> Bool {
  every owner in 0..before.fighters.size {
    every name: Name { has_answered(rules, scene, before, turn_end, owner, name) }
  }
}

// A charm's reaction to the end of a turn has fired, once for each stack that didn't sit that out
// and wasn't stripped by then, and at most once more if it's innate too. If it hasn't, it's barred
// or has no such stack left.
pub spec fn has_answered(
  rules: Rules,
  scene: Scene,
  before: Scene,
  turn_end: Cue,
  owner: Int,
  name: Name,
) -> Bool {
  bearer = before.fighters.get(owner) else return true
  if not is_unused_match(rules, before, turn_end, owner, name) { return true }
  is_actor = owner == turn_end.subject
  turn_end.event < scene.account.events.size
    and if scene.account.fired.has((bearer.creature.name, name)) {
      has_fired_for_stacks(scene.account, bearer, name, is_actor, turn_end.event)
    } else {
      gone = scene.account.stripped_since(bearer.creature.name, turn_end.event)
      is_barred(rules, scene, owner, name, turn_end)
        or stacks_giving(bearer, name, is_actor, gone) == 0
    }
}

spec fn has_fired_for_stacks(
  account: Account,
  bearer: Fighter,
  reaction: Name,
  is_actor: Bool,
  turn_end: EventId,
) -> Bool {
  name = bearer.creature.name
  any id in turn_end..account.events.size {
    stacks = stacks_giving(bearer, reaction, is_actor, account.stripped_between(name, turn_end, id))
    is_firing(account.events[id], name, reaction, stacks, has_by_nature(bearer, reaction))
  }
}

// No reaction to the end of a turn has been used up since the earlier account.
pub spec fn saves_turn_end_reactions(rules: Rules, account: Account, earlier: Account) -> Bool {
  every creature: Name {
    every reaction: Name {
      not is_new_turn_end_firing(rules, account, earlier, creature, reaction)
    }
  }
}

spec fn is_new_turn_end_firing(
  rules: Rules,
  account: Account,
  earlier: Account,
  creature: Name,
  reaction: Name,
) -> Bool {
  rules.reactions.get(reaction)?.trigger == Trigger.turn_ended
    and account.fired.has((creature, reaction))
    and not earlier.fired.has((creature, reaction))
}

// Each reaction to the end of a turn that has fired since was one of the tasks, and had its count.
pub spec fn counts_turn_end_reactions(
  rules: Rules,
  scene: Scene,
  before: Scene,
  tasks: [Task],
) -> Bool {
  every creature: Name {
    every reaction: Name {
      if is_new_turn_end_firing(rules, scene.account, before.account, creature, reaction) {
        any task in tasks {
          task is :react(holding, cue)
            and holding.reaction == reaction
            and shows_firing(scene, holding, cue)
            and scene.fighters[holding.owner].creature.name == creature
        }
      }
    }
  }
}

// Once none of the reactions that a turn's end set off is still owed, each has answered it.
pub proof fn nothing_owed_means_answered(
  rules: Rules,
  scene: Scene,
  before: Scene,
  turn_end: Cue,
  tasks: [Task],
  owner: Int,
  name: Name,
) {
  require 0 <= owner < before.fighters.size and are_distinct(names_of(before.fighters))
  require turn_end.trigger is :turn_ended and turn_end.is_in(before.account)
  require scene.follows(rules, before) and counts_turn_end_reactions(rules, scene, before, tasks)
  require every task in tasks {
    not is_owed(rules, scene, task)
      and task is :react(holding, cue)
      and cue == turn_end
      and holding.owner < before.fighters.size
      and is_held(holding, before.fighters[holding.owner], holding.owner == turn_end.subject)
  }

  require if is_unused_match(rules, before, turn_end, owner, name)
      and before.fighters[owner].health > 0
      and stacks_giving(before.fighters[owner], name, owner == turn_end.subject, []) > 0 {
    any task in tasks {
      task is :react(holding, _) and holding.owner == owner and holding.reaction == name
    }
  }

  claim has_answered(rules, scene, before, turn_end, owner, name)

  if not is_unused_match(rules, before, turn_end, owner, name) { return }
  bearer = before.fighters[owner]
  is_actor = owner == turn_end.subject
  if scene.account.fired.has((bearer.creature.name, name)) {
    // It was one of the tasks, so it had its count.
    prove is_new_turn_end_firing(rules, scene.account, before.account, bearer.creature.name, name)
  } else {
    gone = scene.account.stripped_since(bearer.creature.name, turn_end.event)

    // If it wasn't a task, it had no stacks to begin with.
    prove stacks_giving(bearer, name, is_actor, gone) <= stacks_giving(bearer, name, is_actor, [])
  }
}
