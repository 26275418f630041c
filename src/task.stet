// One piece of work in a chain: a step that's yet to land, or a reaction that's waiting to fire.

import ./account { Account, EventId }
import ./causes { is_called_for }
import ./cues { Cue }
import ./holdings { Holding }
import ./landings { spare_landings }
import ./rules { Name, Rules, Step }
import ./scene { Act, Scene }

pub type Task = land(Step, Act) | react(Holding, Cue)

// The rest is what the claims say about where tasks come from.

// A step that's waiting is one that its act calls for, and a reaction waits on its own trigger.
pub spec fn is_warranted(rules: Rules, account: Account, task: Task) -> Bool {
  match task {
    :land(step, act) => is_called_for(rules, account, act.event, step)
    :react(holding, cue) =>
      cue.is_in(account) and rules.reactions.get(holding.reaction)?.trigger == cue.trigger
  }
}

pub spec fn are_warranted(rules: Rules, account: Account, tasks: [Task]) -> Bool {
  every task in tasks { is_warranted(rules, account, task) }
}

// Each step that has landed or begun to wait was waiting before, or is allowed for by a new firing.
pub spec fn pays_for(
  rules: Rules,
  scene: Scene,
  waiting: [Task],
  before: Scene,
  were_waiting: [Task],
) -> Bool {
  every act: EventId {
    every creature: Name {
      spare_landings(rules, scene.account.events, act, creature) - steps_among(waiting, act)
        >= spare_landings(rules, before.account.events, act, creature)
          - steps_among(were_waiting, act)
    }
  }
}

pub spec fn steps_among(tasks: [Task], event: EventId) -> Int {
  tasks.count(task => task is :land(_, act) and act.event == event)
}
