// Works through a chain of reactions.
//
// After each step, the reactions that it set off fire in the order of the roster. Each is finished,
// along with all that it sets off in turn, before the next begins. A creature's reaction fires at
// most once in a turn, and that's why every chain ends.

import ./account { Account, EventId, Firing }
import ./causes { is_called_for }
import ./fighter { Fighter, names_of }
import ./holdings { Holding, holdings }
import ./landings { spare_landings }
import ./rules { are_distinct, Name, Reaction, Relation, Rules, Step }
import ./scene { Act, Cue, Scene }

type Task = land(Step, Act) | react(Holding, Cue)

// Lands an ability's steps, with all that they set off.
pub fn perform(edit scene: Scene, rules: Rules, steps: [Step], act: Act) {
  proved require every step in steps { is_called_for(rules, scene.account, act.event, step) }
  proved require are_distinct(names_of(scene.fighters))

  claim scene.lands_within(rules, old scene, act.event, steps.size)

  resolve(edit scene, rules, steps.map(step => Task.land(step, act)))
}

// Fires the reactions to something that no step did, such as the end of a turn.
pub fn announce(edit scene: Scene, rules: Rules, cues: [Cue]) {
  proved require every cue in cues { cue.is_in(scene.account) }
  proved require are_distinct(names_of(scene.fighters))

  claim scene.lands_nothing_extra(rules, old scene)

  ending_turn_of = cues.first_where(cue => cue.trigger is :turn_ended)?.subject
  held = holdings(scene.fighters, ending_turn_of)
  resolve(edit scene, rules, responses(scene, rules, held, cues))
}

// This keeps its own stack, since a chain can be deeper than a host's.
fn resolve(edit scene: Scene, rules: Rules, tasks: [Task]) {
  proved require are_warranted(rules, scene.account, tasks)
  proved require are_distinct(names_of(scene.fighters))

  claim pays_for(rules, scene, [], old scene, tasks)
  claim scene.keeps_timers(old scene)
  claim scene.has_true_causes(rules, old scene)
  claim scene.stays_ready(old scene)
  claim scene.is_balanced(old scene)

  spec names = names_of(scene.fighters)
  spec reactions = rules.reactions.keys()

  var pending = tasks.reversed()
  while pending.pop() is some(task) {
    // Steps only add reactions to the stack, and a reaction only adds steps by using itself up.
    decreases (
      unfired(names, reactions, scene.account.fired),
      pending.count(task => task is :land(_, _)),
      pending.size,
    )
    invariant are_warranted(rules, scene.account, pending)
    invariant pays_for(rules, scene, pending, old scene, tasks)
    invariant scene.keeps_timers(old scene)
    invariant scene.has_true_causes(rules, old scene)
    invariant scene.stays_ready(old scene)
    invariant scene.is_balanced(old scene)

    spec fired_before = scene.account.fired
    follow_ups = match task {
      :land(step, act) => land(edit scene, rules, step, act)
      :react(holding, cue) => fire(edit scene, rules, holding, cue)
    }

    if task is :react(holding, _) {
      proof firing_uses_one_up(
        names,
        reactions,
        fired_before,
        scene.account.fired,
        names[holding.owner],
        holding.reaction,
      )
    }

    pending += follow_ups.reversed()
  }
}

// What can react is settled before the step lands. So a charm can react to the blow that ends it,
// and a sleeper can't counter the blow that wakes it.
fn land(edit scene: Scene, rules: Rules, step: Step, act: Act) -> List<Task> {
  proved require is_called_for(rules, scene.account, act.event, step)
  proved require are_distinct(names_of(scene.fighters))

  claim scene.lands_within(rules, old scene, act.event, 1)
  claim are_warranted(rules, scene.account, result)
  claim result.all(task => task is :react(_, _))
  claim scene.keeps_timers(old scene)
  claim scene.has_true_causes(rules, old scene)
  claim scene.stays_ready(old scene)
  claim scene.is_balanced(old scene)
  claim identical(scene.account.fired, old scene.account.fired)

  held = holdings(scene.fighters, none)
  cues = scene.land(rules, step, act)
  responses(scene, rules, held, cues)
}

// Returns the reaction's steps, unless something stopped it while it waited for earlier ones.
fn fire(edit scene: Scene, rules: Rules, holding: Holding, cue: Cue) -> List<Task> {
  proved require is_warranted(rules, scene.account, :react(holding, cue))

  spec pair = ((old scene).fighters[holding.owner].creature.name, holding.reaction)

  claim scene.account.extends(old scene.account) and scene.is_balanced(old scene)
  claim are_warranted(rules, scene.account, result)
  claim pays_for(rules, scene, result, old scene, [])
  claim scene.has_true_causes(rules, old scene)
  claim scene.stays_ready(old scene)
  claim holding.owner < scene.fighters.size and identical(scene.fighters, old scene.fighters)
  claim (result.is_empty() and identical(scene.account.fired, old scene.account.fired))
    or (rules.reactions.has(holding.reaction)
      and has_added(old scene.account.fired, scene.account.fired, pair))

  owner = scene.fighters[holding.owner]
  times = holding.stacks + if holding.is_innate and not owner.is_asleep() { 1 } else { 0 }
  if times == 0 or not is_free_to_fire(scene, holding, cue) { return [] }

  reaction = rules.reaction(holding.reaction)
  firing = Firing { reaction: holding.reaction, times }
  act = Act {
    user: holding.owner,
    target: match reaction.target {
      :subject => cue.subject
      :instigator => cue.instigator
    },
    event: scene.account.record(cue.event, owner.creature.name, :reacted(firing)),
    is_last_gasp: not owner.is_standing(),
  }

  var tasks = List<Task>()
  for done in 0..times {
    invariant tasks.size == done * reaction.steps.size
    invariant every task in tasks {
      task is :land(step, its_act) and its_act == act and reaction.steps.has(step)
    }

    for step in reaction.steps { tasks.push(:land(step, act)) }
  }

  tasks
}

fn is_free_to_fire(scene: Scene, holding: Holding, cue: Cue) -> Bool {
  owner = scene.fighters[holding.owner]
  is_own_defeat = cue.trigger is :defeated and cue.subject == holding.owner
  (owner.is_standing() or is_own_defeat)
    and not scene.account.has_fired(owner.creature.name, holding.reaction)
}

// Pairs each reaction with the first cue that sets it off.
fn responses(scene: Scene, rules: Rules, held: [Holding], cues: [Cue]) -> List<Task> {
  claim every task in result {
    task is :react(holding, cue)
      and held.has(holding)
      and cues.has(cue)
      and rules.reactions.get(holding.reaction)?.trigger == cue.trigger
  }

  var tasks = List<Task>()
  for holding in held {
    reaction = rules.reaction(holding.reaction)
    cue = cues.first_where(
      cue => is_set_off(scene.fighters, holding.owner, reaction, cue)
        and is_free_to_fire(scene, holding, cue)
    ) else continue
    tasks.push(:react(holding, cue))
  }

  tasks
}

fn is_set_off(fighters: [Fighter], owner: Size, reaction: Reaction, cue: Cue) -> Bool {
  reaction.trigger == cue.trigger
    and is_related(fighters, owner, reaction.subject, cue.subject)
    and is_related(fighters, owner, reaction.instigator, cue.instigator)
}

fn is_related(fighters: [Fighter], owner: Size, relation: Relation, other: Size) -> Bool {
  match relation {
    :itself => other == owner
    :ally => fighters[other].is_ally_of(fighters[owner])
    :other_ally => other != owner and fighters[other].is_ally_of(fighters[owner])
    :enemy => not fighters[other].is_ally_of(fighters[owner])
    :anyone => true
  }
}

// A step that's waiting is one that its act calls for, and a reaction waits on its own trigger.
spec fn is_warranted(rules: Rules, account: Account, task: Task) -> Bool {
  match task {
    :land(step, act) => is_called_for(rules, account, act.event, step)
    :react(holding, cue) =>
      cue.is_in(account) and rules.reactions.get(holding.reaction)?.trigger == cue.trigger
  }
}

spec fn are_warranted(rules: Rules, account: Account, tasks: [Task]) -> Bool {
  every task in tasks { is_warranted(rules, account, task) }
}

// Each step that has landed or begun to wait was waiting before, or is allowed for by a new firing.
spec fn pays_for(
  rules: Rules,
  scene: Scene,
  waiting: [Task],
  before: Scene,
  were_waiting: [Task],
) -> Bool {
  every act: EventId {
    every creature: Name {
      spare_landings(rules, scene.account.events, act, creature) - steps_among(waiting, act)
        >= spare_landings(rules, before.account.events, act, creature)
          - steps_among(were_waiting, act)
    }
  }
}

spec fn steps_among(tasks: [Task], event: EventId) -> Int {
  tasks.count(task => task is :land(_, act) and act.event == event)
}

// How many reactions could still fire in this turn, if everyone came to have all of them.
spec fn unfired(names: [Name], reactions: [Name], fired: Set<(Name, Name)>) -> Int {
  claim result >= 0

  names.sum(name => reactions.count(reaction => not fired.has((name, reaction))))
}

spec fn has_added(before: Set<(Name, Name)>, after: Set<(Name, Name)>, pair: (Name, Name)) -> Bool {
  not before.has(pair) and after.has(pair) and every other in before { after.has(other) }
}

proof fn firing_uses_one_up(
  names: [Name],
  reactions: [Name],
  before: Set<(Name, Name)>,
  after: Set<(Name, Name)>,
  name: Name,
  reaction: Name,
) {
  claim if has_added(before, after, (name, reaction))
      and names.has(name)
      and reactions.has(reaction) {
    unfired(names, reactions, after) < unfired(names, reactions, before)
  }
}
