// Works through a chain of reactions.
//
// After each step, the reactions that it set off fire in the order of the roster. Each is finished,
// along with all that it sets off in turn, before the next begins. A creature's reaction fires at
// most once in a turn, and that's why every chain ends. While it waits and could still fire, later
// steps don't set it off again.

import ./account { Account, Event, EventId, Firing }
import ./causes { is_called_for }
import ./fighter { Fighter, has_no_enemies, is_decided, names_of }
import ./holdings { Holding, has_by_nature, holdings, is_held, stacks_giving }
import ./landings { spare_landings }
import ./rules { Name, Reaction, Relation, Rules, Step, Trigger, are_distinct }
import ./scene { Act, Cue, Scene }

type Task = land(Step, Act) | react(Holding, Cue)

// What's left to do in a chain.
type Agenda {
  tasks: List<Task> = [],  // The next is last.

  // Where in `tasks` each owner's reaction is waiting. It's only there twice if it was set off
  // afresh.
  places: Map<(Size, Name), List<Size>> = Map(),
}
  claim every key, places in @places {
    every at in places { at < @tasks.size and key_of(@tasks[at]) == key }
  }

// Puts some tasks ahead of all the others, to be done in the order given.
fn Agenda.add(edit self, scene: Scene, rules: Rules, take tasks: List<Task>) {
  // Only this makes a reaction wait, so none that could still fire is ever taken over.
  proved require every task in tasks { not takes_over(rules, scene, @tasks, task) }

  claim if (old self).is_indexed(rules, scene) { @is_indexed(rules, scene) }
  claim @tasks == old @tasks + (old tasks).reversed()
  claim every act: EventId {
    steps_among(@tasks, act) == steps_among(old @tasks, act) + steps_among(old tasks, act)
  }

  while tasks.pop() is some(task) {
    decreases tasks.size
    invariant @tasks + tasks.reversed() == old @tasks + (old tasks).reversed()

    if task is :react(holding, _) {
      edit places = @places.get_or_insert((holding.owner, holding.reaction), [])

      // In a brawl, one that keeps being set off afresh would otherwise leave a long list to check.
      places.retain(at => might_yet_fire(scene, rules, @tasks[at]))
      places.push(@tasks.size)
    }

    @tasks.push(task)
  }
}

fn Agenda.pop(edit self) -> Task? {
  claim if result is some(task) {
    old @tasks == @tasks + [task]
  } else {
    @tasks.is_empty() and old @tasks.is_empty()
  }

  claim every at in 0..@tasks.size { @lists(at) == (old self).lists(at) }

  task = try @tasks.pop()
  if task is :react(holding, _)
      and edit @places.get((holding.owner, holding.reaction)) is some(places) {
    places.retain(at => at < @tasks.size)
  }

  task
}

// Whether the task is a reaction that's waiting already, and could still fire.
fn Agenda.is_waiting(self, scene: Scene, rules: Rules, task: Task) -> Bool {
  claim if @is_indexed(rules, scene) { result == takes_over(rules, scene, @tasks, task) }

  task is :react(holding, _)
    and @places.get((holding.owner, holding.reaction)) is some(places)
    and places.any(at => could_fire(scene, rules, @tasks[at]))
}

// Lands an ability's steps, with all that they set off.
pub fn perform(edit scene: Scene, rules: Rules, steps: [Step], act: Act) {
  proved require every step in steps { is_called_for(rules, scene.account, act.event, step) }
  proved require are_distinct(names_of(scene.fighters))

  claim scene.lands_within(rules, old scene, act.event, steps.size)
  claim scene.follows(rules, old scene)
  claim saves_ending_reactions(rules, scene.account, old scene.account)

  resolve(edit scene, rules, steps.map(step => Task.land(step, act)))
}

// Fires the reactions to something that no step did, such as the end of a turn.
pub fn announce(edit scene: Scene, rules: Rules, cues: [Cue]) {
  proved require every cue in cues { cue.is_in(scene.account) }
  proved require are_distinct(names_of(scene.fighters))

  claim scene.lands_nothing_extra(rules, old scene)
  claim scene.follows(rules, old scene)
  claim if every cue in cues { cue.trigger is not :turn_ended } {
    saves_ending_reactions(rules, scene.account, old scene.account)
  }

  claim if cues.size == 1
      and cues[0].trigger is :turn_ended
      and cues[0].instigator == cues[0].subject {
    has_answered_ending(rules, scene, old scene, cues[0])
  }

  ending_turn_of = cues.first_where(cue => cue.trigger is :turn_ended)?.subject
  held = holdings(scene.fighters, ending_turn_of)
  tasks = responses(scene, rules, held, cues)
  resolve(edit scene, rules, tasks)
  prove every owner in 0..(old scene).fighters.size {
    every name: Name {
      if cues.size == 1 and cues[0].trigger is :turn_ended {
        has_answered(rules, scene, old scene, cues[0], owner, name)
      }
    }
  } by {
    settling_answers(rules, scene, old scene, cues[0], tasks, owner, name)
  }
}

// This keeps its own stack, since a chain can be deeper than a host's.
fn resolve(edit scene: Scene, rules: Rules, tasks: [Task]) {
  proved require are_warranted(rules, scene.account, tasks)
  proved require are_distinct(names_of(scene.fighters))

  claim every task in tasks { is_settled(rules, scene, task) }
  claim counts_ending_reactions(rules, scene, old scene, tasks)
  claim pays_for(rules, scene, [], old scene, tasks)
  claim scene.follows(rules, old scene)

  spec names = names_of(scene.fighters)
  spec reactions = rules.reactions.keys()

  var pending = Agenda {}
  pending.add(scene, rules, tasks)
  while pending.pop() is some(task) {
    // Steps only add reactions to the stack, and a reaction only adds steps by using itself up.
    decreases (
      unfired(names, reactions, scene.account.fired),
      pending.tasks.count(task => task is :land(_, _)),
      pending.tasks.size,
    )
    invariant pending.is_indexed(rules, scene)
    invariant are_warranted(rules, scene.account, pending.tasks)
    invariant every task in tasks { pending.tasks.has(task) or is_settled(rules, scene, task) }
    invariant every task in pending.tasks {
      if task is :react(_, cue) and cue.trigger is :turn_ended { tasks.has(task) }
    }

    invariant counts_ending_reactions(rules, scene, old scene, tasks)
    invariant pays_for(rules, scene, pending.tasks, old scene, tasks)
    invariant scene.follows(rules, old scene)

    spec before = scene
    follow_ups = match task {
      :land(step, act) => land(edit scene, rules, step, act, pending)
      :react(holding, cue) => fire(edit scene, rules, holding, cue)
    }

    proof answers_last(rules, before, scene, tasks)
    proof stops_last(rules, before, scene, pending.tasks)
    if task is :react(holding, _) {
      proof firing_uses_one_up(
        names,
        reactions,
        before.account.fired,
        scene.account.fired,
        names[holding.owner],
        holding.reaction,
      )
    }

    pending.add(scene, rules, follow_ups)
  }
}

// What can react is settled before the step lands. So a charm can react to the blow that ends it,
// and a sleeper can't counter the blow that wakes it.
fn land(edit scene: Scene, rules: Rules, step: Step, act: Act, pending: Agenda) -> List<Task> {
  proved require is_called_for(rules, scene.account, act.event, step)
  proved require are_distinct(names_of(scene.fighters))
  proved require pending.is_indexed(rules, scene)

  claim every task in result { not takes_over(rules, scene, pending.tasks, task) }
  claim scene.lands_within(rules, old scene, act.event, 1)
  claim are_warranted(rules, scene.account, result)
  claim result.all(task => task is :react(_, cue) and cue.trigger is not :turn_ended)
  claim scene.follows(rules, old scene)
  claim identical(scene.account.fired, old scene.account.fired)

  held = holdings(scene.fighters, none)
  cues = scene.land(rules, step, act)
  proof stops_last(rules, old scene, scene, pending.tasks)
  var tasks = responses(scene, rules, held, cues)
  tasks.retain(task => not pending.is_waiting(scene, rules, task))
  tasks
}

// Returns the reaction's steps, unless something stopped it while it waited for earlier ones.
fn fire(edit scene: Scene, rules: Rules, holding: Holding, cue: Cue) -> List<Task> {
  proved require is_warranted(rules, scene.account, :react(holding, cue))

  spec pair = ((old scene).fighters[holding.owner].creature.name, holding.reaction)

  claim scene.follows(rules, old scene)
  claim are_warranted(rules, scene.account, result)
  claim is_settled(rules, scene, :react(holding, cue))
  claim every creature: Name {
    every reaction: Name {
      if scene.account.fired.has((creature, reaction))
          != (old scene).account.fired.has((creature, reaction)) {
        (creature, reaction) == pair
          and scene.account.fired.has(pair)
          and shows_firing(scene, holding, cue)
      }
    }
  }

  claim result.all(task => task is :land(_, _))
  claim pays_for(rules, scene, result, old scene, [])
  claim holding.owner < scene.fighters.size and identical(scene.fighters, old scene.fighters)
  claim (result.is_empty() and identical(scene.account.fired, old scene.account.fired))
    or (rules.reactions.has(holding.reaction)
      and has_added(old scene.account.fired, scene.account.fired, pair))

  // A reaction leaves no trace, and isn't used up, if later steps have ended all that gave it, if
  // it's only for the defeated, or if it would answer the end of a turn that has decided the
  // battle.
  spec gone = (old scene).account.ended_since(pair.0, cue.event)
  claim if (holding.stacks(gone) == 0 and not holding.is_innate)
      or is_for_the_defeated(rules, scene.fighters, holding.reaction, cue)
      or (cue.trigger is :turn_ended and has_no_enemies(scene.fighters)) {
    result.is_empty() and identical(scene, old scene)
  }

  times = times_to_fire(scene, rules, holding, cue)
  if times == 0 { return [] }

  owner = scene.fighters[holding.owner]
  reaction = rules.reaction(holding.reaction)
  firing = Firing { reaction: holding.reaction, times }
  act = Act {
    user: holding.owner,
    target: cue.party(reaction.target),
    event: scene.account.record(cue.event, owner.creature.name, :reacted(firing)),
    is_last_gasp: not owner.is_standing(),
  }

  var tasks = List<Task>()
  for done in 0..times {
    invariant tasks.size == done * reaction.steps.size
    invariant every task in tasks {
      task is :land(step, its_act) and its_act == act and reaction.steps.has(step)
    }

    for step in reaction.steps { tasks.push(:land(step, act)) }
  }

  tasks
}

// How many times a waiting reaction's steps would land if it fired now, or 0 if it couldn't fire.
fn times_to_fire(scene: Scene, rules: Rules, holding: Holding, cue: Cue) -> Size {
  owner = scene.fighters[holding.owner]
  if not can_answer(scene.fighters, holding.owner, cue) { return 0 }

  // A winner isn't robbed by its own poison.
  if cue.trigger is :turn_ended and is_decided(scene.fighters) { return 0 }

  reaction = rules.reaction(holding.reaction)
  target = scene.fighters[cue.party(reaction.target)]
  if not target.is_standing() and reaction.needs_target() { return 0 }
  if scene.account.has_fired(owner.creature.name, holding.reaction) { return 0 }

  stacks = holding.shares.sum(share => {
    is_gone = scene.account.has_ended(owner.creature.name, share.charm, since: cue.event)
    if is_gone { 0 } else { share.stacks }
  })

  stacks + if holding.is_innate and not owner.is_asleep() { 1 } else { 0 }
}

fn could_fire(scene: Scene, rules: Rules, task: Task) -> Bool {
  claim result == is_live(rules, scene, task)

  task is :react(holding, cue) and times_to_fire(scene, rules, holding, cue) > 0
}

// A sleeper may wake, but all else that stops a reaction lasts for the rest of the turn.
fn might_yet_fire(scene: Scene, rules: Rules, task: Task) -> Bool {
  claim result or is_stopped(rules, scene, task)

  could_fire(scene, rules, task)
    or (task is :react(holding, _)
      and holding.is_innate
      and scene.fighters[holding.owner].is_asleep())
}

// The defeated only react to their own defeat.
fn can_answer(fighters: [Fighter], owner: Size, cue: Cue) -> Bool {
  fighters[owner].is_standing() or (cue.trigger is :defeated and cue.subject == owner)
}

// Pairs each reaction that the cues set off with the one that it answers.
fn responses(scene: Scene, rules: Rules, take held: List<Holding>, cues: [Cue]) -> List<Task> {
  claim every task in result {
    task is :react(holding, cue)
      and (old held).has(holding)
      and cues.has(cue)
      and rules.reactions.get(holding.reaction)?.trigger == cue.trigger
  }

  claim every holding in old held {
    if is_awaited(scene, rules, holding, cues) {
      any task in result { task is :react(own, _) and own == holding }
    }
  }

  var tasks = List<Task>()
  for holding in take held {
    cue = cue_to_answer(scene, holding, rules.reaction(holding.reaction), cues) else continue
    tasks.push(:react(holding, cue))
  }

  tasks
}

// Of the cues that set a reaction off, returns the first whose target stands, or else the first.
fn cue_to_answer(scene: Scene, holding: Holding, reaction: Reaction, cues: [Cue]) -> Cue? {
  claim if result is some(chosen) {
    any at in 0..cues.size {
      cues[at] == chosen and is_first_choice(scene.fighters, holding.owner, reaction, cues, at)
    }
  }

  claim if result is none {
    (scene.fighters.get(holding.owner) is some(bearer)
        and scene.account.fired.has((bearer.creature.name, holding.reaction)))
      or every cue in cues {
        not is_answerable(scene.fighters, holding.owner, reaction, cue)
      }
  }

  (fighters, owner) = (scene.fighters[..], holding.owner)
  first = try cues.find_where(cue => is_set_off(fighters, owner, reaction, cue))
  if scene.account.has_fired(fighters[owner].creature.name, holding.reaction) { return none }
  cues[first..].first_where(
    cue => fighters[cue.party(reaction.target)].is_standing()
      and is_set_off(fighters, owner, reaction, cue)
  ) else cues[first]
}

fn is_set_off(fighters: [Fighter], owner: Size, reaction: Reaction, cue: Cue) -> Bool {
  reaction.trigger == cue.trigger
    and is_related(fighters, owner, reaction.subject, cue.subject)
    and is_related(fighters, owner, reaction.instigator, cue.instigator)
    and can_answer(fighters, owner, cue)
}

fn is_related(fighters: [Fighter], owner: Size, relation: Relation, other: Size) -> Bool {
  match relation {
    :itself => other == owner
    :ally => fighters[other].is_ally_of(fighters[owner])
    :other_ally => other != owner and fighters[other].is_ally_of(fighters[owner])
    :enemy => not fighters[other].is_ally_of(fighters[owner])
    :anyone => true
  }
}

// The rest is what the claims say about chains.

pub spec fn has_answered_ending(rules: Rules, scene: Scene, before: Scene, ending: Cue) -> Bool {
  every owner in 0..before.fighters.size {
    every name: Name { has_answered(rules, scene, before, ending, owner, name) }
  }
}

// A charm's reaction to the end of a turn has fired, once for each stack that was ready and whose
// charm hadn't ended by then, and at most once more if it's innate too. Only its bearer's defeat,
// that of a target it needs, the battle's end or having no such stack left can have stopped it.
spec fn has_answered(
  rules: Rules,
  scene: Scene,
  before: Scene,
  ending: Cue,
  owner: Int,
  name: Name,
) -> Bool {
  bearer = before.fighters.get(owner) else return true
  if not is_due(rules, before, ending, owner, name) { return true }
  is_actor = owner == ending.subject
  ending.event < scene.account.events.size
    and if scene.account.fired.has((bearer.creature.name, name)) {
      has_fired_for_stacks(scene.account, bearer, name, is_actor, ending.event)
    } else {
      gone = scene.account.ended_since(bearer.creature.name, ending.event)
      scene.fighters.get(owner)?.health == 0
        or has_no_enemies(scene.fighters)
        or is_for_the_defeated(rules, scene.fighters, name, ending)
        or stacks_giving(bearer, name, is_actor, gone) == 0
    }
}

// The cue sets that reaction off, and the creature has yet to use it.
spec fn is_due(rules: Rules, scene: Scene, cue: Cue, owner: Int, name: Name) -> Bool {
  scene.fighters.get(owner) is some(bearer)
    and rules.reactions.get(name) is some(reaction)
    and waits_for(scene.fighters, owner, reaction, cue)
    and not scene.account.fired.has((bearer.creature.name, name))
}

spec fn has_fired_for_stacks(
  account: Account,
  bearer: Fighter,
  reaction: Name,
  is_actor: Bool,
  ending: EventId,
) -> Bool {
  name = bearer.creature.name
  any id in ending..account.events.size {
    stacks = stacks_giving(bearer, reaction, is_actor, account.ended_between(name, ending, id))
    is_firing(account.events[id], name, reaction, stacks, has_by_nature(bearer, reaction))
  }
}

// An innate reaction doesn't count if its owner has fallen asleep.
spec fn is_firing(event: Event, owner: Name, reaction: Name, stacks: Int, is_innate: Bool) -> Bool {
  event.creature == owner
    and event.change is :reacted(firing)
    and firing.reaction == reaction
    and stacks <= firing.times <= stacks + Int(is_innate)
}

// No reaction to the end of a turn has been used up since the earlier account.
pub spec fn saves_ending_reactions(rules: Rules, account: Account, earlier: Account) -> Bool {
  every creature: Name {
    every reaction: Name {
      not is_new_ending_firing(rules, account, earlier, creature, reaction)
    }
  }
}

spec fn is_new_ending_firing(
  rules: Rules,
  account: Account,
  earlier: Account,
  creature: Name,
  reaction: Name,
) -> Bool {
  rules.reactions.get(reaction)?.trigger == Trigger.turn_ended
    and account.fired.has((creature, reaction))
    and not earlier.fired.has((creature, reaction))
}

// Each reaction to the end of a turn that has fired since was one of the tasks, and had its count.
spec fn counts_ending_reactions(rules: Rules, scene: Scene, before: Scene, tasks: [Task]) -> Bool {
  every creature: Name {
    every reaction: Name {
      if is_new_ending_firing(rules, scene.account, before.account, creature, reaction) {
        any task in tasks {
          task is :react(holding, cue)
            and holding.reaction == reaction
            and shows_firing(scene, holding, cue)
            and scene.fighters[holding.owner].creature.name == creature
        }
      }
    }
  }
}

// The reaction has fired for just those stacks whose charms didn't end while it waited.
spec fn shows_firing(scene: Scene, holding: Holding, cue: Cue) -> Bool {
  opaque

  name = scene.fighters.get(holding.owner)?.creature.name else return false
  events = scene.account.events
  any id in cue.event..events.size {
    is_firing(
      events[id],
      name,
      holding.reaction,
      holding.stacks(scene.account.ended_between(name, cue.event, id)),
      holding.is_innate,
    )
  }
}

// A charm's reaction that was set off has fired, unless its bearer or a target that it needs has
// been defeated, its charms have all ended, or it answers the end of a turn that has decided the
// battle.
spec fn is_settled(rules: Rules, scene: Scene, task: Task) -> Bool {
  opaque

  :react(holding, cue) = task else return true
  owner = scene.fighters.get(holding.owner) else return true
  holding.stacks(scene.account.ended_since(owner.creature.name, cue.event)) == 0
    or owner.health == 0
    or is_for_the_defeated(rules, scene.fighters, holding.reaction, cue)
    or (cue.trigger is :turn_ended and has_no_enemies(scene.fighters))
    or scene.account.fired.has((owner.creature.name, holding.reaction))
}

// The reaction's target is defeated, and it has steps, of which only riders go to anyone else.
spec fn is_for_the_defeated(rules: Rules, fighters: [Fighter], name: Name, cue: Cue) -> Bool {
  rules.reactions.get(name) is some(reaction)
    and has_fallen_target(fighters, reaction, cue)
    and reaction.steps.size > 0
    and every step in reaction.steps { step.to is :target or step.is_rider }
}

spec fn has_fallen_target(fighters: [Fighter], reaction: Reaction, cue: Cue) -> Bool {
  fighters.get(if reaction.target is :subject { cue.subject } else { cue.instigator })?.health == 0
}

// The task would set off a reaction that's among those waiting, and could fire as things stand.
spec fn takes_over(rules: Rules, scene: Scene, waiting: [Task], task: Task) -> Bool {
  any earlier in waiting {
    key_of(earlier) == key_of(task) and is_live(rules, scene, earlier)
  }
}

spec fn key_of(task: Task) -> (Size, Name)? {
  if task is :react(holding, _) { (holding.owner, holding.reaction) } else { none }
}

// It's a reaction that could fire as things stand.
spec fn is_live(rules: Rules, scene: Scene, task: Task) -> Bool {
  not is_stopped(rules, scene, task)
    and task is :react(holding, cue)
    and scene.fighters.get(holding.owner) is some(owner)
    and (holding.stacks(scene.account.ended_since(owner.creature.name, cue.event)) > 0
      or every stack in owner.stacks { not stack.charm.sleeps })
}

// Nothing that can happen in this turn would let it fire.
spec fn is_stopped(rules: Rules, scene: Scene, task: Task) -> Bool {
  opaque

  :react(holding, cue) = task else return true
  owner = scene.fighters.get(holding.owner) else return true
  gone = scene.account.ended_since(owner.creature.name, cue.event)
  (holding.stacks(gone) == 0 and not holding.is_innate)
    or is_silenced(scene.fighters, holding.owner, cue)
    or is_for_the_defeated(rules, scene.fighters, holding.reaction, cue)
    or (cue.trigger is :turn_ended and has_no_enemies(scene.fighters))
    or scene.account.fired.has((owner.creature.name, holding.reaction))
}

// The owner is defeated, and the cue is something other than that defeat.
spec fn is_silenced(fighters: [Fighter], owner: Int, cue: Cue) -> Bool {
  fighters.get(owner)?.health == 0 and (cue.trigger is not :defeated or cue.subject != owner)
}

// The index has every reaction that might yet fire.
spec fn Agenda.is_indexed(self, rules: Rules, scene: Scene) -> Bool {
  every at, task in @tasks { @lists(at) or is_stopped(rules, scene, task) }
}

spec fn Agenda.lists(self, at: Int) -> Bool {
  @tasks.get(at) is some(task)
    and key_of(task) is some(key)
    and @places.get(key) is some(places)
    and any place in places { place == at }
}

// That cue sets the reaction off. Any other that does is later, or else has a defeated target where
// this one's stands. And this one's is only defeated if they all are.
spec fn is_first_choice(
  fighters: [Fighter],
  owner: Int,
  reaction: Reaction,
  cues: [Cue],
  at: Int,
) -> Bool {
  chosen = cues.get(at) else return false
  is_answerable(fighters, owner, reaction, chosen) and every place, other in cues {
    if is_answerable(fighters, owner, reaction, other) {
      if has_fallen_target(fighters, reaction, chosen) {
        place >= at and has_fallen_target(fighters, reaction, other)
      } else {
        place >= at or has_fallen_target(fighters, reaction, other)
      }
    }
  }
}

spec fn is_answerable(fighters: [Fighter], owner: Int, reaction: Reaction, cue: Cue) -> Bool {
  waits_for(fighters, owner, reaction, cue) and not is_silenced(fighters, owner, cue)
}

// Whether one of the cues sets off a reaction that its standing owner has yet to use.
spec fn is_awaited(scene: Scene, rules: Rules, holding: Holding, cues: [Cue]) -> Bool {
  owner = scene.fighters.get(holding.owner) else return false
  reaction = rules.reactions.get(holding.reaction) else return false
  owner.health > 0
    and not scene.account.fired.has((owner.creature.name, holding.reaction))
    and any cue in cues { waits_for(scene.fighters, holding.owner, reaction, cue) }
}

spec fn waits_for(fighters: [Fighter], owner: Int, reaction: Reaction, cue: Cue) -> Bool {
  reaction.trigger == cue.trigger
    and stands_as(fighters, owner, reaction.subject, cue.subject)
    and stands_as(fighters, owner, reaction.instigator, cue.instigator)
}

spec fn stands_as(fighters: [Fighter], owner: Int, relation: Relation, other: Int) -> Bool {
  if other == owner { return relation is :itself | :ally | :anyone }
  if fighters.get(other)?.creature.team == fighters.get(owner)?.creature.team {
    relation is :ally | :other_ally | :anyone
  } else {
    relation is :enemy | :anyone
  }
}

// A step that's waiting is one that its act calls for, and a reaction waits on its own trigger.
spec fn is_warranted(rules: Rules, account: Account, task: Task) -> Bool {
  match task {
    :land(step, act) => is_called_for(rules, account, act.event, step)
    :react(holding, cue) =>
      cue.is_in(account) and rules.reactions.get(holding.reaction)?.trigger == cue.trigger
  }
}

spec fn are_warranted(rules: Rules, account: Account, tasks: [Task]) -> Bool {
  every task in tasks { is_warranted(rules, account, task) }
}

// Each step that has landed or begun to wait was waiting before, or is allowed for by a new firing.
spec fn pays_for(
  rules: Rules,
  scene: Scene,
  waiting: [Task],
  before: Scene,
  were_waiting: [Task],
) -> Bool {
  every act: EventId {
    every creature: Name {
      spare_landings(rules, scene.account.events, act, creature) - steps_among(waiting, act)
        >= spare_landings(rules, before.account.events, act, creature)
          - steps_among(were_waiting, act)
    }
  }
}

spec fn steps_among(tasks: [Task], event: EventId) -> Int {
  tasks.count(task => task is :land(_, act) and act.event == event)
}

// How many reactions could still fire in this turn, if everyone came to have all of them.
spec fn unfired(names: [Name], reactions: [Name], fired: Set<(Name, Name)>) -> Int {
  claim result >= 0

  names.sum(name => reactions.count(reaction => not fired.has((name, reaction))))
}

spec fn has_added(before: Set<(Name, Name)>, after: Set<(Name, Name)>, pair: (Name, Name)) -> Bool {
  not before.has(pair) and after.has(pair) and every other in before { after.has(other) }
}

proof fn firing_uses_one_up(
  names: [Name],
  reactions: [Name],
  before: Set<(Name, Name)>,
  after: Set<(Name, Name)>,
  name: Name,
  reaction: Name,
) {
  claim if has_added(before, after, (name, reaction))
      and names.has(name)
      and reactions.has(reaction) {
    unfired(names, reactions, after) < unfired(names, reactions, before)
  }
}

// Nothing that happens later in a turn undoes a firing, or a reason why there was none.
proof fn answers_last(rules: Rules, before: Scene, after: Scene, tasks: [Task]) {
  require after.follows(rules, before)
  require every pair in before.account.fired { after.account.fired.has(pair) }

  claim every task in tasks {
    (not is_settled(rules, before, task) or is_settled(rules, after, task))
      and if task is :react(holding, cue) and shows_firing(before, holding, cue) {
        shows_firing(after, holding, cue)
      }
  } by {
    answer_lasts(rules, before, after, task)
  }
}

proof fn answer_lasts(rules: Rules, before: Scene, after: Scene, task: Task) {
  require after.follows(rules, before)
  require every pair in before.account.fired { after.account.fired.has(pair) }

  claim if is_settled(rules, before, task) { is_settled(rules, after, task) }
  claim if task is :react(holding, cue) and shows_firing(before, holding, cue) {
    shows_firing(after, holding, cue)
  }

  :react(holding, cue) = task else return
  owner = before.fighters.get(holding.owner) else return
  name = owner.creature.name

  prove every id in 0..before.account.events.size {
    holding.stacks(after.account.ended_between(name, cue.event, id))
      == holding.stacks(before.account.ended_between(name, cue.event, id))
  } by {
    prove every charm: Name {
      after.account.ended_between(name, cue.event, id).has(charm)
        == before.account.ended_between(name, cue.event, id).has(charm)
    }
  }

  prove 0
    <= holding.stacks(after.account.ended_since(name, cue.event))
    <= holding.stacks(before.account.ended_since(name, cue.event))
}

proof fn stops_last(rules: Rules, before: Scene, after: Scene, tasks: [Task]) {
  require after.follows(rules, before)
  require every pair in before.account.fired { after.account.fired.has(pair) }

  claim every task in tasks {
    not is_stopped(rules, before, task) or is_stopped(rules, after, task)
  } by {
    stop_lasts(rules, before, after, task)
  }
}

proof fn stop_lasts(rules: Rules, before: Scene, after: Scene, task: Task) {
  require after.follows(rules, before)
  require every pair in before.account.fired { after.account.fired.has(pair) }

  claim if is_stopped(rules, before, task) { is_stopped(rules, after, task) }

  :react(holding, cue) = task else return
  owner = before.fighters.get(holding.owner) else return
  name = owner.creature.name
  prove 0
    <= holding.stacks(after.account.ended_since(name, cue.event))
    <= holding.stacks(before.account.ended_since(name, cue.event))
}

proof fn settling_answers(
  rules: Rules,
  scene: Scene,
  before: Scene,
  ending: Cue,
  tasks: [Task],
  owner: Int,
  name: Name,
) {
  require 0 <= owner < before.fighters.size and are_distinct(names_of(before.fighters))
  require ending.trigger is :turn_ended and ending.is_in(before.account)
  require scene.follows(rules, before) and counts_ending_reactions(rules, scene, before, tasks)
  require every task in tasks {
    is_settled(rules, scene, task)
      and task is :react(holding, cue)
      and cue == ending
      and holding.owner < before.fighters.size
      and is_held(holding, before.fighters[holding.owner], holding.owner == ending.subject)
  }

  require if is_due(rules, before, ending, owner, name)
      and before.fighters[owner].health > 0
      and stacks_giving(before.fighters[owner], name, owner == ending.subject, []) > 0 {
    any task in tasks {
      task is :react(holding, _) and holding.owner == owner and holding.reaction == name
    }
  }

  claim has_answered(rules, scene, before, ending, owner, name)

  if not is_due(rules, before, ending, owner, name) { return }
  bearer = before.fighters[owner]
  is_actor = owner == ending.subject
  if scene.account.fired.has((bearer.creature.name, name)) {
    // It was one of the tasks, so it had its count.
    prove is_new_ending_firing(rules, scene.account, before.account, bearer.creature.name, name)
  } else {
    // If it wasn't a task, it had no stacks to begin with.
    gone = scene.account.ended_since(bearer.creature.name, ending.event)
    prove stacks_giving(bearer, name, is_actor, gone) <= stacks_giving(bearer, name, is_actor, [])
  }
}
