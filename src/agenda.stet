// What's left to do in a chain, with an index of the reactions that are waiting.

import ./account { EventId }
import ./firing { can_fire_now, can_fire_now_or_on_waking }
import ./rules { Name, Rules }
import ./scene { Scene }
import ./stops { is_ready, is_stopped }
import ./task { Task, steps_among }

pub type Agenda {
  pub readonly tasks: List<Task> = [],  // The next is last.

  // Where in `tasks` each owner's reaction is waiting. It's only there twice if it was set off
  // afresh.
  places: Map<(Size, Name), List<Size>> = Map(),
}
  claim every key, places in @places {
    every at in places { at < @tasks.size and key_of(@tasks[at]) == key }
  }

pub fn Agenda.new() -> Agenda { Agenda {} }

// Puts some tasks ahead of all the others, to be done in the order given.
pub fn Agenda.add(edit self, scene: Scene, rules: Rules, take tasks: List<Task>) {
  // Only this makes a reaction wait, so none that could still fire is ever taken over.
  proved require every task in tasks { not takes_over(rules, scene, @tasks, task) }

  claim if (old self).is_indexed(rules, scene) { @is_indexed(rules, scene) }
  claim @tasks == old @tasks + (old tasks).reversed()
  claim every act: EventId {
    steps_among(@tasks, act) == steps_among(old @tasks, act) + steps_among(old tasks, act)
  }

  while tasks.pop() is some(task) {
    decreases tasks.size
    invariant @tasks + tasks.reversed() == old @tasks + (old tasks).reversed()

    if task is :react(holding, _) {
      edit places = @places.get_or_insert((holding.owner, holding.reaction), [])

      // In a brawl, one that keeps being set off afresh would otherwise leave a long list to check.
      places.retain(at => can_fire_now_or_on_waking(scene, rules, @tasks[at]))
      places.push(@tasks.size)
    }

    @tasks.push(task)
  }
}

pub fn Agenda.pop(edit self) -> Task? {
  claim if result is some(task) {
    old @tasks == @tasks + [task]
  } else {
    @tasks.is_empty() and old @tasks.is_empty()
  }

  claim every at in 0..@tasks.size { @lists(at) == (old self).lists(at) }

  task = try @tasks.pop()
  if task is :react(holding, _)
      and edit @places.get((holding.owner, holding.reaction)) is some(places) {
    places.retain(at => at < @tasks.size)
  }

  task
}

// Whether the task is a reaction that's waiting already, and could still fire.
pub fn Agenda.is_waiting(self, scene: Scene, rules: Rules, task: Task) -> Bool {
  claim if @is_indexed(rules, scene) { result == takes_over(rules, scene, @tasks, task) }

  task is :react(holding, _)
    and @places.get((holding.owner, holding.reaction)) is some(places)
    and places.any(at => can_fire_now(scene, rules, @tasks[at]))
}

// The rest is what the claims say about the agenda.

// The task would set off a reaction that's among those waiting, and could fire as things stand.
pub spec fn takes_over(rules: Rules, scene: Scene, waiting: [Task], task: Task) -> Bool {
  any earlier in waiting {
    key_of(earlier) == key_of(task) and is_ready(rules, scene, earlier)
  }
}

spec fn key_of(task: Task) -> (Size, Name)? {
  if task is :react(holding, _) { (holding.owner, holding.reaction) } else { none }
}

// The index has every reaction that might yet fire.
pub spec fn Agenda.is_indexed(self, rules: Rules, scene: Scene) -> Bool {
  every at, task in @tasks { @lists(at) or is_stopped(rules, scene, task) }
}

pub spec fn Agenda.lists(self, at: Int) -> Bool {
  @tasks.get(at) is some(task)
    and key_of(task) is some(key)
    and @places.get(key) is some(places)
    and any place in places { place == at }
}
