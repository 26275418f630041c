// The order of things within one turn.

import ./account { EventId, Use, turn_start }
import ./action { Choice, shows_choice }
import ./chain
import ./cues { Cue }
import ./fighter { Cast, names_of }
import ./landings { allowance }
import ./rules { Name, Rules, are_distinct }
import ./scene { Act, Scene, stretches_join }
import ./turn_ends { has_answered_turn_end, saves_turn_end_reactions }

pub fn run(edit scene: Scene, rules: Rules, actor: Size, choice: Choice?) {
  proved require scene.is_turn_of(actor)
  proved require are_distinct(names_of(scene.fighters))

  claim scene.lands_nothing_extra(rules, old scene)
  claim scene.has_true_causes(rules, old scene)
  claim scene.keeps_charms_true(rules, old scene)
  claim if choice is some(chosen) { has_begun(scene, old scene, chosen) }
  claim scene.fighters.size == (old scene.fighters).size and scene.revives_nobody(old scene)
  claim scene.account.extends(old scene.account) and scene.is_balanced(old scene)
  claim every place, before in old scene.fighters {
    scene.fighters[place].creature == before.creature
  }

  claim every place, before in old scene.fighters {
    if before.is_between_turns() {
      scene.fighters[place].has_aged(before, Int(place == actor), scene.account.events)
    }
  }

  // Every turn reaches its end, and with none of the reactions to that used up.
  claim react_to_turn_end.calls.size == 1
  claim before react_to_turn_end(late, _, _) {
    saves_turn_end_reactions(rules, late.account, old scene.account)
  }

  // Each charm reaches the end of the turn with as many stacks to react as the actor began with,
  // less at most one for each that the account shows it lost other than by replacement.
  spec starter = (old scene).fighters[actor]
  claim before react_to_turn_end(late, _, _) {
    every charm: Name {
      0
        <= starter.stacks.count(stack => stack.charm.name == charm)
          - late.fighters[actor].turn_end_stacks(charm)
        <= late.account.losses(starter.creature.name, charm)
          - (old scene).account.losses(starter.creature.name, charm)
    }
  }

  scene.fighters[actor].begin_turn()
  spec begun = scene
  take_action(edit scene, rules, actor, choice)
  turn_end = react_to_turn_end(edit scene, rules, actor)
  spec late = scene
  scene.fighters[actor].end_turn(turn_end, edit scene.account)
  prove every place, fighter in late.fighters {
    fighter.keeps_timers(begun.fighters[place], scene.account.events)
  }

  prove if starter.is_between_turns() {
    scene.fighters[actor].has_aged(starter, 1, scene.account.events)
  }
}

fn take_action(edit scene: Scene, rules: Rules, actor: Size, choice: Choice?) {
  proved require scene.is_turn_of(actor)
  proved require are_distinct(names_of(scene.fighters))

  claim scene.lands_nothing_extra(rules, old scene)
  claim scene.follows(rules, old scene)

  claim saves_turn_end_reactions(rules, scene.account, old scene.account)
  claim if choice is some(chosen) { has_begun(scene, old scene, chosen) }

  name = scene.fighters[actor].creature.name
  if choice is some(chosen) {
    event = begin_cast(edit scene, rules, actor, chosen)
    release_if_ready(edit scene, rules, actor, event)
  } else if scene.fighters[actor].cast is not none {
    event = scene.fighters[actor].continue_cast(edit scene.account)
    release_if_ready(edit scene, rules, actor, event)
  } else if scene.fighters[actor].is_asleep() {
    scene.account.record(turn_start, name, :slept)
  } else {
    scene.account.record(turn_start, name, :passed)
  }
}

// Returns the event that ends the turn.
fn react_to_turn_end(edit scene: Scene, rules: Rules, actor: Size) -> EventId {
  proved require scene.is_turn_of(actor)
  proved require are_distinct(names_of(scene.fighters))

  claim scene.lands_nothing_extra(rules, old scene)
  claim result == old scene.account.events.size and result < scene.account.events.size
  claim scene.account.events[result].change is :turn_ended
    and scene.account.events[result].creature == scene.fighters[actor].creature.name
  claim scene.follows(rules, old scene)

  spec turn_end_cue = Cue {
    trigger: :turn_ended,
    subject: actor,
    instigator: actor,
    event: old scene.account.events.size,
  }

  claim has_answered_turn_end(rules, scene, old scene, turn_end_cue)

  turn_end = scene.account.record(turn_start, scene.fighters[actor].creature.name, :turn_ended)
  cue = Cue { trigger: :turn_ended, subject: actor, instigator: actor, event: turn_end }
  chain.announce(edit scene, rules, [cue])
  turn_end
}

fn begin_cast(edit scene: Scene, rules: Rules, user: Size, choice: Choice) -> EventId {
  ability = rules.ability(choice.ability)
  use = Use {
    ability: ability.name,
    target: choice.target.map(place => scene.fighters[place].creature.name),
  }

  cast = Cast { use, target: choice.target, turns_left: ability.windup }
  scene.fighters[user].begin_cast(cast, ability.cost, edit scene.account)
}

fn release_if_ready(edit scene: Scene, rules: Rules, user: Size, event: EventId) {
  proved require user < scene.fighters.size and event < scene.account.events.size
  proved require scene.account.events[event].creature == scene.fighters[user].creature.name
  proved require if scene.fighters[user].cast is some(cast) and cast.turns_left == 0 {
    scene.account.events[event].change == :used(cast.use)
  }

  proved require are_distinct(names_of(scene.fighters))

  claim scene.lands_within(
    rules,
    old scene,
    event,
    allowance(rules, (old scene).account.events[event]),
  )
  claim scene.follows(rules, old scene)

  claim saves_turn_end_reactions(rules, scene.account, old scene.account)

  cast = scene.fighters[user].cast else panic("the user is casting")
  if cast.turns_left > 0 { return }

  steps = rules.ability(cast.use.ability).steps
  act = Act { user, target: cast.target, event }
  if not has_lost_target(scene, cast) {
    chain.announce(edit scene, rules, scene.targeted(steps, act))
  }

  // Those reactions may have interrupted the user, or defeated the target.
  if scene.fighters[user].cast is none { return }
  spec warned = scene
  scene.fighters[user].finish_cast()
  spec released = scene
  proof stretches_join(rules, old scene, warned, released)
  if has_lost_target(scene, cast) {
    scene.account.record(event, scene.fighters[user].creature.name, :fizzled(cast.use))
  } else {
    chain.perform(edit scene, rules, steps, act)
  }

  proof stretches_join(rules, old scene, released, scene)
}

fn has_lost_target(scene: Scene, cast: Cast) -> Bool {
  cast.target is some(target) and not scene.fighters[target].is_standing()
}

// The first new event shows the ability that was chosen, and its target.
spec fn has_begun(scene: Scene, before: Scene, choice: Choice) -> Bool {
  scene.account.events.get(before.account.events.size) is some(event)
    and shows_choice(event.change, choice.ability, choice.target_name(before.fighters))
}
