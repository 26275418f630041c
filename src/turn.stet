// The order of things within one turn.

import ./account { Use, turn_start }
import ./action { Choice }
import ./chain
import ./fighter { is_decided }
import ./rules { Rules }
import ./scene { Act, Cue, Scene }

pub fn run(edit scene: Scene, rules: Rules, actor: Size, choice: Choice?) {
  name = scene.fighters[actor].creature.name
  scene.fighters[actor].begin_turn()
  if choice is some(chosen) {
    use_ability(edit scene, rules, actor, chosen)
  } else if scene.fighters[actor].is_asleep() {
    scene.account.record(turn_start, name, :slept)
  } else {
    scene.account.record(turn_start, name, :passed)
  }

  ending = scene.account.record(turn_start, name, :turn_ended)

  // A winner isn't robbed by its own poison.
  if not is_decided(scene.fighters) {
    cue = Cue { trigger: :turn_ended, subject: actor, instigator: actor, event: ending }
    chain.announce(edit scene, rules, [cue])
  }

  scene.fighters[actor].end_turn(ending, edit scene.account)
}

fn use_ability(edit scene: Scene, rules: Rules, user: Size, choice: Choice) {
  ability = rules.ability(choice.ability)
  use = Use {
    ability: ability.name,
    target: choice.target.map(place => scene.fighters[place].creature.name),
  }

  event = scene.account.record(turn_start, scene.fighters[user].creature.name, :used(use))
  scene.fighters[user].spend_mana(ability.cost, event, edit scene.account)
  chain.perform(edit scene, rules, ability.steps, Act { user, target: choice.target, event })
}
