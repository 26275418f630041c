// Random battles, in which the engine has to give exactly the referee's answers.

import random { Rng }
import ../src/battle { Battle }
import ../src/rules { Setup }
import ./helpers { story }
import ./referee { Referee }
import ./worlds { random_action, random_setup, tangled_setup }

fn compare_accounts(edit rng: Rng, setup: Setup) {
  var battle = Battle(setup), referee = Referee(setup)
  for _ in 0..150 {
    action = random_action(edit rng, battle)
    turn = battle.play(action) catch _ { continue }
    expected = referee.play(action)
    if turn != expected { expect story(turn) == story(expected) }  // This is easier to read.
    expect turn == expected
  }
}

test "without reactions, each account is the one that the referee works out" (seed: u64) {
  var rng = random.new(seed), setup = random_setup(edit rng)
  for edit creature in setup.creatures { creature.reactions = [] }
  for edit charm in setup.charms { charm.reactions = [] }
  compare_accounts(edit rng, setup)
}

test "the reactions that fire, their order and their steps are the referee's" (seed: u64) {
  var rng = random.new(seed)
  compare_accounts(edit rng, random_setup(edit rng))
  compare_accounts(edit rng, tangled_setup(edit rng))
}
