// Random battles, in which the engine has to give exactly the referee's answers.

import random
import ../src/battle { Battle }
import ./helpers { story }
import ./referee { Referee }
import ./worlds { random_action, random_setup }

test "without reactions, each account is the one that the referee works out" (seed: u64) {
  var rng = random.new(seed), setup = random_setup(edit rng)
  for edit creature in setup.creatures { creature.reactions = [] }
  for edit charm in setup.charms { charm.reactions = [] }
  var battle = Battle(setup), referee = Referee(setup)
  for _ in 0..150 {
    action = random_action(edit rng, battle)
    turn = battle.play(action) catch _ { continue }
    expected = referee.play(action)
    expect story(turn) == story(expected)
    expect turn == expected
  }
}
