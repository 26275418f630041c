import random
import ../src/battle { Battle }
import ../src/dice { Luck }
import ../src/report
import ./worlds { random_action, random_setup }

test "a battle goes the same way without its refusals, previews and forecasts" (seed: u64) {
  var rng = random.new(seed)
  setup = random_setup(edit rng)
  var battle = Battle(setup), untouched = Battle(setup)
  for _ in 0..100 {
    _ = battle.preview(random_action(edit rng, battle), Luck.all[rng.below(4)]) catch _ {}
    _ = battle.forecast(2)
    action = random_action(edit rng, battle)
    turn = battle.play(action) catch _ { continue }
    expect turn == untouched.preview(action, :real)
    expect turn == untouched.play(action)
  }

  expect report.of_battle(battle) == report.of_battle(untouched)
}
