// Random battles, whose accounts have to satisfy the auditor and owe nothing to other calls.

import json
import random { Rng }
import ../src/battle { Battle, Turn }
import ../src/dice { Luck }
import ../src/report
import ./auditor { Auditor }
import ./worlds { World, random_action }

test "a battle goes the same way without its refusals, previews and forecasts" (seed: u64) {
  var rng = random.new(seed)
  setup = World.few_reactions.draw(edit rng)
  var battle = Battle(setup), untouched = Battle(setup)
  for _ in 0..100 {
    _ = battle.preview(random_action(edit rng, battle), Luck.all[rng.below(4)]) catch _ {}
    _ = battle.forecast(2)
    action = random_action(edit rng, battle)
    turn = battle.play(action) catch _ { continue }
    expect turn == untouched.preview(action, :real)
    expect turn == untouched.play(action)
  }

  expect report.of_battle(battle) == report.of_battle(untouched)
}

// Plays a random battle, checks that its accounts explain its whole state, and returns them.
fn audited_battle(edit rng: Rng, world: World) -> List<Turn> {
  setup = world.draw(edit rng)
  var battle = Battle(setup), auditor = Auditor(setup), turns = List<Turn>()
  for _ in 0..150 {
    turn = battle.play(random_action(edit rng, battle)) catch _ { continue }
    auditor.follow(turn)
    expect auditor.statuses() == report.of_battle(battle).creatures
    turns.push(turn)
  }

  turns
}

test "in every world, the accounts pass the auditor's checks and explain every change" (seed: u64) {
  world = each(World.all)
  var rng = random.new(seed)
  for _ in 0..world.audited { _ = audited_battle(edit rng, world) }
}

test "the audited battles reach every kind of event and every ending" {
  var kinds = Set<Text>(), endings = Set<Text>()
  for seed in 0..150 {
    for world in [World.few_reactions, :kinds_and_riders] {
      var rng = random.new(u64(seed))
      for event in audited_battle(edit rng, world).flat_map(turn => turn.events) {
        kinds.add(json.parse(json.encode(event.change)).at("kind").text())
        if event.change is :lost_charm(loss) { endings.add(loss.ending.name) }
      }
    }
  }

  expect kinds.size == 22 and endings.size == 6
}
