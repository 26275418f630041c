import json
import random { Rng }
import ../src/battle { Battle, Turn }
import ../src/dice { Luck }
import ../src/report
import ../src/rules { Setup }
import ./auditor { Auditor }
import ./worlds {
  brittle_setup, deadly_setup, drowsy_setup, elemental_setup, fickle_setup, guarded_setup,
  lingering_setup, random_action, random_setup, tangled_setup,
}

test "a battle goes the same way without its refusals, previews and forecasts" (seed: u64) {
  var rng = random.new(seed)
  setup = random_setup(edit rng)
  var battle = Battle(setup), untouched = Battle(setup)
  for _ in 0..100 {
    _ = battle.preview(random_action(edit rng, battle), Luck.all[rng.below(4)]) catch _ {}
    _ = battle.forecast(2)
    action = random_action(edit rng, battle)
    turn = battle.play(action) catch _ { continue }
    expect turn == untouched.preview(action, :real)
    expect turn == untouched.play(action)
  }

  expect report.of_battle(battle) == report.of_battle(untouched)
}

// Plays a random battle, checks that its accounts explain its whole state, and returns them.
fn audited_battle(seed: u64, draw_setup: fn(edit Rng) -> Setup) -> List<Turn> {
  var rng = random.new(seed), turns = List<Turn>()
  setup = draw_setup(edit rng)
  var battle = Battle(setup), auditor = Auditor(setup)
  for _ in 0..150 {
    turn = battle.play(random_action(edit rng, battle)) catch _ { continue }
    auditor.follow(turn)
    expect auditor.statuses() == report.of_battle(battle).creatures
    turns.push(turn)
  }

  turns
}

test "the accounts follow the rules, and explain every change" (seed: u64) {
  _ = audited_battle(seed, random_setup)
}

test "no reaction fires for stacks that have been dispelled" (seed: u64) {
  _ = audited_battle(seed, fickle_setup)
}

test "a charm that a blow has ended only answers that step" (seed: u64) {
  _ = audited_battle(seed, brittle_setup)
}

test "nothing answers the end of a turn once the battle is decided" (seed: u64) {
  _ = audited_battle(seed, lingering_setup)
}

test "a reaction that's only for its target always lands on it" (seed: u64) {
  _ = audited_battle(seed, deadly_setup)
}

test "no later event takes over a reaction that could answer the first" (seed: u64) {
  _ = audited_battle(seed, tangled_setup)
  _ = audited_battle(seed, drowsy_setup)
}

test "modified damage is what lands, and nothing gets past an immunity" (seed: u64) {
  _ = audited_battle(seed, elemental_setup)
}

test "a blow only skips a shield for its threshold" (seed: u64) {
  _ = audited_battle(seed, guarded_setup)
}

test "the audited battles reach every kind of event and every ending" {
  var kinds = Set<Text>(), endings = Set<Text>()
  for seed in 0..150 {
    turns = audited_battle(u64(seed), random_setup) + audited_battle(u64(seed), elemental_setup)
    for event in turns.flat_map(turn => turn.events) {
      kinds.add(json.parse(json.encode(event.change)).at("kind").text())
      if event.change is :lost_charm(loss) { endings.add(loss.ending.name) }
    }
  }

  expect kinds.size == 22 and endings.size == 6
}
